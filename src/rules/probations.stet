// The rules on how a probation begins, and on serving one before an acceptance.
part of state

inline fn check_probations(before: State, after: State, edit tx: Tx) {
  State { services, .. } = after

  length = settings.Given<Policy>.get().probation
  begun_fairly = services.all_changes(
    before.services,
    (key, was, now) => is_fair_if_begun(key, was, now, after, tx.now + length),
  )
  kept_begun_fairly =
    tx.keeps_rule("a probation begins with no obstacles, and has the set length", begun_fairly)
  proved require kept_begun_fairly

  after_probation = services.all_changes(
    before.services,
    (_, was, now) => respects_probation(was, now, tx.now) and remembers_probation(was, now),
  )
  kept_after_probation = tx.keeps_rule(
    "a service is accepted after a whole probation, as it was reviewed",
    after_probation,
  )
  proved require kept_after_probation
}

fn is_fair_if_begun(
  key: Text,
  before: Service?,
  after: Service?,
  state: State,
  ends: Moment,
) -> Bool {
  now = after else return true
  if before?.status is some(:probation(_)) { return true }
  :probation(probation) = now.status else return true
  probation.ends == ends
    and now.is_ready(key, state)
    and began_with_free_places(now, state.services)
}

fn respects_probation(before: Service?, after: Service?, time: Moment) -> Bool {
  now = after else return true
  was = before else return now.status is :in_review
  is_same = now.proposal == was.proposal
  match (was.status, now.status) {
    (:probation(earlier), :probation(later)) => is_same and later == earlier
    (:probation(probation), :accepted(_)) => is_same and time >= probation.ends
    (:accepted(_), :accepted(_)) => is_same and now.rulings == was.rulings
    (:reopened(_), :accepted(_)) => is_same and was.served_terms() == now.terms()
    (_, :accepted(_)) => false
    else => true
  }
}

// Whether a service goes on knowing which terms served its probation, through to its reopening and
// any revisions after that.
fn remembers_probation(before: Service?, after: Service?) -> Bool {
  (some(was), some(now)) = (before, after) else return true
  if was.holds_places() {
    return now.served == was.served and now.proposal == was.proposal
  }

  if now.holds_places() { return now.served is not :replaced(_) }
  now.status is not :reopened(_)
    or was.status is not :reopened(_)
    or now.served_terms() == was.served_terms()
}
