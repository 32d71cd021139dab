// The rules on who may rule on a service, or decide on it.
part of state

inline fn check_reviewers(before: State, after: State, author: Author, edit tx: Tx) {
  State { services, rulings_on_needs, .. } = after

  has_no_review = services.all_changes(before.services, (_, was, now) => not is_review(was, now))
  independent = has_no_review
    or services.all_changes(
      before.services,
      (_, was, now) => not is_review(was, now)
        or (was is some(service) and is_independent(service, tx.user_id)),
    )
  kept_independent = tx.keeps_rule("nobody reviews their own service", independent)
  proved require kept_independent

  ruled_fairly = rulings_on_needs.all_changes(
    before.rulings_on_needs,
    ((key, _), _, now) => is_fair_ruling(now, before.services.get(key), services.get(key), author),
  )
  kept_ruled_fairly =
    tx.keeps_rule("a ruling on a need is made and kept like any other", ruled_fairly)
  proved require kept_ruled_fairly

  needs_no_reviewer = has_no_review
    and rulings_on_needs.all_changes(before.rulings_on_needs, (_, _, now) => now is none)
  tx.guard_rule("only a reviewer reviews", needs_no_reviewer or tx.role >= access.reviewer_rank)
  never_refuses_a_figure(needs_no_reviewer, before, after, tx)
}

// Whether a service changed in a way that takes a reviewer.
fn is_review(before: Service?, after: Service?) -> Bool {
  (some(was), some(now)) = (before, after) else return false
  is_revised = now.revision != was.revision
  is_decided = match (was.status, now.status) {
    (:accepted(_), :reopened(_)) => false
    (:handed_back(_), :in_review) => not is_revised
    else => now.status != was.status
  }

  is_decided or (not is_revised and now.rulings != was.rulings)
}

// This doesn't call `Service.is_own`, as the routes do, so that one slip can't change both.
fn is_independent(service: Service, reviewer_id: Str) -> Bool {
  reviewer_id != service.developer.id and reviewer_id != service.proposal.submitted.by.id
}

// Whether a service's ruling may be replaced by this one, or removed if that's none.
fn is_fair_ruling(ruling: Ruling?, before: Service?, after: Service?, author: Author) -> Bool {
  (some(was), some(now)) = (before, after) else return false
  if was.status is :accepted(_) { return false }
  made = ruling else return now.revision != was.revision
  is_independent(was, author.id) and author.gave(made.signed)
}
