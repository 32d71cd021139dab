// The rule that a signature is its maker's. Those on needs, and on rulings on them, are checked
// with their subjects.
part of state

inline fn check_signatures(before: State, after: State, author: Author, edit tx: Tx) {
  State { components, services, .. } = after

  signed_truly = components.all_changes(
    before.components,
    (_, was, now) => is_figure_signed_by(was, now, author),
  )
    and services.all_changes(
      before.services,
      (_, was, now) => is_service_signed_by(was, now, author),
    )
  kept_signed_truly = tx.keeps_rule("a signature says who made the change, and when", signed_truly)
  proved require kept_signed_truly
}

// Who is making a change, and when. Only a member has a name.
data Author { id: Text, name: Text?, time: Moment }

fn Author.gave(self, signature: Signature) -> Bool {
  signature.by.id == @id and signature.at == @time and (@name is none or @name == signature.by.name)
}

fn is_figure_signed_by(before: Component?, after: Component?, author: Author) -> Bool {
  after?.confirmed is not some(signature)
    or before?.confirmed == signature
    or author.gave(signature)
}

// Whether each proposal, ruling and status that a service has just been given is the author's.
fn is_service_signed_by(before: Service?, after: Service?, author: Author) -> Bool {
  now = after else return true
  is_revised = before?.revision != now.revision
  has_signed_status = before?.status == now.status or match now.status {
    :in_review => is_revised
    :probation(probation) => author.gave(probation.started)
    :accepted(acceptance) => author.gave(acceptance.signed())
    :handed_back(handback) => author.gave(handback.signed)
    :reopened(reopening) => author.gave(reopening.signed)
  }

  has_signed_status
    and (not is_revised or author.gave(now.proposal.submitted))
    and now.rulings.all((name, ruling) => {
      (before is some(was) and was.rulings.get(name) == ruling) or author.gave(ruling.signed)
    })
}
