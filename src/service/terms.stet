// Which model and promise served a service's probation. Only those can be reinstated.
part of service

// The part of a proposal that a probation tries out.
pub data Terms { promise: Percent, model: Group }

// What a service served its last probation with. A reopened service stays so when it's revised, so
// the revision keeps the terms that it replaces, if they're known. Older rows are `unrecorded`.
pub type Served = unrecorded | as_proposed | replaced(Terms?)

pub fn Service.terms(self) -> Terms {
  Terms { promise: @proposal.promise, model: @proposal.design.model }
}

// The terms on which a reopened service was accepted. It's none for any other status, or if an
// older row doesn't say.
pub fn Service.served_terms(self) -> Terms? {
  :reopened(reopening) = @status else return none
  match @served {
    :as_proposed => @terms()
    :replaced(terms) => terms
    :unrecorded => {
      may_be_revised = @revision > 1 and @proposal.submitted.at >= reopening.signed.at
      if may_be_revised { none } else { @terms() }
    }
  }
}
