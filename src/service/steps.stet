// The steps of a review, and when each is allowed.
part of service

// The operator sets this, so that no reviewer can shorten a probation.
pub data Policy { probation: Duration }

pub type Action = revise | rule | start_probation | accept | reinstate | hand_back

table allows(stage: Stage, action: Action) -> Bool {
  :in_review   | :revise or :rule or :start_probation => true
  :probation   | :rule or :accept or :hand_back       => true
  :accepted    | :hand_back                           => true
  :handed_back | :revise                              => true
  :reopened    | :revise or :rule or :start_probation or :reinstate or :hand_back => true
  _            | _                                    => false
}

// A weak point that was tolerable under one promise may not be under another, so the rulings go.
pub fn Service.revise(edit self, take proposal: Proposal, take expansion: Expansion) {
  claim succeeds == ((old @status) is not :probation(_) | :accepted(_))
  claim if succeeds { @proposal == old proposal and @revision > old @revision }
  claim @served_terms() == (old self).served_terms()
  claim if (old @status) is :reopened(_) and (old @served) is :as_proposed {
    @served
      == :replaced(Terms { promise: (old @proposal).promise, model: (old @proposal).design.model })
  }

  @check_allowed(:revise)
  @served = :replaced(@served_terms())
  if @status is :handed_back(_) { @status = :in_review }
  @proposal = proposal
  @expansion = expansion
  @revision += 1
  @rulings.clear()
}

pub fn Service.rule(
  edit self,
  key: Text,
  edit on_needs: RulingsOnNeeds,
  revision: Int,
  component: Name,
  take ruling: Ruling,
) {
  claim succeeds
    == ((old @status) is :in_review | :probation(_) | :reopened(_)
      and revision == @revision
      and is_stopped_by(@design().model, @design().needs, component))
  claim if succeeds {
    every name: Name {
      @saved_ruling_on(name, key, on_needs)
        == if name == component {
          some(old ruling)
        } else {
          (old self).saved_ruling_on(name, key, old on_needs)
        }
    }
  }

  // Nothing else changes.
  claim identical(self, Service { ..old self, rulings: @rulings })
  claim on_needs.differs_only_at(old on_needs, (key, component))
  claim identical(on_needs, old on_needs) or on_needs.row((key, component)) == old ruling
  claim every name, saved in @rulings { saved == old ruling or (old @rulings).get(name) == saved }

  @check_allowed(:rule)
  @check_revision(revision)
  if not @design().weak_points().has(component) {
    fail error.conflict("that isn't a single point of failure", code: "not_a_weak_point")
  }

  if @proposal.design.names.has(component) {
    @rulings[component] = ruling
  } else {
    on_needs.put((key, component), ruling)
  }
}

pub fn Service.start_probation(
  edit self,
  key: Text,
  state: State,
  revision: Int,
  signed: Signature,
  length: Duration,
) {
  claim succeeds
    == ((old @status) is :in_review | :reopened(_)
      and revision == @revision
      and (old self).is_ready(key, state))
  claim if succeeds {
    @status is :probation(probation) and probation.ends == signed.at + length
  }

  @check_allowed(:start_probation)
  @check_revision(revision)
  @check_ready(key, state)
  @status = :probation(Probation { started: signed, ends: signed.at + length })
  @served = :as_proposed
}

pub fn Service.accept(edit self, key: Text, state: State, signed: Signature) {
  claim succeeds
    == ((old @status) is :probation(probation)
      and signed.at >= probation.ends
      and (old self).is_ready(key, state))
  claim if succeeds { @status == :accepted(Acceptance(signed)) }

  @check_allowed(:accept)
  if not @has_served_probation(signed.at) {
    fail error.conflict("the probation hasn't ended", code: "too_early")
  }

  // Figures and rulings may have changed since the probation began.
  @check_ready(key, state)
  @status = :accepted(Acceptance(signed))
}

fn Service.has_served_probation(self, now: Moment) -> Bool {
  @status is :probation(probation) and now >= probation.ends
}

// Accepts a reopened service again, on the strength of the probation that it has already served.
pub fn Service.reinstate(edit self, key: Text, state: State, signed: Signature, reason: Reason) {
  claim succeeds
    == ((old @status) is :reopened(_)
      and (old self).is_ready(key, state)
      and (old self).served_terms() == @terms())
  claim if succeeds { @status == :accepted(Acceptance(signed, reason)) }

  // No revision gets a new model or promise accepted without a probation.
  claim if succeeds and (old @served) is :replaced(replaced) {
    replaced is some(terms)
      and terms.promise == @proposal.promise
      and terms.model == @proposal.design.model
  }

  // It keeps its proposal and its rulings.
  claim identical(self, Service { ..old self, status: @status, served: @served })

  @check_allowed(:reinstate)
  @check_ready(key, state)
  if @served_terms() != @terms() {
    fail error.conflict(
      "the service has been revised since it was reopened, so it needs a new probation",
      code: "needs_probation",
    )
  }

  @status = :accepted(Acceptance(signed, reason))
  @served = :as_proposed
}

pub fn Service.hand_back(edit self, take handback: Handback) {
  claim succeeds == ((old @status) is :probation(_) | :accepted(_) | :reopened(_))
  claim if succeeds { @status == :handed_back(old handback) }

  @check_allowed(:hand_back)
  @status = :handed_back(handback)
}

fn Service.check_allowed(self, action: Action) {
  if not allows(@status.stage(), action) {
    fail error.conflict("the service's status doesn't allow that", code: "wrong_status")
  }
}

fn Service.check_ready(self, key: Text, state: State) {
  if not @is_ready(key, state) {
    fail error.conflict("the service's report lists obstacles", code: "not_ready")
  }
}

// A reviewer says which revision they read, since the developer may have sent another meanwhile.
fn Service.check_revision(self, revision: Int) {
  if revision != @revision {
    fail error.conflict("that isn't the current revision", code: "revised")
  }
}
