// A service whose developer has asked for operational support. This file has what's saved about it,
// and service/ has a part for each subject. A parameter called `key` is the service's name.
import error
import json { Json }
import server/store
import ./component { Catalog }
import ./design { Design }
import ./model { Group, is_stopped_by, reaches }
import ./name { Name }
import ./needs { Needs }
import ./percent { Percent }
import ./person { Person, Signature }
import ./reason { Reason }
import ./state { State }

part service/design, service/indexes, service/obstacles, service/places, service/rulings
part service/steps, service/terms

// What the developer asks reviewers to believe.
pub data Proposal { submitted: Signature, promise: Percent, design: Design }

pub data Probation { started: Signature, ends: Moment }

// Only a reinstatement has a reason. Older rows saved a Signature here, so this has its fields.
pub data Acceptance { by: Person, at: Moment, reason: Reason? = none }

pub fn Acceptance.new(signed: Signature, take reason: Reason? = none) -> Acceptance {
  Acceptance { by: signed.by, at: signed.at, reason }
}

pub fn Acceptance.signed(self) -> Signature { Signature { by: @by, at: @at } }

pub data Handback { reason: Reason, signed: Signature }

// The change to a component that ended an acceptance. It has no figure if the needs changed.
pub data Reopening { component: Name, figure: Percent?, signed: Signature }

pub type Status =
  | in_review
  | probation(Probation)
  | accepted(Acceptance)
  | handed_back(Handback)
  | reopened(Reopening)

// A status without its details.
pub type Stage = in_review | probation | accepted | handed_back | reopened
pub Stage is Json

pub fn Status.stage(self) -> Stage {
  match self {
    :in_review => :in_review
    :probation(_) => :probation
    :accepted(_) => :accepted
    :handed_back(_) => :handed_back
    :reopened(_) => :reopened
  }
}

pub data Service {
  developer: Person,
  proposal: Proposal,
  status: Status = :in_review,
  revision: Int = 1,
  rulings: Map<Name, Ruling> = Map(),  // These are on components that this revision names.
  added_by: Text? = none,  // The id of the member whose quota it uses. Older rows have none.

  // Any number of services may reach a component, so a change of needs only updates those that hold
  // places. Read the others with `State.service`, which brings this up to date.
  expansion: Expansion = :as_written,

  served: Served = :unrecorded,
}

pub Service is store.Row { expansion as "reach" }

// Someone who wrote the proposal still can't review it once the service has a new developer.
pub fn Service.is_own(self, user_id: Str) -> Bool {
  @developer.id == user_id or @proposal.submitted.by.id == user_id
}
