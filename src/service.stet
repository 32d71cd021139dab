// A service whose developer has asked for operational support, and the steps of its review.
import error
import json { Json }
import unicode
import ./component { Catalog }
import ./design { Design }
import ./model { works }
import ./name { Name }
import ./percent { Percent }
import ./person { Person, Signature }

// What the developer asks reviewers to believe.
pub data Proposal { submitted: Signature, promise: Percent, design: Design }

pub type Reason = Text
  where it.size <= 4_000 and not unicode.trim(it).is_empty(),
    "must be 1 to 4,000 bytes, and not blank"

pub type Verdict = tolerated | must_fix
pub Verdict is Json

pub data Ruling { verdict: Verdict, reason: Reason, signed: Signature }

pub data Service {
  developer: Person,
  proposal: Proposal,
  revision: Int = 1,
  rulings: Map<Name, Ruling> = Map(),  // These are on the weak points of this revision.
}

// Someone who wrote the proposal still can't review it once the service has a new developer.
pub fn Service.is_own(self, user_id: Str) -> Bool {
  @developer.id == user_id or @proposal.submitted.by.id == user_id
}

pub fn Service.is_supported(self, catalog: Catalog) -> Bool {
  @proposal.design.availability(catalog) >= @proposal.promise
}

// What stands between a service and its acceptance, apart from probation.
pub data Obstacles is Json {
  shortfall: Bool,
  unconfirmed: List<Name>,
  needs_ruling: List<Name>,
  must_fix: List<Name>,
}

pub fn Service.obstacles(self, catalog: Catalog) -> Obstacles {
  design = @proposal.design
  weak_points = design.model.weak_points()
  Obstacles {
    shortfall: not @is_supported(catalog),
    unconfirmed: design.names.filter(name => catalog.get(name)?.confirmed is none),
    needs_ruling: weak_points.filter(name => not @rulings.has(name)),
    must_fix: weak_points.filter(name => @rulings.get(name)?.verdict == :must_fix),
  }
}

pub fn Service.is_ready(self, catalog: Catalog) -> Bool {
  claim result
    == (@is_supported(catalog)
      and every name in @proposal.design.names { catalog.row(name)?.confirmed is not none }
      and every name: Name {
        works(@proposal.design.model, [name]) or @rulings.get(name)?.verdict == :tolerated
      })

  Obstacles { shortfall, unconfirmed, needs_ruling, must_fix } = @obstacles(catalog)
  not shortfall and unconfirmed.is_empty() and needs_ruling.is_empty() and must_fix.is_empty()
}

// A weak point that was tolerable under one promise may not be under another, so the rulings go.
pub fn Service.revise(edit self, take proposal: Proposal) {
  @proposal = proposal
  @revision += 1
  @rulings.clear()
}

pub fn Service.rule(edit self, revision: Int, component: Name, take ruling: Ruling) {
  @check_revision(revision)
  if not @proposal.design.model.weak_points().has(component) {
    fail error.conflict("that isn't a single point of failure", code: "not_a_weak_point")
  }

  @rulings[component] = ruling
}

// A reviewer says which revision they read, since the developer may have sent another meanwhile.
fn Service.check_revision(self, revision: Int) {
  if revision != @revision {
    fail error.conflict("that isn't the current revision", code: "revised")
  }
}
