// A service whose developer has asked for operational support, and the steps of its review.
import error
import json { Json }
import unicode
import server/store
import ./component { Catalog }
import ./design { Design }
import ./model { Group, is_stopped_by, reaches }
import ./name { Name }
import ./needs { Needs }
import ./percent { Percent }
import ./person { Person, Signature }
import ./state { State }

// What the developer asks reviewers to believe.
pub data Proposal { submitted: Signature, promise: Percent, design: Design }

// The part of a proposal that a probation tries out.
pub data Terms { promise: Percent, model: Group }

// What a service served its last probation with. A reopened service stays so when it's revised, so
// the revision keeps the terms that it replaces, if they're known. Older rows are `unrecorded`.
pub type Served = unrecorded | as_proposed | replaced(Terms?)

// What a proposal's model comes to, with all that its components need. The design is frozen since
// a change copies each row several times, and this keeps the largest reopening a third faster.
pub type Reach = as_written | with_needs(Frozen<Design>) | too_large

pub spec fn Reach.is_of(self, model: Group, needs: Needs) -> Bool {
  match self {
    :as_written => needs.is_empty()
    :with_needs(design) => design.is_sound() and design.model == model and design.needs == needs
    :too_large => false
  }
}

// Fails if the model doesn't fit with these needs.
pub fn Reach.new(written: Design, take needs: Needs) -> Reach {
  claim if succeeds { result.is_of(written.model, old needs) }

  if needs.is_empty() { :as_written } else { :with_needs(Frozen.of(Design(written.model, needs))) }
}

// What's saved. Older reasons may be only punctuation, or invisible, so this can't be narrowed.
pub type Reason = Text
  where it.size <= 4_000 and not unicode.trim(it).is_empty(),
    "must be 1 to 4,000 bytes, and not blank"

// What a reviewer may send.
pub type NewReason = Reason
  where it.chars.any(char => is_letter_or_digit(char)), "must have a letter or a digit"

// Unicode counts Hangul's fillers as letters, though they show nothing.
fn is_letter_or_digit(char: Char) -> Bool {
  (unicode.is_letter(char) or unicode.is_digit(char)) and not unicode.is_default_ignorable(char)
}

pub type Verdict = tolerated | must_fix
pub Verdict is Json

pub data Ruling { verdict: Verdict, reason: Reason, signed: Signature }

// The rulings on components that a model doesn't name, by service and component. A service may
// gather any number as needs come and go, and in its row they'd make a reopening too large to save.
pub type RulingsOnNeeds = store.Table<(Text, Text), Ruling>

// The operator sets this, so that no reviewer can shorten a probation.
pub data Policy { probation: Duration }

pub data Probation { started: Signature, ends: Moment }

// Only a reinstatement has a reason. Older rows saved a Signature here, so this has its fields.
pub data Acceptance { by: Person, at: Moment, reason: Reason? = none }

pub fn Acceptance.new(signed: Signature, take reason: Reason? = none) -> Acceptance {
  Acceptance { by: signed.by, at: signed.at, reason }
}

pub fn Acceptance.signed(self) -> Signature { Signature { by: @by, at: @at } }

pub data Handback { reason: Reason, signed: Signature }

// The change to a component that ended an acceptance. It has no figure if the needs changed.
pub data Reopening { component: Name, figure: Percent?, signed: Signature }

pub type Status =
  | in_review
  | probation(Probation)
  | accepted(Acceptance)
  | handed_back(Handback)
  | reopened(Reopening)

// A status without its details.
pub type Stage = in_review | probation | accepted | handed_back | reopened
pub Stage is Json

pub fn Status.stage(self) -> Stage {
  match self {
    :in_review => :in_review
    :probation(_) => :probation
    :accepted(_) => :accepted
    :handed_back(_) => :handed_back
    :reopened(_) => :reopened
  }
}

pub type Action = revise | rule | start_probation | accept | reinstate | hand_back

table allows(stage: Stage, action: Action) -> Bool {
  :in_review   | :revise or :rule or :start_probation => true
  :probation   | :rule or :accept or :hand_back       => true
  :accepted    | :hand_back                           => true
  :handed_back | :revise                              => true
  :reopened    | :revise or :rule or :start_probation or :reinstate or :hand_back => true
  _            | _                                    => false
}

pub data Service {
  developer: Person,
  proposal: Proposal,
  status: Status = :in_review,
  revision: Int = 1,
  rulings: Map<Name, Ruling> = Map(),  // These are on components that this revision names.
  added_by: Text? = none,  // The id of the member whose quota it uses. Older rows have none.

  // Any number of services may reach a component, so a change of needs only updates those that hold
  // places. Read the others with `State.service`, which brings this up to date.
  reach: Reach = :as_written,

  served: Served = :unrecorded,
}

pub fn Service.terms(self) -> Terms {
  Terms { promise: @proposal.promise, model: @proposal.design.model }
}

// The terms on which a reopened service was accepted. It's none for any other status, or if an
// older row doesn't say.
pub fn Service.served_terms(self) -> Terms? {
  :reopened(reopening) = @status else return none
  match @served {
    :as_proposed => @terms()
    :replaced(terms) => terms
    :unrecorded => {
      may_be_revised = @revision > 1 and @proposal.submitted.at >= reopening.signed.at
      if may_be_revised { none } else { @terms() }
    }
  }
}

// What the service is judged by. For one that no longer fits, that's its model as written.
pub fn Service.design(self) -> read Design {
  match @reach {
    :with_needs(design) => design
    :as_written | :too_large => @proposal.design
  }
}

pub fn Service.fits(self) -> Bool { @reach is not :too_large }

// Whether its diagrams are those of its model, as it's written and with the needs that it has
// saved.
pub spec fn Service.is_sound(self) -> Bool {
  @proposal.design.is_sound()
    and @proposal.design.needs.is_empty()
    and @design().is_sound()
    and @design().model == @proposal.design.model
}

// Whether the service fits, and its design has all of today's needs and no others.
pub spec fn Service.is_current(self, catalog: Catalog) -> Bool {
  @fits() and @design().is_current(catalog)
}

pub fn Service.follow_needs(edit self, catalog: Catalog) {
  claim identical(self, Service { ..old self, reach: @reach })
  claim if (old self).is_sound() { @is_sound() and (not @fits() or @is_current(catalog)) }

  {
    needs = @proposal.design.current_needs(catalog)
    if not @fits() or needs != @design().needs { @reach = Reach(@proposal.design, needs) }
  } catch _ {
    @reach = :too_large
  }
}

// `accepted_on` and `in_probation_on` find the services with that status that depend on a
// component.
pub data ServiceIndexes {
  stage: store.Index<Text>,
  accepted_on: store.Index<Text>,
  in_probation_on: store.Index<Text>,
  added_by: store.Index<Text>,
}

pub ServiceIndexes is store.Indexes<Text, Service> {
  fn add_keys(edit self, _name: Text, service: Service) {
    claim every name: Text {
      @accepted_on.has(name) == ((old @accepted_on).has(name) or service.is_accepted_on(name))
    }

    claim every name: Text {
      @in_probation_on.has(name)
        == ((old @in_probation_on).has(name) or service.is_in_probation_on(name))
    }

    claim every id: Text {
      @added_by.has(id) == ((old @added_by).has(id) or service.added_by == id)
    }

    if service.added_by is some(member_id) { @added_by.add(member_id) }
    @stage.add(service.status.stage().name)
    components = service.design().names
    match service.status {
      :accepted(_) => for component in components { @accepted_on.add(component) }
      :probation(_) => for component in components { @in_probation_on.add(component) }
      :in_review | :handed_back(_) | :reopened(_) => {}
    }
  }
}

pub type Services = store.Table<Text, Service, store.InMemory, ServiceIndexes>

pub spec fn Service.is_accepted_on(self, component: Text) -> Bool {
  @status is :accepted(_) and any name in @design().names { name == component }
}

pub spec fn Service.is_in_probation_on(self, component: Text) -> Bool {
  @status is :probation(_) and any name in @design().names { name == component }
}

// Confirming a figure weighs each accepted service that depends on it, all in one change, and the
// store gives a change about a second. This leaves room to spare, even with the largest models.
pub const places_on_component = 250

// A service holds a place on each component that it reaches while it's in probation or accepted.
pub fn Service.holds_places(self) -> Bool { @status is :probation(_) | :accepted(_) }

pub fn places_taken(services: Services, component: Text) -> Int {
  services.count_by(it => it.in_probation_on, component)
    + services.count_by(it => it.accepted_on, component)
}

pub spec fn places_held(services: Services, component: Text) -> Int {
  services.rows_with(it => it.in_probation_on, component).size()
    + services.rows_with(it => it.accepted_on, component).size()
}

// Whether a service has yet to get its place on a component, and there's none left.
pub spec fn Service.lacks_place_on(self, component: Name, services: Services) -> Bool {
  @status is not :probation(_) | :accepted(_)
    and @design().names.has(component)
    and places_held(services, component) >= places_on_component
}

pub spec fn Service.has_places(self, services: Services) -> Bool {
  every component in @design().names { not @lacks_place_on(component, services) }
}

fn Service.full_components(self, services: Services) -> List<Name> {
  claim every name: Name { result.has(name) == @lacks_place_on(name, services) }

  if @status is :probation(_) | :accepted(_) { return [] }
  @design().names.filter(name => places_taken(services, name) >= places_on_component)
}

// Someone who wrote the proposal still can't review it once the service has a new developer.
pub fn Service.is_own(self, user_id: Str) -> Bool {
  @developer.id == user_id or @proposal.submitted.by.id == user_id
}

// `key` is the service's name, here and below.
pub fn Service.ruling_on(self, component: Name, key: Text, on_needs: RulingsOnNeeds) -> Ruling? {
  claim identical(result, @saved_ruling_on(component, key, on_needs))

  if @proposal.design.names.has(component) {
    @rulings.get(component)
  } else {
    on_needs.get((key, component))
  }
}

pub spec fn Service.saved_ruling_on(
  self,
  component: Name,
  key: Text,
  on_needs: RulingsOnNeeds,
) -> Ruling? {
  if @proposal.design.names.has(component) {
    @rulings.get(component)
  } else {
    on_needs.row((key, component))
  }
}

pub fn Service.is_supported(self, catalog: Catalog) -> Bool {
  claim if @design().is_sound() { result == @design().sustains(@proposal.promise, catalog) }

  @design().availability(catalog) >= @proposal.promise
}

// What stands between a service and its acceptance, apart from probation.
pub data Obstacles is Json {
  shortfall: Bool,
  unconfirmed: List<Name>,
  needs_ruling: List<Name>,
  must_fix: List<Name>,
  full: List<Name>,
  too_large: Bool,
}

// Whether these are all of a service's obstacles, and nothing else.
pub spec fn Obstacles.are_of(self, service: Service, key: Text, state: State) -> Bool {
  State { components: catalog, services, rulings_on_needs } = state
  design = service.design()
  @too_large == not service.fits()
    and @shortfall == not design.sustains(service.proposal.promise, catalog)
    and every name: Name {
      is_weak = is_stopped_by(design.model, design.needs, name)
      verdict = service.saved_ruling_on(name, key, rulings_on_needs)?.verdict
      @unconfirmed.has(name)
          == (reaches(design.model, design.needs, name) and catalog.row(name)?.confirmed is none)
        and @needs_ruling.has(name) == (is_weak and verdict is none)
        and @must_fix.has(name) == (is_weak and verdict == :must_fix)
        and @full.has(name) == service.lacks_place_on(name, services)
    }
}

pub fn Service.obstacles(self, key: Text, state: State) -> Obstacles {
  claim if @design().is_sound() { result.are_of(self, key, state) }

  State { components, services, rulings_on_needs } = state
  weak_points = @design().weak_points()
  Obstacles {
    shortfall: not @is_supported(components),
    unconfirmed: @design().names.filter(name => components.get(name)?.confirmed is none),
    needs_ruling: weak_points.filter(name => @ruling_on(name, key, rulings_on_needs) is none),
    must_fix: weak_points.filter(
      name => @ruling_on(name, key, rulings_on_needs)?.verdict == :must_fix
    ),
    full: @full_components(services),
    too_large: not @fits(),
  }
}

// What a service has to meet to be accepted, in terms of its model and what that reaches.
pub spec fn Service.is_fit(self, key: Text, catalog: Catalog, on_needs: RulingsOnNeeds) -> Bool {
  design = @design()
  @fits()
    and design.sustains(@proposal.promise, catalog)
    and every name: Name {
      if reaches(design.model, design.needs, name) { catalog.row(name)?.confirmed is not none }
    }
    and @has_tolerated_weak_points(key, on_needs)
}

pub spec fn Service.has_tolerated_weak_points(self, key: Text, on_needs: RulingsOnNeeds) -> Bool {
  every name: Name {
    if is_stopped_by(@design().model, @design().needs, name) {
      @saved_ruling_on(name, key, on_needs)?.verdict == :tolerated
    }
  }
}

pub fn Service.is_acceptable(self, key: Text, catalog: Catalog, on_needs: RulingsOnNeeds) -> Bool {
  claim if @design().is_sound() { result == @is_fit(key, catalog, on_needs) }
  claim result
    == (@fits()
      and @is_supported(catalog)
      and every name in @design().names { catalog.row(name)?.confirmed is not none }
      and @has_tolerated_weak_points(key, on_needs))

  @fits()
    and @is_supported(catalog)
    and @design().names.all(name => catalog.get(name)?.confirmed is not none)
    and @design().weak_points().all(name => @ruling_on(name, key, on_needs)?.verdict == :tolerated)
}

pub fn Service.is_ready(self, key: Text, state: State) -> Bool {
  claim if @design().is_sound() {
    result
      == (@is_fit(key, state.components, state.rulings_on_needs) and @has_places(state.services))
  }

  claim result
    == (@fits()
      and @is_supported(state.components)
      and every name in @design().names { state.components.row(name)?.confirmed is not none }
      and @has_tolerated_weak_points(key, state.rulings_on_needs)
      and @has_places(state.services))

  full = @full_components(state.services)
  prove if not full.is_empty() { @lacks_place_on(full[0], state.services) }
  @is_acceptable(key, state.components, state.rulings_on_needs) and full.is_empty()
}

// A weak point that was tolerable under one promise may not be under another, so the rulings go.
pub fn Service.revise(edit self, take proposal: Proposal, take reach: Reach) {
  claim succeeds == ((old @status) is not :probation(_) | :accepted(_))
  claim if succeeds { @proposal == old proposal and @revision > old @revision }
  claim @served_terms() == (old self).served_terms()
  claim if (old @status) is :reopened(_) and (old @served) is :as_proposed {
    @served
      == :replaced(Terms { promise: (old @proposal).promise, model: (old @proposal).design.model })
  }

  @check_allowed(:revise)
  @served = :replaced(@served_terms())
  if @status is :handed_back(_) { @status = :in_review }
  @proposal = proposal
  @reach = reach
  @revision += 1
  @rulings.clear()
}

pub fn Service.rule(
  edit self,
  key: Text,
  edit on_needs: RulingsOnNeeds,
  revision: Int,
  component: Name,
  take ruling: Ruling,
) {
  claim succeeds
    == ((old @status) is :in_review | :probation(_) | :reopened(_)
      and revision == @revision
      and is_stopped_by(@design().model, @design().needs, component))
  claim if succeeds {
    every name: Name {
      @saved_ruling_on(name, key, on_needs)
        == if name == component {
          some(old ruling)
        } else {
          (old self).saved_ruling_on(name, key, old on_needs)
        }
    }
  }

  // Nothing else changes.
  claim identical(self, Service { ..old self, rulings: @rulings })
  claim on_needs.differs_only_at(old on_needs, (key, component))
  claim identical(on_needs, old on_needs) or on_needs.row((key, component)) == old ruling
  claim every name, saved in @rulings { saved == old ruling or (old @rulings).get(name) == saved }

  @check_allowed(:rule)
  @check_revision(revision)
  if not @design().weak_points().has(component) {
    fail error.conflict("that isn't a single point of failure", code: "not_a_weak_point")
  }

  if @proposal.design.names.has(component) {
    @rulings[component] = ruling
  } else {
    on_needs.put((key, component), ruling)
  }
}

pub fn Service.start_probation(
  edit self,
  key: Text,
  state: State,
  revision: Int,
  signed: Signature,
  length: Duration,
) {
  claim succeeds
    == ((old @status) is :in_review | :reopened(_)
      and revision == @revision
      and (old self).is_ready(key, state))
  claim if succeeds {
    @status is :probation(probation) and probation.ends == signed.at + length
  }

  @check_allowed(:start_probation)
  @check_revision(revision)
  @check_ready(key, state)
  @status = :probation(Probation { started: signed, ends: signed.at + length })
  @served = :as_proposed
}

pub fn Service.accept(edit self, key: Text, state: State, signed: Signature) {
  claim succeeds
    == ((old @status) is :probation(probation)
      and signed.at >= probation.ends
      and (old self).is_ready(key, state))
  claim if succeeds { @status == :accepted(Acceptance(signed)) }

  @check_allowed(:accept)
  if not @has_served_probation(signed.at) {
    fail error.conflict("the probation hasn't ended", code: "too_early")
  }

  // Figures and rulings may have changed since the probation began.
  @check_ready(key, state)
  @status = :accepted(Acceptance(signed))
}

fn Service.has_served_probation(self, now: Moment) -> Bool {
  @status is :probation(probation) and now >= probation.ends
}

// Accepts a reopened service again, on the strength of the probation that it has already served.
pub fn Service.reinstate(edit self, key: Text, state: State, signed: Signature, reason: Reason) {
  claim succeeds
    == ((old @status) is :reopened(_)
      and (old self).is_ready(key, state)
      and (old self).served_terms() == @terms())
  claim if succeeds { @status == :accepted(Acceptance(signed, reason)) }

  // No revision gets a new model or promise accepted without a probation.
  claim if succeeds and (old @served) is :replaced(replaced) {
    replaced is some(terms)
      and terms.promise == @proposal.promise
      and terms.model == @proposal.design.model
  }

  // It keeps its proposal and its rulings.
  claim identical(self, Service { ..old self, status: @status, served: @served })

  @check_allowed(:reinstate)
  @check_ready(key, state)
  if @served_terms() != @terms() {
    fail error.conflict(
      "the service has been revised since it was reopened, so it needs a new probation",
      code: "needs_probation",
    )
  }

  @status = :accepted(Acceptance(signed, reason))
  @served = :as_proposed
}

pub fn Service.hand_back(edit self, take handback: Handback) {
  claim succeeds == ((old @status) is :probation(_) | :accepted(_) | :reopened(_))
  claim if succeeds { @status == :handed_back(old handback) }

  @check_allowed(:hand_back)
  @status = :handed_back(handback)
}

fn Service.check_allowed(self, action: Action) {
  if not allows(@status.stage(), action) {
    fail error.conflict("the service's status doesn't allow that", code: "wrong_status")
  }
}

fn Service.check_ready(self, key: Text, state: State) {
  if not @is_ready(key, state) {
    fail error.conflict("the service's report lists obstacles", code: "not_ready")
  }
}

// A reviewer says which revision they read, since the developer may have sent another meanwhile.
fn Service.check_revision(self, revision: Int) {
  if revision != @revision {
    fail error.conflict("that isn't the current revision", code: "revised")
  }
}
