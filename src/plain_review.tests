// A plain version of the whole review, written from NOTES.md and README.md, and the random steps
// that report.tests takes in both it and the server.
import random
import ./model { Group }
import ./name { Name }
import ./plain {
  NeedLists, is_working, letters, plain_availability, random_group, uses, written_out,
}

// Cy is an engineer, and the others are reviewers.
pub type Member = ann | bo | cy

// A component is its position in `letters`, and a promise is in millionths of a percent.
pub type Step =
  | confirm(component: Int, percent: Int)
  | list(component: Int, needs: List<Name>)
  | propose(model: Group, promise: Int)
  | rule(component: Int, is_tolerated: Bool, revision: Int)
  | begin(revision: Int)
  | accept
  | reinstate
  | hand_back
  | wait_half_a_probation

pub data Turn { by: Member, service: Text, step: Step }

pub type PlainStatus = in_review | probation | accepted | handed_back | reopened

pub data PlainService {
  developer: Member,
  model: Group,
  promise: Int,
  revision: Int = 1,
  status: PlainStatus = :in_review,
  decided_by: Member? = none,
  halves_served: Int = 0,
  rulings: Map<Name, (Bool, Member)> = Map(),
  accepted_with: (Group, Int)? = none,  // The model and promise at the end of its last probation.
}

// Each component begins with an estimate of 100%. 249 bystanders, which take no turns, are in
// probation on the `crowded` components.
pub data PlainReview {
  percents: List<Int> = List.filled(7, 100),
  confirmed: Set<Name> = Set(),
  needs: NeedLists = NeedLists(),
  services: Map<Text, PlainService> = Map(),
  crowded: List<Name> = [],
}

pub fn owner_of(component: Int) -> Member { Member.all[component % 3] }

pub fn PlainReview.whole_model(self, service: PlainService) -> Group {
  written_out(service.model, @needs)
}

pub fn PlainReview.weak_points(self, service: PlainService) -> List<Name> {
  model = @whole_model(service)
  letters.filter(name => not is_working(model, 1 << position_of(name)))
}

// Whether `name` is `other`, or needs it through some chain.
fn PlainReview.leads_to(self, name: Name, other: Name) -> Bool {
  name == other or (@needs.get(name) is some(list) and list.any(need => @leads_to(need, other)))
}

fn position_of(name: Name) -> Int { letters.find(name) else panic("it's a letter") }

pub fn PlainReview.unconfirmed(self, service: PlainService) -> List<Name> {
  letters.filter(name => uses(@whole_model(service), name) and not @confirmed.has(name))
}

pub fn PlainReview.is_short(self, service: PlainService) -> Bool {
  plain_availability(@whole_model(service), @percents) < service.promise
}

pub fn PlainReview.full(self, service: PlainService) -> List<Name> {
  if service.status is :probation | :accepted { return [] }
  letters.filter(name => uses(@whole_model(service), name) and @places_taken(name) >= 250)
}

fn PlainReview.places_taken(self, name: Name) -> Int {
  holders = @services.count(
    (_, other) => other.status is :probation | :accepted and uses(@whole_model(other), name)
  )
  holders + if @crowded.any(used => @leads_to(used, name)) { 249 } else { 0 }
}

pub fn PlainReview.is_ready(self, service: PlainService) -> Bool {
  not @is_short(service)
    and @unconfirmed(service).is_empty()
    and @full(service).is_empty()
    and @weak_points(service).all(name => service.rulings.get(name) is some((true, _)))
}

// The error code that a turn should get, if any.
pub fn PlainReview.expected_error(self, turn: Turn) -> Text? {
  found = @services.get(turn.service)
  match turn.step {
    :wait_half_a_probation => none
    :confirm(component, _) => if turn.by != owner_of(component) { "not_owner" } else { none }
    :list(component, needs) => {
      if turn.by != owner_of(component) { return "not_owner" }
      if needs.any(need => @leads_to(need, letters[component])) { return "cycle" }
      var after = copy self
      _ = after.apply(turn)
      if letters.any(name => after.places_taken(name) > 250) { "no_room" } else { none }
    }
    :propose(_, _) => {
      service = try found
      if turn.by != service.developer { return "not_developer" }
      if service.status is :probation | :accepted { "wrong_status" } else { none }
    }
    else => {
      if turn.by is :cy { return "forbidden" }
      service = found else return "not_found"
      if turn.by == service.developer {
        "own_service"
      } else {
        @expected_review_error(service, turn.step)
      }
    }
  }
}

fn PlainReview.expected_review_error(self, service: PlainService, step: Step) -> Text? {
  match (step, service.status) {
    (:rule(component, _, revision), :in_review | :probation | :reopened) => {
      if revision != service.revision { return "revised" }
      if @weak_points(service).has(letters[component]) { none } else { "not_a_weak_point" }
    }
    (:begin(revision), :in_review | :reopened) => {
      if revision != service.revision { return "revised" }
      if @is_ready(service) { none } else { "not_ready" }
    }
    (:accept, :probation) => {
      if service.halves_served < 2 { return "too_early" }
      if @is_ready(service) { none } else { "not_ready" }
    }
    (:reinstate, :reopened) => {
      if not @is_ready(service) { return "not_ready" }
      if service.accepted_with == (service.model, service.promise) {
        none
      } else {
        "needs_probation"
      }
    }
    (:hand_back, :probation | :accepted | :reopened) => none
    else => "wrong_status"
  }
}

// Takes a turn that isn't refused, and returns the services that it reopens.
pub fn PlainReview.apply(edit self, turn: Turn) -> List<Text> {
  match turn.step {
    :wait_half_a_probation => for _, edit service in @services { service.halves_served += 1 }
    :confirm(component, percent) => {
      @percents[component] = percent
      @confirmed.add(letters[component])
    }
    :list(component, needs) => @needs[letters[component]] = needs
    :propose(model, promise) => {
      var service = PlainService { developer: turn.by, model, promise }
      if @services.get(turn.service) is some(earlier) {
        service.revision = earlier.revision + 1
        if earlier.status is :reopened {
          service.status = :reopened
          service.decided_by = earlier.decided_by
          service.accepted_with = earlier.accepted_with
        }
      }

      @services[turn.service] = service
    }
    :rule(component, is_tolerated, _) => {
      edit service = @services.get(turn.service) else panic("it wasn't refused")
      service.rulings[letters[component]] = (is_tolerated, turn.by)
    }
    :begin(_) => @decide(turn.service, :probation, turn.by)
    :accept => {
      @decide(turn.service, :accepted, turn.by)
      edit service = @services.get(turn.service) else panic("it wasn't refused")
      service.accepted_with = (service.model, service.promise)
    }
    :reinstate => @decide(turn.service, :accepted, turn.by)
    :hand_back => @decide(turn.service, :handed_back, turn.by)
  }

  reopened = @services.filter_map((name, service) => {
    if service.status is :accepted and not @is_ready(service) { some(name) } else { none }
  })

  for name in reopened { @decide(name, :reopened, turn.by) }
  reopened.sorted()
}

fn PlainReview.decide(edit self, name: Str, status: PlainStatus, by: Member) {
  edit service = @services.get(name) else panic("it wasn't refused")
  service.status = status
  service.decided_by = by
  service.halves_served = 0
}

// Most turns move a request forward, since random ones alone would seldom get one accepted.
pub fn PlainReview.draw_turn(self, edit rng: random.Rng) -> Turn {
  name = ["blog", "shop"][rng.below(2)]
  found = @services.get(name)
  step = if rng.below(3) > 0 and found is some(service) {
    @next_step(edit rng, service)
  } else {
    @any_step(edit rng, found?.revision else 1)
  }

  usual = match step {
    :confirm(component, _) | :list(component, _) => owner_of(component)
    :propose(_, _) => found?.developer else Member.all[rng.below(3)]
    else => if found?.developer == :ann { Member.bo } else { Member.ann }
  }

  Turn { by: if rng.below(8) == 0 { Member.all[rng.below(3)] } else { usual }, service: name, step }
}

fn PlainReview.next_step(self, edit rng: random.Rng, service: PlainService) -> Step {
  if service.status is :accepted {
    reached = letters.filter(name => uses(@whole_model(service), name))
    component = if rng.below(4) == 0 {
      rng.below(7)
    } else {
      position_of(reached[rng.below(reached.size)])
    }

    if rng.below(2) == 0 { return draw_list(component, edit rng) }
    return :confirm(component, draw_percent(edit rng))
  }

  if service.status is :probation {
    return if service.halves_served < 1 + rng.below(2) { :wait_half_a_probation } else { :accept }
  }

  if @unconfirmed(service).first() is some(name) {
    return :confirm(position_of(name), draw_percent(edit rng))
  }

  if service.status is :reopened and rng.below(4) > 0 {
    if service.accepted_with is some((model, promise))
        and (model, promise) != (service.model, service.promise)
        and rng.below(3) == 0 {
      return :propose(model, promise)
    }

    // An owner puts the lowest figure right.
    reached = letters.filter(name => uses(@whole_model(service), name))
    if @is_short(service) and reached.min_by(name => @percents[position_of(name)]) is some(lowest) {
      return :confirm(position_of(lowest), 100)
    }

    if @is_ready(service) { return :reinstate }
  }

  if service.status is :handed_back or @is_short(service) {
    return @proposal(edit rng, service.model)
  }

  for name in @weak_points(service) {
    if service.rulings.get(name) is not some((true, _)) {
      return :rule(position_of(name), rng.below(5) > 0, service.revision)
    }
  }

  :begin(service.revision)
}

fn PlainReview.any_step(self, edit rng: random.Rng, revision: Int) -> Step {
  read_revision = revision - Int(rng.below(4) == 0)
  match rng.below(10) {
    0 => :confirm(rng.below(7), draw_percent(edit rng))
    1 => :rule(rng.below(7), rng.below(2) == 0, read_revision)
    2 => :begin(read_revision)
    3 => :accept
    4 => :hand_back
    5 => :wait_half_a_probation
    6 => draw_list(rng.below(7), edit rng)
    7 => :reinstate
    else => @proposal(edit rng, random_group(edit rng, 2))
  }
}

// The promise is often at the very edge of what the figures support.
fn PlainReview.proposal(self, edit rng: random.Rng, model: Group) -> Step {
  most = plain_availability(written_out(model, @needs), @percents)
  :propose(model, [most, most, min(most + 1, 100_000_000), most * 9 / 10][rng.below(4)])
}

// A review in which these components are confirmed, and have just one place left.
pub fn crowded_on(components: [Name]) -> PlainReview {
  PlainReview { confirmed: Set.of(components), crowded: copy components }
}

fn draw_percent(edit rng: random.Rng) -> Int { [0, 50, 90, 97, 99, 99, 100][rng.below(7)] }

fn draw_list(component: Int, edit rng: random.Rng) -> Step {
  var names = copy letters
  rng.shuffle(edit names)
  :list(component, copy names[..rng.below(3)])
}
