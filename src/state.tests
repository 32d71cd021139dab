// These tests break each rule in `State.rules` on purpose. The routes never do, so nothing else
// would notice if a rule were weakened or removed.
import error
import settings
import server/members
import ./design { Design }
import ./model { Group }
import ./name { Name }
import ./percent { Percent }
import ./person { Person, Signature }
import ./service { Acceptance, Handback, Policy, Probation, Proposal, Ruling, Served, Status }

with settings.Given = settings.give(Policy { probation: 24h })

const olga = Person { id: "olga", name: "olga" }
const dev = Person { id: "dev", name: "dev" }
const rita = Person { id: "rita", name: "rita" }

fn signed(by: Person) -> Signature { Signature { by, at: Moment.epoch() } }

fn accepted_by(reviewer: Person) -> Status { :accepted(Acceptance(signed(reviewer))) }

// Returns the name of the rule that this edit breaks, if any.
fn broken_rule(
  before: State,
  by: Person,
  role: access.Role,
  make_edit: fn(edit State) fails error.Error,
) -> Text? {
  var after = copy before, tx = saved_state.fake_tx(by.id, Moment.epoch(), role.rank())
  make_edit(edit after)
  saved_state.run_rules(before, after, edit tx)
  tx.broken_rule.map(rule => "{rule.text()}")
}

fn with_database() -> State {
  var state = State {}
  state.components.insert("db", Component { owner: olga, figure: 99.9 })
  state
}

test "a component is never removed" {
  expect broken_rule(with_database(), olga, :admin, state => state.components.remove("db"))
    == "a component is never removed"
}

test "only its owner confirms or changes a figure" {
  rule = "only its owner confirms or changes a figure"
  lowered = Component { owner: olga, figure: 99, confirmed: signed(olga) }
  before = with_database()
  expect broken_rule(before, olga, :engineer, state => state.components.put("db", lowered)) is none
  expect broken_rule(before, dev, :admin, state => state.components.put("db", lowered)) == rule
  expect broken_rule(before, dev, :admin, state => state.components.put("new", lowered)) == rule
}

// Gives db these needs, in a catalog where Olga's queue needs db, and her power needs nothing.
fn broken_by_listing(by: Person, needed: NeedList, signature: Signature?) -> Text? {
  var before = with_database()
  before.components.insert("queue", Component { owner: olga, figure: 99, needs: ["db"] })
  before.components.insert("power", Component { owner: olga, figure: 99 })
  broken_rule(before, by, :admin, state => {
    expect state.components.update("db", db => {
      db.needs = needed
      db.needs_listed = signature
    })
  })
}

test "only its owner lists a component's needs, and signs them" {
  rule = "only its owner lists a component's needs, and signs them"
  expect broken_by_listing(olga, ["power"], signed(olga)) is none
  expect broken_by_listing(dev, ["power"], signed(dev)) == rule
  expect broken_by_listing(dev, [], signed(dev)) == rule
  for signature in [
    none,
    some(signed(dev)),
    some(Signature { by: olga, at: Moment.epoch() - 1ms }),
  ] {
    expect broken_by_listing(olga, ["power"], signature) == rule
  }

  new = Component { owner: olga, figure: 99, added_by: dev.id, needs: ["db"] }
  expect broken_rule(with_database(), dev, :admin, state => state.components.put("new", new))
    == rule
}

test "a component needs only registered ones, and never itself" {
  expect broken_by_listing(olga, ["power", each("dns", "db", "queue")], signed(olga))
    == "a component needs only registered ones, and never itself"
}

test "only an admin transfers a component" {
  taken = Component { owner: dev, figure: 99.9 }
  before = with_database()
  expect broken_rule(before, dev, :admin, state => state.components.put("db", taken)) is none
  expect broken_rule(before, dev, :reviewer, state => state.components.put("db", taken))
    == "only an admin transfers a component"
}

// A request from Dev for a service that needs just this component.
fn service_on(component: Name, promise: Percent) -> Service {
  design = Design(Group { components: [component] }) catch _ { panic("the model is small") }
  proposal = Proposal { submitted: signed(dev), promise, design }
  Service { developer: dev, proposal, added_by: dev.id }
}

test "a model names only registered components" {
  before = with_database()
  expect broken_rule(
    before,
    dev,
    :engineer,
    state => state.services.put("shop", service_on("db", 99)),
  ) is none
  expect broken_rule(
    before,
    dev,
    :engineer,
    state => state.services.put("shop", service_on("dns", 99)),
  ) == "a model names only registered components"
}

const tolerated = Ruling { verdict: :tolerated, reason: "It's managed.", signed: signed(rita) }

// Dev's shop promises 99%, and is ready for probation.
fn with_shop() -> State {
  var state = State {}, shop = service_on("db", 99)
  shop.rulings["db"] = tolerated
  state.components.insert("db", Component { owner: olga, figure: 99.9, confirmed: signed(olga) })
  state.services.insert("shop", shop)
  state
}

fn broken_by_shop(
  before: State,
  by: Person,
  role: access.Role,
  change: fn(edit Service) fails error.Error,
) -> Text? {
  broken_rule(before, by, role, state => { expect state.services.update("shop", change) })
}

test "only its developer revises a service, and that clears its rulings" {
  rule = "only its developer revises a service, and that clears its rulings"
  proposal = service_on("db", 99.5).proposal
  expect broken_by_shop(with_shop(), dev, :engineer, shop => shop.revise(proposal, :as_written))
    is none
  expect broken_by_shop(with_shop(), rita, :admin, shop => shop.revise(proposal, :as_written))
    == rule
  expect broken_by_shop(with_shop(), dev, :engineer, shop => shop.proposal = proposal) == rule
}

test "only a reviewer rules, and not on their own service" {
  ruling = Ruling { ..tolerated, verdict: :must_fix }
  expect broken_by_shop(with_shop(), rita, :reviewer, shop => shop.rulings["db"] = ruling) is none
  expect broken_by_shop(with_shop(), dev, :reviewer, shop => shop.rulings["db"] = ruling)
    == "nobody reviews their own service"
  expect broken_by_shop(with_shop(), olga, :engineer, shop => shop.rulings["db"] = ruling)
    == "only a reviewer reviews"
}

test "whoever wrote a proposal can't rule on it once the service has been transferred" {
  var before = with_shop()
  expect before.services.update("shop", shop => shop.developer = olga)
  ruling = Ruling { ..tolerated, signed: signed(dev) }
  expect broken_by_shop(before, dev, :reviewer, shop => shop.rulings["db"] = ruling)
    == "nobody reviews their own service"
}

fn with_shop_in(status: Status) -> State {
  var state = with_shop()
  expect state.services.update("shop", shop => shop.status = status)
  state
}

fn with_probation_left(left: Duration) -> State {
  with_shop_in(:probation(Probation { started: signed(rita), ends: Moment.epoch() + left }))
}

fn broken_by_accepting(before: State) -> Text? {
  broken_by_shop(before, rita, :reviewer, shop => shop.status = accepted_by(rita))
}

test "a service is accepted after a whole probation, as it was reviewed" {
  rule = "a service is accepted after a whole probation, as it was reviewed"
  expect broken_by_accepting(with_probation_left(0s)) is none
  expect broken_by_accepting(with_probation_left(1ms)) == rule
  expect broken_by_accepting(with_shop()) == rule

  shortened = Probation { started: signed(rita), ends: Moment.epoch() }
  expect broken_by_shop(
    with_probation_left(1h),
    rita,
    :reviewer,
    shop => shop.status = :probation(shortened),
  ) == rule

  revised = Service { ..service_on("db", 99.5), revision: 2 }
  for before in [with_probation_left(1h), with_shop_in(accepted_by(rita))] {
    expect broken_by_shop(before, dev, :engineer, shop => shop = Service {
      ..revised,
      status: shop.status,
    }) == rule
  }
}

// Olga's figure reopened the shop an hour ago, and she has put it right since.
const mistyped = Reopening {
  component: "db",
  figure: 9.99,
  signed: Signature { by: olga, at: Moment.epoch() - 1h },
}

fn with_shop_reopened(served: Served = :as_proposed) -> State {
  var state = with_shop_in(:reopened(mistyped))
  expect state.services.update("shop", shop => shop.served = served)
  state
}

test "a revision can't pass its terms off as the ones that served the probation" {
  rule = "a service is accepted after a whole probation, as it was reviewed"
  revised = service_on("db", 99.5)
  expect broken_by_shop(with_shop_reopened(), dev, :engineer, shop => {
    shop.revise(revised.proposal, :as_written)
  }) is none

  expect broken_by_shop(with_shop_reopened(), dev, :engineer, shop => {
    shop.revise(revised.proposal, :as_written)
    shop.served = each(Served.as_proposed, :replaced(revised.terms()))
  }) == rule

  // Nor can other terms be slipped in as a probation begins, or once it has.
  forged = Served.replaced(revised.terms())
  expect broken_by_shop(with_shop(), rita, :reviewer, shop => {
    shop.status = :probation(Probation { started: signed(rita), ends: Moment.epoch() + 24h })
    shop.served = forged
  }) == rule

  for before in [with_probation_left(1h), with_shop_in(accepted_by(rita))] {
    expect broken_by_shop(before, dev, :engineer, shop => shop.served = forged) == rule
  }
}

test "an older row's terms have served just if they're its first, or older than its reopening" {
  (revision, delay, has_served) =
    each((2, -1ms, true), (2, 0s, false), (2, 1ms, false), (1, 0s, true), (1, 1ms, true))
  var shop = Service { ..service_on("db", 99), revision, status: :reopened(mistyped) }
  shop.proposal.submitted.at = mistyped.signed.at + delay
  expected = if has_served { some(shop.terms()) } else { none }
  expect shop.served_terms() == expected

  // Later revisions don't change the answer, even if the clock has been set back.
  for promise in [Percent(98), Percent(99)] {
    var proposal = service_on("db", promise).proposal
    proposal.submitted.at = mistyped.signed.at - 1h
    shop.revise(proposal, :as_written)
    expect shop.served_terms() == expected
  }
}

fn with_an_obstacle(take state: State) -> State {
  match each(0..4) {
    0 => expect state.components.update("db", db => db.figure = 98.999999)
    1 => expect state.components.update("db", db => db.confirmed = none)
    2 => expect state.services.update("shop", shop => shop.rulings.clear())
    else => expect state.services.update("shop", shop => {
      shop.rulings["db"] = Ruling { ..tolerated, verdict: :must_fix }
    })
  }

  state
}

test "a service is accepted only if it's ready" {
  expect broken_by_accepting(with_an_obstacle(with_probation_left(0s)))
    == "a service is accepted only if it's ready"
}

fn broken_by_reinstating(before: State, by: Person = rita, role: access.Role = :reviewer) -> Text? {
  broken_by_shop(before, by, role, shop => {
    shop.status = :accepted(Acceptance(signed(by), "It was mistyped."))
    shop.served = :as_proposed
  })
}

test "a reinstatement has to keep the rules of an acceptance" {
  expect broken_by_reinstating(with_shop_reopened()) is none
  expect broken_by_reinstating(with_shop_reopened(), dev) == "nobody reviews their own service"
  expect broken_by_reinstating(with_shop_reopened(), olga, :engineer) == "only a reviewer reviews"
  expect broken_by_reinstating(with_an_obstacle(with_shop_reopened()))
    == "a service is accepted only if it's ready"
  for terms in [none, some(service_on("db", 98).terms()), some(service_on("dns", 99).terms())] {
    expect broken_by_reinstating(with_shop_reopened(:replaced(terms)))
      == "a service is accepted after a whole probation, as it was reviewed"
  }
}

test "a reinstatement takes only places that are free" {
  probation = Status.probation(Probation { started: signed(rita), ends: Moment.epoch() })
  holder = Service { ..service_on("db", 99), status: probation }
  var before = with_shop_reopened()
  for i in 0..249 { before.services.insert("other{i}", holder) }
  expect broken_by_reinstating(before) is none
  before.services.insert("another", holder)
  expect broken_by_reinstating(before) == "a service is accepted only if it's ready"
}

fn broken_by_beginning(before: State, length: Duration) -> Text? {
  probation = Probation { started: signed(rita), ends: Moment.epoch() + length }
  broken_by_shop(before, rita, :reviewer, shop => shop.status = :probation(probation))
}

test "a probation begins with no obstacles, and has the set length" {
  rule = "a probation begins with no obstacles, and has the set length"
  expect broken_by_beginning(with_shop(), 24h) is none
  for length in [0s, 24h - 1ms, 24h + 1ms] {
    expect broken_by_beginning(with_shop(), length) == rule
  }

  expect broken_by_beginning(with_an_obstacle(with_shop()), 24h) == rule
}

test "no acceptance outlasts the figures that support it" {
  before = with_shop_in(accepted_by(rita))
  figure: Percent = each(99, 98.999999)
  broken = broken_rule(before, olga, :engineer, state => {
    expect state.components.update("db", db => db.figure = figure)
  })

  expect broken
    == if figure < 99 { some("no acceptance outlasts the figures that support it") } else { none }
}

test "only an unsupported acceptance is reopened" {
  reopened = Status.reopened(Reopening { component: "db", figure: 99.9, signed: signed(olga) })
  for before in [with_shop(), with_shop_in(accepted_by(rita))] {
    expect broken_by_shop(before, olga, :reviewer, shop => shop.status = reopened)
      == "only an unsupported acceptance is reopened"
  }
}

test "only an admin transfers a service" {
  expect broken_by_shop(with_shop(), rita, :admin, shop => shop.developer = olga) is none
  expect broken_by_shop(with_shop(), rita, :reviewer, shop => shop.developer = olga)
    == "only an admin transfers a service"
}

test "at most 250 accepted services depend on one component" {
  var before = with_probation_left(0s)
  accepted = Service { ..service_on("db", 99), status: accepted_by(rita) }
  for i in 0..249 { before.services.insert("other{i}", accepted) }
  expect broken_by_accepting(before) is none
  before.services.insert("another", accepted)
  expect broken_by_accepting(before) == "At most 250 accepted services may depend on one component."
}

test "a probation takes only places that are free" {
  probation = Status.probation(Probation { started: signed(rita), ends: Moment.epoch() })
  holder = Service { ..service_on("db", 99), status: each(probation, accepted_by(rita)) }
  var before = with_shop()
  for i in 0..249 { before.services.insert("other{i}", holder) }
  before.services.insert("waiting", service_on("db", 99))
  expect broken_by_beginning(before, 24h) is none
  before.services.insert("another", holder)
  expect broken_by_beginning(before, 24h)
    == "a probation begins with no obstacles, and has the set length"
}

// Olga's db comes to need her power, and the shop's row is edited to follow that.
fn broken_by_gaining_power(
  with_no_power: State,
  power: Percent,
  change: fn(edit Service) fails error.Error,
) -> Text? {
  var before = copy with_no_power
  before.components.insert("power", Component {
    owner: olga,
    figure: power,
    confirmed: signed(olga),
  })

  before.rulings_on_needs.put(("shop", "power"), tolerated)
  broken_rule(before, olga, :engineer, state => {
    expect state.components.update("db", db => {
      db.needs = ["power"]
      db.needs_listed = signed(olga)
    })

    var shop = state.service("shop")
    shop.follow_needs(state.components)
    change(edit shop)
    state.services.put("shop", shop)
  })
}

test "new needs leave a service accepted just if it has no obstacle" {
  before = with_shop_in(accepted_by(rita))
  reopened = Status.reopened(Reopening { component: "db", figure: none, signed: signed(olga) })
  expect broken_by_gaining_power(before, 99.9, _ => {}) is none
  expect broken_by_gaining_power(before, 99, _ => {}) == "a service is accepted only if it's ready"
  expect broken_by_gaining_power(before, 99, shop => shop.status = reopened) is none
  expect broken_by_gaining_power(before, 99.9, shop => shop.status = reopened)
    == "only an unsupported acceptance is reopened"
}

test "a service that holds places still fits, and gains only free ones" {
  rule = "a service that holds places still fits, and gains only free ones"
  var before = with_probation_left(1h)
  expect broken_by_gaining_power(before, 99.9, shop => shop.expansion = :too_large) == rule

  holder = Service { ..service_on("power", 99), status: accepted_by(rita) }
  for i in 0..249 { before.services.insert("other{i}", holder) }
  expect broken_by_gaining_power(before, 99.9, _ => {}) is none
  before.services.insert("another", holder)
  expect broken_by_gaining_power(before, 99.9, _ => {}) == rule
}

fn broken_by_ruling_on_a_need(
  before: State,
  by: Person,
  role: access.Role,
  signer: Person,
) -> Text? {
  broken_rule(before, by, role, state => {
    state.rulings_on_needs.put(("shop", "power"), Ruling { ..tolerated, signed: signed(signer) })
  })
}

test "a ruling on a need is made and kept like any other" {
  rule = "a ruling on a need is made and kept like any other"
  expect broken_by_ruling_on_a_need(with_shop(), rita, :reviewer, rita) is none
  expect broken_by_ruling_on_a_need(with_shop(), olga, :engineer, olga) == "only a reviewer reviews"
  expect broken_by_ruling_on_a_need(with_shop(), dev, :reviewer, dev) == rule
  expect broken_by_ruling_on_a_need(with_shop(), rita, :reviewer, olga) == rule
  expect broken_by_ruling_on_a_need(with_database(), rita, :reviewer, rita) == rule
  expect broken_by_ruling_on_a_need(with_shop_in(accepted_by(rita)), rita, :reviewer, rita) == rule

  var before = with_shop()
  before.rulings_on_needs.put(("shop", "power"), tolerated)
  expect broken_rule(before, rita, :reviewer, state => state.rulings_on_needs.clear()) == rule
  expect broken_by_shop(
    before,
    dev,
    :engineer,
    shop => shop.revise(service_on("db", 99).proposal, :as_written),
  ) == "only its developer revises a service, and that clears its rulings"
}

test "a developer can't start a probation along with a revision" {
  probation = Status.probation(Probation { started: signed(dev), ends: Moment.epoch() })
  revised = Service { ..service_on("db", 99), revision: 2, status: probation }
  expect broken_by_shop(with_shop(), dev, :reviewer, shop => shop = revised)
    == "nobody reviews their own service"
}

const signature_rule = "a signature says who made the change, and when"

test "a ruling or a decision is signed by the reviewer who makes it, at that time" {
  signature = each(signed(rita), signed(olga), Signature { by: rita, at: Moment.epoch() - 1ms })
  expected = if signature == signed(rita) { none } else { some(signature_rule) }
  ruling = Ruling { verdict: :must_fix, reason: "It's fragile.", signed: signature }
  expect broken_by_shop(with_shop(), rita, :reviewer, shop => shop.rulings["db"] = ruling)
    == expected

  probation = Probation { started: signature, ends: Moment.epoch() + 24h }
  expect broken_by_shop(with_shop(), rita, :reviewer, shop => shop.status = :probation(probation))
    == expected

  handback = Handback { reason: "It pages too often.", signed: signature }
  for status in [Status.accepted(Acceptance(signature)), :handed_back(handback)] {
    expect broken_by_shop(with_probation_left(0s), rita, :reviewer, shop => shop.status = status)
      == expected
  }
}

test "a figure, a reopening and a proposal are signed in the same way" {
  earlier = Signature { by: olga, at: Moment.epoch() - 1ms }
  expect broken_rule(with_database(), olga, :engineer, state => {
    _ = state.confirm_figure("db", 99, earlier)
  }) == signature_rule

  reopening = Reopening { component: "db", figure: 50, signed: signed(rita) }
  expect broken_rule(with_shop_in(accepted_by(rita)), olga, :engineer, state => {
    _ = state.confirm_figure("db", 50, signed(olga))
    expect state.services.update("shop", shop => shop.status = :reopened(reopening))
  }) == signature_rule

  proposal = Proposal {
    ..service_on("db", 99).proposal,
    submitted: Signature { ..earlier, by: dev },
  }

  expect broken_by_shop(with_shop(), dev, :engineer, shop => shop.revise(proposal, :as_written))
    == signature_rule
}

test "a decision can't be taken back without a signature" {
  before = with_shop_in(accepted_by(rita))
  expect broken_by_shop(before, rita, :reviewer, shop => shop.status = :in_review) == signature_rule
}

test "a signature has its member's own name, which is what a report shows" {
  var tx = saved_state.fake_tx("", Moment.epoch(), access.reviewer_rank)
  member = members.add_account(edit tx, "rita", members.no_password(), database).to_member()
  saved_state.act_as(edit tx, member.id)
  name = each("rita", "olga")
  ruling = Ruling { ..tolerated, signed: signed(Person { id: member.id, name }) }
  var after = with_shop()
  expect after.services.update("shop", shop => shop.rulings["db"] = ruling)
  saved_state.run_rules(with_shop(), after, edit tx)
  expect tx.broken_rule.map(rule => "{rule.text()}")
    == if name == "rita" { none } else { some(signature_rule) }
}

const quota_rule = "each record stays within the quota of the member who added it"

test "a record always counts toward the member who added it" {
  added_by = each(some(dev.id), some(olga.id), none)
  expected = if added_by == dev.id { none } else { some(quota_rule) }
  expect broken_rule(with_shop(), dev, :admin, state => {
    state.components.insert("dns", Component { owner: olga, figure: 99, added_by })
  }) == expected

  expect broken_rule(with_shop(), dev, :admin, state => {
    state.services.insert("blog", Service { ..service_on("db", 99), added_by })
  }) == expected

  expect broken_by_shop(with_shop(), olga, :admin, shop => shop.added_by = added_by) == expected
  expect broken_rule(with_shop(), olga, :admin, state => {
    expect state.components.update("db", db => db.added_by = olga.id)
  }) == quota_rule
}

test "no member adds more than their quota, and older records use none of it" {
  (service, component) =
    (service_on("db", 99), Component { owner: dev, figure: 99, added_by: dev.id })
  var before = with_database()
  before.services.insert("older", Service { ..service, added_by: none })
  before.components.insert("older", Component { ..component, added_by: none })
  for i in 0..299 { before.services.insert("s{i}", service) }
  for i in 0..1_999 { before.components.insert("c{i}", component) }

  count = each(1, 2)
  expected = if count == 1 { none } else { some(quota_rule) }
  expect broken_rule(before, dev, :admin, state => {
    for i in 0..count { state.services.insert("new{i}", service) }
  }) == expected

  expect broken_rule(before, dev, :admin, state => {
    for i in 0..count { state.components.insert("new{i}", component) }
  }) == expected
}

test "data that was overbooked before there were places takes no more, and refuses no figure" {
  var before = with_shop()
  probation = Status.probation(Probation { started: signed(rita), ends: Moment.epoch() })
  for i in 0..252 {
    status = if i < 250 { accepted_by(rita) } else { probation }
    before.services.insert("other{i}", Service { ..service_on("db", 99), status, added_by: none })
  }

  expect broken_by_beginning(before, 24h)
    == "a probation begins with no obstacles, and has the set length"
  expect broken_rule(before, olga, :engineer, state => {
    expect state.confirm_figure("db", 98, signed(olga)).size == 250
  }) is none

  // The two in probation keep their places on db, and are all that takes one on dns.
  before.components.insert("dns", Component { owner: olga, figure: 100 })
  expect broken_rule(before, olga, :engineer, state => {
    expect state.list_needs("db", ["dns"], signed(olga)).size == 250
  }) is none
}
