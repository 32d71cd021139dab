import random
import ./plain { random_hosts, shuffle }
import ./scenes { needs_of }
import /test/support/two_tiers { Naming, Tier, TwoTiers }

test "any 250 services that need two machines from each of two tiers can be recalculated" (
  seed: u32,
) {
  set_time_limit(2m)
  var rng = random.new(seed)
  hosts = if rng.below(2) == 0 { 10 } else { 2 + rng.below(9) }
  namings = [Naming.named, Naming.listed, Naming.both]
  (web, db) = (Tier { naming: namings[rng.below(3)] }, Tier { naming: namings[rng.below(3)] })
  tiers = TwoTiers { hosts, web, db, powered: random_hosts(edit rng, hosts) }
  var model = tiers.model()
  shuffle(edit model, edit rng)

  // A service that reaches no needs keeps the design of its proposal, and takes no steps.
  needs = needs_of(model, tiers.lists())
  if not needs.is_empty() {
    expect 250 * steps_to_compile(Design(model, needs)) <= max_steps
  }
}
