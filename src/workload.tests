import random
import ./plain { Naming, powered_tiers, random_hosts, shuffle }
import ./scenes { needs_of }

test "any 250 services that need two machines from each of two tiers can be recalculated" (
  seed: u32,
) {
  set_time_limit(2m)
  var rng = random.new(seed)
  hosts = if rng.below(2) == 0 { 10 } else { 2 + rng.below(9) }
  namings = [Naming.named, Naming.listed, Naming.both]
  (web, db) = (namings[rng.below(3)], namings[rng.below(3)])
  var (model, lists) = powered_tiers(hosts, (web, 2), (db, 2), random_hosts(edit rng, hosts))
  shuffle(edit model, edit rng)

  // A service that reaches no needs keeps the design of its proposal, and takes no steps.
  needs = needs_of(model, lists)
  if not needs.is_empty() {
    expect 250 * steps_to_compile(Design(model, needs)) <= max_steps
  }
}
