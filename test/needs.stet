// Runs the slowest changes of needs through the built server. Each has to be saved or get no_room,
// and never run out of time.
import exec
import web
import ./run {
  Group, NewService, accept, check, engineer, enough_memory, list_needs, provide, service_count,
  set_figure, sign_in, start, submit_and_tolerate, take_to_acceptance,
}

// Seven feeds are each paired with four of seven racks, which takes nearly all the forks that a
// diagram may have. The model names 31 components, and repeats bring its size to 200.
fn tangled_model(names: [Text]) -> Group {
  pairs = [0, 1, 3, 7].flat_map(offset => {
    List.filled_by(7, i => Group { components: [names[i], names[7 + (i + offset) % 7]] })
  })

  Group {
    groups: [
      Group { at_least: 7, groups: pairs },
      Group { components: copy names[14..31] },
      Group { at_least: 1, components: List.filled(95, names[30]) },
    ],
  }
}

// Nearly all of this model is groups, which are the slowest thing to copy.
fn deep_model(names: [Text]) -> Group {
  var members = names[..31].map(name => Group { components: [name] })
  for _ in 0..4 { members = members.map(inner => Group { groups: [inner] }) }
  Group { at_least: 16, groups: members }
}

fn hand_back(reviewer: web.Client, service: Str) {
  _ = reviewer.post("/services/{service}/handback", :json(`{"reason":"To make room."}`))
}

// Hands services back until the rest can be recalculated, which is the slowest change that's saved.
// Returns whether that reopens them all.
fn change_too_many_services(
  dev: web.Client,
  root: web.Client,
  prefix: Str,
  too_many: Int,
  make_model: fn([Text]) -> Group,
) -> Bool {
  names = List.filled_by(32, i => "{prefix}{i.zero_pad(63)}")
  provide(dev, names, 99.999997)
  var count = too_many
  for i in 0..count {
    take_to_acceptance(dev, root, NewService {
      name: "{prefix}{i}",
      promise_percent: 99,
      model: make_model(names),
    })
  }

  loop {
    if list_needs(dev, names[30], names[31..]) is some(saved) {
      if not 3 <= count < too_many { panic("the limit isn't where it should be") }
      return saved.reopened.size == count
    }

    count -= 1
    hand_back(root, "{prefix}{count}")
  }
}

// Each component needs the next eight, and is a weak point with a long ruling. So these services
// have the largest rows that there can be.
fn change_bulky_services(dev: web.Client, root: web.Client) {
  names = List.filled_by(32, i => "b{i.zero_pad(63)}")
  provide(dev, names, 99.999997)
  model = Group { components: names + List.filled(168, names[31]) }
  for i in 0..service_count {
    submit_and_tolerate(dev, root, NewService {
      name: "bulky{i}",
      promise_percent: 99,
      model: copy model,
    })
  }

  // The needs come after the rulings, which would each take far longer with them.
  for i in 0..31 { _ = list_needs(dev, names[i], names[i + 1..].first_items(8)) }
  for i in 0..service_count { accept(root, "bulky{i}") }

  if list_needs(dev, names[30], []) is not none { panic("they were all recalculated") }
  if list_needs(dev, names[30], names[31..]) is none { panic("the same list was refused") }
  if set_figure(dev, names[31], 50).reopened.size != service_count { panic("one wasn't reopened") }
  if list_needs(dev, names[30], []) is none { panic("a reopened service blocked a change") }
}

fn main() {
  var server = start(enough_memory)
  root = sign_in("/login", "root")
  dev = engineer(root, "dev")
  check(
    change_too_many_services(engineer(root, "tangler"), root, "t", 52, tangled_model),
    "they're all reopened",
  )
  _ = change_too_many_services(engineer(root, "deep"), root, "d", 110, deep_model)
  change_bulky_services(dev, root)
  _ = exec.stop(server, :kill, 0s)
}
