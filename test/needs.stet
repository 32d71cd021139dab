// Runs the slowest changes of needs through the built server. Each has to be saved or get no_room,
// and never run out of time.
import exec
import web
import ./run {
  Group, NewService, accept, engineer, enough_memory, list_needs, provide, service_count,
  set_figure, sign_in, start, submit_and_tolerate, take_to_acceptance,
}

// Seven feeds are each paired with four of seven racks, which takes nearly all the forks that a
// diagram may have. The model names 31 components, and repeats bring its size to 200.
fn tangled_model(names: [Text]) -> Group {
  pairs = [0, 1, 3, 7].flat_map(offset => {
    List.filled_by(7, i => Group { components: [names[i], names[7 + (i + offset) % 7]] })
  })

  Group {
    groups: [
      Group { at_least: 7, groups: pairs },
      Group { components: copy names[14..31] },
      Group { at_least: 1, components: List.filled(95, names[30]) },
    ],
  }
}

fn hand_back(reviewer: web.Client, service: Str) {
  _ = reviewer.post("/services/{service}/handback", :json(`{"reason":"To make room."}`))
}

// Hands services back until the rest can be recalculated, which is the slowest change that's saved.
fn change_tangled_services(dev: web.Client, root: web.Client) {
  names = List.filled_by(32, i => "t{i.zero_pad(63)}")
  provide(dev, names, 99.999997)
  var count = 40
  for i in 0..count {
    take_to_acceptance(dev, root, NewService {
      name: "tangled{i}",
      promise_percent: 99,
      model: tangled_model(names),
    })
  }

  loop {
    if list_needs(dev, names[30], names[31..]) is some(saved) {
      if not 7 <= count < 40 { panic("the limit isn't where it should be") }
      if saved.reopened.size != count { panic("one wasn't reopened") }
      return
    }

    count -= 1
    hand_back(root, "tangled{count}")
  }
}

// Each component needs the next eight, and is a weak point with a long ruling. So these services
// have the largest rows that there can be.
fn change_bulky_services(dev: web.Client, root: web.Client) {
  names = List.filled_by(32, i => "b{i.zero_pad(63)}")
  provide(dev, names, 99.999997)
  model = Group { components: names + List.filled(168, names[31]) }
  for i in 0..service_count {
    submit_and_tolerate(dev, root, NewService {
      name: "bulky{i}",
      promise_percent: 99,
      model: copy model,
    })
  }

  // The needs come after the rulings, which would each take far longer with them.
  for i in 0..31 { _ = list_needs(dev, names[i], names[i + 1..].first_items(8)) }
  for i in 0..service_count { accept(root, "bulky{i}") }

  if list_needs(dev, names[30], []) is not none { panic("they were all recalculated") }
  if list_needs(dev, names[30], names[31..]) is none { panic("the same list was refused") }
  if set_figure(dev, names[31], 50).reopened.size != service_count { panic("one wasn't reopened") }
  if list_needs(dev, names[30], []) is none { panic("a reopened service blocked a change") }
}

fn main() {
  var server = start(enough_memory)
  root = sign_in("/login", "root")
  dev = engineer(root, "dev")
  change_tangled_services(dev, root)
  change_bulky_services(dev, root)
  _ = exec.stop(server, :kill, 0s)
}
