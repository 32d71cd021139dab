// Runs the slowest changes of needs through the built server. Each has to be saved or get no_room,
// and never run out of time.
import error
import web
import /src/model { Group }
import /src/name { Name }
import ./support/api {
  NewService, accept, add_accepted, engineer, give_back, is_refused, list_needs, sign_in,
  submit_and_tolerate,
}
import ./support/harness { check, enough_memory, kill, start }
import ./support/largest { bulky_model, provide_long_names, reopen_all, service_count }

// Seven feeds are each paired with four of seven racks, which takes nearly all the forks that a
// diagram may have. The model names 31 components, and repeats bring its size to 200.
fn tangled_model(names: [Name]) -> Group {
  pairs = [0, 1, 3, 7].flat_map(offset => {
    List.filled_by(7, i => Group { components: [names[i], names[7 + (i + offset) % 7]] })
  })

  Group {
    groups: [
      Group { at_least: 7, groups: pairs },
      Group { components: copy names[14..31] },
      Group { at_least: 1, components: List.filled(95, names[30]) },
    ],
  }
}

// Nearly all of this model is groups, which are the slowest thing to copy.
fn deep_model(names: [Name]) -> Group {
  var members = names[..31].map(name => Group { components: [name] })
  for _ in 0..4 { members = members.map(inner => Group { groups: [inner] }) }
  Group { at_least: 16, groups: members }
}

// Hands services back until the rest can be recalculated, which is the slowest change that's saved.
// Returns whether that reopens them all.
fn change_too_many_services(
  dev: web.Client,
  root: web.Client,
  prefix: Str,
  too_many: Int,
  make_model: fn([Name]) -> Group,
) -> Bool {
  names = provide_long_names(dev, prefix)
  var count = too_many
  for i in 0..count {
    add_accepted(dev, root, NewService {
      name: "{prefix}{i}",
      promise_percent: 99,
      model: make_model(names),
    })
  }

  loop {
    saved = list_needs(dev, names[30], names[31..]) catch error.Error { code: "409", .. } {
      count -= 1
      give_back(root, "{prefix}{count}")
      continue
    }

    check(3 <= count < too_many, "the limit allows at least three, and fewer than {too_many}")
    return saved.reopened.size == count
  }
}

// Each component needs the next eight, and is a weak point with a long ruling. So these services
// have the largest rows that there can be.
fn change_bulky_services(dev: web.Client, root: web.Client) {
  names = provide_long_names(dev, "b")
  model = bulky_model(names)
  for i in 0..service_count {
    submit_and_tolerate(dev, root, NewService {
      name: "bulky{i}",
      promise_percent: 99,
      model: copy model,
    })
  }

  // The needs come after the rulings, which would each take far longer with them.
  for i in 0..31 { _ = list_needs(dev, names[i], names[i + 1..].first_items(8)) }
  for i in 0..service_count { accept(root, "bulky{i}") }

  check(is_refused(() => _ = list_needs(dev, names[30], [])), "they can't all be recalculated")
  check(not is_refused(() => _ = list_needs(dev, names[30], names[31..])), "the same list is saved")
  reopen_all(dev, names[31], 50)
  check(not is_refused(() => _ = list_needs(dev, names[30], [])), "reopened services block nothing")
}

fn main() {
  server = start(enough_memory)
  root = sign_in("/login", "root")
  dev = engineer(root, "dev")
  check(
    change_too_many_services(engineer(root, "tangler"), root, "t", 52, tangled_model),
    "they're all reopened",
  )
  _ = change_too_many_services(engineer(root, "deep"), root, "d", 110, deep_model)
  change_bulky_services(dev, root)
  kill(server)
}
