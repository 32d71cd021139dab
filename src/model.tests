import random
import ./plain { NeedLists, plain_sharing, random_group, random_needs, written_out }
import ./scenes { needs_of }

fn read(text: Str) -> Group { json.decode_strict<Group>(text) }

test "a group needs between one and all of its members" {
  expect read(
    each(
      `{}`,
      `{"at_least":0,"components":["a"]}`,
      `{"at_least":2,"components":["a"]}`,
      `{"components":["a"],"groups":[{}]}`,
    )
  ) fails json.Error { .. }
}

test "everything in a chain is a weak point, and nothing in two of three" {
  expect read(`{"components":["a","b"]}`).weak_points(Needs {}) == ["a", "b"]
  expect read(`{"at_least":2,"components":["a","b","c"]}`).weak_points(Needs {}).is_empty()
}

test "a database behind both backups is shared, and a weak point" {
  model = read(
    `{"components":["dns"],"groups":[{"at_least":1,"groups":[{"components":["east","db"]},{"components":["west","db"]}]}]}`
  )
  expect model.names() == ["dns", "east", "db", "west"]
  expect model.weak_points(Needs {}) == ["dns", "db"]
  expect model.sharing(Needs {}) == [Sharing { component: "db", group: "model.groups[0]" }]
}

test "a power feed behind two of three is a weak point only if two are needed" {
  needed = each(1, 2)
  racks = `[{"components":["a","feed"]},{"components":["b","feed"]},{"components":["c"]}]`
  model = read("\{\"at_least\":{needed},\"groups\":{racks}}")
  expect model.sharing(Needs {}) == [Sharing { component: "feed", group: "model" }]
  expect model.weak_points(Needs {}).has("feed") == (needed == 2)
  expect model.weak_points(Needs {}).size == needed - 1
}

test "a component can't be its own backup" {
  model = read(`{"at_least":1,"components":["a","a"]}`)
  expect model.weak_points(Needs {}) == ["a"]
  expect model.sharing(Needs {}) == [Sharing { component: "a", group: "model" }]
}

test "members that are all needed aren't backups, so what they share isn't reported" {
  expect read(`{"groups":[{"components":["a","db"]},{"components":["b","db"]}]}`).sharing(Needs {})
    == []
}

test "what's shared agrees with a plain version, and is listed once" (seed: u32) {
  var rng = random.new(seed)
  model = random_group(edit rng, 3)
  expect model.sharing(Needs {}).map(found => (found.component, found.group)).sorted()
    == plain_sharing(model)
}

test "what's shared through needs is what would be if they were written out" (seed: u32) {
  var rng = random.new(seed)
  (model, lists) = (random_group(edit rng, 3), random_needs(edit rng))
  expect model.sharing(needs_of(model, lists)).map(found => (found.component, found.group)).sorted()
    == plain_sharing(written_out(model, lists))
}

test "a model reaches what it names, and then the rest in order of name" {
  model = read(`{"components":["west","east"]}`)
  lists = NeedLists.of_pairs([("west", ["power", "east"]), ("east", ["rack"]), ("rack", ["db"])])
  expect model.reach(needs_of(model, lists)) == ["west", "east", "db", "power", "rack"]
}
