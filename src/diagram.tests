import json
import random
import ./plain {
  NeedLists, is_working, letters, plain_availability, random_group, random_needs, written_out,
}
import ./scenes { needs_of }

fn compiled(model: Group, needs: Needs, max_forks: Int) -> Diagram? {
  var forks_tried = 0
  compile(model, needs, max_forks, edit forks_tried)
}

fn availability_of(text: Str, figure: Percent) -> Percent {
  model = json.decode_strict<Group>(text)
  diagram = compiled(model, Needs {}, 1_000) else panic("the model is small")
  diagram.availability(Map.of(model.names(), name => (name, figure)))
}

test "the textbook cases" {
  expect availability_of(`{"components":["a"]}`, 99.999999) == 99.999999
  expect availability_of(`{"components":["a","b"]}`, 99.9) == 99.8001
  expect availability_of(`{"at_least":1,"components":["a","b"]}`, 99) == 99.99
  expect availability_of(`{"at_least":2,"components":["a","b","c"]}`, 99) == 99.9702
  expect availability_of(`{"at_least":2,"components":["a","b","c"]}`, 100) == 100
  expect availability_of(`{"at_least":2,"components":["a","b","c"]}`, 0) == 0
}

test "a shared database has one chance of failing" {
  apart = `{"at_least":1,"groups":[{"components":["a","db1"]},{"components":["b","db2"]}]}`
  expect availability_of(apart, 99) == 99.960399
  expect availability_of(apart.replace("db2", "db1"), 99) == 98.9901
  expect availability_of(`{"components":["a","a"]}`, 90) == 90
  expect availability_of(`{"at_least":1,"components":["a","a"]}`, 90) == 90
}

test "nearly perfect is never rounded up to perfect" {
  expect availability_of(`{"at_least":1,"components":["a","b","c"]}`, 99.999999) == 99.999999
}

test "a diagram may have just as many forks as it's allowed" {
  model = Group { at_least: 2, components: ["a", "b", "c"] }
  expect compiled(model, Needs {}, 6) is not none and compiled(model, Needs {}, 5) is none
}

test "the forks of an order that's given up count as tried, and no order is tried twice" {
  var forks_tried = 0
  model = Group { at_least: 2, components: ["a", "b", "c"] }
  expect compile(model, Needs {}, 6, edit forks_tried) is not none and forks_tried == 6
  expect compile(model, Needs {}, 5, edit forks_tried) is none and forks_tried == 6 + 3

  // Going by groups asks about c first.
  nested = Group { at_least: 2, components: ["a", "b"], groups: [Group { components: ["c"] }] }
  expect compile(nested, Needs {}, 5, edit forks_tried) is none and forks_tried == 6 + 3 + 3 + 3
}

// The proofs are about diagrams that this build compiles, but the store keeps those of earlier
// ones.
test "a diagram that an earlier release saved still means two of three" {
  layers: List<(Name, List<(Size, Size)>)> = [
    ("c", [(0, 0), (0, 1), (1, 1)]),
    ("b", [(0, 1), (1, 2)]),
    ("a", [(0, 1)]),
  ]
  saved = Diagram {
    ends: [true, false],
    layers: layers.map(((component, forks)) => Layer {
      component,
      forks: forks.map(((if_up, if_down)) => Fork { if_up, if_down }),
    }),
  }

  expect saved.availability(Map.of_pairs([("a", 90), ("b", 80), ("c", 60)])) == 87.6
}

test "availability and weak points agree with trying every outage" (seed: u32) {
  var rng = random.new(seed), percents = List<Int>(), figures = Figures()
  model = random_group(edit rng, 3)
  for name in letters {
    percent = rng.below(101)
    percents.push(percent)
    figures[name] = Places(percent)
  }

  for lists in [NeedLists(), random_needs(edit rng)] {
    (needs, plain) = (needs_of(model, lists), written_out(model, lists))

    // No model of seven components needs more forks than a full tree has.
    diagram = compiled(model, needs, 127) else panic("it has too many forks")
    expect diagram.availability(figures).units == plain_availability(plain, percents)
    for choice in order.to_try(needs) {
      to_ask = choice.arrange(model, needs)
      var forks_tried = 0
      reordered = compile_cases(
        [:open(numbered(model, letters))],
        letters,
        needs,
        to_ask,
        127,
        edit forks_tried,
      )
      expect reordered?.availability(figures) == diagram.availability(figures)
    }

    for i, name in letters {
      expect model.weak_points(needs).has(name) == not is_working(plain, 1 << i)
    }
  }
}
