// Runs the slowest reopening that the limits allow through the built server. Each service has a
// model at the limits, whose diagram takes the longest to weigh.
import /src/model { Group }
import /src/name { Name }
import ./support/largest { lower_a_figure_under }

// Nine feeds and nine racks are tangled, so that the diagram has most of its forks above the other
// components' layers, where the numbers are longest. Repeats bring the model's size to 200.
fn slowest_to_weigh(names: [Name]) -> Group {
  pairs = List.filled_by(9, i => Group { components: [names[i], names[9 + i]] })
  Group {
    groups: [
      Group { at_least: 1, components: copy names[..9] },
      Group { at_least: 1, groups: pairs },
      Group { components: copy names[18..] },
      Group { at_least: 1, components: List.filled(146, names[31]) },
    ],
  }
}

fn main() { lower_a_figure_under(slowest_to_weigh) }
