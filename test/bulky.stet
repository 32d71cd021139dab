// Like run.stet, but for the change that saves the most bytes. Every component is a weak
// point, so each service has as many long rulings as it can.
import ./run { Group, lower_a_figure_under }

fn main() {
  lower_a_figure_under(names => Group { components: names + List.filled(168, names[31]) })
}
