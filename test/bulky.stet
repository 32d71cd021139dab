// Runs the reopening that saves the most bytes through the built server.
import ./support/largest { bulky_model, lower_a_figure_under }

fn main() { lower_a_figure_under(bulky_model) }
