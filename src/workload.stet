// How much work a change of needs may take. It's counted in steps of roughly 100 ns, and not timed,
// so that a change gets the same answer on any machine. README.md gives these numbers too.
import ./design { Design }
import ./service { Service }

// A change of needs recalculates services while other writers wait, and the store gives a change
// about a second. This is under half of that, and is more than any three services can take.
pub const max_steps = 2_500_000

// Saving a service writes the rulings in its row again.
const steps_for_a_ruling = 300

// This is for each thing that each of a model's components relies on.
const steps_for_a_need = 50

// Each fork that's tried copies the model, which takes parts of a step for each of its members.
const parts_in_a_step = 8
const parts_for_a_group = 4
const parts_for_a_component = 1

// What it takes to save a service whose expansion has just changed. One that reaches no needs keeps
// the design of its proposal, so nothing was compiled.
pub fn steps_to_recalculate(service: Service) -> Int {
  compiling = if service.expansion is :with_needs(design) { steps_to_compile(design) } else { 0 }
  compiling + steps_for_a_ruling * service.rulings.size
}

fn steps_to_compile(design: Design) -> Int {
  groups = design.model.total_groups()
  components = design.model.total_size() - groups
  parts_for_a_fork = parts_for_a_group * groups + parts_for_a_component * components
  needs = design.needs.reliances.sum(reliance => reliance.on.size)
  design.forks_tried * parts_for_a_fork / parts_in_a_step + steps_for_a_need * needs
}
