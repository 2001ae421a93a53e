// Works out the pixels that a sequence of repairs leaves.
import io
import ./area { Area }
import ./film { Step }
import ./patch { Layers, Patch }
import ./problem { Problem }

// The frames as they were before the steps that are being replayed.
pub port Footage {
  read(area: Area) -> Patch fails io.Error | Problem
    guarded claim if succeeds { result.area == area }
}

// Returns what each target holds once the steps have been made, in order.
pub fn render(steps: [Step], targets: [Area]) -> List<Patch> {
  var fills = Layers.new()
  for step in steps { fills.add(fill(step, fills)) }
  targets.map(target => fills.over(Footage.read(target)))
}

// A step borrows its neighbors as the earlier steps left them.
fn fill(step: Step, earlier: Layers) -> Patch {
  before = earlier.over(Footage.read(step.source_before()))
  after = earlier.over(Footage.read(step.source_after()))
  Patch.between(step.spot, before, after)
}
