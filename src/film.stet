// The order of the frames, the scene cuts, and which frames a repair may borrow from.
import bytes { Bytes }
import ./area { Area, Frame }
import ./patch { Weights }

pub data Film {
  files: Map<Frame, Text>,   // each frame's file name
  cuts: Set<Frame> = Set(),  // the frames that start a new scene
}

pub Film is Bytes

// A spot, and the two frames whose blend fills it. With only one frame to borrow from, both are
// that frame.
pub data Step { spot: Area, before: Frame, after: Frame, weights: Weights = Weights { a: 1, b: 1 } }

// The pixels that the step borrows.
pub fn Step.source_before(self) -> Area { @spot.in_frame(@before) }
pub fn Step.source_after(self) -> Area { @spot.in_frame(@after) }

pub spec fn Film.is_same_scene(self, a: Frame, b: Frame) -> Bool {
  every cut in @cuts { (cut <= a) == (cut <= b) }
}

pub spec fn Film.may_lend(self, lender: Frame, to: Frame) -> Bool {
  @files.has(lender) and (lender == to - 1 or lender == to + 1) and @is_same_scene(lender, to)
}

// Returns none if the spot's frame has no neighbor in its scene.
pub fn Film.step_for(self, spot: Area) -> Step? {
  // A spot borrows only from neighbors in its scene, and from every one that it has.
  claim if result is some(step) {
    step.spot == spot and @may_lend(step.before, spot.frame) and @may_lend(step.after, spot.frame)
  }

  claim every frame: Frame {
    if @may_lend(frame, spot.frame) {
      result is some(step) and (step.before == frame or step.after == frame)
    }
  }

  previous = @neighbor(spot.frame, spot.frame - 1)
  next = @neighbor(spot.frame, spot.frame + 1)
  Step { spot, before: try (previous else next), after: try (next else previous) }
}

// Returns the frame with this number, unless it's missing or a cut lies between the two.
fn Film.neighbor(self, frame: Frame, number: Int) -> Frame? {
  other = try Frame.of(number)
  if @files.has(other) and not @cuts.has(max(frame, other)) { other } else { none }
}
