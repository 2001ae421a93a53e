// The order of the frames, the scene cuts, and which frames a repair may borrow from.
import bytes { Bytes }
import ./area { Area, Frame }

pub data Film {
  files: Map<Frame, Text>,   // each frame's file name
  cuts: Set<Frame> = Set(),  // the frames that start a new scene
}

pub Film is Bytes

// A spot, and the two frames whose average fills it. With only one neighbor to borrow from, both
// are that neighbor.
pub data Step { spot: Area, before: Frame, after: Frame }

// The pixels that the step borrows.
pub fn Step.source_before(self) -> Area { @spot.in_frame(@before) }
pub fn Step.source_after(self) -> Area { @spot.in_frame(@after) }

// Returns none if the spot's frame has no neighbor in its scene.
pub fn Film.step_for(self, spot: Area) -> Step? {
  previous = @neighbor(spot.frame, spot.frame - 1)
  next = @neighbor(spot.frame, spot.frame + 1)
  Step { spot, before: try (previous else next), after: try (next else previous) }
}

// Returns the frame with this number, unless it's missing or a cut lies between the two.
fn Film.neighbor(self, frame: Frame, number: Int) -> Frame? {
  other = try Frame.of(number)
  if @files.has(other) and not @cuts.has(max(frame, other)) { other } else { none }
}
