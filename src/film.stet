// The order of the frames, the scene cuts, and which frames a repair may borrow from.
import bytes { Bytes }
import ./area { Area, Frame }
import ./mark { Track }
import ./patch { Weights }

pub data Film {
  files: Map<Frame, Text>,   // each frame's file name
  cuts: Set<Frame> = Set(),  // the frames that start a new scene
}

pub Film is Bytes

// A spot, and the two frames whose blend fills it. With only one frame to borrow from, both are
// that frame.
pub data Step { spot: Area, before: Frame, after: Frame, weights: Weights = Weights { a: 1, b: 1 } }

// The pixels that the step borrows.
pub fn Step.source_before(self) -> Area { @spot.in_frame(@before) }
pub fn Step.source_after(self) -> Area { @spot.in_frame(@after) }

pub spec fn Film.is_same_scene(self, a: Frame, b: Frame) -> Bool {
  every cut in @cuts { (cut <= a) == (cut <= b) }
}

// Whether the frame is just outside the spot's span, and in the spot's scene.
pub spec fn Film.may_lend(self, lender: Frame, spot: Area, track: Track) -> Bool {
  @files.has(lender)
    and (lender == spot.frame - track.earlier - 1 or lender == spot.frame + track.later + 1)
    and @is_same_scene(lender, spot.frame)
}

// Returns none if the spot has no lender.
pub fn Film.step_for(self, spot: Area, track: Track) -> Step? {
  // A spot borrows only from frames that may lend to it, and from every one of those.
  claim if result is some(step) {
    step.spot == spot and @may_lend(step.before, spot, track) and @may_lend(step.after, spot, track)
  }

  claim every frame: Frame {
    if @may_lend(frame, spot, track) {
      result is some(step) and (step.before == frame or step.after == frame)
    }
  }

  // Each of two lenders counts for as much as the other is far away.
  claim if result is some(step) and step.before != step.after {
    step.weights.a == step.after - spot.frame and step.weights.b == spot.frame - step.before
  }

  match (@lender(spot, -track.earlier - 1), @lender(spot, track.later + 1)) {
    (some(before), some(after)) => {
      Step { spot, before, after, weights: Weights { a: track.later + 1, b: track.earlier + 1 } }
    }
    (some(only), none) | (none, some(only)) => Step { spot, before: only, after: only }
    (none, none) => none
  }
}

// Returns the frame that's this many after the spot's, unless it's missing or across a cut.
fn Film.lender(self, spot: Area, frames_on: Int) -> Frame? {
  other = try Frame.of(spot.frame + frames_on)
  if not @files.has(other) or @has_cut_between(spot.frame, other) { return none }
  other
}

fn Film.has_cut_between(self, a: Frame, b: Frame) -> Bool {
  claim result == not @is_same_scene(a, b)

  // This goes through the cuts or the frames, whichever are fewer.
  (low, high) = (min(a, b), max(a, b))
  if @cuts.size < high - low { return @cuts.any(cut => low < cut <= high) }

  for frame in low..high {
    if @cuts.has(frame + 1) { return true }
  }

  false
}
