// The order of the frames, the scene cuts, and which frames a repair may borrow from.
import bytes { Bytes }
import ./area { Area, Corner, Frame, Offset, Place, has_no_repeats }
import ./layout { Layout }
import ./mark { Mark, Motion, Part, Track }
import ./patch { Weights }

pub data Film {
  files: Map<Frame, Text>,   // each frame's file name
  cuts: Set<Frame> = Set(),  // the frames that start a new scene
}

pub Film is Bytes

// A spot, and where the two rectangles are whose blend fills it. With only one lender, they're the
// same.
pub data Step {
  spot: Area,
  before: Corner,
  after: Corner,
  weights: Weights = Weights { a: 1, b: 1 },
  matched_in: Layout? = none,  // for a matched fill, the picture's edges and its largest values
}
  where if matched_in is some(layout) {
    layout.contains(spot.moved_to(before)) and layout.contains(spot.moved_to(after))
  }

// Whether the matched ones among the steps are matched for this layout.
pub spec fn are_for(layout: Layout, steps: [Step]) -> Bool {
  every step in steps { step.matched_in is none or step.matched_in == layout }
}

// The spot with the part of its border that counts, which for a plain fill is none of it.
pub fn Step.window(self) -> Area { @window_at(@spot.corner()) }

// The pixels that the step reads in its lenders.
pub fn Step.source_before(self) -> Area { @window_at(@before) }
pub fn Step.source_after(self) -> Area { @window_at(@after) }

// Whether the place is on a matched spot's border, and is inside the picture, as is its shifted
// place in each lender.
pub spec fn Step.counts(self, place: Place) -> Bool {
  @matched_in is some(layout)
    and @spot.is_touched_by(place)
    and layout.has_place(place)
    and layout.has_place(@spot.carry(place, @before))
    and layout.has_place(@spot.carry(place, @after))
}

// Whether the step's fill is worked out from this pixel, or may be.
pub spec fn Step.reads(self, place: Place) -> Bool {
  @source_before().has(place)
    or @source_after().has(place)
    or (@matched_in is not none and @window().has(place))
}

// The border pixels that count.
pub fn Step.border(self) -> List<Place> {
  claim every place: Place {
    if @matched_in is some(layout) and layout.contains(@spot) {
      result.has(place) == @counts(place)
    }
  }

  claim has_no_repeats(result)
  claim every place in result { @window().has(place) }

  window = @window()
  @spot.border().filter(place => window.has(place))
}

// A side of the border counts if the picture has room for it beside the spot and both its sources.
fn Step.window_at(self, corner: Corner) -> Area {
  require corner == @spot.corner() or corner == @before or corner == @after

  layout = @matched_in else return @spot.moved_to(corner)
  left = Int(min(@spot.left, min(@before.left, @after.left)) > 0)
  top = Int(min(@spot.top, min(@before.top, @after.top)) > 0)
  right = Int(max(@spot.left, max(@before.left, @after.left)) + @spot.width < layout.width)
  bottom = Int(max(@spot.top, max(@before.top, @after.top)) + @spot.height < layout.height)
  Area {
    frame: corner.frame,
    left: corner.left - left,
    top: corner.top - top,
    width: left + @spot.width + right,
    height: top + @spot.height + bottom,
  }
}

pub spec fn Film.is_same_scene(self, a: Frame, b: Frame) -> Bool {
  every cut in @cuts { (cut <= a) == (cut <= b) }
}

// Whether the source is in a frame just outside the spot's span and in its scene, is where the
// motion takes the spot's rectangle, and is inside the picture.
pub spec fn Film.may_lend(self, layout: Layout, source: Corner, spot: Area, track: Track) -> Bool {
  frames_on = source.frame - spot.frame
  @files.has(source.frame)
    and (frames_on == -track.earlier - 1 or frames_on == track.later + 1)
    and @is_same_scene(source.frame, spot.frame)
    and source.left == spot.left + frames_on * track.motion.dx
    and source.top == spot.top + frames_on * track.motion.dy
    and source.left + spot.width <= layout.width
    and source.top + spot.height <= layout.height
}

// Returns none if the spot has no lender.
pub fn Film.step_for(self, layout: Layout, spot: Area, track: Track) -> Step? {
  // A spot borrows only from frames that may lend to it, and from every one of those.
  claim if result is some(step) {
    step.spot == spot
      and @may_lend(layout, step.before, spot, track)
      and @may_lend(layout, step.after, spot, track)
  }

  claim every source: Corner {
    if @may_lend(layout, source, spot, track) {
      result is some(step) and (step.before == source or step.after == source)
    }
  }

  // Each of two lenders counts for as much as the other is far away.
  claim if result is some(step) and step.before != step.after {
    step.weights.a == step.after.frame - spot.frame
      and step.weights.b == spot.frame - step.before.frame
  }

  claim if result is some(step) {
    step.matched_in == if track.is_matched { some(layout) } else { none }
  }

  previous = @source(layout, spot, track.motion, frames_on: -track.earlier - 1)
  next = @source(layout, spot, track.motion, frames_on: track.later + 1)
  matched_in = if track.is_matched { some(layout) } else { none }
  match (previous, next) {
    (some(before), some(after)) => {
      weights = Weights { a: track.later + 1, b: track.earlier + 1 }
      Step { spot, before, after, weights, matched_in }
    }
    (some(only), none) | (none, some(only)) => Step { spot, before: only, after: only, matched_in }
    (none, none) => none
  }
}

// No pixel of a mark is filled from the mark's own span, from outside the picture or across a cut.
pub proof fn borrows_safely(film: Film, layout: Layout, mark: Mark, part: Part, place: Place) {
  require mark.has_part(part), part.spot.has(place)
  claim if film.step_for(layout, part.spot, part.track) is some(step) {
    every corner in [step.before, step.after] {
      source = step.spot.carry(place, corner)
      (source.frame < mark.area.frame or source.frame > mark.last)
        and 0 <= source.x < layout.width
        and 0 <= source.y < layout.height
        and every cut in film.cuts {
          not (source.frame < cut <= place.frame or place.frame < cut <= source.frame)
        }
    }
  }
}

// Returns where the picture behind the spot is, this many frames after the spot's. That's none if
// the frame is missing or across a cut, or doesn't have all of the rectangle.
fn Film.source(self, layout: Layout, spot: Area, motion: Motion, frames_on: Int) -> Corner? {
  corner = Corner {
    frame: try Frame.of(spot.frame + frames_on),
    left: try Offset.of(spot.left + i128(frames_on) * motion.dx),
    top: try Offset.of(spot.top + i128(frames_on) * motion.dy),
  }

  is_usable = @files.has(corner.frame)
    and layout.contains(spot.moved_to(corner))
    and not @has_cut_between(spot.frame, corner.frame)
  if is_usable { corner } else { none }
}

fn Film.has_cut_between(self, a: Frame, b: Frame) -> Bool {
  claim result == not @is_same_scene(a, b)

  // This goes through the cuts or the frames, whichever are fewer.
  (low, high) = (min(a, b), max(a, b))
  if @cuts.size < high - low { return @cuts.any(cut => low < cut <= high) }

  for frame in low..high {
    invariant every cut in @cuts { not (low < cut <= frame) }

    if @cuts.has(frame + 1) { return true }
  }

  false
}
