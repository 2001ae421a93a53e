// Works out the pixels that a sequence of repairs leaves.
part proofs/replay

import io
import ./area { Area, Frame, Place, covers }
import ./brightness { Reading }
import ./film { Film, Step }
import ./layout { Layout }
import ./mark { Track }
import ./patch { Layers, Patch, Pixel }
import ./problem { Problem }

// The frames as they were before the steps that are being replayed.
pub port Footage {
  read(area: Area) -> Patch fails io.Error | Problem
    guarded claim if succeeds { result.area == area }
}

// Every pixel of every frame, for claims.
pub type Pixels = SpecMap<Place, Pixel>

pub spec fn pixel_in(pixels: Pixels, place: Place) -> Pixel { pixels.get(place) else 0 }

pub spec fn differ_only_in(frames: Set<Frame>, a: Pixels, b: Pixels) -> Bool {
  every place: Place {
    frames.has(place.frame) or pixel_in(a, place) == pixel_in(b, place)
  }
}

// What repairs mean: the pixel at a place once the steps have been made, in order, on `start`.
pub spec fn pixel_after(start: Pixels, steps: [Step], place: Place) -> Pixel {
  decreases (steps.size, 0)

  last = steps.last() else return pixel_in(start, place)
  earlier = steps[..steps.size - 1]
  if not last.spot.has(place) { return pixel_after(start, earlier, place) }
  fill(start, earlier, last, place)
}

// What a step puts at a place in its spot, once the earlier steps have been made.
pub spec fn fill(start: Pixels, earlier: [Step], step: Step, place: Place) -> Pixel {
  opaque

  decreases (earlier.size, 3)

  plain = plain_fill(start, earlier, step, place)
  layout = step.matched_in else return plain
  correction = brightness.measure(readings(start, earlier, step))
  brightness.correct(plain, correction, layout.format.white())
}

// The blend of the step's lenders, at a place in its spot or on its border.
pub spec fn plain_fill(start: Pixels, earlier: [Step], step: Step, place: Place) -> Pixel {
  decreases (earlier.size, 1)

  patch.blend(
    pixel_after(start, earlier, step.spot.carry(place, step.before)),
    pixel_after(start, earlier, step.spot.carry(place, step.after)),
    step.weights,
  )
}

// What the step finds at the border pixels that count.
pub spec fn readings(start: Pixels, earlier: [Step], step: Step) -> [Reading] {
  decreases (earlier.size, 2)

  step.border().map(place => Reading {
    found: pixel_after(start, earlier, place),
    filled: plain_fill(start, earlier, step, place),
  })
}

// Claims name this and not the port, so that they also hold under the program's own provider.
fn fetch(area: Area) -> Patch { Footage.read(area) }

// Each read so far gave what the earlier steps left on `start`.
pub spec fn footage_is(start: Pixels, earlier: [Step]) -> Bool {
  every fetch(_) returned got { shows(got, start, earlier) }
}

pub spec fn shows(shown: Patch, start: Pixels, steps: [Step]) -> Bool {
  opaque
  every place: Place {
    if shown.area.has(place) { shown.at(place) == pixel_after(start, steps, place) }
  }
}

spec fn shows_fill(shown: Patch, start: Pixels, earlier: [Step], step: Step) -> Bool {
  opaque
  every place: Place {
    if shown.area.has(place) { shown.at(place) == fill(start, earlier, step, place) }
  }
}

spec fn shows_plain_fill(shown: Patch, start: Pixels, earlier: [Step], step: Step) -> Bool {
  opaque
  every place: Place {
    if shown.area.has(place) { shown.at(place) == plain_fill(start, earlier, step, place) }
  }
}

spec fn are_fills_of(fills: Layers, start: Pixels, earlier: [Step], steps: [Step]) -> Bool {
  opaque
  every place: Place {
    fills.at(place, pixel_after(start, earlier, place))
      == pixel_after(start, earlier + steps, place)
  }
}

// Whether the place is in a target, or is read by one of the steps.
pub spec fn is_input(steps: [Step], targets: [Area], place: Place) -> Bool {
  covers(targets, place) or any step in steps { step.reads(place) }
}

// Returns what each target holds once the steps have been made, in order.
pub fn render(steps: [Step], targets: [Area]) -> List<Patch> {
  claim if succeeds { result.map(rendered => rendered.area) == targets }
  claim every start: Pixels, earlier: [Step] {
    if succeeds and footage_is(start, earlier) {
      every rendered in result { shows(rendered, start, earlier + steps) }
    }
  }

  claim every fetch(_) returned got {
    every place: Place {
      if got.area.has(place) { is_input(steps, targets, place) }
    }
  }

  var fills = Layers.new()
  for done, step in steps {
    invariant every start: Pixels, earlier: [Step] {
      if footage_is(start, earlier) { are_fills_of(fills, start, earlier, steps[..done]) }
    }

    filled = work_out(step, fills)
    spec under = fills
    spec added = filled
    fills.add(filled)
    prove every start: Pixels, earlier: [Step] {
      if footage_is(start, earlier) { are_fills_of(fills, start, earlier, steps[..done + 1]) }
    } by {
      one_more_fill(under, added, fills, start, earlier, steps, done)
    }
  }

  var patches = List<Patch>()
  for done, target in targets {
    invariant patches.map(rendered => rendered.area) == targets[..done]
    invariant every start: Pixels, earlier: [Step] {
      if footage_is(start, earlier) {
        are_fills_of(fills, start, earlier, steps)
          and every rendered in patches { shows(rendered, start, earlier + steps) }
      }
    }

    patches.push(fills.over(fetch(target)))
  }

  patches
}

// Returns the fill of the step's spot. It reads all its frames as the earlier fills left them.
fn work_out(step: Step, fills: Layers) -> Patch {
  claim if succeeds { result.area == step.spot }
  claim every start: Pixels, earlier: [Step], made: [Step] {
    if succeeds and footage_is(start, earlier) and are_fills_of(fills, start, earlier, made) {
      shows_fill(result, start, earlier + made, step)
    }
  }

  before = fills.over(fetch(step.source_before()))
  after = fills.over(fetch(step.source_after()))
  plain = Patch.between(step.window(), before, after, step.weights)
  prove every start: Pixels, earlier: [Step], made: [Step] {
    if footage_is(start, earlier) and are_fills_of(fills, start, earlier, made) {
      shows_plain_fill(plain, start, earlier + made, step)
    }
  } by {
    blended_shows(plain, before, after, start, earlier + made, step)
  }

  layout = step.matched_in else return plain
  found = fills.over(fetch(step.window()))
  prove every start: Pixels, earlier: [Step], made: [Step] {
    if footage_is(start, earlier) and are_fills_of(fills, start, earlier, made) {
      shows(found, start, earlier + made)
    }
  }

  matched_fill(step, plain, found, layout)
}

// Returns the fill of the step's spot, given the plain fill of its window and what the frame has
// there.
fn matched_fill(step: Step, plain: Patch, found: Patch, layout: Layout) -> Patch {
  require step.matched_in == layout, plain.area == step.window(), found.area == step.window()
  claim result.area == step.spot
  claim every start: Pixels, earlier: [Step], made: [Step] {
    if shows_plain_fill(plain, start, earlier + made, step)
        and shows(found, start, earlier + made) {
      shows_fill(result, start, earlier + made, step)
    }
  }

  border = step.border().map(place => Reading { found: found.get(place), filled: plain.get(place) })
  prove every start: Pixels, earlier: [Step], made: [Step] {
    if shows_plain_fill(plain, start, earlier + made, step)
        and shows(found, start, earlier + made) {
      border == readings(start, earlier + made, step)
    }
  }

  correction = brightness.measure(border)
  white = layout.format.white()
  spot = step.spot
  Patch.filled_by(spot, (x, y) => {
    place = Place { frame: spot.frame, x: spot.left + x, y: spot.top + y }
    brightness.correct(plain.get(place), correction, white)
  })
}

// A pixel outside every spot keeps its value. So with no repairs left, they all do.
pub proof fn only_spots_change(start: Pixels, steps: [Step], place: Place) {
  require every step in steps { not step.spot.has(place) }
  claim pixel_after(start, steps, place) == pixel_in(start, place)
}

// Nothing in another scene has any effect on a pixel, even through a chain of repairs.
pub proof fn scenes_are_separate(
  layout: Layout,
  film: Film,
  start: Pixels,
  other: Pixels,
  steps: [Step],
  place: Place,
) {
  require every step in steps {
    any track: Track { film.step_for(layout, step.spot, track) == step }
  }

  require every near: Place {
    if film.is_same_scene(near.frame, place.frame) {
      pixel_in(start, near) == pixel_in(other, near)
    }
  }

  claim pixel_after(start, steps, place) == pixel_after(other, steps, place)

  if steps.last() is some(last) {
    earlier = steps[..steps.size - 1]
    scenes_are_separate(layout, film, start, other, earlier, place)
    if last.spot.has(place) {
      prove every near: Place {
        if last.reads(near) {
          pixel_after(start, earlier, near) == pixel_after(other, earlier, near)
        }
      } by {
        scenes_are_separate(layout, film, start, other, earlier, near)
      }

      same_fill(start, earlier, other, earlier, last, place)
    }
  }
}

// Where the border already agrees with the lenders, a matched fill is the same as a plain one.
pub proof fn agreement_changes_nothing(start: Pixels, earlier: [Step], step: Step, place: Place) {
  require step.matched_in is some(layout)
    and layout.contains(step.spot)
    and layout.format.fits(plain_fill(start, earlier, step, place))
  require every near: Place {
    if step.counts(near) {
      pixel_after(start, earlier, near) == plain_fill(start, earlier, step, near)
    }
  }

  claim fill(start, earlier, step, place)
    == fill(start, earlier, Step { ..step, matched_in: none }, place)

  brightness.agreement_measures_nothing(readings(start, earlier, step))
}
