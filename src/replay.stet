// Works out the pixels that a sequence of repairs leaves.
import io
import ./area { Area, Frame, Place, covers }
import ./brightness { Reading }
import ./film { Film, Step }
import ./layout { Layout }
import ./mark { Track }
import ./patch { Layers, Patch, Pixel }
import ./problem { Problem }

// The frames as they were before the steps that are being replayed.
pub port Footage {
  read(area: Area) -> Patch fails io.Error | Problem
    guarded claim if succeeds { result.area == area }
}

// Every pixel of every frame, for claims.
pub type Pixels = SpecMap<Place, Pixel>

pub spec fn pixel_in(pixels: Pixels, place: Place) -> Pixel { pixels.get(place) else 0 }

pub spec fn differ_only_in(frames: Set<Frame>, a: Pixels, b: Pixels) -> Bool {
  every place: Place {
    frames.has(place.frame) or pixel_in(a, place) == pixel_in(b, place)
  }
}

// What repairs mean: the pixel at a place once the steps have been made, in order, on `start`.
pub spec fn pixel_after(start: Pixels, steps: [Step], place: Place) -> Pixel {
  last = steps.last() else return pixel_in(start, place)
  earlier = steps[..steps.size - 1]
  if not last.spot.has(place) { return pixel_after(start, earlier, place) }
  patch.blend(
    pixel_after(start, earlier, last.spot.carry(place, last.before)),
    pixel_after(start, earlier, last.spot.carry(place, last.after)),
    last.weights,
  )
}

// Claims name this and not the port, so that they also hold under the program's own provider.
fn fetch(area: Area) -> Patch { Footage.read(area) }

// Each read so far gave what the earlier steps left on `start`.
pub spec fn footage_is(start: Pixels, earlier: [Step]) -> Bool {
  every fetch(_) returned got { shows(got, start, earlier) }
}

pub spec fn shows(shown: Patch, start: Pixels, steps: [Step]) -> Bool {
  every place: Place {
    if shown.area.has(place) { shown.at(place) == pixel_after(start, steps, place) }
  }
}

spec fn are_fills_of(fills: Layers, start: Pixels, earlier: [Step], steps: [Step]) -> Bool {
  every place: Place {
    fills.at(place, pixel_after(start, earlier, place))
      == pixel_after(start, earlier + steps, place)
  }
}

// Whether the place is in a target, or is borrowed by one of the steps.
pub spec fn is_input(steps: [Step], targets: [Area], place: Place) -> Bool {
  covers(targets, place) or any step in steps {
    step.source_before().has(place) or step.source_after().has(place)
  }
}

// Returns what each target holds once the steps have been made, in order.
pub fn render(steps: [Step], targets: [Area]) -> List<Patch> {
  claim if succeeds { result.map(rendered => rendered.area) == targets }
  claim every start: Pixels, earlier: [Step] {
    if succeeds and footage_is(start, earlier) {
      every rendered in result { shows(rendered, start, earlier + steps) }
    }
  }

  claim every fetch(_) returned got {
    every place: Place {
      if got.area.has(place) { is_input(steps, targets, place) }
    }
  }

  var fills = Layers.new()
  for done, step in steps {
    invariant every start: Pixels, earlier: [Step] {
      if footage_is(start, earlier) { are_fills_of(fills, start, earlier, steps[..done]) }
    }

    // A step borrows from its lenders as the earlier steps left them.
    before = fills.over(fetch(step.source_before()))
    after = fills.over(fetch(step.source_after()))
    plain = Patch.between(step.window(), before, after, step.weights)
    if step.matched_in is some(layout) {
      found = fills.over(fetch(step.window()))
      fills.add(matched_fill(step, plain, found, layout.format.white()))
    } else {
      fills.add(plain)
    }
  }

  var patches = List<Patch>()
  for done, target in targets {
    invariant patches.map(rendered => rendered.area) == targets[..done]
    invariant every start: Pixels, earlier: [Step] {
      if footage_is(start, earlier) {
        are_fills_of(fills, start, earlier, steps)
          and every rendered in patches { shows(rendered, start, earlier + steps) }
      }
    }

    patches.push(fills.over(fetch(target)))
  }

  patches
}

// Returns the fill of the step's spot, given the plain fill of its window and what the frame has
// there.
fn matched_fill(step: Step, plain: Patch, found: Patch, white: Pixel) -> Patch {
  require plain.area == step.window(), found.area == step.window()

  correction = brightness.measure(step.border()
    .map(place => Reading { found: found.get(place), filled: plain.get(place) }))

  spot = step.spot
  Patch.filled_by(spot, (x, y) => {
    place = Place { frame: spot.frame, x: spot.left + x, y: spot.top + y }
    brightness.correct(plain.get(place), correction, white)
  })
}

// A pixel outside every spot keeps its value. So with no repairs left, they all do.
pub proof fn only_spots_change(start: Pixels, steps: [Step], place: Place) {
  require every step in steps { not step.spot.has(place) }
  claim pixel_after(start, steps, place) == pixel_in(start, place)
}

// Nothing in another scene has any effect on a pixel, even through a chain of repairs.
pub proof fn scenes_are_separate(
  layout: Layout,
  film: Film,
  start: Pixels,
  other: Pixels,
  steps: [Step],
  place: Place,
) {
  require every step in steps {
    any track: Track { film.step_for(layout, step.spot, track) == step }
  }

  require every near: Place {
    if film.is_same_scene(near.frame, place.frame) {
      pixel_in(start, near) == pixel_in(other, near)
    }
  }

  claim pixel_after(start, steps, place) == pixel_after(other, steps, place)

  if steps.last() is some(last) {
    earlier = steps[..steps.size - 1]
    scenes_are_separate(layout, film, start, other, earlier, place)
    if last.spot.has(place) {
      scenes_are_separate(layout, film, start, other, earlier, last.spot.carry(place, last.before))
      scenes_are_separate(layout, film, start, other, earlier, last.spot.carry(place, last.after))
    }
  }
}
