// Finds what has to be worked out again when repairs are withdrawn, or borrow from other frames or
// from new scans.
part proofs/rework

import ./area { Area, Frame, Place, Region, covers }
import ./film { Step }
import ./replay { Pixels, differ_only_in, is_input, pixel_after }

// A repair as it was made, and as it should be now. That's none if it's withdrawn.
pub data Revision { was: Step, now: Step? } where if now is some(step) { step.spot == was.spot }

pub data Plan {
  is_stale: List<Bool>,  // for each revision, whether it's withdrawn or has to be redone
  targets: List<Area>,   // their spots, except in adopted frames
  steps: List<Step>,     // what to replay on the scans, to find the targets' pixels
  inputs: Region,        // the scanned pixels which that reads
}

pub spec fn as_made(revisions: [Revision]) -> [Step] { revisions.map(revision => revision.was) }

pub spec fn as_revised(revisions: [Revision]) -> [Step] {
  revisions.filter_map(revision => revision.now)
}

// Whether two replays leave the same pixels within the region.
spec fn agree_in(region: Region, a: Pixels, a_steps: [Step], b: Pixels, b_steps: [Step]) -> Bool {
  every place: Place {
    if region.has(place) {
      pixel_after(a, a_steps, place) == pixel_after(b, b_steps, place)
    }
  }
}

// `adopted` is the frames whose scans have been replaced.
pub fn plan(revisions: [Revision], adopted: Set<Frame>) -> Plan {
  // Outside the targets, the frames are already as if the revised repairs had been the only ones,
  // and had been made on the new scans.
  claim every former: Pixels, scans: Pixels, place: Place {
    if differ_only_in(adopted, former, scans)
        and not adopted.has(place.frame)
        and not covers(result.targets, place) {
      pixel_after(former, as_made(revisions), place)
        == pixel_after(scans, as_revised(revisions), place)
    }
  }

  // Inside them, the plan's steps make it so, given any footage that has the scans in the inputs.
  claim every scans: Pixels, footage: Pixels, place: Place {
    if covers(result.targets, place) and agree_in(result.inputs, scans, [], footage, []) {
      pixel_after(footage, result.steps, place) == pixel_after(scans, as_revised(revisions), place)
    }
  }

  // The scans themselves are such footage, and the inputs have all that the replay reads.
  claim every scans: Pixels, place: Place {
    if covers(result.targets, place) {
      pixel_after(scans, result.steps, place) == pixel_after(scans, as_revised(revisions), place)
    }
  }

  claim every place: Place {
    if is_input(result.steps, result.targets, place) { result.inputs.has(place) }
  }

  claim every step in result.steps { as_revised(revisions).has(step) }

  // Only marked spots are written, and none in an adopted frame.
  claim every target in result.targets { not adopted.has(target.frame) }
  claim every target in result.targets {
    any revision in revisions { revision.was.spot == target }
  }

  (is_stale, targets) = find_stale(revisions, adopted)
  (steps, inputs) = find_needed(revisions.filter_map(revision => revision.now), targets)
  Plan { is_stale, targets, steps, inputs }
}

// Goes forward in time. A repair is stale if it's revised itself, if it borrowed from an adopted
// frame, or if it overlapped, borrowed from or was matched to an earlier one that's stale.
fn find_stale(revisions: [Revision], adopted: Set<Frame>) -> (List<Bool>, List<Area>) {
  claim every former: Pixels, scans: Pixels, place: Place {
    if differ_only_in(adopted, former, scans)
        and not adopted.has(place.frame)
        and not covers(result.1, place) {
      pixel_after(former, as_made(revisions), place)
        == pixel_after(scans, as_revised(revisions), place)
    }
  }

  claim every spot in result.1 {
    not adopted.has(spot.frame) and any revision in revisions { revision.was.spot == spot }
  }

  var is_stale = List<Bool>(), spots = List<Area>(), stale = Region.of([])
  for done, revision in revisions {
    invariant every place: Place { stale.has(place) == covers(spots, place) }
    invariant every former: Pixels, scans: Pixels, place: Place {
      if differ_only_in(adopted, former, scans)
          and not adopted.has(place.frame)
          and not stale.has(place) {
        pixel_after(former, as_made(revisions[..done]), place)
          == pixel_after(scans, as_revised(revisions[..done]), place)
      }
    }

    // A plain step's window is its spot. It doesn't read that, but a repair that overlaps a stale
    // one is redone and reported all the same, so the window counts for every step.
    step = revision.was
    is_hit = revision.now != step
      or adopted.has(step.before.frame)
      or adopted.has(step.after.frame)
      or stale.overlaps(step.window())
      or stale.overlaps(step.source_before())
      or stale.overlaps(step.source_after())

    // A step that isn't hit reads just what it read before, so its fill is the same.
    prove every former: Pixels, scans: Pixels, place: Place {
      if differ_only_in(adopted, former, scans)
          and not is_hit
          and not adopted.has(place.frame)
          and step.spot.has(place) {
        replay.fill(former, as_made(revisions[..done]), step, place)
          == replay.fill(scans, as_revised(revisions[..done]), step, place)
      }
    } by {
      replay.same_fill(
        former,
        as_made(revisions[..done]),
        scans,
        as_revised(revisions[..done]),
        step,
        place,
      )
    }

    is_stale.push(is_hit)
    if is_hit and not adopted.has(step.spot.frame) {
      spots.push(step.spot)
      stale.add(step.spot)
    }
  }

  (is_stale, spots)
}

// Goes back in time. A step is needed if it fills part of a target, or part of what a later one
// that's needed reads.
pub fn find_needed(steps: [Step], targets: [Area]) -> (List<Step>, Region) {
  claim every scans: Pixels, footage: Pixels, place: Place {
    if covers(targets, place) and agree_in(result.1, scans, [], footage, []) {
      pixel_after(footage, result.0, place) == pixel_after(scans, steps, place)
    }
  }

  claim every place: Place {
    if is_input(result.0, targets, place) { result.1.has(place) }
  }

  claim every step in result.0 { steps.has(step) }

  var needed = List<Step>(), inputs = Region.of(targets)
  spec wanted = inputs
  for at, step in reverse steps {
    invariant suffices(inputs, steps[..at], needed.reversed(), wanted, steps)
    invariant every place: Place {
      if is_input(needed, targets, place) { inputs.has(place) }
    }

    if inputs.overlaps(step.spot) {
      spec fewer = inputs
      spec later = needed.reversed()
      needed.push(step)
      inputs.add(step.source_before())
      inputs.add(step.source_after())

      // Only what's read counts here, unlike in `find_stale`, and a plain fill reads none of its
      // own frame. Its window would bring in the repairs under it, and their saved pixels.
      if step.matched_in is not none { inputs.add(step.window()) }
      proof keeping_suffices(step, fewer, inputs, steps[..at], later, wanted, steps)
    } else {
      proof skipping_suffices(step, inputs, steps[..at], needed.reversed(), wanted, steps)
    }
  }

  (needed.reversed(), inputs)
}
