// Finds what has to be worked out again when repairs are withdrawn, or borrow from other frames.
import ./area { Area, Region }
import ./film { Step }

// A repair as it was made, and as it should be now. That's none if it's withdrawn.
pub data Revision { was: Step, now: Step? } where if now is some(step) { step.spot == was.spot }

pub data Plan {
  is_stale: List<Bool>,  // for each revision, whether its spot has to be written again
  targets: List<Area>,   // those spots
  steps: List<Step>,     // what to replay on the scans, to find the targets' pixels
  inputs: Region,        // the scanned pixels which that reads
}

pub fn plan(revisions: [Revision]) -> Plan {
  (is_stale, targets) = find_stale(revisions)
  (steps, inputs) = find_needed(revisions.filter_map(revision => revision.now), targets)
  Plan { is_stale, targets, steps, inputs }
}

// Goes forward in time. A repair is stale if it's revised itself, or if it overlapped or borrowed
// from an earlier one that's stale.
fn find_stale(revisions: [Revision]) -> (List<Bool>, List<Area>) {
  var is_stale = List<Bool>(), spots = List<Area>(), stale = Region.of([])
  for revision in revisions {
    step = revision.was
    is_hit = revision.now != step
      or stale.overlaps(step.spot)
      or stale.overlaps(step.source_before())
      or stale.overlaps(step.source_after())
    is_stale.push(is_hit)
    if is_hit {
      spots.push(step.spot)
      stale.add(step.spot)
    }
  }

  (is_stale, spots)
}

// Goes back in time. A step is needed if it fills part of a target, or part of what a later one
// that's needed borrows.
fn find_needed(steps: [Step], targets: [Area]) -> (List<Step>, Region) {
  var needed = List<Step>(), inputs = Region.of(targets)
  for step in reverse steps {
    if inputs.overlaps(step.spot) {
      needed.push(step)
      inputs.add(step.source_before())
      inputs.add(step.source_after())
    }
  }

  (needed.reversed(), inputs)
}
