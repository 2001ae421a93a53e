// Notices when another program has changed repaired pixels, as by scanning the frame again. The
// saved pixels may then belong to another picture. A frame's seal is a checksum of what's in its
// spots, so it costs little however large the frame is.
//
// Only this module reads or changes a history's `seals` and `guessed`. A change calls `prepare`
// before it writes its frames, and `renew` afterward.
import xxh
import ./area { Area, Frame }
import ./frames { Frames }
import ./history { History }
import ./layout { Block }
import ./problem { Problem }
import ./reel { Change, Reel }
import ./rework

// Returns the touched frames that aren't as the history left them.
pub fn find_broken(frames: Frames, history: History, touched: Set<Frame>) -> Set<Frame> {
  // No spot of those frames is left out of the comparison.
  claim if succeeds {
    every part in history.parts {
      frame = part.spot.frame
      if touched.has(frame) and not result.has(frame) {
        any seal(_, spots) returned found {
          spots.has(part.spot) and history.seals.get(frame) == found
        }
      }
    }
  }

  var broken = Set<Frame>()
  by_frame = history.spots_in(touched).group_by(spot => spot.frame)
  prove every part in history.parts {
    if touched.has(part.spot.frame) {
      by_frame.get(part.spot.frame) is some(spots) and spots.has(part.spot)
    }
  }

  for frame, spots in by_frame {
    invariant every checked, group in by_frame {
      if not _rest.has(checked) and not broken.has(checked) {
        any seal(_, sealed) returned found {
          sealed == group and history.seals.get(checked) == found
        }
      }
    }

    if history.seals.get(frame) != seal(frames, spots) { broken.add(frame) }
  }

  broken
}

// Fails if any of these frames has repairs, and may still hold all that they left.
pub fn check_rescanned(reel: Reel, adopted: Set<Frame>) {
  history = reel.history
  repaired = Set.of(history.spots_in(adopted).map(spot => spot.frame))
  changed = find_broken(reel.frames(), history, repaired.difference(history.guessed))
  suspect = repaired.difference(changed)
  if suspect.has_any(history.guessed) { fail Problem.maybe_repaired(suspect.keys()) }
  if not suspect.is_empty() { fail Problem.still_repaired(suspect.keys()) }
}

// Brings the seals and guesses of the change's history up to date, except for the seals that
// `renew` will read from the frames. `broken` is the frames that it's being forced onto.
pub fn prepare(reel: Reel, edit change: Change, broken: Set<Frame>) {
  claim change.history.differs_only_in_seals((old change).history)

  edit next = change.history
  remove_seals(edit next, change.adopted)

  // A forced change may leave some of the other program's pixels in spots that it doesn't write. If
  // the frame were sealed as it's found, the next command would overwrite those without being
  // forced. So it's sealed with what its repairs would give now, which may not be what they left.
  if not broken.is_empty() {
    remove_seals(edit next, broken)
    expected = work_out(reel, next, broken)
    for frame, sealed in expected { next.seals[frame] = sealed }
    unwritten = with_unwritten_spots(next, change.blocks, broken)
    next.guessed.add_all(find_unrepeatable(reel, unwritten))
  }

  // A guess is about what the earlier repairs left, so it outlasts a new seal. It ends when one
  // change withdraws, drops or redoes all of its frame's spots.
  next.guessed = with_unwritten_spots(next, change.blocks, next.guessed)
}

// Seals what these frames hold now.
pub fn renew(frames: Frames, edit history: History, intact: Set<Frame>) {
  claim history.differs_only_in_seals(old history)

  remove_seals(edit history, intact)
  for frame, spots in history.spots_in(intact).group_by(spot => spot.frame) {
    history.seals[frame] = seal(frames, spots)
  }
}

// This leaves the frames' guesses, which only `prepare` ends.
fn remove_seals(edit history: History, among: Set<Frame>) {
  history.seals.retain((frame, _) => not among.has(frame))
}

// Those of these frames in which the history has a spot that isn't one of the blocks.
fn with_unwritten_spots(history: History, blocks: [Block], among: Set<Frame>) -> Set<Frame> {
  if among.is_empty() { return Set() }
  written = Set.of(blocks.map(block => block.area).filter(area => among.has(area.frame)))
  Set.of(history.spots_in(among).filter(spot => not written.has(spot)).map(spot => spot.frame))
}

// Returns those of these frames whose repairs can't be shown to give what they gave before, as
// when a lender or a border has changed.
fn find_unrepeatable(reel: Reel, among: Set<Frame>) -> Set<Frame> {
  // A repair can be withdrawn even if what it borrowed is lost.
  expected = work_out(reel, reel.history, among) catch _ { return among }
  Set.of(among.keys().filter(frame => expected.get(frame) != reel.history.seals.get(frame)))
}

// The seals that these frames would have, if the history's repairs were made again.
fn work_out(reel: Reel, history: History, among: Set<Frame>) -> Map<Frame, u64> {
  spots = history.spots_in(among)
  (steps, inputs) = rework.find_needed(history.steps(), spots)
  rendered = reel.render_onto_scans(steps, spots, inputs)

  var seals = Map<Frame, u64>()
  for frame, blocks in rendered.group_by(block => block.area.frame) {
    seals[frame] = checksum(add => for block in blocks { add(block) })
  }

  seals
}

// The seal of what one frame's spots hold now.
fn seal(frames: Frames, spots: [Area]) -> u64 {
  claim if succeeds {
    every spot in spots {
      any Frames.read(_, area) returned block {
        area == spot and xxh.Xxh64.add(d: block.bytes) called
      }
    }
  }

  checksum(add => for spot in spots { add(frames.read(spot)) })
}

// A frame's blocks are added one at a time, oldest spot first, so they needn't all be in memory.
fn checksum<E>(add_blocks: fn(fn(Block)) fails E) -> u64 {
  var hash = xxh.Xxh64.new()
  add_blocks(block => hash.add(block.bytes))
  hash.digest()
}
