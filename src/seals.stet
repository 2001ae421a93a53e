// Notices when another program has changed repaired pixels, as by scanning the frame again. The
// saved pixels may then belong to another picture. A frame's seal is a checksum of what's in its
// spots, so it costs little however large the frame is.
import xxh
import ./area { Area, Frame }
import ./frames { Frames }
import ./history { History }
import ./layout { Block }

// Returns the touched frames that aren't as the history left them.
pub fn find_broken(frames: Frames, history: History, touched: Set<Frame>) -> Set<Frame> {
  // No spot of those frames is left out of the comparison.
  claim if succeeds {
    every repair in history.repairs {
      frame = repair.spot.frame
      if touched.has(frame) and not result.has(frame) {
        any seal(_, spots) returned found {
          spots.has(repair.spot) and history.seals.get(frame) == found
        }
      }
    }
  }

  var broken = Set<Frame>()
  by_frame = history.spots_in(touched).group_by(spot => spot.frame)
  prove every repair in history.repairs {
    if touched.has(repair.spot.frame) {
      by_frame.get(repair.spot.frame) is some(spots) and spots.has(repair.spot)
    }
  }

  for frame, spots in by_frame {
    invariant every checked, group in by_frame {
      if not _rest.has(checked) and not broken.has(checked) {
        any seal(_, sealed) returned found {
          sealed == group and history.seals.get(checked) == found
        }
      }
    }

    if history.seals.get(frame) != seal(frames, spots) { broken.add(frame) }
  }

  broken
}

pub fn remove(edit history: History, unsealed: Set<Frame>) {
  history.seals.retain((frame, _) => not unsealed.has(frame))
}

// Seals what the touched frames hold now.
pub fn renew(frames: Frames, edit history: History, touched: Set<Frame>) {
  remove(edit history, touched)
  for frame, spots in history.spots_in(touched).group_by(spot => spot.frame) {
    history.seals[frame] = seal(frames, spots)
  }
}

// The seals of frames that hold these blocks, given one for each of their spots.
pub fn of_blocks(blocks: [Block]) -> Map<Frame, u64> {
  var seals = Map<Frame, u64>()
  for frame, expected in blocks.group_by(block => block.area.frame) {
    var hash = xxh.Xxh64.new()
    for block in expected { hash.add(block.bytes) }
    seals[frame] = hash.digest()
  }

  seals
}

fn seal(frames: Frames, spots: [Area]) -> u64 {
  claim if succeeds {
    every spot in spots {
      any Frames.read(_, area) returned block {
        area == spot and xxh.Xxh64.add(d: block.bytes) called
      }
    }
  }

  var hash = xxh.Xxh64.new()
  for spot in spots { hash.add(frames.read(spot).bytes) }
  hash.digest()
}
