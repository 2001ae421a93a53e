// Notices when another program has changed repaired pixels, as by scanning the frame again. The
// saved pixels may then belong to another picture. A frame's seal is a checksum of what's in its
// spots, so it costs little however large the frame is.
import xxh
import ./area { Area, Frame }
import ./frames { Frames }
import ./history { History }
import ./problem { Problem }

// Fails if one of the touched frames isn't as the history left it.
pub fn verify(frames: Frames, history: History, touched: Set<Frame>) {
  for frame, spots in spots_in(history, touched) {
    if history.seals.get(frame) != seal(frames, spots) { fail Problem.changed_outside(frame) }
  }
}

pub fn renew(frames: Frames, edit history: History, touched: Set<Frame>) {
  history.seals.retain((frame, _) => not touched.has(frame))
  for frame, spots in spots_in(history, touched) { history.seals[frame] = seal(frames, spots) }
}

fn spots_in(history: History, touched: Set<Frame>) -> Map<Frame, List<Area>> {
  spots = history.repairs.map(repair => repair.spot).filter(spot => touched.has(spot.frame))
  spots.group_by(spot => spot.frame)
}

fn seal(frames: Frames, spots: [Area]) -> u64 {
  var hash = xxh.Xxh64.new()
  for spot in spots { hash.add(frames.read(spot).bytes) }
  hash.digest()
}
