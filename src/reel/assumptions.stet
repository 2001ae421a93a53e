// What the claims about pixels assume of the disk, and when they call a change right. None of this
// runs.
part of reel

// Whether what has been read so far is what the history says, for a reel with these scans. The
// frames have what the standing repairs left, and each repair's receipt leads to the scan's pixels.
pub spec fn Reel.is_from(self, scans: Pixels) -> Bool { @is_rescanned(scans, scans, Set()) }

// The same, for a reel that was repaired on the `former` scans, and whose adopted frames have since
// been replaced by those of `scans`.
pub spec fn Reel.is_rescanned(self, former: Pixels, scans: Pixels, adopted: Set<Frame>) -> Bool {
  could_be_scans(@history.layout, scans)
    and differ_only_in(adopted, former, scans)
    and @originals_show(former)
    and frames_show(@history, former, scans, adopted)
}

// What such a reel's frames hold at a place.
spec fn pixel_found(
  was: History,
  former: Pixels,
  scans: Pixels,
  adopted: Set<Frame>,
  place: Place,
) -> Pixel {
  if adopted.has(place.frame) {
    pixel_in(scans, place)
  } else {
    pixel_after(former, was.standing(), place)
  }
}

spec fn frames_show(was: History, former: Pixels, scans: Pixels, adopted: Set<Frame>) -> Bool {
  every Frames.read(from, area) returned block {
    if from.layout == was.layout and identical(from.files, was.film.files) {
      if adopted.has(area.frame) {
        shows(was.layout, block, scans, [])
      } else {
        shows(was.layout, block, former, was.standing())
      }
    }
  }
}

spec fn Reel.originals_show(self, scans: Pixels) -> Bool {
  every originals.load(_, layout, spot, receipt) returned block {
    is_saved = any part in @history.parts { part.spot == spot and part.original == receipt }
    if is_saved and layout == @history.layout { shows(layout, block, scans, []) }
  }
}

// Whether the blocks take frames that agree with the history `was`, on the `former` scans, to
// frames that agree with the change's history, on `scans`. Adopted frames start out as `scans`.
pub spec fn Change.is_right(
  self,
  was: History,
  former: Pixels,
  scans: Pixels,
  adopted: Set<Frame>,
) -> Bool {
  (every block in @blocks { shows(@history.layout, block, scans, @history.standing()) })
    and every place: Place {
      if not covers(@blocks.map(block => block.area), place) {
        pixel_found(was, former, scans, adopted, place)
          == pixel_after(scans, @history.standing(), place)
      }
    }
}
