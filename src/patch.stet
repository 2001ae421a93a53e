// Rectangles of pixels in memory, and how to blend and stack them.
import ./area { Area, Frame, Place }

// Up to four channels of 16 bits each, with the first in the lowest bits.
pub type Pixel = u64

// Averages two pixels channel by channel, and rounds halves up.
pub fn blend(a: Pixel, b: Pixel) -> Pixel {
  // The mask keeps a channel's lowest bit from shifting into the channel below it.
  (a | b) - (((a ^ b) >> 1) & 0x7fff_7fff_7fff_7fff)
}

// The pixels of an area, from the top row down.
pub type Patch { pub readonly area: Area, pub readonly rows: List<List<Pixel>> }
  claim @rows.size == @area.height
  claim every row in @rows { row.size == @area.width }

// `pixel_at` takes a column and a row, counted from the area's own corner.
pub fn Patch.filled_by(area: Area, pixel_at: fn(Int, Int) -> Pixel) -> Patch {
  rows = List.filled_by(area.height, y => List.filled_by(area.width, x => pixel_at(x, y)))
  Patch { area, rows }
}

// Blends two patches of the area's size.
pub fn Patch.between(area: Area, before: Patch, after: Patch) -> Patch {
  Patch.filled_by(area, (x, y) => blend(before.rows[y][x], after.rows[y][x]))
}

// Takes the other patch's pixels wherever the two overlap.
pub fn Patch.paste(edit self, other: Patch) {
  if not @area.overlaps(other.area) { return }

  for y in max(@area.top, other.area.top)..min(@area.bottom(), other.area.bottom()) {
    for x in max(@area.left, other.area.left)..min(@area.right(), other.area.right()) {
      @rows[y - @area.top][x - @area.left] = other.rows[y - other.area.top][x - other.area.left]
    }
  }
}

// Patches that lie on top of the frames. Where two overlap, the later one shows.
pub type Layers { by_frame: Map<Frame, List<Patch>> }

pub fn Layers.new() -> Layers { Layers { by_frame: Map() } }

pub fn Layers.add(edit self, take patch: Patch) {
  @by_frame.get_or_insert(patch.area.frame, []).push(patch)
}

// Returns what shows when the layers are laid over `base`.
pub fn Layers.over(self, take base: Patch) -> Patch {
  layers = @by_frame.get(base.area.frame) else return base
  for layer in layers { base.paste(layer) }
  base
}
