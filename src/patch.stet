// Rectangles of pixels in memory, and how to blend and stack them.
import ./area { Area, Distance, Frame, Place }

// Up to four channels of 16 bits each, with the first in the lowest bits.
pub type Pixel = u64

pub type Channel = u64 where it <= 0xffff

pub spec fn channel(pixel: Pixel, index: Int) -> Int {
  match index {
    0 => pixel & 0xffff
    1 => (pixel >> 16) & 0xffff
    2 => (pixel >> 32) & 0xffff
    else => pixel >> 48
  }
}

// How much each of two pixels counts in a blend.
pub data Weights { a: Distance, b: Distance }

// Takes the weighted average of two pixels, channel by channel, and rounds halves up.
pub fn blend(a: Pixel, b: Pixel, weights: Weights) -> Pixel {
  claim never panics
  claim every index in 0..4 {
    is_rounded(
      channel(result, index),
      channel(a, index) * weights.a + channel(b, index) * weights.b,
      weights.a + weights.b,
    )
  }

  // A fill is never brighter than both of its lenders, or darker than both.
  claim every index in 0..4 {
    min(channel(a, index), channel(b, index))
      <= channel(result, index)
      <= max(channel(a, index), channel(b, index))
  }

  // Most spots are on one frame, and this spares them the divisions.
  if weights.a == weights.b { return average(a, b) }

  pixel_of(
    blend_channel(a & 0xffff, b & 0xffff, weights),
    blend_channel((a >> 16) & 0xffff, (b >> 16) & 0xffff, weights),
    blend_channel((a >> 32) & 0xffff, (b >> 32) & 0xffff, weights),
    blend_channel(a >> 48, b >> 48, weights),
  )
}

// Whether `value` is the whole number nearest to sum / count, or the higher one if two are as near.
spec fn is_rounded(value: Int, sum: Int, count: Int) -> Bool {
  -count < 2 * (value * count - sum) <= count
}

fn blend_channel(a: Channel, b: Channel, weights: Weights) -> Channel {
  claim never panics
  claim is_rounded(Int(result), Int(a) * weights.a + Int(b) * weights.b, weights.a + weights.b)
  claim min(a, b) <= result <= max(a, b)

  total = weights.a + weights.b
  u64((Int(a) * weights.a + Int(b) * weights.b + total / 2) / total)
}

pub fn pixel_of(first: Channel, second: Channel, third: Channel, fourth: Channel) -> Pixel {
  claim channel(result, 0) == first and channel(result, 1) == second
  claim channel(result, 2) == third and channel(result, 3) == fourth

  first | (second << 16) | (third << 32) | (fourth << 48)
}

fn average(a: Pixel, b: Pixel) -> Pixel {
  claim never panics
  claim every index in 0..4 {
    channel(result, index) == (channel(a, index) + channel(b, index) + 1) / 2
  } by bits

  // The mask keeps a channel's lowest bit from shifting into the channel below it.
  (a | b) - (((a ^ b) >> 1) & 0x7fff_7fff_7fff_7fff)
}

// The pixels of an area, from the top row down.
pub type Patch { pub readonly area: Area, pub readonly rows: List<List<Pixel>> }
  claim @rows.size == @area.height
  claim every row in @rows { row.size == @area.width }

// The pixel at a place in the patch's area.
pub spec fn Patch.at(self, place: Place) -> Pixel {
  row = @rows.get(place.y - @area.top) else return 0
  row.get(place.x - @area.left) else 0
}

// The same, for code.
pub fn Patch.get(self, place: Place) -> Pixel {
  require @area.has(place)
  claim result == @at(place)

  @rows[place.y - @area.top][place.x - @area.left]
}

// `pixel_at` takes a column and a row, counted from the area's own corner.
pub fn Patch.filled_by(area: Area, pixel_at: fn(Int, Int) -> Pixel) -> Patch {
  rows = List.filled_by(area.height, y => List.filled_by(area.width, x => pixel_at(x, y)))
  Patch { area, rows }
}

// Blends two patches of the area's size.
pub fn Patch.between(area: Area, before: Patch, after: Patch, weights: Weights) -> Patch {
  require before.area.width == area.width, before.area.height == area.height
  require after.area.width == area.width, after.area.height == area.height
  claim result.area == area
  claim every place: Place {
    if area.has(place) {
      result.at(place) == blend(
        before.at(area.carry(place, before.area.corner())),
        after.at(area.carry(place, after.area.corner())),
        weights,
      )
    }
  }

  Patch.filled_by(area, (x, y) => blend(before.rows[y][x], after.rows[y][x], weights))
}

// Takes the other patch's pixels wherever the two overlap.
pub fn Patch.paste(edit self, other: Patch) {
  claim @area == old @area
  claim every place: Place {
    if @area.has(place) {
      @at(place) == if other.area.has(place) { other.at(place) } else { (old self).at(place) }
    }
  }

  if not @area.overlaps(other.area) { return }

  for y in max(@area.top, other.area.top)..min(@area.bottom(), other.area.bottom()) {
    for x in max(@area.left, other.area.left)..min(@area.right(), other.area.right()) {
      // The rows above are done, and so is this one up to x.
      invariant every place: Place {
        if @area.has(place) {
          is_done = place.y < y or (place.y == y and place.x < x)
          @at(place)
            == if other.area.has(place) and is_done {
              other.at(place)
            } else {
              (old self).at(place)
            }
        }
      }

      @rows[y - @area.top][x - @area.left] = other.rows[y - other.area.top][x - other.area.left]
    }
  }
}

// Patches that lie on top of the frames. Where two overlap, the later one shows.
pub type Layers { by_frame: Map<Frame, List<Patch>> }

// What shows at a place where the frame itself has the pixel `under`.
pub spec fn Layers.at(self, place: Place, under: Pixel) -> Pixel {
  topmost(@by_frame.get(place.frame) else [], place, under)
}

spec fn topmost(layers: [Patch], place: Place, under: Pixel) -> Pixel {
  last = layers.last() else return under
  if last.area.has(place) {
    last.at(place)
  } else {
    topmost(layers[..layers.size - 1], place, under)
  }
}

pub fn Layers.new() -> Layers {
  claim every place: Place, under: Pixel { result.at(place, under) == under }

  Layers { by_frame: Map() }
}

pub fn Layers.add(edit self, take patch: Patch) {
  claim every place: Place, under: Pixel {
    @at(place, under)
      == if (old patch).area.has(place) {
        (old patch).at(place)
      } else {
        (old self).at(place, under)
      }
  }

  @by_frame.get_or_insert(patch.area.frame, []).push(patch)
}

// Returns what shows when the layers are laid over `base`.
pub fn Layers.over(self, take base: Patch) -> Patch {
  claim result.area == (old base).area
  claim every place: Place {
    if result.area.has(place) { result.at(place) == @at(place, (old base).at(place)) }
  }

  layers = @by_frame.get(base.area.frame) else return base
  for done, layer in layers {
    invariant every place: Place {
      if base.area.has(place) {
        base.at(place) == topmost(layers[..done], place, (old base).at(place))
      }
    }

    base.paste(layer)
  }

  base
}
