// Measures how much brighter a frame is than its lenders, and corrects a fill by that much.
import ./patch { Channel, Pixel, channel, pixel_of }

// One pixel of a spot's border: what the spot's frame has there, and what a plain fill would give.
pub data Reading { found: Pixel, filled: Pixel }

type Difference = Int where -0xffff <= it <= 0xffff

// What to add to each channel.
pub type Correction = [Difference; 4]

pub fn measure(border: [Reading]) -> Correction {
  [median(border, 0), median(border, 1), median(border, 2), median(border, 3)]
}

// The median of one channel's differences. Of two middle values it's the higher, and of none
// it's 0.
fn median(border: [Reading], index: Int) -> Difference {
  if border.is_empty() { return 0 }
  var differences =
    border.map(reading => { level(reading.found, index) - level(reading.filled, index) })

  differences.sort()
  differences[differences.size / 2]
}

// Adds the correction, and keeps each channel between 0 and what it is in `white`.
pub fn correct(plain: Pixel, correction: Correction, white: Pixel) -> Pixel {
  pixel_of(
    limit(level(plain, 0) + correction[0], level(white, 0)),
    limit(level(plain, 1) + correction[1], level(white, 1)),
    limit(level(plain, 2) + correction[2], level(white, 2)),
    limit(level(plain, 3) + correction[3], level(white, 3)),
  )
}

fn level(pixel: Pixel, index: Int) -> Int {
  require 0 <= index < 4
  claim result == channel(pixel, index)

  Int((pixel >> (16 * index)) & 0xffff)
}

fn limit(value: Int, largest: Int) -> Channel { u64(value.clamp(0, largest)) }
