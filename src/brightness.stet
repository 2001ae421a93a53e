// Measures how much brighter a frame is than its lenders, and corrects a fill by that much.
import ./patch { Channel, Pixel, channel, pixel_of }

// One pixel of a spot's border: what the spot's frame has there, and what a plain fill would give.
pub data Reading { found: Pixel, filled: Pixel }

type Difference = Int where -0xffff <= it <= 0xffff

// What to add to each channel.
pub type Correction = [Difference; 4]

spec fn Reading.difference(self, index: Int) -> Int {
  channel(@found, index) - channel(@filled, index)
}

// Whether the value is the middle one of a channel's differences, or the higher of two middle ones.
// With no differences, it's 0.
pub spec fn is_median(value: Int, border: [Reading], index: Int) -> Bool {
  if border.is_empty() { return value == 0 }
  border.count(reading => reading.difference(index) < value)
    <= border.size / 2
    < border.count(reading => reading.difference(index) <= value)
}

pub fn measure(border: [Reading]) -> Correction {
  claim every index in 0..4 { is_median(result[index], border, index) }

  [median(border, 0), median(border, 1), median(border, 2), median(border, 3)]
}

fn median(border: [Reading], index: Int) -> Difference {
  require 0 <= index < 4
  claim is_median(result, border, index)

  if border.is_empty() { return 0 }
  var differences =
    border.map(reading => level(reading.found, index) - level(reading.filled, index))

  spec unsorted = differences
  differences.sort()

  // Sorting changes no count, so what holds of the sorted list holds of the border.
  spec middle = differences[differences.size / 2]
  proof middle_splits(differences, differences.size / 2)
  prove border.count(reading => reading.difference(index) < middle)
    == unsorted.count(value => value < middle)
  prove border.count(reading => reading.difference(index) <= middle)
    == unsorted.count(value => value <= middle)
  differences[differences.size / 2]
}

// In a sorted list, an item's position says how many are below it.
proof fn middle_splits(values: [Int], at: Int) {
  require 0 <= at < values.size
  require every i in 0..values.size {
    every j in i..values.size { values[i] <= values[j] }
  }

  claim values.count(value => value < values[at]) <= at < values.count(value => value <= values[at])
}

pub proof fn agreement_measures_nothing(border: [Reading]) {
  require every reading in border { reading.found == reading.filled }
  claim every index in 0..4 { measure(border)[index] == 0 }
}

// Adds the correction, and keeps each channel between 0 and what it is in `white`.
pub fn correct(plain: Pixel, correction: Correction, white: Pixel) -> Pixel {
  claim never panics
  claim every index in 0..4 {
    sum = channel(plain, index) + correction[index]
    channel(result, index) == max(0, min(sum, channel(white, index)))
  }

  // It never wraps around: brightening never darkens a pixel, and darkening never brightens one.
  claim every index in 0..4 {
    if channel(plain, index) <= channel(white, index) {
      if correction[index] >= 0 {
        channel(plain, index) <= channel(result, index) <= channel(white, index)
      } else {
        channel(result, index) <= channel(plain, index)
      }
    }
  }

  pixel_of(
    limit(level(plain, 0) + correction[0], level(white, 0)),
    limit(level(plain, 1) + correction[1], level(white, 1)),
    limit(level(plain, 2) + correction[2], level(white, 2)),
    limit(level(plain, 3) + correction[3], level(white, 3)),
  )
}

fn level(pixel: Pixel, index: Int) -> Int {
  require 0 <= index < 4
  claim result == channel(pixel, index)

  Int((pixel >> (16 * index)) & 0xffff)
}

fn limit(value: Int, largest: Int) -> Channel { u64(value.clamp(0, largest)) }
