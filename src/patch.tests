import ./areas { area_of }

fn solid(spot: Str, pixel: Pixel) -> Patch { Patch.filled_by(area_of(spot), (_, _) => pixel) }

const even = Weights { a: 1, b: 1 }

expect blend(0xffff_0000_0001_00ff, 0xffff_ffff_0000_0100, even) == 0xffff_8000_0001_0100

test "each channel is averaged on its own" (a: Pixel, b: Pixel) {
  shift = each(0, 16, 32, 48)
  sum = ((a >> shift) & 0xffff) + ((b >> shift) & 0xffff)
  expect ((blend(a, b, even) >> shift) & 0xffff) == (sum + 1) / 2
}

test "a weighted blend rounds halves up, whichever pixel is brighter" {
  expect blend(0, 2, Weights { a: 3, b: 1 }) == 1
  expect blend(2, 0, Weights { a: 3, b: 1 }) == 2
  expect blend(0, 1, Weights { a: 2, b: 1 }) == 0
  expect blend(1, 0, Weights { a: 2, b: 1 }) == 1
}

test "each channel is weighted on its own" (a: Pixel, b: Pixel, weights: Weights) {
  shift = each(0, 16, 32, 48)
  sum = Int((a >> shift) & 0xffff) * weights.a + Int((b >> shift) & 0xffff) * weights.b
  total = weights.a + weights.b
  expect Int((blend(a, b, weights) >> shift) & 0xffff) == (2 * sum + total) / (2 * total)
}

test "a patch between two others blends the pixels in the same position" {
  before = Patch.filled_by(area_of("1:2x2+5+5"), (x, y) => u64(10 * y + 2 * x))
  middle = Patch.between(before.area.in_frame(2), before, solid("3:2x2+5+5", 100), even)
  expect middle.rows == [[50, 51], [55, 56]]
}

test "the latest layer shows, and only in its own frame and rectangle" {
  var layers = Layers.new()
  layers.add(solid("1:3x2+0+0", 1))
  layers.add(solid("1:9x9+2+1", 2))
  layers.add(solid("2:9x9+0+0", 3))
  expect layers.over(solid("1:3x3+1+0", 0)).rows == [[1, 1, 0], [1, 2, 2], [0, 2, 2]]
  expect layers.over(solid("3:1x1+0+0", 7)).rows == [[7]]
}
