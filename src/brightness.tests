// A gray border whose plain fill is 100 all around.
fn gray_correction(found: [Pixel]) -> Int {
  measure(found.map(pixel => Reading { found: pixel, filled: 100 }))[0]
}

test "a speck of dirt doesn't sway the correction" {
  expect gray_correction([112, each(0, 255), 112]) == 12
}

test "of two middle values the higher is taken, whatever their signs" {
  expect gray_correction([109, 101, 104, 102]) == 4
  expect gray_correction([91, 99, 96, 98]) == -2
  expect gray_correction([101, 95]) == 1
}

expect measure([]) == [0, 0, 0, 0]

test "each channel has its own median, which may come from a different pixel" {
  found: List<Pixel> = [0x0001_0009_0000_ffff, 0x0002_0007_0000_ffff, 0x0003_0008_0000_0000]
  expect measure(found.map(pixel => Reading { found: pixel, filled: 0x0005_0005_ffff_0000 }))
    == [0xffff, -0xffff, 3, -3]
}

test "too bright stays white and too dark stays black, and neither spills into another channel" {
  expect correct(0x00f0_0010_0005_00fa, [6, -6, 1, -1], white: 0x00ff_00ff_00ff_00ff)
    == 0x00ef_0011_0000_00ff
  expect correct(0x0001_00fa_0005_fffa, [6, -6, 6, 0xffff], white: 0xffff_ffff_ffff_ffff)
    == 0xffff_0100_0000_ffff
}
