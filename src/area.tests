import ./areas { area_of }

expect area_of("12:4x3+100+0") == Area { frame: 12, left: 100, top: 0, width: 4, height: 3 }

test "an area reads back from its text" (area: Area) { expect area_of("{area}") == area }

test "areas overlap only if they share a pixel" {
  area = area_of("1:2x2+2+2")
  expect area.overlaps(area_of(each("1:1x1+3+3", "1:9x1+0+2", "1:9x9+0+0")))
  expect not area.overlaps(
    area_of(each("2:2x2+2+2", "1:2x2+0+2", "1:2x2+4+2", "1:2x2+2+0", "1:2x2+2+4"))
  )
}
