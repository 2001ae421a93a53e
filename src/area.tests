fn spot(text: Str) -> Area { parse(text) else panic("not a spot") }

expect parse("12:4x3+100+0") == Area { frame: 12, left: 100, top: 0, width: 4, height: 3 }

test "an area reads back from its text" (area: Area) { expect parse("{area}") == area }

test "a malformed spot is refused" {
  text = each(
    "",
    "4x3+1+1",
    "1:4x3+1",
    "1:4x3+1+1+1",
    "1:0x3+1+1",
    "1:4x0+1+1",
    "1:4x3+-1+1",
    "-1:4x3+1+1",
    "1:4+1+1",
    "1:4x3+1+99999999999999999999",
  )

  expect parse(text) is none
}

test "areas overlap only if they share a pixel" {
  area = spot("1:2x2+2+2")
  expect area.overlaps(spot(each("1:1x1+3+3", "1:9x1+0+2", "1:9x9+0+0")))
  expect not area.overlaps(
    spot(each("2:2x2+2+2", "1:2x2+0+2", "1:2x2+4+2", "1:2x2+2+0", "1:2x2+2+4"))
  )
}
