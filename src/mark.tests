import ./areas { area_of }

expect parse("20-24:3x90+7+0") == Mark { area: area_of("20:3x90+7+0"), last: 24 }
expect parse("1:1x1+0+0@-2,1")?.motion == Motion { dx: -2, dy: 1 }
expect "{try parse("4-4:1x1+0+0@0,0")}" == "4:1x1+0+0"

test "a mark reads back from its text" (mark: Mark) { expect parse("{mark}") == mark }

test "a malformed spot is refused" {
  text = each(
    "",
    "4x3+1+1",
    "1:4x3+1",
    "1:4x3+1+1+1",
    "1:0x3+1+1",
    "1:4x0+1+1",
    "1:4x3+-1+1",
    "-1:4x3+1+1",
    "1:4+1+1",
    "1:4x3+1+99999999999999999999",
  )

  expect parse(text) is none
}

test "a malformed span is refused" {
  span = each("", "-", "1-", "-1", "1--2", "1-2-3", "1-+2", "1-x", "1 -2", "1-99999999999999999999")
  expect parse("{span}:1x1+0+0") is none
}

test "a malformed motion is refused" {
  motion = each(
    "",
    "1",
    "1,",
    ",1",
    "1,2,3",
    "1,2@1,2",
    "--1,0",
    "-,0",
    "+1,0",
    "1.5,0",
    "1, 2",
    "0,99999999999999999999",
  )
  expect parse("1:1x1+0+0@{motion}") is none
}
