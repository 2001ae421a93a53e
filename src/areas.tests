// A helper for the tests that write their rectangles as text.
import ./area { Area }
import ./mark

// The text is a spot on one frame, FRAME:WIDTHxHEIGHT+LEFT+TOP.
pub fn area_of(text: Str) -> Area { mark.parse(text)?.area else panic("not a spot") }
