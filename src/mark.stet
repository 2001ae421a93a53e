// A spot as a restorer marks it, which may stay for several frames while the picture moves.
import bytes { Bytes }
import ./area { Area, Frame, max_distance }

// How many pixels the picture moves right and down with each frame.
pub data Motion { dx: Int = 0, dy: Int = 0 }

pub Motion is Bytes

// The same rectangle on each frame from the area's own to `last`, which are its span.
// As text, it's FIRST[-LAST]:WIDTHxHEIGHT+LEFT+TOP[@DX,DY].
pub data Mark { area: Area, last: Frame, motion: Motion = Motion {} }

pub Mark is Shown {
  fn text(self) -> Text {
    span = if @last == @area.frame { "{@last}" } else { "{@area.frame}-{@last}" }
    motion = if @motion == Motion {} { "" } else { "@{@motion.dx},{@motion.dy}" }
    "{span}:{@area.rectangle()}{motion}"
  }
}

pub fn parse(text: Str) -> Mark? {
  (spot, motion) = text.cut('@')
  (span, some(rectangle)) = spot.cut(':') else return none
  (first, last) = span.cut('-')
  Mark {
    area: try area.parse_rectangle(rectangle, try parse_frame(first)),
    last: try parse_frame(last else first),
    motion: if motion is some(given) { try parse_motion(given) } else { Motion {} },
  }
}

fn parse_frame(text: Str) -> Frame? { Frame.of(try text.parse_digits(10)) }

fn parse_motion(text: Str) -> Motion? {
  if text.has('+') { return none }
  (dx, some(dy)) = text.cut(',') else return none
  Motion { dx: try dx.to_int(), dy: try dy.to_int() }
}

pub type FrameCount = Int where 0 <= it < max_distance

// What one frame needs to know of its mark to work out its fill, even once the span's other frames
// have been dropped. The default is for a plain spot on one frame, with no motion.
pub data Track {
  earlier: FrameCount = 0,  // how many frames of the span come before this one
  later: FrameCount = 0,    // and how many after it
  motion: Motion = Motion {},
  is_matched: Bool = false,  // whether the fill is matched to the frame's brightness
}

pub Track is Bytes

pub fn Mark.track_at(self, frame: Frame, is_matched: Bool) -> Track {
  require @area.frame <= frame <= @last

  Track { earlier: frame - @area.frame, later: @last - frame, motion: @motion, is_matched }
}

// One frame of a mark, and the number of the mark's repair.
pub data Part { id: Size, spot: Area, track: Track }

// Whether the part has the mark's rectangle and motion on a frame of its span, and knows where that
// span ends.
pub spec fn Mark.has_part(self, part: Part) -> Bool {
  part.spot == @area.in_frame(part.spot.frame)
    and part.spot.frame - part.track.earlier == @area.frame
    and part.spot.frame + part.track.later == @last
    and part.track.motion == @motion
}

// Whether there's just one part for each frame of each mark, in order of number and then of frame.
pub spec fn are_parts(parts: [Part], marks: [Mark], first_id: Int, is_matched: Bool) -> Bool {
  (every part in parts {
    marks.get(part.id - first_id) is some(mark)
      and mark.has_part(part)
      and part.track.is_matched == is_matched
  })
    and (every at, mark in marks {
      every frame in mark.area.frame..=mark.last {
        any part in parts { part.id == first_id + at and part.spot.frame == frame }
      }
    })
    and every at in 1..parts.size { comes_before(parts[at - 1], parts[at]) }
}

spec fn comes_before(a: Part, b: Part) -> Bool {
  a.id < b.id or (a.id == b.id and a.spot.frame < b.spot.frame)
}

// Numbers the marks from `first_id` on, and splits each into its frames.
pub fn split(marks: [Mark], first_id: Size, is_matched: Bool) -> List<Part> {
  claim are_parts(result, marks, first_id, is_matched)

  var parts = List<Part>()
  for at, mark in marks {
    // The marks before this one are done.
    invariant are_parts(parts, marks[..at], first_id, is_matched)

    spec earlier = parts
    for frame in mark.area.frame..mark.last + 1 {
      // This mark has added a part for each of its frames so far.
      invariant earlier.is_prefix_of(parts) and parts.size == earlier.size + frame - mark.area.frame

      // Those parts are in order of frame.
      invariant every index in earlier.size..parts.size {
        parts[index].id == first_id + at
          and parts[index].spot.frame == mark.area.frame + index - earlier.size
          and mark.has_part(parts[index])
          and parts[index].track.is_matched == is_matched
      }

      parts.push(Part {
        id: first_id + at,
        spot: mark.area.in_frame(frame),
        track: mark.track_at(frame, is_matched),
      })
    }
  }

  parts
}
