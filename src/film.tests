import ./areas { area_of }

const ten_by_ten = Layout { width: 10, height: 10, format: :gray }

// Frame 6 is missing, and scenes start at 3 and 4.
fn lenders(frame: Frame, track: Track = Track {}) -> (Frame, Frame)? {
  frames: List<Frame> = [0, 1, 2, 3, 4, 5, 7]
  film = Film { files: Map.of(frames, n => (n, "{n}.raw")), cuts: Set.of([3, 4]) }
  step = try film.step_for(ten_by_ten, Area { frame, left: 0, top: 0, width: 1, height: 1 }, track)
  (step.before.frame, step.after.frame)
}

test "a frame inside a scene borrows from both sides" { expect lenders(1) == (0, 2) }

test "a frame beside a cut, a gap or an end of the reel borrows from its other side" {
  expect lenders(0) == (1, 1)
  expect lenders(2) == (1, 1)
  expect lenders(4) == (5, 5)
  expect lenders(5) == (4, 4)
}

test "a frame that's alone has nothing to borrow from" { expect lenders(each(3, 7)) is none }

test "a span borrows from just outside itself, but never across a cut" {
  expect lenders(1, Track { later: 1 }) == (0, 0)
  expect lenders(2, Track { earlier: 1, later: 2 }) == (0, 0)
  expect lenders(3, Track { earlier: 2, later: 1 }) is none
  expect lenders(4, Track { earlier: 3 }) == (5, 5)
}

// What the spot reads, on the second frame of a span from 1 to 4.
fn sources(spot: Str, dx: Int, dy: Int) -> Text? {
  film = Film { files: Map.of_pairs([(0, "0.raw"), (5, "5.raw")]) }
  track = Track { earlier: 1, later: 2, motion: Motion { dx, dy } }
  step = try film.step_for(ten_by_ten, area_of(spot), track)
  "{step.source_before()} {step.source_after()}"
}

test "a lender's rectangle is shifted by the motion for each frame that it's away" {
  expect sources("2:2x3+4+4", 1, -1) == "0:2x3+2+6 5:2x3+7+1"
}

test "a lender isn't used if its rectangle goes past any edge of the picture" {
  expect sources("2:2x2+5+2", 1, 1) == "0:2x2+3+0 5:2x2+8+5"
  expect sources("2:3x2+5+2", 1, 1) == "0:3x2+3+0 0:3x2+3+0"
  expect sources("2:2x6+5+2", 1, 1) == "0:2x6+3+0 0:2x6+3+0"
  expect sources("2:2x2+1+2", 1, 1) == "5:2x2+4+5 5:2x2+4+5"
  expect sources("2:2x2+5+1", 1, 1) == "5:2x2+8+4 5:2x2+8+4"
  expect sources("2:1x1+5+5", each(3, Int.max_value(), Int.min_value()), 0) is none
}

// A matched step whose lenders' rectangles begin at these columns and rows.
fn matched_step(spot: Str, before: (Offset, Offset), after: (Offset, Offset)) -> Step {
  Step {
    spot: area_of(spot),
    before: Corner { frame: 1, left: before.0, top: before.1 },
    after: Corner { frame: 3, left: after.0, top: after.1 },
    matched_in: ten_by_ten,
  }
}

test "a matched step reads one more pixel all around, in all three frames" {
  step = matched_step("2:2x3+4+4", before: (1, 6), after: (7, 1))
  expect "{step.window()} {step.source_before()} {step.source_after()}"
    == "2:4x5+3+3 1:4x5+0+5 3:4x5+6+0"
  expect step.border().size == 14
}

test "a side of the border doesn't count if it's past an edge in any of the three frames" {
  expect "{matched_step("2:2x2+0+8", before: (4, 4), after: (4, 4)).window()}" == "2:3x3+0+7"
  expect "{matched_step("2:2x2+4+4", before: (0, 0), after: (4, 4)).window()}" == "2:3x3+4+4"
  expect "{matched_step("2:2x2+4+4", before: (4, 4), after: (8, 8)).window()}" == "2:3x3+3+3"
  expect matched_step("2:2x2+4+4", before: (0, 8), after: (8, 0)).border().is_empty()
}
