// Frame 6 is missing, and scenes start at 3 and 4.
fn lenders(frame: Frame, track: Track = Track {}) -> (Frame, Frame)? {
  frames: List<Frame> = [0, 1, 2, 3, 4, 5, 7]
  film = Film { files: Map.of(frames, n => (n, "{n}.raw")), cuts: Set.of([3, 4]) }
  step = try film.step_for(Area { frame, left: 0, top: 0, width: 1, height: 1 }, track)
  (step.before, step.after)
}

test "a frame inside a scene borrows from both sides" { expect lenders(1) == (0, 2) }

test "a frame beside a cut, a gap or an end of the reel borrows from its other side" {
  expect lenders(0) == (1, 1)
  expect lenders(2) == (1, 1)
  expect lenders(4) == (5, 5)
  expect lenders(5) == (4, 4)
}

test "a frame that's alone has nothing to borrow from" { expect lenders(each(3, 7)) is none }

test "a span borrows from just outside itself, but never across a cut" {
  expect lenders(1, Track { later: 1 }) == (0, 0)
  expect lenders(2, Track { earlier: 1, later: 2 }) == (0, 0)
  expect lenders(3, Track { earlier: 2, later: 1 }) is none
  expect lenders(4, Track { earlier: 3 }) == (5, 5)
}
