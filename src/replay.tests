import ./areas { area_of }

// Every pixel of frame n is 100 n.
data Ramp {}

Ramp is Footage {
  fn read(self, area: Area) -> Patch { Patch.filled_by(area, (_, _) => u64(100 * area.frame)) }
}

with Footage = Ramp {}

fn step(text: Str, before: Frame, after: Frame) -> Step {
  filled = area_of(text)
  corner = area.Corner { frame: before, left: filled.left, top: filled.top }
  Step { spot: filled, before: corner, after: area.Corner { ..corner, frame: after } }
}

test "a step fills its spot, and nothing else" {
  steps = [step("1:2x1+1+0", before: 2, after: 2)]
  expect render(steps, [area_of("1:4x2+0+0"), area_of("2:1x1+1+0")]).map(patch => copy patch.rows)
    == [[[100, 200, 200, 100], [100, 100, 100, 100]], [[200]]]
}

test "a step borrows from the steps before it, and not from those after it" {
  first = step("0:1x1+0+0", before: 1, after: 1)
  second = step("1:2x1+0+0", before: 0, after: 2)
  expect render([first, second], [second.spot])[0].rows == [[150, 100]]
  expect render([second, first], [second.spot])[0].rows == [[100, 100]]
}

test "a step weighs its two lenders" {
  weighed = Step { ..step("2:1x1+0+0", before: 1, after: 5), weights: patch.Weights { a: 3, b: 1 } }
  expect render([weighed], [weighed.spot])[0].rows == [[200]]
}

test "a step borrows from where its sources are" {
  first = step("1:1x1+5+5", before: 0, after: 0)
  source = area.Corner { frame: 1, left: 4, top: 5 }
  second = Step { spot: area_of("2:3x1+0+0"), before: source, after: source }
  expect render([first, second], [second.spot])[0].rows == [[100, 0, 100]]
}

fn matched(plain: Step) -> Step {
  Step { ..plain, matched_in: Layout { width: 3, height: 1, format: :gray16le } }
}

test "a matched step takes its frame's brightness, and fills only its spot" {
  steps = [matched(step("5:1x1+1+0", before: 1, after: 3)), step("5:1x1+0+0", before: 0, after: 0)]
  expect render(steps, [area_of("5:3x1+0+0")])[0].rows == [[0, 500, 500]]
}

test "a matched step reads both its own border and its lenders' as earlier steps left them" {
  last = matched(step("5:2x1+0+0", before: 4, after: 4))
  expect render([step("5:1x1+2+0", before: 7, after: 7), last], [last.spot])[0].rows == [[700, 700]]
  expect render([step("4:1x1+2+0", before: 7, after: 7), last], [last.spot])[0].rows == [[200, 200]]
}
