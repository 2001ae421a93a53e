import ./areas { area_of }
import ./layout

// A repair that borrows from both sides.
fn step(text: Str) -> Step {
  spot = area_of(text)
  before = area.Corner { frame: spot.frame - 1, left: spot.left, top: spot.top }
  Step { spot, before, after: area.Corner { ..before, frame: spot.frame + 1 } }
}

fn plan_to_withdraw(withdrawn: Int, spots: [Str]) -> Plan {
  revisions = List.filled_by(spots.size, at => {
    Revision { was: step(spots[at]), now: if at == withdrawn { none } else { step(spots[at]) } }
  })

  plan(revisions, adopted: Set())
}

test "later repairs are stale if they overlapped or borrowed, even through another" {
  spots: [Str] = ["5:2x2+0+0", "5:2x2+1+1", "6:1x1+2+2", "4:1x1+0+0", "7:1x1+0+0", "5:1x1+3+3"]
  expect plan_to_withdraw(0, spots).is_stale == [true, true, true, true, false, false]
}

test "an earlier repair isn't stale, but is replayed where it shows again" {
  planned = plan_to_withdraw(3, ["3:1x1+0+0", "4:1x1+0+0", "5:1x1+0+0", "5:2x2+0+0", "9:1x1+0+0"])
  expect planned.is_stale == [false, false, false, true, false]
  expect planned.steps.map(needed => needed.spot.frame) == [3, 4, 5]
}

test "a repair that has nothing to do with the targets isn't replayed" {
  planned = plan_to_withdraw(0, ["5:1x1+0+0", "6:2x1+0+0", "7:1x1+1+1"])
  expect planned.targets.map(target => target.frame) == [5, 6]
  expect planned.steps == [step("6:2x1+0+0")]
}

test "repairs are stale if they borrowed from an adopted frame, even through another" {
  spots: [Str] = ["7:1x1+0+0", "6:1x1+0+0", "4:1x1+3+3", "7:1x1+0+0", "7:1x1+1+1"]
  revisions = spots.map(spot => Revision { was: step(spot), now: step(spot) })
  expect plan(revisions, adopted: Set.of([5])).is_stale == [false, true, true, true, false]
}

fn matched(text: Str) -> Step {
  Step { ..step(text), matched_in: layout.Layout { width: 9, height: 9, format: :gray } }
}

fn unchanged(made: Step) -> Revision { Revision { was: made, now: made } }

test "a matched repair is stale if its border is, in its own frame or in a lender" {
  (place, is_on_border) = each(("3+3", true), ("5+4", true), ("2+4", false), ("4+6", false))
  withdrawn = Revision { was: step("{each(4, 5, 6)}:1x1+{place}"), now: none }
  expect plan([withdrawn, unchanged(matched("5:1x1+4+4"))], Set()).is_stale[1] == is_on_border
  expect not plan([withdrawn, unchanged(step("5:1x1+4+4"))], Set()).is_stale[1]
  expect not plan([unchanged(matched("5:1x1+4+4")), withdrawn], Set()).is_stale[0]
}

test "a matched repair is replayed after the earlier repairs on its border, and without the later" {
  steps = [step("5:1x1+3+3"), matched("5:1x1+4+4"), step("5:1x1+5+5")]
  (needed, inputs) = find_needed(steps, [steps[1].spot])
  expect needed == steps[..2] and inputs.overlaps(steps[2].spot)
}
