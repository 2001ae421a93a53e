// Why the patches that are worked out are the fills that the steps mean.
part of replay

proof fn blended_shows(
  plain: Patch,
  before: Patch,
  after: Patch,
  start: Pixels,
  earlier: [Step],
  step: Step,
) {
  require before.area == step.source_before(), shows(before, start, earlier)
  require after.area == step.source_after(), shows(after, start, earlier)
  require plain.area == step.window(),
    every place: Place {
      if plain.area.has(place) {
        plain.at(place) == patch.blend(
          before.at(plain.area.carry(place, before.area.corner())),
          after.at(plain.area.carry(place, after.area.corner())),
          step.weights,
        )
      }
    }

  claim shows_plain_fill(plain, start, earlier, step)
}

// A fill depends only on the pixels that its step reads.
pub proof fn same_fill(
  a: Pixels,
  a_steps: [Step],
  b: Pixels,
  b_steps: [Step],
  step: Step,
  place: Place,
) {
  require step.spot.has(place)
  require every near: Place {
    if step.reads(near) {
      pixel_after(a, a_steps, near) == pixel_after(b, b_steps, near)
    }
  }

  claim fill(a, a_steps, step, place) == fill(b, b_steps, step, place)

  if step.matched_in is not none {
    prove readings(a, a_steps, step) == readings(b, b_steps, step)
  }
}

proof fn one_more_fill(
  under: Layers,
  filled: Patch,
  fills: Layers,
  start: Pixels,
  earlier: [Step],
  steps: [Step],
  done: Int,
) {
  require 0 <= done < steps.size, filled.area == steps[done].spot
  require are_fills_of(under, start, earlier, steps[..done])
  require shows_fill(filled, start, earlier + steps[..done], steps[done])
  require every place: Place, pixel: Pixel {
    fills.at(place, pixel)
      == if filled.area.has(place) { filled.at(place) } else { under.at(place, pixel) }
  }

  claim are_fills_of(fills, start, earlier, steps[..done + 1])
}
