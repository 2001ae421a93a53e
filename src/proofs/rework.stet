// Why the steps that `find_needed` leaves out make no difference.
part of rework

// Whether `later` gives what all the `steps` do in the wanted region, after any replay that agrees
// with `earlier` on the inputs. The bound on its size keeps it a list that code could hold.
spec fn suffices(
  inputs: Region,
  earlier: [Step],
  later: [Step],
  wanted: Region,
  steps: [Step],
) -> Bool {
  opaque
  every scans: Pixels, footage: Pixels, others: [Step] {
    if others.size <= earlier.size and agree_in(inputs, scans, earlier, footage, others) {
      agree_in(wanted, scans, steps, footage, others + later)
    }
  }
}

proof fn keeping_suffices(
  step: Step,
  fewer: Region,
  inputs: Region,
  earlier: [Step],
  later: [Step],
  wanted: Region,
  steps: [Step],
) {
  require earlier.size < 1 << 48, suffices(fewer, earlier + [step], later, wanted, steps)
  require every place: Place {
    if fewer.has(place) or step.reads(place) { inputs.has(place) }
  }

  claim suffices(inputs, earlier, [step] + later, wanted, steps)

  prove every scans: Pixels, footage: Pixels, others: [Step] {
    if others.size <= earlier.size and agree_in(inputs, scans, earlier, footage, others) {
      agree_in(wanted, scans, steps, footage, others + ([step] + later))
    }
  } by {
    prove every place: Place {
      if step.spot.has(place) {
        replay.fill(scans, earlier, step, place) == replay.fill(footage, others, step, place)
      }
    } by {
      replay.same_fill(scans, earlier, footage, others, step, place)
    }

    prove agree_in(fewer, scans, earlier + [step], footage, others + [step])
  }
}

proof fn skipping_suffices(
  step: Step,
  inputs: Region,
  earlier: [Step],
  later: [Step],
  wanted: Region,
  steps: [Step],
) {
  require earlier.size < 1 << 48, suffices(inputs, earlier + [step], later, wanted, steps)
  require every place: Place { not (inputs.has(place) and step.spot.has(place)) }
  claim suffices(inputs, earlier, later, wanted, steps)

  prove every scans: Pixels, footage: Pixels, others: [Step] {
    if others.size <= earlier.size and agree_in(inputs, scans, earlier, footage, others) {
      agree_in(wanted, scans, steps, footage, others + later)
    }
  }
}
