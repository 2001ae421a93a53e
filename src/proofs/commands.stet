// Why the steps that the commands work with are those of the old history and the new one.
part of commands

proof fn revisions_match(
  parts: [SavedPart],
  revisions: [Revision],
  layout: Layout,
  was: Film,
  now: Film,
  withdrawn: Set<RepairId>,
  adopted: Set<Frame>,
) {
  require revisions.size == parts.size
  require every at, made in parts {
    was.step_for(layout, made.spot, made.track()) == revisions[at].was
      and revisions[at].now
        == if is_kept(made, withdrawn, adopted) {
          now.step_for(layout, made.spot, made.track())
        } else {
          none
        }
  }

  claim as_made(revisions) == steps_in(layout, was, parts)
  claim as_revised(revisions)
    == steps_in(layout, now, parts.filter(made => is_kept(made, withdrawn, adopted)))

  if not parts.is_empty() {
    last = parts.size - 1
    revisions_match(parts[..last], revisions[..last], layout, was, now, withdrawn, adopted)
  }
}

proof fn later_steps_miss(scans: Pixels, earlier: [Step], later: [Step], place: Place) {
  require every step in later { not step.spot.has(place) }
  claim pixel_after(scans, earlier + later, place) == pixel_after(scans, earlier, place)

  if not later.is_empty() {
    later_steps_miss(scans, earlier, later[..later.size - 1], place)
  }
}
