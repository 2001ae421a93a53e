// What each command changes. None of them writes a frame: `Reel.commit` does that.
part proofs/commands

import ./area { Frame, Place, covers }
import ./film { Film, Step }
import ./history { History, SavedPart, RepairId, steps_in }
import ./layout { Layout }
import ./mark { Mark, Part, are_parts }
import ./originals { Receipt }
import ./picture
import ./problem { Problem }
import ./reel { Change, Reel }
import ./replay { Pixels, pixel_after, pixel_in }
import ./rework { Revision, as_made, as_revised }
import ./seals

pub type Request =
  | repair(marks: List<Mark>, is_matched: Bool)
  | withdraw(List<RepairId>)
  | withdraw_all
  | cut(List<Frame>)
  | uncut(List<Frame>)
  | adopt(frames: List<Frame>, even_if_repaired: Bool)

pub data Outcome { change: Change, report: Text }

spec fn keeps_to_spots(change: Change, reel: Reel) -> Bool {
  change.history.layout == reel.history.layout
    and identical(change.history.film.files, reel.history.film.files)
    and every block in change.blocks {
      reel.history.has_spot(block.area) or change.history.has_spot(block.area)
    }
}

// The change writes only marked spots, and leaves the frames as its history says they should be.
spec fn is_sound(change: Change, reel: Reel) -> Bool {
  keeps_to_spots(change, reel) and every scans: Pixels {
    if reel.is_from(scans) { change.is_right(reel.history, scans, scans, Set()) }
  }
}

// The same, whatever new scans the adopted frames hold, and it writes to none of those frames.
spec fn is_sound_adopting(change: Change, reel: Reel, adopted: Set<Frame>) -> Bool {
  keeps_to_spots(change, reel)
    and (every block in change.blocks { not adopted.has(block.area.frame) })
    and every former: Pixels, scans: Pixels {
      if reel.is_rescanned(former, scans, adopted) {
        change.is_right(reel.history, former, scans, adopted)
      }
    }
}

// The repairs and the cuts have changed as the request says, and in no other way.
spec fn is_as_asked(now: History, was: History, request: Request) -> Bool {
  has_right_repairs = match request {
    :repair(marks, is_matched) => was.parts.is_prefix_of(now.parts)
      and are_parts(
        now.parts[was.parts.size..].map(made => made.part()),
        marks,
        was.next_id,
        is_matched,
      )
    :withdraw(ids) => now.parts == was.parts.filter(made => not ids.has(made.id))
    :withdraw_all => now.parts.is_empty()
    :cut(_) | :uncut(_) => now.parts == was.parts
    :adopt(frames, _) => now.parts == was.parts.filter(made => not frames.has(made.spot.frame))
  }

  has_right_repairs and every frame: Frame {
    now.film.cuts.has(frame) == match request {
      :cut(frames) => was.film.cuts.has(frame) or frames.has(frame)
      :uncut(frames) => was.film.cuts.has(frame) and not frames.has(frame)
      else => was.film.cuts.has(frame)
    }
  }
}

// Every change is decided here, so that these claims also cover a command that's added later.
pub fn decide(reel: Reel, request: Request) -> Outcome {
  claim if succeeds {
    match request {
      :adopt(frames, _) => is_sound_adopting(result.change, reel, Set.of(frames))
      else => is_sound(result.change, reel)
    }
  }

  claim if succeeds { is_as_asked(result.change.history, reel.history, request) }
  claim if succeeds and reel.history.is_next_id_free() { result.change.history.is_next_id_free() }
  claim never uses files except [files.read, Reel.save_originals]

  match request {
    :repair(marks, is_matched) => repair(reel, marks, is_matched)
    :withdraw(ids) => withdraw(reel, ids)
    :withdraw_all => withdraw_all(reel)
    :cut(frames) => cut(reel, frames)
    :uncut(frames) => uncut(reel, frames)
    :adopt(frames, even_if_repaired) => adopt(reel, frames, even_if_repaired)
  }
}

fn repair(reel: Reel, marks: [Mark], is_matched: Bool) -> Outcome {
  claim if succeeds { is_sound(result.change, reel) }
  claim if succeeds { identical(result.change.history.film, reel.history.film) }

  // Each mark gets a new number, and each of its frames gets the receipt for its own pixels.
  claim if succeeds {
    any mark.split(_, _, _) returned parts {
      are_parts(parts, marks, reel.history.next_id, is_matched)
        and any Reel.save_originals(_, _, saved) returned receipts {
          saved == parts.map(part => part.spot)
            and has_added(result.change.history, reel.history, parts, receipts)
        }
    }
  }

  claim if succeeds {
    result.change.history.next_id == reel.history.next_id + marks.size
  }

  // The pack that it saves is named by a number that hasn't been used, and isn't used again.
  claim if succeeds and reel.history.is_next_id_free() { result.change.history.is_next_id_free() }
  claim before Reel.save_originals(_, pack, _) { pack == reel.history.next_id }

  for marked in marks { check_mark(reel.history, marked, is_matched) }

  var history = reel.history, report = ""
  parts = mark.split(marks, first_id: history.next_id, is_matched: is_matched)
  spots = parts.map(part => part.spot)
  steps = parts.map(
    part => history.film.step_for(history.layout, part.spot, part.track)
      else panic("each mark was checked")
  )
  blocks = reel.render_onto_frames(steps)
  receipts = reel.save_originals(pack: history.next_id, spots: spots)
  history.next_id += marks.size
  for at, part in parts {
    invariant has_added(history, reel.history, parts[..at], receipts)
    invariant history.standing() == reel.history.standing() + steps[..at]

    made = SavedPart.of(part, original: receipts[at])
    report.add(describe(made, steps[at]))
    history.parts.push(made)
  }

  prove every scans: Pixels, place: Place {
    if not covers(spots, place) {
      pixel_after(scans, history.standing(), place)
        == pixel_after(scans, reel.history.standing(), place)
    }
  } by {
    later_steps_miss(scans, reel.history.standing(), steps, place)
  }

  Outcome { change: Change { history, blocks }, report }
}

spec fn has_added(now: History, was: History, parts: [Part], receipts: [Receipt]) -> Bool {
  now.parts.size == was.parts.size + parts.size
    and was.parts.is_prefix_of(now.parts)
    and every at, part in parts {
      made = now.parts[was.parts.size + at]
      made.part() == part and receipts.get(at) == made.original
    }
}

fn check_mark(history: History, marked: Mark, is_matched: Bool) {
  claim if succeeds { history.layout.contains(marked.area) }

  first = marked.area.frame
  if marked.last < first { fail Problem.backward(marked) }

  // A missing frame may be why another has no lender, so it's looked for first.
  for frame in first..=marked.last {
    if not history.film.files.has(frame) { fail Problem.no_frame(frame) }
  }

  if not history.layout.contains(marked.area) { fail Problem.outside_frame(marked, history.layout) }
  for frame in first..=marked.last {
    track = marked.track_at(frame, is_matched)
    if history.film.step_for(history.layout, marked.area.in_frame(frame), track) is none {
      fail Problem.no_lender(frame, marked)
    }
  }
}

fn withdraw(reel: Reel, ids: [RepairId]) -> Outcome {
  claim if succeeds { is_sound(result.change, reel) }
  claim if succeeds {
    identical(result.change.history, History {
      ..reel.history,
      parts: reel.history.parts.filter(made => not ids.has(made.id)),
    })
  }

  standing = Set.of(reel.history.parts.map(made => made.id))
  for id in ids {
    if not standing.has(id) { fail Problem.no_repair(id) }
  }

  revise(reel, reel.history.film, withdrawn: Set.of(ids))
}

fn withdraw_all(reel: Reel) -> Outcome {
  claim if succeeds {
    is_sound(result.change, reel) and result.change.history.parts.is_empty()
  }

  withdraw(reel, reel.history.parts.map(made => made.id))
}

fn cut(reel: Reel, frames: [Frame]) -> Outcome {
  claim if succeeds { is_sound(result.change, reel) }
  claim if succeeds { result.change.history.parts == reel.history.parts }
  claim every frame: Frame {
    if succeeds {
      result.change.history.film.cuts.has(frame)
        == (reel.history.film.cuts.has(frame) or frames.has(frame))
    }
  }

  var film = reel.history.film
  for frame in frames {
    if not film.files.has(frame) { fail Problem.no_frame(frame) }
    film.cuts.add(frame)
  }

  stranded = reel.history.parts.filter(
    made => film.step_for(reel.history.layout, made.spot, made.track()) is none
  )
  if not stranded.is_empty() {
    fail Problem.stranded(Set.of(stranded.map(made => made.id)).keys())
  }

  revise(reel, film, withdrawn: Set())
}

fn uncut(reel: Reel, frames: [Frame]) -> Outcome {
  claim if succeeds { is_sound(result.change, reel) }
  claim if succeeds { result.change.history.parts == reel.history.parts }
  claim every frame: Frame {
    if succeeds {
      result.change.history.film.cuts.has(frame)
        == (reel.history.film.cuts.has(frame) and not frames.has(frame))
    }
  }

  var film = reel.history.film
  for frame in frames {
    if not film.cuts.has(frame) { fail Problem.no_cut(frame) }
  }

  film.cuts = film.cuts.difference(Set.of(frames))
  revise(reel, film, withdrawn: Set())
}

fn adopt(reel: Reel, frames: [Frame], even_if_repaired: Bool) -> Outcome {
  claim if succeeds { is_sound_adopting(result.change, reel, Set.of(frames)) }
  claim if succeeds {
    identical(result.change.history, History {
      ..reel.history,
      parts: reel.history.parts.filter(made => not frames.has(made.spot.frame)),
    })
  }

  // The dropped repairs' saved pixels may be lost, so they aren't read.
  claim before originals.load(_, _, spot, _) { not frames.has(spot.frame) }

  adopted = Set.of(frames)
  for frame in adopted {
    if not reel.history.film.files.has(frame) { fail Problem.no_frame(frame) }
    reel.frames().check_readable(frame)
  }

  if not even_if_repaired { seals.check_rescanned(reel, adopted) }
  revise(reel, reel.history.film, withdrawn: Set(), adopted: adopted)
}

fn is_kept(made: SavedPart, withdrawn: Set<RepairId>, adopted: Set<Frame>) -> Bool {
  not withdrawn.has(made.id) and not adopted.has(made.spot.frame)
}

// Makes the frames what they'd be if the film had always been this one, the withdrawn repairs had
// never been made, and the adopted frames had been scanned as they are now and never repaired.
fn revise(
  reel: Reel,
  film: Film,
  withdrawn: Set<RepairId>,
  adopted: Set<Frame> = Set(),
) -> Outcome {
  proved require identical(film.files, reel.history.film.files)
  claim if succeeds { is_sound_adopting(result.change, reel, adopted) }
  claim if succeeds {
    kept = reel.history.parts.filter(made => is_kept(made, withdrawn, adopted))
    identical(result.change.history, History { ..reel.history, film, parts: kept })
  }

  parts = reel.history.parts
  var history = History { ..reel.history, film }, report = ""
  history.parts.retain(made => is_kept(made, withdrawn, adopted))
  revisions = parts.map(made => Revision {
    was: reel.history.step_of(made),
    now: if is_kept(made, withdrawn, adopted) { history.step_of(made) } else { none },
  })

  proof revisions_match(
    parts, revisions, history.layout, reel.history.film, film, withdrawn, adopted,
  )
  prove as_made(revisions) == reel.history.standing()
    and as_revised(revisions) == history.standing()

  plan = rework.plan(revisions, adopted)
  for at, made in parts {
    if not plan.is_stale[at] { continue }
    report.add(match revisions[at].now {
      some(step) => "redid {describe(made, step)}"
      none if adopted.has(made.spot.frame) => "dropped {name_of(made)}\n"
      none => "withdrew {name_of(made)}\n"
    })
  }

  blocks = reel.render_onto_scans(plan.steps, plan.targets, plan.inputs, adopted)
  prove every former: Pixels, scans: Pixels {
    if reel.is_rescanned(former, scans, adopted) {
      every block in blocks {
        picture.shows(history.layout, block, scans, history.standing())
      }
    }
  } by {
    prove every block in blocks {
      picture.shows(history.layout, block, scans, history.standing())
    } by {
      // In the targets, the plan's steps leave what all the standing repairs would.
      picture.shows_the_same(history.layout, block, scans, plan.steps, history.standing())
    }
  }

  prove every scans: Pixels, place: Place {
    if adopted.has(place.frame) {
      pixel_after(scans, history.standing(), place) == pixel_in(scans, place)
    }
  } by {
    replay.only_spots_change(scans, history.standing(), place)
  }

  Outcome { change: Change { history, blocks, adopted }, report }
}

pub fn listing(history: History) -> Text {
  var text = "{history.film.files.size.with_noun("frame", "frames")} of {history.layout}\n"
  for frame in history.film.cuts.keys().sorted() { text.add("cut before frame {frame}\n") }
  for made in history.parts { text.add(describe(made, history.step_of(made))) }
  text
}

fn describe(made: SavedPart, step: Step) -> Text {
  lenders = if step.before == step.after {
    "{step.before.frame}"
  } else {
    "{step.before.frame} and {step.after.frame}"
  }

  matched = if step.matched_in is none { "" } else { ", matched" }
  "{name_of(made)} from {lenders}{matched}\n"
}

// The repair's number, and its spot on this frame alone.
fn name_of(made: SavedPart) -> Text {
  spot = Mark { area: made.spot, last: made.spot.frame, motion: made.track().motion }
  "repair {made.id}: {spot}"
}
