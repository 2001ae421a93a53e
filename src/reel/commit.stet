// Makes all of a change or none of it, in three durable steps:
// 1. The old history is saved with the pixels that are about to be overwritten, and their new
//    values.
// 2. The frames are patched.
// 3. The new history is saved, without those pixels. This is the moment when the change is made.
//
// Whoever finds such pixels in the history file writes them back before doing anything else (see
// rollback.stet).
part of reel

// The next history, and the pixels that make the frames agree with it.
pub data Change {
  history: History,
  blocks: List<Block>,
  adopted: Set<Frame> = Set(),  // the frames that lose their repairs without being written
}

// Makes all of the change or none of it. `force` overwrites what other programs have changed.
pub fn Reel.commit(self, take change: Change, force: Bool) {
  claim before Reel.apply(_, applied, _) {
    is_permutation(applied.blocks, (old change).blocks)
      and applied.history.differs_only_in_seals((old change).history)
  }

  // Without force, no frame is written unless its seal was checked, and found whole.
  claim before Reel.apply(_, applied, _) {
    force or any seals.find_broken(_, sealed, checked) returned broken {
      broken.is_empty()
        and identical(sealed, @history)
        and every block in applied.blocks { checked.has(block.area.frame) }
    }
  }

  // It only succeeds once the new history is in place. Only then are saved pixels freed, and never
  // those of a repair that stands.
  claim if succeeds { history_file.is_made((old change).history) }
  claim before originals.remove_all_but(_, kept) {
    history_file.is_made((old change).history)
      and every part in (old change).history.parts { kept.has(part.original.pack) }
  }

  change.blocks.sort_by(block => block.area.frame)
  @check_and_apply(edit change, force) catch failure {
    is_made_anyway = @back_out(change.history) catch e {
      Log.line("retouch: the change may be torn until you run recover, which just failed: {e}")
      fail failure
    }

    if not is_made_anyway { fail failure }
  }

  _ = rollback.free_unneeded(@folder, change.history) catch e { rollback.warn_not_freed(e) }
}

fn Reel.check_and_apply(self, edit change: Change, force: Bool) {
  touched = frames.touched_by(change.blocks)

  // This comes first, since a frame that can't be patched can't be rolled back either.
  for frame in touched { @frames().check_patchable(frame) }
  broken = seals.find_broken(@frames(), @history, touched)
  if not force and not broken.is_empty() { fail Problem.changed_outside(broken.keys()) }

  seals.prepare(self, edit change, broken)
  @apply(edit change, intact: touched.difference(broken))
}

// Uses up the change's blocks. `intact` is the frames to seal once they've been written.
fn Reel.apply(self, edit change: Change, intact: Set<Frame>) {
  // No area is written until it's in a saved journal, beside the old history.
  claim before Frames.write(_, blocks) {
    last history_file.save(_, journal) returned _
      and journal.history == @history
      and journal.undo.map(block => block.area) == blocks.map(block => block.area)
      and journal.intended == blocks
  }

  // That journal holds the bytes that were read from those areas, before anything was written.
  claim Frames.write.calls.size <= 1
  claim before Frames.write(written, _) {
    @is_own(written)
      and last history_file.save(_, journal) returned _
      and every saved in journal.undo { @has_read(saved) }
  }

  // What's written is the change's own blocks, and what's then saved is its history.
  claim before Frames.write(_, blocks) { blocks == (old change).blocks }
  claim change.history.differs_only_in_seals((old change).history)
  claim if succeeds {
    last history_file.save(_, journal) returned _
      and journal.undo.is_empty()
      and identical(journal.history, change.history)
  }

  // Nothing replaces that journal, and the history stays the old one, until the writing succeeds.
  claim before history_file.save(_, journal) {
    Frames.write returned _ or (Frames.write never called and journal.history == @history)
  }

  var undo = List<Block>()
  for done, block in change.blocks {
    invariant undo.map(saved => saved.area) == change.blocks[..done].map(next => next.area)
    invariant every saved in undo { @has_read(saved) }

    undo.push(@frames().read(block.area))
  }

  begun = Journal { history: @history, undo, intended: replace(edit change.blocks, []) }
  history_file.save(@folder, begun)
  @frames().write(begun.intended)
  seals.renew(@frames(), edit change.history, intact)
  new_pack = if change.history.next_id > @history.next_id { some(@history.next_id) } else { none }
  history_file.save(@folder, Journal { history: change.history }, new_pack)
}

spec fn Reel.has_read(self, block: Block) -> Bool {
  any Frames.read(from, _) returned got { got == block and @is_own(from) }
}

// Undoes a change that failed. If only its last sync failed, it's made after all, and this returns
// true.
fn Reel.back_out(self, next: History) -> Bool {
  claim if succeeds and result {
    history_file.is_made(next) and every Frames.write(_, blocks) returned _ { blocks.is_empty() }
  }

  claim before originals.remove_unmade(_, pack) {
    any history_file.load(_) returned found { pack == found.history.next_id }
  }

  journal = history_file.load(@folder)
  is_torn = not journal.undo.is_empty()
  if is_torn or journal.history != @history {
    rollback.settle(@folder, journal, force: false)

    // The history alone can't tell, since adopting a frame with no repairs may leave it the same.
    return journal.history == next and not is_torn
  }

  rollback.free_unmade(@folder, @history)
  false
}
