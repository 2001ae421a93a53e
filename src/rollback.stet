// Rolls back a torn change, by writing back the pixels that its journal saved. Without force, that
// only happens if the frames have nothing but their old and new values there.
import io
import ./area { Frame }
import ./frames { Frames }
import ./history { History, Journal }
import ./history_file
import ./layout { Block }
import ./originals
import ./problem { Problem }
import ./signals

// Makes the frames agree with the journal's history. What already reads right is written again too,
// since a kill or a failed sync may have kept it from the disk.
pub fn settle(folder: io.Folder, journal: Journal, force: Bool) {
  // The saved pixels aren't dropped until they've been written back.
  claim before history_file.save(_, _) {
    any Frames.write(_, blocks) returned _ { blocks == journal.undo }
  }

  // Without force, nothing is written until every byte has been read, and found to be the torn
  // change's own. That's unless an earlier build left the journal.
  claim before Frames.write(written, blocks) {
    force or journal.intended.is_empty() or every index, saved in blocks {
      journal.intended.get(index) is some(next) and is_found_torn(written, saved, next)
    }
  }

  // Nothing else is written, and the history stays the one that they belong to.
  claim before Frames.write(written, blocks) {
    blocks == journal.undo
      and written.layout == journal.history.layout
      and identical(written.files, journal.history.film.files)
  }

  claim before originals.remove_unmade(_, pack) { pack == journal.history.next_id }
  claim before history_file.save(_, settled) { identical(settled.history, journal.history) }
  claim if succeeds { history_file.is_made(journal.history) }

  Journal { history, undo, intended } = journal
  torn = frames.of(folder, history)
  for frame in frames.touched_by(undo) { torn.check_patchable(frame) }

  // An earlier build's journal doesn't say what was being written, so that may have been anything.
  if not force and not intended.is_empty() { check_only_torn(torn, undo, intended) }

  torn.write(undo)
  free_unmade(folder, history)  // The save may need the room.
  history_file.save(folder, Journal { history })
  if not undo.is_empty() {
    Log.line("retouch: rolled back a change that wasn't finished")
  }
}

// Whether the area was read from these frames, and each of its bytes was the old one or the new
// one.
spec fn is_found_torn(torn: Frames, saved: Block, next: Block) -> Bool {
  any Frames.read(from, area) returned found {
    from.layout == torn.layout
      and identical(from.files, torn.files)
      and area == saved.area
      and every at, byte in found.bytes {
        saved.bytes.get(at) == byte or next.bytes.get(at) == byte
      }
  }
}

// Fails unless each byte in these areas is its old value or its new one. A write can stop at any
// byte, even within a pixel, and a power cut can keep any part of it.
fn check_only_torn(torn: Frames, undo: [Block], intended: [Block]) {
  claim if succeeds {
    every index, saved in undo {
      intended.get(index) is some(next) and is_found_torn(torn, saved, next)
    }
  }

  var changed = Set<Frame>()
  for index, saved in undo {
    invariant if changed.is_empty() {
      every done, block in undo[..index] {
        intended.get(done) is some(next) and is_found_torn(torn, block, next)
      }
    }

    if not is_mix_of(torn.read(saved.area).bytes, saved.bytes, intended[index].bytes) {
      changed.add(saved.area.frame)
    }
  }

  if not changed.is_empty() { fail Problem.changed_while_torn(changed.keys()) }
}

fn is_mix_of(found: [u8], a: [u8], b: [u8]) -> Bool {
  claim result == every at, byte in found { a.get(at) == byte or b.get(at) == byte }

  for at, byte in found {
    if byte != a[at] and byte != b[at] { return false }
  }

  true
}

// Rolls back a torn change, if there is one, and makes the outcome durable. `force` overwrites
// what the change can't have left, and gives up the repairs that are later than the history.
pub fn recover(path: Path, force: Bool) {
  claim before history_file.load(_) { io.Folder.lock(shared: false) returned _ }
  claim before settle(_, found, _) { force or history_file.is_up_to_date(found.history) }
  claim if succeeds {
    any history_file.load(_) returned found {
      history_file.is_made(found.history)
        and any Frames.write(_, blocks) returned _ { blocks == found.undo }
    }
  }

  claim before originals.remove_all_but(_, kept) {
    any settle(_, settled, _) returned _ {
      history_file.is_made(settled.history)
        and every part in settled.history.parts { kept.has(part.original.pack) }
    }
  }

  folder = io.Folder.open_to_edit(path)
  _lock = folder.lock()
  journal = history_file.load(folder)
  if not force { history_file.check_up_to_date(folder, journal.history) }
  is_older = force and history_file.is_older(folder, journal.history)

  _ = signals.hold(() => {
    settle(folder, journal, force)
    _ = free_unneeded(folder, journal.history) catch e {
      if is_older { fail e }  // It's only accepted once the later repairs' pixels are gone.
      warn_not_freed(e)
    }
  })
}

// Frees all the saved pixels that the history doesn't need. It has to be durable by now, or a power
// cut could bring back one that needs them.
pub fn free_unneeded(folder: io.Folder, history: History) {
  originals.remove_all_but(folder, Set.of(history.parts.map(part => part.original.pack)))
}

// Frees what was saved for repairs that were never made. No earlier history needs that either.
pub fn free_unmade(folder: io.Folder, history: History) {
  _ = originals.remove_unmade(folder, pack: history.next_id) catch e { warn_not_freed(e) }
}

pub fn warn_not_freed(error: io.Error) {
  Log.line("retouch: some saved pixels that aren't needed are left: {error}")
}
