// A folder of frames, with its history in a hidden folder beside them.
part reel/assumptions, reel/commit, reel/render

import io
import tasks
import ./area { Area, Frame, Place, Region, covers }
import ./film { Film, Step, are_for }
import ./frames { Frames }
import ./history { History, Journal }
import ./history_file
import ./layout { Block, Layout }
import ./originals { Receipt }
import ./patch { Layers, Patch, Pixel }
import ./picture { could_be_scans, shows }
import ./problem { Problem }
import ./replay { Footage, Pixels, differ_only_in, pixel_after, pixel_in }
import ./rollback
import ./seals
import ./signals

// Other commands on the same folder wait for as long as this exists.
pub type Reel { folder: io.Folder, pub readonly history: History, lock: io.Lock }

pub fn create(path: Path, layout: Layout) -> Reel {
  // A new history replaces no other, and leaves no saved pixels for the next change to free.
  claim before history_file.save(_, _) {
    is_absent(history_file.path)
      and (is_absent(originals.pack_folder) or is_bare(originals.pack_folder))
  }

  folder = io.Folder.open_to_edit(path)
  lock = folder.lock()
  if folder.exists(history_file.path) {
    found = history_file.load(folder) catch _ { fail Problem.already_set_up }
    history_file.check_up_to_date(folder, found.history)
    fail Problem.already_set_up
  }

  history_file.check_nothing_saved(folder)

  created = History { layout, film: Film { files: frames.find(folder, layout) } }
  folder.make_folders(originals.pack_folder)
  history_file.save(folder, Journal { history: created })
  Reel { folder, history: created, lock }
}

spec fn is_absent(name: Str) -> Bool {
  any io.Folder.exists(_, asked) returned false { asked == name }
}

spec fn is_bare(name: Str) -> Bool {
  any io.Folder.list_names(_, listed) returned names { listed == name and names.is_empty() }
}

// Makes the new scans durable, and then rolls back a torn change, if there is one.
pub fn open(path: Path, new_scans: [Frame] = []) -> Reel {
  claim before history_file.load(_) { io.Folder.lock(shared: false) returned _ }
  claim before rollback.settle(_, torn, _) { history_file.is_up_to_date(torn.history) }
  claim if succeeds { history_file.is_up_to_date(result.history) }
  claim before rollback.settle(_, torn, _) { frames.are_synced(torn.history.film.files, new_scans) }
  claim if succeeds { frames.are_synced(result.history.film.files, new_scans) }

  // A command starts from the saved history, and only once any torn pixels have been written back.
  claim if succeeds {
    any history_file.load(_) returned found {
      identical(result.history, found.history)
        and (found.undo.is_empty()
          or any Frames.write(_, blocks) returned _ { blocks == found.undo })
    }
  }

  folder = io.Folder.open_to_edit(path)
  lock = folder.lock()
  journal = history_file.load(folder)
  history_file.check_up_to_date(folder, journal.history)
  frames.of(folder, journal.history).sync(new_scans)
  if not journal.undo.is_empty() {
    received = signals.hold(() => rollback.settle(folder, journal, force: false))
    if received is some(signal) { tasks.quit(signal.exit_code()) }
  }

  Reel { folder, history: take journal.history, lock }
}

pub fn Reel.frames(self) -> Frames { frames.of(@folder, @history) }

spec fn Reel.is_own(self, frames: Frames) -> Bool {
  frames.layout == @history.layout and identical(frames.files, @history.film.files)
}

// Saves the scan's own pixels, even where an earlier repair has covered them. So what's saved for
// one repair stays right when another is withdrawn.
pub fn Reel.save_originals(self, pack: Size, spots: [Area]) -> List<Receipt> {
  claim before originals.save(_, _, blocks) {
    blocks.map(block => block.area) == spots and every scans: Pixels {
      if @is_from(scans) {
        every block in blocks { shows(@history.layout, block, scans, []) }
      }
    }
  }

  claim if succeeds {
    any originals.save(_, _, blocks) returned _ { originals.are_receipts(result, pack, blocks) }
  }

  claim originals.save.calls.size <= 1

  originals.save(@folder, pack, @render_onto_scans([], spots, Region.of(spots)))
}
