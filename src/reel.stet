// A folder of frames, with its history in a hidden folder beside them.
//
// A change is made in three durable steps:
// 1. The old history is saved with the pixels that are about to be overwritten, and their new
//    values.
// 2. The frames are patched.
// 3. The new history is saved, without those pixels. This is the moment when the change is made.
//
// Whoever finds such pixels in the history file writes them back before doing anything else, so
// long as the frames have only old and new values there.
import io
import tasks
import ./area { Area, Frame, Place, Region, covers }
import ./film { Film, Step, are_for }
import ./frames { Frames }
import ./history { History, Journal }
import ./history_file
import ./layout { Block, Layout }
import ./originals { Receipt }
import ./patch { Layers, Patch, Pixel }
import ./picture { could_be_scans, shows }
import ./problem { Problem }
import ./replay { Footage, Pixels, differ_only_in, pixel_after, pixel_in }
import ./rework
import ./rollback
import ./seals
import ./signals
import ./stamps

// Other commands on the same folder wait for as long as this exists.
pub type Reel { folder: io.Folder, pub readonly history: History, lock: io.Lock }

// The next history, and the pixels that make the frames agree with it.
pub data Change { history: History, blocks: List<Block> }

// Whether the blocks take frames that agree with the history `was`, on the `former` scans, to
// frames that agree with the change's history, on `scans`. Adopted frames start out as `scans`.
pub spec fn Change.is_right(
  self,
  was: History,
  former: Pixels,
  scans: Pixels,
  adopted: Set<Frame>,
) -> Bool {
  (every block in @blocks { shows(@history.layout, block, scans, @history.standing()) })
    and every place: Place {
      if not covers(@blocks.map(block => block.area), place) {
        pixel_found(was, former, scans, adopted, place)
          == pixel_after(scans, @history.standing(), place)
      }
    }
}

fn Change.touched(self) -> Set<Frame> { frames.touched_by(@blocks) }

// Those of these frames in which the change leaves a spot standing, and doesn't write it.
fn Change.with_unwritten_spots(self, among: Set<Frame>) -> Set<Frame> {
  written = Set.of(@blocks.map(block => block.area).filter(area => among.has(area.frame)))
  Set.of(@history.spots_in(among).filter(spot => not written.has(spot)).map(spot => spot.frame))
}

pub fn create(path: Path, layout: Layout) -> Reel {
  // A new history replaces no other, and leaves no saved pixels for the next change to free.
  claim before history_file.save(_, _) {
    is_absent(history_file.path)
      and (is_absent(originals.pack_folder) or is_bare(originals.pack_folder))
  }

  folder = io.Folder.open_to_edit(path)
  lock = folder.lock()
  if folder.exists(history_file.path) {
    found = history_file.load(folder) catch _ { fail Problem.already_set_up }
    history_file.check_up_to_date(folder, found.history)
    fail Problem.already_set_up
  }

  history_file.check_nothing_saved(folder)

  created = History { layout, film: Film { files: frames.find(folder, layout) } }
  folder.make_folders(originals.pack_folder)
  history_file.save(folder, Journal { history: created })
  Reel { folder, history: created, lock }
}

spec fn is_absent(name: Str) -> Bool {
  any io.Folder.exists(_, asked) returned false { asked == name }
}

spec fn is_bare(name: Str) -> Bool {
  any io.Folder.list_names(_, listed) returned names { listed == name and names.is_empty() }
}

// Makes the new scans durable, and then rolls back a torn change, if there is one.
pub fn open(path: Path, new_scans: [Frame] = []) -> Reel {
  claim before history_file.load(_) { io.Folder.lock(shared: false) returned _ }
  claim before rollback.settle(_, torn, _) { history_file.is_up_to_date(torn.history) }
  claim if succeeds { history_file.is_up_to_date(result.history) }
  claim before rollback.settle(_, torn, _) { frames.are_synced(torn.history.film.files, new_scans) }
  claim if succeeds { frames.are_synced(result.history.film.files, new_scans) }

  // A command starts from the saved history, and only once any torn pixels have been written back.
  claim if succeeds {
    any history_file.load(_) returned found {
      identical(result.history, found.history)
        and (found.undo.is_empty()
          or any Frames.write(_, blocks) returned _ { blocks == found.undo })
    }
  }

  folder = io.Folder.open_to_edit(path)
  lock = folder.lock()
  journal = history_file.load(folder)
  history_file.check_up_to_date(folder, journal.history)
  frames.of(folder, journal.history).sync(new_scans)
  if not journal.undo.is_empty() {
    received = signals.hold(() => rollback.settle(folder, journal, force: false))
    if received is some(signal) { tasks.quit(signal.exit_code()) }
  }

  Reel { folder, history: take journal.history, lock }
}

fn Reel.frames(self) -> Frames { frames.of(@folder, @history) }

pub fn Reel.check_readable(self, frame: Frame) { @frames().check_readable(frame) }

// Returns those of these frames that have repairs, and may still hold all that they left.
pub fn Reel.find_still_repaired(self, among: Set<Frame>) -> Set<Frame> {
  repaired = Set.of(@history.spots_in(among).map(spot => spot.frame))
  changed = seals.find_broken(@frames(), @history, repaired.difference(@history.guessed))
  repaired.difference(changed)
}

spec fn Reel.is_own(self, frames: Frames) -> Bool {
  frames.layout == @history.layout and identical(frames.files, @history.film.files)
}

spec fn Reel.has_read(self, block: Block) -> Bool {
  any Frames.read(from, _) returned got { got == block and @is_own(from) }
}

// Whether what has been read so far is what the history says, for a reel with these scans. The
// frames have what the standing repairs left, and each repair's receipt leads to the scan's pixels.
pub spec fn Reel.is_from(self, scans: Pixels) -> Bool { @is_rescanned(scans, scans, Set()) }

// The same, for a reel that was repaired on the `former` scans, and whose adopted frames have since
// been replaced by those of `scans`.
pub spec fn Reel.is_rescanned(self, former: Pixels, scans: Pixels, adopted: Set<Frame>) -> Bool {
  could_be_scans(@history.layout, scans)
    and differ_only_in(adopted, former, scans)
    and @originals_show(former)
    and frames_show(@history, former, scans, adopted)
}

// What such a reel's frames hold at a place.
spec fn pixel_found(
  was: History,
  former: Pixels,
  scans: Pixels,
  adopted: Set<Frame>,
  place: Place,
) -> Pixel {
  if adopted.has(place.frame) {
    pixel_in(scans, place)
  } else {
    pixel_after(former, was.standing(), place)
  }
}

spec fn frames_show(was: History, former: Pixels, scans: Pixels, adopted: Set<Frame>) -> Bool {
  every Frames.read(from, area) returned block {
    if from.layout == was.layout and identical(from.files, was.film.files) {
      if adopted.has(area.frame) {
        shows(was.layout, block, scans, [])
      } else {
        shows(was.layout, block, former, was.standing())
      }
    }
  }
}

spec fn Reel.originals_show(self, scans: Pixels) -> Bool {
  every originals.load(_, layout, spot, receipt) returned block {
    is_saved = any repair in @history.repairs { repair.spot == spot and repair.original == receipt }
    if is_saved and layout == @history.layout { shows(layout, block, scans, []) }
  }
}

// The frames on the disk, with some layers on top.
data Overlay { frames: Frames, layers: Layers }

Overlay is Footage {
  fn read(self, area: Area) -> Patch {
    claim every was: History, former: Pixels, scans: Pixels, adopted: Set<Frame>, place: Place {
      is_own = @frames.layout == was.layout and identical(@frames.files, was.film.files)
      if succeeds and is_own and frames_show(was, former, scans, adopted) and area.has(place) {
        result.at(place) == @layers.at(place, pixel_found(was, former, scans, adopted, place))
      }
    }

    @layers.over(@frames.layout.decode(@frames.read(area)))
  }
}

// The frames as they were scanned. That's only so within the region. An adopted frame is its own
// scan, so what was saved for it isn't read.
fn Reel.scans(self, region: Region, adopted: Set<Frame>) -> Overlay {
  claim if succeeds { @is_own(result.frames) }
  claim every former: Pixels, scans: Pixels, place: Place {
    if succeeds
        and @originals_show(former)
        and differ_only_in(adopted, former, scans)
        and region.has(place) {
      result.layers.at(place, pixel_found(@history, former, scans, adopted, place))
        == pixel_in(scans, place)
    }
  }

  var layers = Layers.new()
  for done, repair in @history.repairs {
    invariant every scans: Pixels, place: Place, under: Pixel {
      is_covered = any earlier in @history.repairs[..done] { earlier.spot.has(place) }
      if @originals_show(scans) and region.has(place) and not adopted.has(place.frame) {
        layers.at(place, under) == if is_covered { pixel_in(scans, place) } else { under }
      }
    }

    invariant every place: Place, under: Pixel {
      if adopted.has(place.frame) { layers.at(place, under) == under }
    }

    if adopted.has(repair.spot.frame) or not region.overlaps(repair.spot) { continue }
    original = originals.load(@folder, @history.layout, repair.spot, repair.original)
    patch = @history.layout.decode(original)
    prove every scans: Pixels {
      if @originals_show(scans) { replay.shows(patch, scans, []) }
    } by {
      picture.decoded_shows(@history.layout, original, patch, scans, [])
    }

    layers.add(patch)
  }

  prove every scans: Pixels, place: Place {
    if every repair in @history.repairs { not repair.spot.has(place) } {
      pixel_after(scans, @history.standing(), place) == pixel_in(scans, place)
    }
  } by {
    replay.only_spots_change(scans, @history.standing(), place)
  }

  Overlay { frames: @frames(), layers }
}

// Returns the pixels that new repairs leave in their spots.
pub fn Reel.render_onto_frames(self, steps: [Step]) -> List<Block> {
  claim if succeeds {
    result.map(block => block.area) == steps.map(step => step.spot)
  }

  claim every scans: Pixels {
    if succeeds and @is_from(scans) and are_for(@history.layout, steps) {
      every block in result {
        shows(@history.layout, block, scans, @history.standing() + steps)
      }
    }
  }

  patches = with Footage = Overlay { frames: @frames(), layers: Layers.new() } {
    replay.render(steps, steps.map(step => step.spot))
  }

  prove every scans: Pixels {
    if @is_from(scans) { replay.footage_is(scans, @history.standing()) }
  }

  prove if are_for(@history.layout, steps) { are_for(@history.layout, @history.standing() + steps) }
  prove every scans: Pixels {
    if @is_from(scans) {
      every patch in patches { replay.shows(patch, scans, @history.standing() + steps) }
    }
  }

  picture.encode_all(@history.layout, patches)
}

// Returns the pixels that the steps leave in the targets. `inputs` is all that this has to read.
pub fn Reel.render_onto_scans(
  self,
  steps: [Step],
  targets: [Area],
  inputs: Region,
  adopted: Set<Frame> = Set(),
) -> List<Block> {
  proved require every place: Place {
    if replay.is_input(steps, targets, place) { inputs.has(place) }
  }

  claim if succeeds { result.map(block => block.area) == targets }
  claim every former: Pixels, scans: Pixels {
    if succeeds and @is_rescanned(former, scans, adopted) and are_for(@history.layout, steps) {
      every block in result { shows(@history.layout, block, scans, steps) }
    }
  }

  patches = with Footage = @scans(inputs, adopted) { replay.render(steps, targets) }
  prove every former: Pixels, scans: Pixels {
    if @is_rescanned(former, scans, adopted) {
      every replay.fetch(_) returned got {
        every place: Place {
          if got.area.has(place) and inputs.has(place) { got.at(place) == pixel_in(scans, place) }
        }
      }
    }
  }

  prove every former: Pixels, scans: Pixels {
    if @is_rescanned(former, scans, adopted) { replay.footage_is(scans, []) }
  }

  spec no_steps: [Step] = []
  prove every former: Pixels, scans: Pixels {
    if @is_rescanned(former, scans, adopted) {
      every patch in patches { replay.shows(patch, scans, no_steps + steps) }
    }
  }

  picture.encode_all(@history.layout, patches)
}

// Saves the scan's own pixels, even where an earlier repair has covered them. So what's saved for
// one repair stays right when another is withdrawn.
pub fn Reel.save_originals(self, pack: Size, spots: [Area]) -> List<Receipt> {
  claim before originals.save(_, _, blocks) {
    blocks.map(block => block.area) == spots and every scans: Pixels {
      if @is_from(scans) {
        every block in blocks { shows(@history.layout, block, scans, []) }
      }
    }
  }

  claim if succeeds {
    any originals.save(_, _, blocks) returned _ { originals.are_receipts(result, pack, blocks) }
  }

  claim originals.save.calls.size <= 1

  scanned = @render_onto_scans([], spots, Region.of(spots))
  {
    stamps.begin(@folder, pack, history_file.path)
    originals.save(@folder, pack, scanned)
  } catch failure {
    _ = stamps.remove_unmade(@folder, pack) catch _ {}  // If not, the next change removes them.
    fail failure
  }
}

// Makes all of the change or none of it. `force` overwrites what other programs have changed.
pub fn Reel.commit(self, take change: Change, force: Bool) {
  claim before Reel.apply(_, applied, _) {
    is_permutation(applied.blocks, (old change).blocks)
      and applied.history.has_repairs_of((old change).history)
  }

  // Without force, no frame is written unless its seal was checked, and found whole.
  claim before Reel.apply(_, applied, _) {
    force or any seals.find_broken(_, sealed, checked) returned broken {
      broken.is_empty()
        and identical(sealed, @history)
        and every block in applied.blocks { checked.has(block.area.frame) }
    }
  }

  // It only succeeds once the new history is in place. Only then are saved pixels freed, and never
  // those of a repair that stands.
  claim if succeeds { history_file.is_made((old change).history) }
  claim before originals.remove_all_but(_, kept) {
    history_file.is_made((old change).history)
      and every repair in (old change).history.repairs { kept.has(repair.original.pack) }
  }

  change.blocks.sort_by(block => block.area.frame)
  @check_and_apply(edit change, force) catch failure {
    is_made_anyway = @back_out(change.history) catch e {
      Log.line("retouch: the change may be torn until you run recover, which just failed: {e}")
      fail failure
    }

    if not is_made_anyway { fail failure }
  }

  _ = rollback.free_unneeded(@folder, change.history) catch e { rollback.warn_not_freed(e) }
}

fn Reel.check_and_apply(self, edit change: Change, force: Bool) {
  // This comes first, since a frame that can't be patched can't be rolled back either.
  for frame in change.touched() { @frames().check_patchable(frame) }
  broken = seals.find_broken(@frames(), @history, change.touched())
  if not broken.is_empty() {
    if not force { fail Problem.changed_outside(broken.keys()) }
    @reseal(edit change, broken)
  }

  change.history.guessed = change.with_unwritten_spots(change.history.guessed)
  @apply(edit change, intact: change.touched().difference(broken))
}

// Undoes a change that failed. If only its last sync failed, it's made after all, and this returns
// true.
fn Reel.back_out(self, next: History) -> Bool {
  claim if succeeds and result {
    history_file.is_made(next) and every Frames.write(_, blocks) returned _ { blocks.is_empty() }
  }

  claim before originals.remove_unmade(_, pack) {
    any history_file.load(_) returned found { pack == found.history.next_id }
  }

  journal = history_file.load(@folder)
  is_torn = not journal.undo.is_empty()
  if is_torn or journal.history != @history {
    rollback.settle(@folder, journal, force: false)

    // The history alone can't tell, since adopting a frame with no repairs may leave it the same.
    return journal.history == next and not is_torn
  }

  rollback.free_unmade(@folder, @history)
  false
}

// A forced change may leave some of the other program's pixels in spots that it doesn't write. If
// the frame were sealed as it's found, the next command would overwrite those without being forced.
// So it's sealed with what its repairs would give now, which may not be what they left.
fn Reel.reseal(self, edit change: Change, broken: Set<Frame>) {
  seals.remove(edit change.history, broken)
  expected = @work_out_seals(change.history, broken)
  for frame, seal in expected { change.history.seals[frame] = seal }
  change.history.guessed.add_all(@find_unrepeatable(change.with_unwritten_spots(broken)))
}

// Returns those of these frames whose repairs can't be shown to give what they gave before, as
// when a lender or a border has changed.
fn Reel.find_unrepeatable(self, among: Set<Frame>) -> Set<Frame> {
  // A repair can be withdrawn even if what it borrowed is lost.
  expected = @work_out_seals(@history, among) catch _ { return among }
  Set.of(among.keys().filter(frame => expected.get(frame) != @history.seals.get(frame)))
}

// The seals that these frames would have, if the history's repairs were made again.
fn Reel.work_out_seals(self, history: History, among: Set<Frame>) -> Map<Frame, u64> {
  spots = history.spots_in(among)
  (steps, inputs) = rework.find_needed(history.steps(), spots)
  seals.of_blocks(@render_onto_scans(steps, spots, inputs))
}

// Uses up the change's blocks. `intact` is the frames to seal once they've been written.
fn Reel.apply(self, edit change: Change, intact: Set<Frame>) {
  // No area is written until it's in a saved journal, beside the old history.
  claim before Frames.write(_, blocks) {
    last history_file.save(_, journal) returned _
      and journal.history == @history
      and journal.undo.map(block => block.area) == blocks.map(block => block.area)
      and journal.intended == blocks
  }

  // That journal holds the bytes that were read from those areas, before anything was written.
  claim Frames.write.calls.size <= 1
  claim before Frames.write(written, _) {
    @is_own(written)
      and last history_file.save(_, journal) returned _
      and every saved in journal.undo { @has_read(saved) }
  }

  // What's written is the change's own blocks, and what's then saved is its history.
  claim before Frames.write(_, blocks) { blocks == (old change).blocks }
  claim change.history.has_repairs_of((old change).history)
  claim if succeeds {
    last history_file.save(_, journal) returned _
      and journal.undo.is_empty()
      and identical(journal.history, change.history)
  }

  // Nothing replaces that journal, and the history stays the old one, until the writing succeeds.
  claim before history_file.save(_, journal) {
    Frames.write returned _ or (Frames.write never called and journal.history == @history)
  }

  var undo = List<Block>()
  for done, block in change.blocks {
    invariant undo.map(saved => saved.area) == change.blocks[..done].map(next => next.area)
    invariant every saved in undo { @has_read(saved) }

    undo.push(@frames().read(block.area))
  }

  begun = Journal { history: @history, undo, intended: replace(edit change.blocks, []) }
  history_file.save(@folder, begun)
  @frames().write(begun.intended)
  seals.renew(@frames(), edit change.history, intact)
  new_pack = if change.history.next_id > @history.next_id { some(@history.next_id) } else { none }
  history_file.save(@folder, Journal { history: change.history }, new_pack)
}
