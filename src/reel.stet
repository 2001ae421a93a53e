// A folder of frames, with its history in a hidden folder beside them.
import io
import ./area { Area, Region }
import ./film { Film, Step }
import ./frames { Frames }
import ./history { History }
import ./layout { Block, Layout }
import ./originals { Receipt }
import ./patch { Layers, Patch }
import ./problem { Problem }
import ./replay { Footage }

const history_file = ".retouch/history"

// Other commands on the same folder wait for as long as this exists.
pub type Reel { folder: io.Folder, pub readonly history: History, lock: io.Lock }

// The next history, and the pixels that make the frames agree with it.
pub data Change { history: History, blocks: List<Block> }

pub fn create(path: Path, layout: Layout) -> Reel {
  folder = io.Folder.open_to_edit(path)
  lock = folder.lock()
  if folder.exists(history_file) { fail Problem.already_set_up }

  created = History { layout, film: Film { files: frames.find(folder, layout) } }
  folder.make_folders(originals.pack_folder)
  save(folder, created)
  Reel { folder, history: created, lock }
}

pub fn open(path: Path) -> Reel {
  folder = io.Folder.open_to_edit(path)
  lock = folder.lock()
  loaded = load(folder)
  Reel { folder, history: loaded, lock }
}

fn Reel.frames(self) -> Frames {
  Frames { folder: @folder, layout: @history.layout, files: @history.film.files }
}

// The frames on the disk, with some layers on top.
data Overlay { frames: Frames, layers: Layers }

Overlay is Footage {
  fn read(self, area: Area) -> Patch { @layers.over(@frames.layout.decode(@frames.read(area))) }
}

// The frames as they were scanned. That's only so within the region.
fn Reel.scans(self, region: Region) -> Overlay {
  var layers = Layers.new()
  for repair in @history.repairs {
    if not region.overlaps(repair.spot) { continue }
    original = originals.load(@folder, @history.layout, repair.spot, repair.original)
    layers.add(@history.layout.decode(original))
  }

  Overlay { frames: @frames(), layers }
}

// Returns the pixels that new repairs leave in their spots.
pub fn Reel.render_onto_frames(self, steps: [Step]) -> List<Block> {
  with Footage = Overlay { frames: @frames(), layers: Layers.new() } {
    replay.render(steps, steps.map(step => step.spot)).map(patch => @history.layout.encode(patch))
  }
}

// Saves the scan's own pixels, even where an earlier repair has covered them. So what's saved for
// one repair stays right when another is withdrawn.
pub fn Reel.save_originals(self, pack: Size, spots: [Area]) -> List<Receipt> {
  blocks = with Footage = @scans(Region.of(spots)) {
    spots.map(spot => @history.layout.encode(Footage.read(spot)))
  }

  originals.save(@folder, pack, blocks)
}

pub fn Reel.commit(take self, take change: Change) {
  change.blocks.sort_by(block => block.area.frame)
  for run in change.blocks.chunks_by(block => block.area.frame) {
    @frames().check_patchable(run[0].area.frame)
  }

  @frames().write(change.blocks)
  save(@folder, change.history)
}

fn load(folder: io.Folder) -> History {
  saved = folder.read(history_file) catch io.Error { reason: :missing, .. } {
    fail Problem.not_set_up
  }

  history.decode(saved) else fail Problem.damaged(folder.name_of(history_file))
}

fn save(folder: io.Folder, saved: History) { folder.save(history_file, saved.encode()) }
