// A folder of frames, with its history in a hidden folder beside them.
import io
import ./film { Film }
import ./frames
import ./history { History }
import ./layout { Layout }
import ./problem { Problem }

const own_folder = ".retouch"
const history_file = ".retouch/history"

// Other commands on the same folder wait for as long as this exists.
pub type Reel { pub readonly folder: io.Folder, pub readonly history: History, lock: io.Lock }

pub fn create(path: Path, layout: Layout) -> Reel {
  folder = io.Folder.open_to_edit(path)
  lock = folder.lock()
  if folder.exists(history_file) { fail Problem.already_set_up }

  created = History { layout, film: Film { files: frames.find(folder, layout) } }
  folder.make_folders(own_folder)
  save(folder, created)
  Reel { folder, history: created, lock }
}

pub fn open(path: Path) -> Reel {
  folder = io.Folder.open_to_edit(path)
  lock = folder.lock()
  loaded = load(folder)
  Reel { folder, history: loaded, lock }
}

fn load(folder: io.Folder) -> History {
  saved = folder.read(history_file) catch io.Error { reason: :missing, .. } {
    fail Problem.not_set_up
  }

  history.decode(saved) else fail Problem.damaged(folder.name_of(history_file))
}

fn save(folder: io.Folder, saved: History) { folder.save(history_file, saved.encode()) }
