// Loads and saves a reel's history, and refuses one that's lost, damaged or out of date.
import io
import ./history { History, Journal }
import ./originals
import ./problem { Problem }

pub const path = ".retouch/history"

pub fn load(folder: io.Folder) -> Journal {
  claim if succeeds {
    any io.Folder.read(_, name, _) returned saved {
      name == path and history.decode(saved) is some(journal) and identical(journal, result)
    }
  }

  saved = folder.read(path) catch io.Error { reason: :missing, .. } {
    check_nothing_saved(folder)
    fail Problem.not_set_up
  }

  history.decode(saved) else fail Problem.damaged(folder.name_of(path))
}

// If this makes a new pack's repairs, it goes by way of that pack's draft (see
// originals/stamps.stet).
pub fn save(folder: io.Folder, journal: Journal, new_pack: Size? = none) {
  claim if succeeds {
    any io.Folder.save(_, name, saved, _, durable) returned _ {
      saved == journal.encode() and ((name == path and durable) or became_history(name))
    }
  }

  claim before io.Folder.rename(_, from, _, _, _) {
    any io.Folder.save(_, name, saved, _, _) returned _ {
      name == from and saved == journal.encode()
    }
  }

  if new_pack is some(pack) {
    draft = originals.draft_file(pack)
    folder.save(draft, journal.encode(), durable: false)  // Renaming it syncs it first.
    folder.rename(draft, path)
  } else {
    folder.save(path, journal.encode())
  }
}

spec fn became_history(name: Str) -> Bool {
  any io.Folder.rename(_, from, to, durable, _) returned _ {
    from == name and to == path and durable
  }
}

// Whether the latest save left a history with these repairs and cuts, and nothing to roll back.
pub spec fn is_made(next: History) -> Bool {
  last save(_, journal) returned _
    and journal.undo.is_empty()
    and journal.history.parts == next.parts
    and journal.history.film == next.film
}

// For a folder with no history. If it has saved pixels, it had a history and lost it.
pub fn check_nothing_saved(folder: io.Folder) {
  if originals.are_any_saved(folder) { fail Problem.lost_history(folder.name_of(path)) }
}

// Whether pixels are saved for a repair that was made after the history was written.
pub fn is_older(folder: io.Folder, history: History) -> Bool {
  originals.are_any_made_from(folder, history.next_id)
}

pub fn check_up_to_date(folder: io.Folder, history: History) {
  if is_older(folder, history) { fail Problem.older_history(folder.name_of(path)) }
}

pub spec fn is_up_to_date(history: History) -> Bool {
  any originals.are_any_made_from(_, first) returned false { first == history.next_id }
}
