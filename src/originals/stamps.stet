// Records which packs' repairs were made. The history can't say, since it may be an old backup.
//
// Before a pack is saved it gets two empty files, a draft and a stamp. Its repairs are made by
// saving their history in the draft, and renaming that into place. So wherever a command stops, a
// stamp without a draft means that they were made, and a draft that they weren't.
part of originals

// This is the history's own folder, since a power cut can leave half of a move between two.
const stamp_folder = ".retouch"

fn stamp_name(pack: Size) -> Text { "{pack}.stamp" }
fn draft_name(pack: Size) -> Text { "{pack}.draft" }

pub fn draft_file(pack: Size) -> Text { "{stamp_folder}/{draft_name(pack)}" }

// Whether the file is in .retouch, and so is no frame, and is neither the history nor a pack.
spec fn holds_nothing_needed(file: Str) -> Bool {
  file.starts_with(".retouch/")
    and file != history_file.path
    and every pack: Size { file != pack_file(pack) }
}

// The pack that a file belongs to. One is hidden, and has a longer name, while it's being saved.
fn pack_of(name: Str) -> Size? {
  [number, "stamp" | "draft", ..] = name.trim_prefix(".").split('.').list() else return none
  pack_named(number)
}

expect pack_of("12.stamp") == 12 and pack_of(".3.draft.184b.saving~") == 3
expect pack_of("history") is none and pack_of("2027.backup") is none

// For a pack that's about to be saved. Its draft gets the history file's permissions.
fn stamp(folder: io.Folder, pack: Size) {
  claim never uses files except [
    files.read,
    io.Folder.stage,
    io.Folder.sync,
    io.Folder.open_to_write,
  ]
  claim before io.Folder.stage(at: file) { holds_nothing_needed(file) }
  claim before io.Folder.open_to_write(_, file) { holds_nothing_needed(file) }

  draft = draft_file(pack)
  if not folder.exists(draft) {
    folder.stage(history_file.path, [], at: draft, durable: false)
  }

  folder.sync(stamp_folder)
  _ = folder.open_to_write("{stamp_folder}/{stamp_name(pack)}")
}

// Undoes `stamp`, if the pack was never saved or has been removed.
fn unstamp(folder: io.Folder, pack: Size) {
  claim never uses files except [files.read, io.Folder.sync, remove_stamps]

  if not folder.exists(draft_file(pack)) or list_packs(folder).has(pack) { return }

  // A power cut mustn't bring the pack back without its draft.
  folder.sync(pack_folder)
  remove_stamps(folder, other => other == pack)
}

// Removes the drafts too. The packs have to be gone for good by now.
fn remove_stamps(folder: io.Folder, is_gone: fn(Size) -> Bool) {
  claim never uses files except [files.read, io.Folder.remove, io.Folder.sync]
  claim before io.Folder.remove(_, file, _) { holds_nothing_needed(file) }

  names =
    folder.list_names(stamp_folder).filter(name => pack_of(name) is some(pack) and is_gone(pack))
  for name in names { folder.remove("{stamp_folder}/{name}", durable: false) }
  if not names.is_empty() { folder.sync(stamp_folder) }
}

// Whether pixels are saved for a repair that was made with this number, or a higher one.
pub fn are_any_made_from(folder: io.Folder, first: Size) -> Bool {
  packs = list_packs(folder).filter(pack => pack >= first)
  if packs.is_empty() { return false }

  names = Set.of(folder.list_names(stamp_folder))
  undrafted = packs.filter(pack => not names.has(draft_name(pack)))
  if undrafted.any(pack => names.has(stamp_name(pack))) { return true }

  // Any others are an earlier build's, which have no stamps. They pass for a killed repair's,
  // unless some file has a higher number, since that's only reached by making repairs.
  numbers = packs + names.filter_map(name => pack_of(name))
  not undrafted.is_empty() and numbers.any(number => number > first)
}
