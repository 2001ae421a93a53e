// The scanned pixels that repairs have covered. Each repair command saves them in one file, a pack,
// which is never changed afterward. Its stamp comes and goes with it.
part originals/stamps

import bytes { Bytes }
import io
import xxh
import ./area { Area }
import ./history_file
import ./layout { Block, Layout }
import ./problem { Problem }

pub const pack_folder = ".retouch/originals"

// Where a spot's pixels were saved.
pub data Receipt { pack: Size, offset: Size, checksum: u64 }

pub Receipt is Bytes

fn pack_file(pack: Size) -> Text { "{pack_folder}/{pack}" }

spec fn size_of(blocks: [Block]) -> Int { blocks.sum(block => block.bytes.size) }

// Whether each receipt has its block's checksum, and its place when the blocks are laid end to end.
pub spec fn are_receipts(receipts: [Receipt], pack: Size, blocks: [Block]) -> Bool {
  receipts.size == blocks.size and every at, receipt in receipts {
    receipt.pack == pack
      and receipt.offset == size_of(blocks[..at])
      and receipt.checksum == xxh.xxh64(blocks[at].bytes)
  }
}

// Returns a receipt for each block, once they're all durable.
pub fn save(folder: io.Folder, pack: Size, blocks: [Block]) -> List<Receipt> {
  claim if succeeds { are_receipts(result, pack, blocks) }
  claim if succeeds {
    any io.Folder.save_with(_, name, _, durable, _) returned _ {
      name == pack_file(pack) and durable
    }
  }

  // It replaces no other pack, and removes none, even as it gives up.
  claim before io.Folder.save_with(_, name) { name == pack_file(pack) }
  claim never uses files except [
    files.read,
    io.Folder.make_folders,
    io.Folder.save_with,
    stamp,
    unstamp,
  ]

  {
    stamp(folder, pack)

    // The folder may have been lost, and its repairs given up.
    if not folder.exists(pack_folder) { folder.make_folders(pack_folder) }
    folder.save_with(pack_file(pack), add => for block in blocks { add(block.bytes) })
  } catch failure {
    _ = unstamp(folder, pack) catch _ {}  // If this fails too, the next change removes the stamp.
    fail failure
  }

  var receipts = List<Receipt>(), offset: Size = 0
  for done, block in blocks {
    invariant are_receipts(receipts, pack, blocks[..done]) and offset == size_of(blocks[..done])

    receipts.push(Receipt { pack, offset, checksum: xxh.xxh64(block.bytes) })
    offset += block.bytes.size
  }

  receipts
}

pub fn load(folder: io.Folder, layout: Layout, spot: Area, receipt: Receipt) -> Block {
  claim if succeeds {
    result.area == spot and layout.is_whole(result) and xxh.xxh64(result.bytes) == receipt.checksum
  }

  claim never uses files except [files.read]
  claim every contents: List<u8> {
    if succeeds and io.holds(folder.name_of(pack_file(receipt.pack)), contents) {
      appears_at(contents, result.bytes, receipt.offset)
    }
  }

  file = folder.open(pack_file(receipt.pack))
  saved =
    file.read_exact(receipt.offset, layout.block_size(spot)) else fail Problem.damaged(file.name)

  if xxh.xxh64(saved) != receipt.checksum { fail Problem.damaged(file.name) }
  Block { area: spot, bytes: saved }
}

pub fn are_any_saved(folder: io.Folder) -> Bool {
  folder.exists(pack_folder) and not folder.list_names(pack_folder).is_empty()
}

fn pack_named(name: Str) -> Size? { Size.of(try name.parse_digits(10)) }

fn list_packs(folder: io.Folder) -> List<Size> {
  if not folder.exists(pack_folder) { return [] }
  folder.list_names(pack_folder).filter_map(name => pack_named(name))
}

// Removes a pack that no repair came to use, whether or not it was saved to its end.
pub fn remove_unmade(folder: io.Folder, pack: Size) {
  claim never uses files except [files.read, io.Folder.remove, io.Folder.sync]
  claim before io.Folder.remove(_, removed, _) {
    every other: Size {
      if other != pack { removed != pack_file(other) }
    }
  }

  if folder.exists(pack_folder) {
    for name in folder.list_names(pack_folder) {
      // A file is hidden until its save has finished.
      if name == "{pack}" or name.starts_with(".") {
        folder.remove("{pack_folder}/{name}", durable: false)
      }
    }
  }

  unstamp(folder, pack)
}

// This also clears away what a killed command left.
pub fn remove_all_but(folder: io.Folder, packs: Set<Size>) {
  claim never uses files except [files.read, io.Folder.remove, io.Folder.sync]
  claim before io.Folder.remove(_, removed, _) {
    every pack in packs { removed != pack_file(pack) }
  }

  if folder.exists(pack_folder) {
    kept = Set.of(packs.map(pack => pack_file(pack)))
    for name in folder.list_names(pack_folder) {
      file = "{pack_folder}/{name}"
      if not kept.has(file) { folder.remove(file, durable: false) }
    }

    folder.sync(pack_folder)
  }

  remove_stamps(folder, pack => not packs.has(pack))
}
