// The scanned pixels that repairs have covered. Each repair command saves them in one file, a pack,
// which is never changed afterward.
import bytes { Bytes }
import io
import xxh
import ./area { Area }
import ./layout { Block, Layout }
import ./problem { Problem }

pub const pack_folder = ".retouch/originals"

// Where a spot's pixels were saved.
pub data Receipt { pack: Size, offset: Size, checksum: u64 }

pub Receipt is Bytes

fn pack_file(pack: Size) -> Text { "{pack_folder}/{pack}" }

// Returns a receipt for each block, once they're all durable.
pub fn save(folder: io.Folder, pack: Size, blocks: [Block]) -> List<Receipt> {
  var receipts = List<Receipt>(), offset: Size = 0
  folder.save_with(
    pack_file(pack),
    add => for block in blocks {
      add(block.bytes)
      receipts.push(Receipt { pack, offset, checksum: xxh.xxh64(block.bytes) })
      offset += block.bytes.size
    },
  )

  receipts
}

pub fn load(folder: io.Folder, layout: Layout, spot: Area, receipt: Receipt) -> Block {
  file = folder.open(pack_file(receipt.pack))
  saved =
    file.read_exact(receipt.offset, layout.block_size(spot)) else fail Problem.damaged(file.name)

  if xxh.xxh64(saved) != receipt.checksum { fail Problem.damaged(file.name) }
  Block { area: spot, bytes: saved }
}

// This also clears away what a killed command left. A removal that a power cut undoes is just made
// again after the next change.
pub fn remove_all_but(folder: io.Folder, packs: Set<Size>) {
  kept = Set.of(packs.map(pack => pack_file(pack)))
  for name in folder.list_names(pack_folder) {
    file = "{pack_folder}/{name}"
    if not kept.has(file) { folder.remove(file, durable: false) }
  }
}
