// All that's known about a reel, apart from its pixels.
import bytes { Bytes }
import xxh
import ./area { Area }
import ./film { Film, Step }
import ./layout { Layout }
import ./originals { Receipt }

// Repairs are numbered from 1, and a number is never used again.
pub type RepairId = Size

pub data Repair { id: RepairId, spot: Area, original: Receipt }

pub data History {
  layout: Layout,
  film: Film,
  repairs: List<Repair> = [],  // those that stand, oldest first
  next_id: RepairId = 1,
}

pub History is Bytes { is_saved = true }

pub fn History.step_of(self, repair: Repair) -> Step {
  @film.step_for(repair.spot) else panic("a repair that stands has a neighbor")
}

const checksum_size = 8

// The contents of the history file: a checksum, and then the history.
pub fn History.encode(self) -> List<u8> {
  body = bytes.encode(self)
  concat([xxh.xxh64(body).le_bytes(), body])
}

// Returns none if the file is damaged.
pub fn decode(saved: [u8]) -> History? {
  checksum = try saved.le64(0)
  body = saved[checksum_size..]
  if xxh.xxh64(body) != checksum { return none }
  bytes.try_decode<History>(body)
}

test "a history reads back, unless any byte of it has changed" (history: History, position: u16) {
  var saved = history.encode()
  expect decode(saved) == history
  expect decode(saved[..Int(position) % saved.size]) is none
  saved[Int(position) % saved.size] ^= 1
  expect decode(saved) is none
}
