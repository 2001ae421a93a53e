// All that's known about a reel, apart from its pixels.
import bytes { Bytes }
import xxh
import ./area { Area, Frame }
import ./film { Film, Step, are_for }
import ./layout { Block, Layout }
import ./mark { Part, Track }
import ./originals { Receipt }

// Repairs are numbered from 1. One history never uses a number twice, but once `recover --force`
// has accepted an older history, the later repairs' numbers are used again.
pub type RepairId = Size

// A `Part` as the history file has it, with the receipt for the pixels that it covered. It spells
// the part's fields out, and doesn't hold one, since that's how existing reels were saved.
pub data SavedPart {
  id: RepairId,
  spot: Area,
  original: Receipt,
  unusual_track: Track? = none,  // most repairs have the default, and this keeps the history small
}

pub fn SavedPart.of(part: Part, original: Receipt) -> SavedPart {
  claim result.part() == part and result.original == original

  unusual_track = if part.track == Track {} { none } else { some(part.track) }
  SavedPart { id: part.id, spot: part.spot, original, unusual_track }
}

pub fn SavedPart.track(self) -> Track { @unusual_track else Track {} }

pub spec fn SavedPart.part(self) -> Part { Part { id: @id, spot: @spot, track: @track() } }

pub data History {
  layout: Layout,
  film: Film,
  parts: List<SavedPart> = [],  // of the standing repairs, by number and then by frame
  next_id: RepairId = 1,
  seals: Map<Frame, u64> = Map(),  // for each frame that has a repair (see seals.stet)
  guessed: Set<Frame> = Set(),     // the frames whose seals may not be of what their repairs left
}

pub History is Bytes { parts as "repairs" }

pub fn History.step_of(self, part: SavedPart) -> Step {
  @film.step_for(@layout, part.spot, part.track()) else panic("a repair that stands has a lender")
}

pub fn History.steps(self) -> List<Step> { @parts.map(part => @step_of(part)) }

// The same, for claims.
pub spec fn History.standing(self) -> [Step] { steps_in(@layout, @film, @parts) }

pub spec fn steps_in(layout: Layout, film: Film, parts: [SavedPart]) -> [Step] {
  claim are_for(layout, result)

  parts.filter_map(part => film.step_for(layout, part.spot, part.track()))
}

pub spec fn History.has_spot(self, area: Area) -> Bool {
  any part in @parts { part.spot == area }
}

// Whether the next number is new, so that a pack of that name holds nothing that's needed.
pub spec fn History.is_next_id_free(self) -> Bool {
  every part in @parts { part.id < @next_id and part.original.pack < @next_id }
}

// A guess counts as part of its seal.
pub spec fn History.differs_only_in_seals(self, other: History) -> Bool {
  identical(self, History { ..other, seals: @seals, guessed: @guessed })
}

// The spots in these frames, oldest first.
pub fn History.spots_in(self, frames: Set<Frame>) -> List<Area> {
  @parts.map(part => part.spot).filter(spot => frames.has(spot.frame))
}

// What the history file holds. Unless `undo` is empty, a change is under way or was torn, and the
// frames only agree with the history once those blocks have been written back.
pub data Journal {
  history: History,
  undo: List<Block> = [],
  intended: List<Block> = [],  // what the change writes over each, which earlier builds left out
}

pub Journal is Bytes { is_saved = true }

const checksum_size = 8

// The journal, and then its checksum.
pub fn Journal.encode(self) -> List<u8> {
  var saved = bytes.encode(self)
  saved.put_le64(xxh.xxh64(saved))
  saved
}

// Returns none if the file is damaged.
pub fn decode(saved: [u8]) -> Journal? {
  end = saved.size - checksum_size
  checksum = try saved.le64(end)
  if xxh.xxh64(saved[..end]) != checksum { return none }
  bytes.try_decode<Journal>(saved[..end])
}

pub proof fn journal_reads_back(journal: Journal) { claim decode(journal.encode()) == journal }

test "a journal reads back, unless any byte of it has changed" (journal: Journal, position: u16) {
  var saved = journal.encode()
  expect decode(saved) == journal
  expect decode(saved[..Int(position) % saved.size]) is none
  saved[Int(position) % saved.size] ^= 1
  expect decode(saved) is none
}
