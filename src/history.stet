// All that's known about a reel, apart from its pixels.
import bytes { Bytes }
import xxh
import ./area { Area, Frame }
import ./film { Film, Step, are_for }
import ./layout { Block, Layout }
import ./mark { Part, Track }
import ./originals { Receipt }

// Repairs are numbered from 1, and a number is never used again.
pub type RepairId = Size

// One frame of a repair. The frames of a span have the same number.
pub data Repair {
  id: RepairId,
  spot: Area,
  original: Receipt,
  unusual_track: Track? = none,  // most repairs have the default, and this keeps the history small
}

pub fn Repair.of(part: Part, original: Receipt) -> Repair {
  claim result.part() == part and result.original == original

  unusual_track = if part.track == Track {} { none } else { some(part.track) }
  Repair { id: part.id, spot: part.spot, original, unusual_track }
}

pub fn Repair.track(self) -> Track { @unusual_track else Track {} }

pub spec fn Repair.part(self) -> Part { Part { id: @id, spot: @spot, track: @track() } }

pub data History {
  layout: Layout,
  film: Film,
  repairs: List<Repair> = [],  // those that stand, in order of number and then of frame
  next_id: RepairId = 1,
  seals: Map<Frame, u64> = Map(),  // for each frame that has a repair (see seals.stet)
  guessed: Set<Frame> = Set(),     // the frames whose seals may not be of what their repairs left
}

pub fn History.step_of(self, repair: Repair) -> Step {
  @film.step_for(@layout, repair.spot, repair.track())
    else panic("a repair that stands has a lender")
}

pub fn History.steps(self) -> List<Step> { @repairs.map(repair => @step_of(repair)) }

// The same, for claims.
pub spec fn History.standing(self) -> [Step] { steps_in(@layout, @film, @repairs) }

pub spec fn steps_in(layout: Layout, film: Film, repairs: [Repair]) -> [Step] {
  claim are_for(layout, result)

  repairs.filter_map(repair => film.step_for(layout, repair.spot, repair.track()))
}

pub spec fn History.has_spot(self, area: Area) -> Bool {
  any repair in @repairs { repair.spot == area }
}

// Whether the next number is new, so that a pack of that name holds nothing that's needed.
pub spec fn History.is_next_id_free(self) -> Bool {
  every repair in @repairs { repair.id < @next_id and repair.original.pack < @next_id }
}

// A guess counts as part of its seal.
pub spec fn History.differs_only_in_seals(self, other: History) -> Bool {
  identical(self, History { ..other, seals: @seals, guessed: @guessed })
}

// The spots in these frames, oldest first.
pub fn History.spots_in(self, frames: Set<Frame>) -> List<Area> {
  @repairs.map(repair => repair.spot).filter(spot => frames.has(spot.frame))
}

// What the history file holds. Unless `undo` is empty, a change is under way or was torn, and the
// frames only agree with the history once those blocks have been written back.
pub data Journal {
  history: History,
  undo: List<Block> = [],
  intended: List<Block> = [],  // what the change writes over each, which earlier builds left out
}

pub Journal is Bytes { is_saved = true }

const checksum_size = 8

// The journal, and then its checksum.
pub fn Journal.encode(self) -> List<u8> {
  var saved = bytes.encode(self)
  saved.put_le64(xxh.xxh64(saved))
  saved
}

// Returns none if the file is damaged.
pub fn decode(saved: [u8]) -> Journal? {
  end = saved.size - checksum_size
  checksum = try saved.le64(end)
  if xxh.xxh64(saved[..end]) != checksum { return none }
  bytes.try_decode<Journal>(saved[..end])
}

pub proof fn journal_reads_back(journal: Journal) { claim decode(journal.encode()) == journal }

test "a journal reads back, unless any byte of it has changed" (journal: Journal, position: u16) {
  var saved = journal.encode()
  expect decode(saved) == journal
  expect decode(saved[..Int(position) % saved.size]) is none
  saved[Int(position) % saved.size] ^= 1
  expect decode(saved) is none
}
