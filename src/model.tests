// Compares the whole program with a slow model that's written from the spec's words. The model
// keeps a copy of every frame, and makes all the standing repairs afresh after each command.
import random
import server/scenarios { read_file_bytes, run_command, write_file }
import ./main as retouch

// The reel is small, so that repairs often overlap and borrow from each other.
const frame_count = 5
const width = 4
const height = 3

table Kind | channels: Int | sample_size: Int | is_big_endian: Bool {
  gray     | 1             | 1                | false
  rgb48le  | 3             | 2                | false
  rgba64be | 4             | 2                | true
}

data Spot { frame: Int, xs: (Int, Int), ys: (Int, Int) }
data Repair { id: Int, spot: Spot }

data Model {
  kind: Kind,
  scans: List<List<Int>>,  // each frame's samples
  cuts: List<Int> = [],
  repairs: List<Repair> = [],
  made: Int = 0,
}

fn Model.scene_of(self, frame: Int) -> Int { @cuts.count(cut => cut <= frame) }

fn Model.lenders(self, frame: Int) -> List<Int> {
  [frame - 1, frame + 1].filter(other => {
    0 <= other < frame_count and @scene_of(other) == @scene_of(frame)
  })
}

fn Model.is_possible(self) -> Bool {
  @repairs.all(repair => not @lenders(repair.spot.frame).is_empty())
}

fn Model.frames(self) -> List<List<Int>> {
  var frames = @scans
  for repair in @repairs {
    Spot { frame, xs, ys } = repair.spot
    lenders = @lenders(frame)
    for y in ys.0..ys.1 {
      for at in (y * width + xs.0) * @kind.channels..(y * width + xs.1) * @kind.channels {
        frames[frame][at] = lenders.sum(lender => frames[lender][at]).ceil_div(lenders.size)
      }
    }
  }

  frames
}

fn Kind.file_of(self, samples: [Int]) -> List<u8> {
  var file = List<u8>()
  for sample in samples {
    digits = [u8(sample / 256), u8(sample % 256)].last_items(@sample_size).reversed()
    file.extend(if @is_big_endian { digits.reversed() } else { digits })
  }

  file
}

fn random_span(edit rng: random.Rng, size: Int) -> (Int, Int) {
  start = rng.below(size)
  (start, start + 1 + rng.below(size - start))
}

// Changes the model at random, and returns the command that should do the same.
fn Model.take_step(edit self, edit rng: random.Rng) -> Text {
  choice = rng.below(10)
  if choice < 3 and not @repairs.is_empty() {
    var command = "withdraw"
    for _ in 0..min(1 + rng.below(2), @repairs.size) {
      command.add(" {@repairs.remove(rng.below(@repairs.size)).id}")
    }

    return command
  }

  if choice == 3 or choice == 4 {
    frame = rng.below(frame_count)
    if @cuts.find(frame) is some(at) { return "uncut {@cuts.remove(at)}" }
    @cuts.push(frame)
    return "cut {frame}"
  }

  var command = "repair"
  for _ in 0..1 + rng.below(3) {
    frame = rng.below(frame_count)
    xs = random_span(edit rng, width)
    ys = random_span(edit rng, height)
    @made += 1
    @repairs.push(Repair { id: @made, spot: Spot { frame, xs, ys } })
    command.add(" {frame}:{xs.1 - xs.0}x{ys.1 - ys.0}+{xs.0}+{ys.0}")
  }

  command
}

fn expect_files(kind: Kind, frames: [List<Int>]) {
  for at, samples in frames {
    expect read_file_bytes("reel/{at}.raw") == kind.file_of(samples)
  }
}

test "the frames are always what the standing repairs alone would have made" (kind: Kind, seed: u64)
    with scenarios {
  set_time_limit(120s)
  var rng = random.new(seed)
  scans = List.filled_by(frame_count, _ => {
    List.filled_by(width * height * kind.channels, _ => rng.below(1 << (8 * kind.sample_size)))
  })

  scenarios.run(retouch.main, autostart: false, () => {
    for at, samples in scans { write_file("reel/{at}.raw", kind.file_of(samples)) }
    init = "reel init --width {width} --height {height} --format {kind.name}"
    expect run_command(init).exit_code == 0

    var model = Model { kind, scans }
    for _ in 0..20 {
      var next = model
      command = next.take_step(edit rng)
      expect run_command("reel {command}").exit_code == if next.is_possible() { 0 } else { 1 }
      if next.is_possible() { model = next }
      expect_files(kind, model.frames())
    }

    expect run_command("reel withdraw --all").exit_code == 0
    expect_files(kind, scans)
  })
}
