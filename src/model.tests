// Compares the whole program with a slow model that's written from the spec's words. The model
// keeps a copy of every frame, and makes all the standing repairs afresh after each command.
import random
import server/scenarios { CommandResult, read_file_bytes, run_command, write_file }
import ./main as retouch

// The reel is small, so that repairs often overlap and borrow from each other.
const frame_count = 6
const width = 4
const height = 3

table Kind | channels: Int | sample_size: Int | is_big_endian: Bool {
  gray     | 1             | 1                | false
  gray16le | 1             | 2                | false
  gray16be | 1             | 2                | true
  rgb24    | 3             | 1                | false
  rgb48le  | 3             | 2                | false
  rgb48be  | 3             | 2                | true
  rgba     | 4             | 1                | false
  rgba64le | 4             | 2                | false
  rgba64be | 4             | 2                | true
}

data Spot { frame: Int, xs: (Int, Int), ys: (Int, Int) }
data Repair { id: Int, spot: Spot }

fn Spot.text(self) -> Text { "{@frame}:{@xs.1 - @xs.0}x{@ys.1 - @ys.0}+{@xs.0}+{@ys.0}" }

// The frame, column and row of each pixel that the spot's rectangle has in this frame.
fn Spot.pixels_in(self, frame: Int) -> List<(Int, Int, Int)> {
  var pixels = List<(Int, Int, Int)>()
  for y in @ys.0..@ys.1 {
    for x in @xs.0..@xs.1 { pixels.push((frame, x, y)) }
  }

  pixels
}

data Model {
  kind: Kind,
  scans: Map<Int, List<Int>>,  // each frame's samples, by its number
  cuts: List<Int> = [],
  repairs: List<Repair> = [],
  made: Int = 0,
}

fn Model.scene_of(self, frame: Int) -> Int { @cuts.count(cut => cut <= frame) }

fn Model.lenders(self, frame: Int) -> List<Int> {
  [frame - 1, frame + 1].filter(other => {
    @scans.has(other) and @scene_of(other) == @scene_of(frame)
  })
}

fn Model.is_possible(self) -> Bool {
  @cuts.all(cut => @scans.has(cut)) and @repairs.all(repair => {
    @scans.has(repair.spot.frame) and not @lenders(repair.spot.frame).is_empty()
  })
}

fn Model.frames(self) -> Map<Int, List<Int>> {
  var frames = @scans
  for repair in @repairs {
    Spot { frame, xs, ys } = repair.spot
    lenders = @lenders(frame)
    for y in ys.0..ys.1 {
      for at in (y * width + xs.0) * @kind.channels..(y * width + xs.1) * @kind.channels {
        frames[frame][at] = lenders.sum(lender => frames[lender][at]).ceil_div(lenders.size)
      }
    }
  }

  frames
}

fn Model.describe(self, repair: Repair) -> Text {
  lenders = @lenders(repair.spot.frame).map(lender => "{lender}").join(" and ")
  "repair {repair.id}: {repair.spot.text()} from {lenders}\n"
}

fn Model.listing(self) -> Text {
  "{@scans.size} frames of {width}x{height} {@kind.name}\n"
    + @cuts.sorted().map(cut => "cut before frame {cut}\n").join("")
    + @repairs.map(repair => @describe(repair)).join("")
}

// What the command that leads to `next` prints. A repair is redone if it now has other lenders, or
// an adopted one, or if it covered or borrowed a pixel of an earlier one that's gone or redone.
fn Model.report(self, next: Model, adopted: [Int] = []) -> Text {
  var report = "", disturbed = Set<(Int, Int, Int)>()
  for repair in @repairs {
    spot = repair.spot
    lenders = @lenders(spot.frame)
    used = spot.pixels_in(spot.frame) + lenders.flat_map(lender => spot.pixels_in(lender))
    has_new_lender =
      next.lenders(spot.frame) != lenders or lenders.any(lender => adopted.has(lender))
    if adopted.has(spot.frame) {
      report.add("dropped repair {repair.id}: {spot.text()}\n")
    } else if not next.repairs.has(repair) {
      report.add("withdrew repair {repair.id}: {spot.text()}\n")
    } else if has_new_lender or used.any(pixel => disturbed.has(pixel)) {
      report.add("redid {next.describe(repair)}")
    } else {
      continue
    }

    disturbed.extend(spot.pixels_in(spot.frame))
  }

  for repair in next.repairs {
    if not @repairs.has(repair) { report.add(next.describe(repair)) }
  }

  report
}

fn Kind.file_of(self, samples: [Int]) -> List<u8> {
  var file = List<u8>()
  for sample in samples {
    digits = [u8(sample / 256), u8(sample % 256)].last_items(@sample_size).reversed()
    file.extend(if @is_big_endian { digits.reversed() } else { digits })
  }

  file
}

fn Kind.random_scan(self, edit rng: random.Rng) -> List<Int> {
  List.filled_by(width * height * @channels, _ => rng.below(1 << (8 * @sample_size)))
}

fn random_span(edit rng: random.Rng, size: Int) -> (Int, Int) {
  start = rng.below(size)
  (start, start + 1 + rng.below(size - start))
}

// Up to two numbers are left out. Some reels start at 0, and some run past 9, so that their files
// aren't listed in the frames' order.
fn random_frame_numbers(edit rng: random.Rng) -> List<Int> {
  first = rng.below(2) * 7
  var numbers = List.filled_by(frame_count, at => first + at)
  for _ in 0..rng.below(3) { _ = numbers.remove(rng.below(numbers.size)) }
  numbers
}

// Now and then it's the number after a frame's, which may be in a gap or past the end.
fn Model.random_frame(self, edit rng: random.Rng) -> Int {
  @scans.keys()[rng.below(@scans.size)] + if rng.below(10) == 0 { 1 } else { 0 }
}

// Changes the model at random, and returns the command that should do the same.
fn Model.take_step(edit self, edit rng: random.Rng) -> Text {
  choice = rng.below(10)
  if choice < 3 and not @repairs.is_empty() {
    var command = "withdraw"
    for _ in 0..min(1 + rng.below(2), @repairs.size) {
      command.add(" {@repairs.remove(rng.below(@repairs.size)).id}")
    }

    return command
  }

  if choice == 3 or choice == 4 {
    frame = @random_frame(edit rng)
    if @cuts.find(frame) is some(at) { return "uncut {@cuts.remove(at)}" }
    @cuts.push(frame)
    return "cut {frame}"
  }

  var command = "repair"
  for _ in 0..1 + rng.below(3) {
    frame = @random_frame(edit rng)
    xs = random_span(edit rng, width)
    ys = random_span(edit rng, height)
    @made += 1
    spot = Spot { frame, xs, ys }
    @repairs.push(Repair { id: @made, spot })
    command.add(" {spot.text()}")
  }

  command
}

fn expect_files(kind: Kind, frames: Map<Int, List<Int>>) {
  for number, samples in frames {
    expect read_file_bytes("reel/{number}.raw") == kind.file_of(samples)
  }
}

fn expect_output(command: Str, stdout: Str) {
  expect run_command("reel {command}") == CommandResult { stdout }
}

fn expect_refusal(command: Str) {
  refused = run_command("reel {command}")
  expect refused.exit_code == 1 and refused.stdout == ""
}

// Whether the frame has repairs, and these samples have what they left in all their spots.
fn Model.is_still_repaired(self, frame: Int, samples: [Int]) -> Bool {
  left = @frames()[frame]
  covered = @repairs
    .filter(repair => repair.spot.frame == frame)
    .flat_map(repair => repair.spot.pixels_in(frame))
  not covered.is_empty() and covered.all(((_, x, y)) => {
    start = (y * width + x) * @kind.channels
    samples[start..start + @kind.channels] == left[start..start + @kind.channels]
  })
}

// Adopts one or two frames, most of which have been scanned again.
fn Model.adopt_some(edit self, edit rng: random.Rng) {
  adopted = List.filled_by(1 + rng.below(2), _ => @scans.keys()[rng.below(@scans.size)])
  var next = self
  next.repairs.retain(repair => not adopted.has(repair.spot.frame))
  for frame in adopted {
    next.scans[frame] = if rng.below(4) == 0 {
      @frames()[frame]
    } else {
      @kind.random_scan(edit rng)
    }

    write_file("reel/{frame}.raw", @kind.file_of(next.scans[frame]))
  }

  var command = "adopt " + adopted.map(frame => "{frame}").join(" ")
  if adopted.any(frame => @is_still_repaired(frame, next.scans[frame])) {
    expect_refusal(command)
    command.add(" --force")
  }

  expect_output(command, @report(next, adopted))
  expect_files(@kind, next.frames())
  self = next
}

test "the frames and reports always follow from the standing repairs alone" (kind: Kind, seed: u64)
    with scenarios {
  set_time_limit(120s)
  var rng = random.new(seed), scans = Map<Int, List<Int>>()
  for number in random_frame_numbers(edit rng) { scans[number] = kind.random_scan(edit rng) }

  scenarios.run(retouch.main, autostart: false, () => {
    for number, samples in scans { write_file("reel/{number}.raw", kind.file_of(samples)) }
    var model = Model { kind, scans }
    expect_output("init --width {width} --height {height} --format {kind.name}", model.listing())

    for _ in 0..24 {
      if rng.below(6) == 0 { model.adopt_some(edit rng) }

      var next = model
      command = next.take_step(edit rng)
      if next.is_possible() {
        expect_output(command, model.report(next))
        model = next
      } else {
        expect_refusal(command)
      }

      expect_files(kind, model.frames())
      expect_output("list", model.listing())
    }

    expect_output("withdraw --all", model.report(Model { ..model, repairs: [] }))
    expect_files(kind, model.scans)
  })
}
