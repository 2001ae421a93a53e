// Compares the whole program with a slow model that's written from the spec's words. The model
// keeps a copy of every frame, and makes all the standing repairs afresh after each command.
import random
import server/scenarios { write_file }
import ./helpers { bytes_of, expect_output, refusal, with_machine }

// The reel is small, so that repairs often overlap and borrow from each other.
const frame_count = 8
const width = 6
const height = 4

table Kind | channels: Int | sample_size: Int | is_big_endian: Bool {
  gray     | 1             | 1                | false
  gray16le | 1             | 2                | false
  gray16be | 1             | 2                | true
  rgb24    | 3             | 1                | false
  rgb48le  | 3             | 2                | false
  rgb48be  | 3             | 2                | true
  rgba     | 4             | 1                | false
  rgba64le | 4             | 2                | false
  rgba64be | 4             | 2                | true
}

data Spot { first: Int, last: Int, xs: (Int, Int), ys: (Int, Int), dx: Int, dy: Int }

// `frames` is those of the spot's span that haven't been dropped.
data Repair { id: Int, spot: Spot, frames: List<Int>, is_matched: Bool }

fn Spot.text(self, span: Str) -> Text {
  motion = if @dx == 0 and @dy == 0 { "" } else { "@{@dx},{@dy}" }
  "{span}:{@xs.1 - @xs.0}x{@ys.1 - @ys.0}+{@xs.0}+{@ys.0}{motion}"
}

fn Repair.name(self, frame: Int) -> Text { "repair {@id}: {@spot.text("{frame}")}" }

// The frame, column and row of each pixel that the spot's rectangle has in this frame.
fn Spot.pixels_in(self, frame: Int) -> List<(Int, Int, Int)> {
  var pixels = List<(Int, Int, Int)>()
  for y in @ys.0..@ys.1 {
    for x in @xs.0..@xs.1 { pixels.push((frame, x, y)) }
  }

  pixels
}

// Where the motion takes a pixel, in a lender.
fn Spot.shifted(self, pixel: (Int, Int, Int), lender: Int) -> (Int, Int, Int) {
  (frame, x, y) = pixel
  (lender, x + (lender - frame) * @dx, y + (lender - frame) * @dy)
}

// The pixels that this frame of the spot would read in a lender.
fn Spot.read_in(self, lender: Int, frame: Int) -> List<(Int, Int, Int)> {
  @pixels_in(frame).map(pixel => @shifted(pixel, lender))
}

fn is_in_picture(pixel: (Int, Int, Int)) -> Bool { 0 <= pixel.1 < width and 0 <= pixel.2 < height }

data Model {
  kind: Kind,
  scans: Map<Int, List<Int>>,  // each frame's samples, by its number
  cuts: List<Int> = [],
  repairs: List<Repair> = [],
  made: Int = 0,
}

fn Model.scene_of(self, frame: Int) -> Int { @cuts.count(cut => cut <= frame) }

fn Model.lenders(self, spot: Spot, frame: Int) -> List<Int> {
  [spot.first - 1, spot.last + 1].filter(other => {
    @scans.has(other)
      and @scene_of(other) == @scene_of(frame)
      and spot.read_in(other, frame).all(pixel => is_in_picture(pixel))
  })
}

// The border pixels that count, for one frame of a repair. A plain repair has none.
fn Model.border(self, repair: Repair, frame: Int) -> List<(Int, Int, Int)> {
  if not repair.is_matched { return [] }
  spot = repair.spot
  grown = Spot { ..spot, xs: (spot.xs.0 - 1, spot.xs.1 + 1), ys: (spot.ys.0 - 1, spot.ys.1 + 1) }
  covered = spot.pixels_in(frame)
  lenders = @lenders(spot, frame)
  grown.pixels_in(frame).filter(pixel => {
    not covered.has(pixel)
      and is_in_picture(pixel)
      and lenders.all(lender => is_in_picture(spot.shifted(pixel, lender)))
  })
}

fn Model.can_make(self, repair: Repair) -> Bool {
  repair.frames.all(frame => @scans.has(frame) and not @lenders(repair.spot, frame).is_empty())
}

fn Model.is_possible(self) -> Bool {
  @cuts.all(cut => @scans.has(cut)) and @repairs.all(repair => @can_make(repair))
}

fn Model.frames(self) -> Map<Int, List<Int>> {
  var frames = @scans
  for repair in @repairs {
    spot = repair.spot
    for frame in repair.frames {
      lenders = @lenders(spot, frame)
      border = @border(repair, frame)
      for channel in 0..@kind.channels {
        correction = median(border.map(pixel => {
          frames[frame][@kind.position(pixel, channel)]
            - @plain_fill(frames, spot, lenders, pixel, channel)
        }))

        for pixel in spot.pixels_in(frame) {
          value = @plain_fill(frames, spot, lenders, pixel, channel) + correction
          frames[frame][@kind.position(pixel, channel)] = min(max(value, 0), @kind.largest())
        }
      }
    }
  }

  frames
}

fn Model.plain_fill(
  self,
  frames: Map<Int, List<Int>>,
  spot: Spot,
  lenders: [Int],
  pixel: (Int, Int, Int),
  channel: Int,
) -> Int {
  borrowed =
    lenders.map(lender => frames[lender][@kind.position(spot.shifted(pixel, lender), channel)])
  fill(pixel.0, lenders, borrowed)
}

// The highest value that at least half of them reach, or 0 if there are none.
fn median(values: [Int]) -> Int {
  values.filter(value => 2 * values.count(other => other >= value) >= values.size).max() else 0
}

fn Kind.largest(self) -> Int {
  if @sample_size == 1 { 255 } else { 65535 }
}

// Where one channel of a pixel is among its frame's samples.
fn Kind.position(self, pixel: (Int, Int, Int), channel: Int) -> Int {
  (pixel.2 * width + pixel.1) * @channels + channel
}

fn fill(frame: Int, lenders: [Int], borrowed: [Int]) -> Int {
  if lenders.size == 1 { return borrowed[0] }
  sum = borrowed[0] * (lenders[1] - frame) + borrowed[1] * (frame - lenders[0])
  distance = lenders[1] - lenders[0]
  sum / distance + if 2 * (sum % distance) >= distance { 1 } else { 0 }
}

fn Model.describe(self, repair: Repair, frame: Int) -> Text {
  lenders = @lenders(repair.spot, frame).map(lender => "{lender}").join(" and ")
  "{repair.name(frame)} from {lenders}{if repair.is_matched { ", matched" } else { "" }}\n"
}

fn Model.describe_all(self, repairs: [Repair]) -> Text {
  repairs.flat_map(repair => repair.frames.map(frame => @describe(repair, frame))).join("")
}

fn Model.listing(self) -> Text {
  "{@scans.size} frames of {width}x{height} {@kind.name}\n"
    + @cuts.sorted().map(cut => "cut before frame {cut}\n").join("")
    + @describe_all(@repairs)
}

// What the command that leads to `next` prints. A frame of a repair is redone if it now has other
// lenders, or an adopted one, or if it covered or read a pixel of something earlier that's gone
// or redone.
fn Model.report(self, next: Model, adopted: [Int] = []) -> Text {
  var report = "", disturbed = Set<(Int, Int, Int)>()
  for repair in @repairs {
    spot = repair.spot
    for frame in repair.frames {
      lenders = @lenders(spot, frame)
      own = spot.pixels_in(frame) + @border(repair, frame)
      used = own + lenders.flat_map(lender => own.map(pixel => spot.shifted(pixel, lender)))
      has_new_lender =
        next.lenders(spot, frame) != lenders or lenders.any(lender => adopted.has(lender))
      if adopted.has(frame) {
        report.add("dropped {repair.name(frame)}\n")
      } else if not next.repairs.any(kept => kept.id == repair.id) {
        report.add("withdrew {repair.name(frame)}\n")
      } else if has_new_lender or used.any(pixel => disturbed.has(pixel)) {
        report.add("redid {next.describe(repair, frame)}")
      } else {
        continue
      }

      disturbed.extend(spot.pixels_in(frame))
    }
  }

  report + next.describe_all(next.repairs.filter(repair => repair.id > @made))
}

fn Kind.file_of(self, samples: [Int]) -> List<u8> {
  var file = List<u8>()
  for sample in samples {
    digits = [u8(sample / 256), u8(sample % 256)].last_items(@sample_size).reversed()
    file.extend(if @is_big_endian { digits.reversed() } else { digits })
  }

  file
}

fn Kind.random_scan(self, edit rng: random.Rng) -> List<Int> {
  List.filled_by(width * height * @channels, _ => rng.below(1 << (8 * @sample_size)))
}

fn random_range(edit rng: random.Rng, size: Int) -> (Int, Int) {
  start = rng.below(size)
  (start, start + 1 + rng.below(size - start))
}

// Up to two numbers are left out. Some reels start at 0, and some run past 9, so that their files
// aren't listed in the frames' order.
fn random_frame_numbers(edit rng: random.Rng) -> List<Int> {
  first = rng.below(2) * 7
  var numbers = List.filled_by(frame_count, at => first + at)
  for _ in 0..rng.below(3) { _ = numbers.remove(rng.below(numbers.size)) }
  numbers
}

// Now and then it's the number after a frame's, which may be in a gap or past the end.
fn Model.random_frame(self, edit rng: random.Rng) -> Int {
  @scans.keys()[rng.below(@scans.size)] + if rng.below(10) == 0 { 1 } else { 0 }
}

// Half are on one frame, and at least half have no motion.
fn Model.random_repair(self, edit rng: random.Rng, is_matched: Bool) -> Repair {
  first = @random_frame(edit rng)
  length = if rng.below(2) == 0 { 1 } else { 2 + rng.below(4) }
  xs = random_range(edit rng, width)
  ys = random_range(edit rng, height)
  (dx, dy) = if rng.below(2) == 0 { (0, 0) } else { (rng.below(5) - 2, rng.below(3) - 1) }
  spot = Spot { first, last: first + length - 1, xs, ys, dx, dy }
  Repair { id: @made + 1, spot, frames: List.filled_by(length, at => first + at), is_matched }
}

// Changes the model at random, and returns the command that should do the same.
fn Model.take_step(edit self, edit rng: random.Rng) -> Text {
  choice = rng.below(10)
  if choice < 3 and not @repairs.is_empty() {
    var command = "withdraw"
    for _ in 0..min(1 + rng.below(2), @repairs.size) {
      command.add(" {@repairs.remove(rng.below(@repairs.size)).id}")
    }

    return command
  }

  if choice == 3 or choice == 4 {
    frame = @random_frame(edit rng)
    if @cuts.find(frame) is some(at) { return "uncut {@cuts.remove(at)}" }
    @cuts.push(frame)
    return "cut {frame}"
  }

  is_matched = rng.below(2) == 0
  var command: Text = if is_matched { "repair --match" } else { "repair" }
  for _ in 0..1 + rng.below(3) {
    // One that can't be made gets a few more tries, or most commands would be refused.
    var repair = @random_repair(edit rng, is_matched)
    while not @can_make(repair) and rng.below(6) > 0 {
      repair = @random_repair(edit rng, is_matched)
    }

    Spot { first, last, .. } = repair.spot
    is_short = first == last and rng.below(4) > 0
    command.add(" {repair.spot.text(if is_short { "{first}" } else { "{first}-{last}" })}")
    @made += 1
    @repairs.push(repair)
  }

  command
}

fn expect_files(kind: Kind, frames: Map<Int, List<Int>>) {
  for number, samples in frames { expect bytes_of(number) == kind.file_of(samples) }
}

// Whether the frame has repairs, and these samples have what they left in all their spots.
fn Model.is_still_repaired(self, frame: Int, samples: [Int]) -> Bool {
  left = @frames()[frame]
  covered = @repairs
    .filter(repair => repair.frames.has(frame))
    .flat_map(repair => repair.spot.pixels_in(frame))
  not covered.is_empty() and covered.all(((_, x, y)) => {
    start = (y * width + x) * @kind.channels
    samples[start..start + @kind.channels] == left[start..start + @kind.channels]
  })
}

// Adopts one or two frames, most of which have been scanned again.
fn Model.adopt_some(edit self, edit rng: random.Rng) {
  adopted = List.filled_by(1 + rng.below(2), _ => @scans.keys()[rng.below(@scans.size)])
  var next = self
  for edit repair in next.repairs { repair.frames.retain(frame => not adopted.has(frame)) }
  next.repairs.retain(repair => not repair.frames.is_empty())
  for frame in adopted {
    next.scans[frame] = if rng.below(4) == 0 {
      @frames()[frame]
    } else {
      @kind.random_scan(edit rng)
    }

    write_file("reel/{frame}.raw", @kind.file_of(next.scans[frame]))
  }

  var command = "adopt " + adopted.map(frame => "{frame}").join(" ")
  if adopted.any(frame => @is_still_repaired(frame, next.scans[frame])) {
    _ = refusal(command)
    command.add(" --force")
  }

  expect_output(command, @report(next, adopted))
  expect_files(@kind, next.frames())
  self = next
}

test "the frames and reports always follow from the standing repairs alone" (kind: Kind, seed: u64)
    with scenarios {
  set_time_limit(120s)
  var rng = random.new(seed), scans = Map<Int, List<Int>>()
  for number in random_frame_numbers(edit rng) { scans[number] = kind.random_scan(edit rng) }

  with_machine(() => {
    for number, samples in scans { write_file("reel/{number}.raw", kind.file_of(samples)) }
    var model = Model { kind, scans }
    expect_output("init --width {width} --height {height} --format {kind.name}", model.listing())

    for _ in 0..24 {
      if rng.below(6) == 0 { model.adopt_some(edit rng) }

      var next = model
      command = next.take_step(edit rng)
      if next.is_possible() {
        expect_output(command, model.report(next))
        model = next
      } else {
        _ = refusal(command)
      }

      expect_files(kind, model.frames())
      expect_output("list", model.listing())
    }

    expect_output("withdraw --all", model.report(Model { ..model, repairs: [] }))
    expect_files(kind, model.scans)
  })
}
