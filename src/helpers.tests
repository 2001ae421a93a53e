// The reels and the helpers of every test that runs the real main on a simulated machine.
import io
import server/scenarios { CommandResult, main_host, read_file_bytes, run_command, write_file }
import ./main as retouch

// Frames of gray pixels, numbered from 1.
pub data Scans { width: Int, height: Int, frames: List<List<u8>> }

// Each frame is spelled in letters, and a space separates its rows.
fn spelled(frames: [Str]) -> Scans {
  rows = frames[0].split(' ').list()
  Scans {
    width: rows[0].size,
    height: rows.size,
    frames: frames.map(frame => frame.replace(" ", "").into_bytes()),
  }
}

// Every pixel of a frame has the same value.
pub const shades = Scans {
  width: 4,
  height: 2,
  frames: [u8(10), 20, 60, 120, 200].map(shade => List.filled(8, shade)),
}

// In these two, the capitals are dust.
pub const one_speck = spelled(["aaaa aaaa", "eXXe eXXe", "iiii iiii", "mmmm mmmm", "qqqq qqqq"])

pub const dusty =
  spelled(["aaaa aaaa", "eXXe eXXe", "iiii iiii", "mYYm mYYm", "qZZq qZZq", "uuuu uuuu"])

// The top row fades, with dirt on frames 2 to 4. The bottom row moves right by a pixel a frame.
pub const panning = spelled([
  "aaaaaa FGHIJK",
  "##dddd E#GHIJ",
  "##ffff D#FGHI",
  "##iiii CDEFGH",
  "kkkkkk BCDEFG",
  "mmmmmm ABCDEF",
])

// Frames 2, 5, 6 and 9 flicker, and 4 to 7 move right by a pixel a frame.
pub const flickering = spelled([
  "aaaaaaaa aegaakaa aaaaaaaa",
  "#hhhhhhh h##hh#hh hhhhhhhh",
  "cccccccc cgiccmcc cccccccc",
  "DEFGHIJK DEFGHIJK DEFGHIJK",
  "GH#JKLMN GHIJKLMN GHIJKLMN",
  "AB#DEFGH ABCDEFGH ABCDEFGH",
  "ABCDEFGH ABCDEFGH ABCDEFGH",
  "zzzzzzzz zzzzzzzz zzzzzzz0",
  "##sAAAAA qprAAAAA AAAAAAA#",
])

pub fn Scans.init(self) -> Text { "init --width {@width} --height {@height} --format gray" }

pub fn Scans.write(self, folder: Str = "reel") {
  for at, scan in @frames { write_file("{folder}/{at + 1}.raw", scan) }
}

pub fn Scans.set_up(self, folder: Str = "reel") {
  @write(folder)
  expect run_command("{folder} {@init()}")
    == CommandResult { stdout: "{@frames.size} frames of {@width}x{@height} gray\n" }
}

// What the frames hold now.
pub fn Scans.found(self) -> List<List<u8>> { List.filled_by(@frames.size, at => bytes_of(at + 1)) }

pub fn Scans.are_intact(self) -> Bool { @found() == @frames }

// The pixels of frames 2 to 4, for a test that mustn't change the others.
pub fn Scans.middle_frames(self) -> Text {
  expect bytes_of(1) == @frames[0] and @found()[4..] == @frames[4..]
  "{pixels(2)} {pixels(3)} {pixels(4)}"
}

pub fn with_machine(scene: fn()) {
  scenarios.run(retouch.main, autostart: false, other_programs: run_scanner, scene)
}

pub fn with_reel(scans: Scans, scene: fn()) {
  with_machine(() => {
    scans.set_up()
    scene()
  })
}

pub fn make_repaired_reel(folder: Str) {
  shades.set_up(folder)
  expect run_command("{folder} repair 2:2x2+0+0 3:2x1+1+1").exit_code == 0
}

pub fn with_repaired_reel(scene: fn()) {
  with_machine(() => {
    make_repaired_reel("reel")
    scene()
  })
}

// Commands that change such a reel.
pub table Writer | command: Str {
  repair         | "repair 2:2x2+1+0 3:4x2+0+0 2:1x2+2+0"
  repair_span    | "repair 2-4:2x1+1+1"
  withdraw       | "withdraw 1"
  withdraw_all   | "withdraw --all"
  cut            | "cut 2"
  adopt          | "adopt 2 --force"
}

pub fn expect_success(command: Str) { expect run_command("reel {command}").exit_code == 0 }

pub fn expect_output(command: Str, stdout: Str) {
  expect run_command("reel {command}") == CommandResult { stdout }
}

pub fn expect_lines(command: Str, lines: [Str]) {
  expect_output(command, lines.map(line => "{line}\n").join(""))
}

// The command prints these lines, leaves these pixels in these frames, and changes no other frame.
pub fn Scans.expect_step(self, command: Str, lines: [Str], changed: [(Int, Str)]) {
  var expected = @found()
  for (frame, pixels) in changed { expected[frame - 1] = pixels.replace(" ", "").into_bytes() }
  expect_lines(command, lines)
  expect @found() == expected
}

// Returns the message of a command that has to exit with 1, print just that, and change no file.
pub fn refusal(command: Str, input: Str = "") -> Text {
  files = all_files()
  result = run_command("reel {command}", input: input)
  message = result.stderr.trim_prefix("retouch: ").trim_suffix("\n")
  expect result == CommandResult { exit_code: 1, stderr: "retouch: {message}\n" }
  expect all_files() == files
  message
}

// The message has this list of frames, and no other number.
pub fn expect_names(message: Str, frames: [Int]) {
  expect message.contains(frames.map(frame => "frame {frame}").join(", "))
  expect message.bytes.filter_map(byte => byte.to_digit(10).map(digit => Int(digit))) == frames
}

pub fn changed_outside(frame: Int) -> Text {
  "another program has changed the repaired pixels of frame {frame}. Put them back, or use "
    + "withdraw --force to overwrite them. If it's a new scan, adopt it"
}

pub fn changed_while_torn(frames: Str) -> Text {
  "rolling back a torn change would overwrite pixels that it didn't write, so keep a copy of any "
    + "new scan before you run recover --force. Those pixels are in {frames}"
}

// Kills the command just before this one of its writes. A repair's first two are of the saved
// pixels and the journal, and then there's one for each row of a spot.
pub fn kill_at_write(number: Int, command: Str) {
  _ = simulate(replay: "crash(Disk.write_at, {number})", () => run_command("reel {command}"))
}

pub fn all_files() -> Map<Text, List<u8>> { main_host().edit_disk(disk => copy disk.files) }

// The files below a folder, by their paths within it.
pub fn files_in(folder: Str) -> Map<Text, List<u8>> {
  var files = Map<Text, List<u8>>()
  for path, contents in all_files() {
    if path.strip_prefix("{folder}/") is some(name) { files[name] = contents }
  }

  files
}

// What a restorer sees after recovery: the list of repairs, and every file.
pub fn state(folder: Str) -> (CommandResult, Map<Text, List<u8>>) {
  expect run_command("{folder} recover").exit_code == 0
  (run_command("{folder} list"), files_in(folder))
}

pub fn bytes_of(frame: Int) -> List<u8> {
  read_file_bytes("reel/{frame}.raw") else panic("the frame is missing")
}

// The same, for a frame whose pixels are letters.
pub fn pixels(frame: Int) -> Text {
  bytes_of(frame).into_text() else panic("the frame is too bright to read as text")
}

pub fn paint(frame: Int, at: Int, letter: u8) {
  var painted = bytes_of(frame)
  painted[at] = letter
  write_file("reel/{frame}.raw", painted)
}

pub const new_scan = "NNNNNNNN"

// Other programs, which each replace a frame with the new scan, and sync nothing.
pub type Scanner = overwriting | moving

pub fn rescan(frame: Int, scanner: Scanner) {
  expect run_command("reel/{frame}.raw", program: scanner.name).exit_code == 0
}

fn run_scanner(name: Str) -> u8 {
  frame: Path = "{Env.args()[0]}"
  is_moved = name == Scanner.moving.name
  written: Path = if is_moved { "scan" } else { frame }
  io.open_to_write(written, durable: false).write_at(0, new_scan) catch _ { return 1 }
  if is_moved {
    io.rename(written, frame, durable: false) catch _ { return 1 }
  }

  0
}
