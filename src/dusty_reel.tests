// Helpers for tests on a reel of six frames, whose pixels are letters. The capitals are dust.
import io
import server/scenarios { CommandResult, main_host, read_file, run_command, write_file }
import ./main as retouch

pub const scans: List<Text> = [
  "aaaaaaaa", "eXXeeXXe", "iiiiiiii", "mYYmmYYm", "qZZqqZZq", "uuuuuuuu",
]

pub const init = "init --width 4 --height 2 --format gray"

pub fn with_reel(scene: fn()) {
  scenarios.run(retouch.main, autostart: false, other_programs: run_scanner, () => {
    for at, scan in scans { write_file("reel/{at + 1}.raw", scan) }
    expect_output(init, "6 frames of 4x2 gray\n")
    scene()
  })
}

pub fn expect_success(command: Str) { expect run_command("reel {command}").exit_code == 0 }

pub fn expect_output(command: Str, stdout: Str) {
  expect run_command("reel {command}") == CommandResult { stdout }
}

// Returns the message of a command that has to exit with 1, and change no file.
pub fn refusal(command: Str) -> Text {
  files = all_files()
  result = run_command("reel {command}")
  expect result.exit_code == 1 and result.stdout == ""
  expect all_files() == files
  result.stderr.trim_prefix("retouch: ").trim_suffix("\n")
}

pub fn all_files() -> Map<Text, List<u8>> { main_host().edit_disk(disk => copy disk.files) }

pub fn pixels(frame: Int) -> Text {
  read_file("reel/{frame}.raw") else panic("the frame is missing")
}

pub const new_scan = "NNNNNNNN"

// Other programs, which each replace a frame with the new scan, and sync nothing.
pub type Scanner = overwriting | moving

pub fn rescan(frame: Int, scanner: Scanner) {
  expect run_command("reel/{frame}.raw", program: scanner.name).exit_code == 0
}

fn run_scanner(name: Str) -> u8 {
  frame: Path = "{Env.args()[0]}"
  is_moved = name == Scanner.moving.name
  written: Path = if is_moved { "scan" } else { frame }
  io.open_to_write(written, durable: false).write_at(0, new_scan) catch _ { return 1 }
  if is_moved {
    io.rename(written, frame, durable: false) catch _ { return 1 }
  }

  0
}
