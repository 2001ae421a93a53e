// Frames that are scanned again, on reels whose pixels are letters.
import random
import server/scenarios { CommandResult, main_host, read_file, run_command, write_file }
import ./main as retouch

const scans: List<Text> = ["aaaaaaaa", "eXXeeXXe", "iiiiiiii", "mmmmmmmm", "qqqqqqqq"]

fn with_reel(scene: fn()) {
  scenarios.run(retouch.main, autostart: false, () => {
    for at, scan in scans { write_file("reel/{at + 1}.raw", scan) }
    expect_output("init --width 4 --height 2 --format gray", "5 frames of 4x2 gray\n")
    scene()
  })
}

fn expect_output(command: Str, stdout: Str) {
  expect run_command("reel {command}") == CommandResult { stdout }
}

fn expect_refusal(command: Str, message: Str) {
  files = all_files()
  expect run_command("reel {command}")
    == CommandResult { exit_code: 1, stderr: "retouch: {message}\n" }
  expect all_files() == files
}

fn all_files() -> Map<Text, List<u8>> { main_host().edit_disk(disk => copy disk.files) }

fn pixels(frame: Int) -> Text {
  read_file("reel/{frame}.raw") else panic("the frame is missing")
}

// Kills the command just before this one of its writes. A repair's first two are of the saved
// pixels and the journal, and then there's one for each row of a spot.
fn kill_at_write(number: Int, command: Str) {
  _ = simulate(replay: "crash(Disk.write_at, {number})", () => run_command("reel {command}"))
}

fn changed_while_torn(frames: Str) -> Text {
  "rolling back a torn change would overwrite pixels that it didn't write, so keep a copy of any "
    + "new scan before you run recover --force. Those pixels are in {frames}"
}

test "recovery leaves a new scan alone, unless it's forced" with scenarios {
  with_reel(() => {
    kill_at_write(5, "repair 2:2x2+1+0")
    expect pixels(2) == "eeeeeeee"
    write_file("reel/2.raw", "gggggggg")
    expect_refusal(
      each("list", "recover", "repair 4:1x1+0+0", "cut 5", "withdraw --all --force"),
      changed_while_torn("frame 2"),
    )

    expect pixels(2) == "gggggggg"
    expect run_command("reel recover --force")
      == CommandResult { stderr: "retouch: rolled back a change that wasn't finished\n" }
    expect pixels(2) == "gXXggXXg"
    expect_output("list", "5 frames of 4x2 gray\n")
  })
}

test "recovery names every new scan, and doesn't roll back the other frames" with scenarios {
  with_reel(() => {
    kill_at_write(5, "repair 1:1x1+0+0 2:1x1+1+0 2:1x1+2+0 5:1x1+0+0")
    for frame in [2, 5] { write_file("reel/{frame}.raw", "gggggggg") }
    expect_refusal("recover", changed_while_torn("frame 2, frame 5"))
    expect pixels(1) == "eaaaaaaa"
  })
}

// All the frames, end to end.
fn reel_bytes() -> List<u8> {
  List.filled_by(scans.size, at => pixels(at + 1)).join("").into_bytes()
}

// Changes to a reel with two repairs. Each is torn if it's killed at one of these writes, and it
// writes the bytes of frames 2 and 3 that aren't dots.
table Tear | command: Str                           | first: Int | last: Int | writes: Str {
  repair   | "repair 2:2x2+0+0 3:2x1+1+1 2:1x1+1+1" | 3          | 7         | "eb..ee.......hc."
  withdraw | "withdraw 1"                           | 2          | 5         | ".ee.....ii..ii.."
  cut      | "cut 3"                                | 2          | 5         | ".aa.....mm..mm.."
}

test "recovery overwrites a byte if and only if the torn change could have left it" (seed: u64)
    with scenarios {
  var rng = random.new(seed)
  tear = each(Tear.all)
  with_reel(() => {
    expect run_command("reel repair 3:2x2+0+0 2:2x1+1+0").exit_code == 0
    before = reel_bytes()
    kill_at_write(tear.first + rng.below(tear.last - tear.first + 1), tear.command)

    // Another program sets a few bytes, each to its old value, its new one, or any letter.
    var found = reel_bytes(), recovered = copy before, is_refused = false
    for _ in 0..rng.below(4) {
      at = 8 + rng.below(16)
      found[at] = [before[at], tear.writes[at - 8], "Xabcehim"[rng.below(8)]][rng.below(3)]
    }

    for at in 8..24 {
      written = tear.writes[at - 8]
      if written == '.' {
        recovered[at] = found[at]
      } else if found[at] != before[at] and found[at] != written {
        is_refused = true
      }
    }

    write_file("reel/2.raw", found[8..16])
    write_file("reel/3.raw", found[16..24])
    result = run_command("reel {["list", "recover", "repair --from -"][rng.below(3)]}")
    expect reel_bytes() == if is_refused { found } else { recovered }
    expect result.exit_code == if is_refused { 1 } else { 0 }
  })
}
