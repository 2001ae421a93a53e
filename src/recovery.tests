// Rolling back a torn change, and the signals that have to wait so as not to leave one.
import file_details
import random
import sim
import unix { SignalKind }
import server/scenarios {
  CommandResult, main_host, remove_file, run_command, start_command, write_file,
}
import ./helpers {
  bytes_of, changed_while_torn, expect_output, expect_success, kill_at_write, one_speck, pixels,
  refusal, shades, with_reel,
}

test "recovery leaves a new scan alone, unless it's forced" with scenarios {
  with_reel(one_speck, () => {
    kill_at_write(5, "repair 2:2x2+1+0")
    expect pixels(2) == "eeeeeeee"
    write_file("reel/2.raw", "gggggggg")
    command = each(
      "list",
      "recover",
      "repair 4:1x1+0+0",
      "cut 5",
      "withdraw --all --force",
      "adopt 2 --force",
    )
    expect refusal(command) == changed_while_torn("frame 2")

    expect pixels(2) == "gggggggg"
    expect run_command("reel recover --force")
      == CommandResult { stderr: "retouch: rolled back a change that wasn't finished\n" }
    expect pixels(2) == "gXXggXXg"
    expect_output("list", "5 frames of 4x2 gray\n")
  })
}

test "recovery names every new scan, and doesn't roll back the other frames" with scenarios {
  with_reel(one_speck, () => {
    kill_at_write(5, "repair 1:1x1+0+0 2:1x1+1+0 2:1x1+2+0 5:1x1+0+0")
    for frame in [2, 5] { write_file("reel/{frame}.raw", "gggggggg") }
    expect refusal("recover") == changed_while_torn("frame 2, frame 5")
    expect pixels(1) == "eaaaaaaa"
  })
}

// All the frames, end to end.
fn reel_bytes() -> List<u8> { one_speck.found().join([]) }

// Changes to a reel with two repairs. Each is torn if it's killed at one of these writes, and it
// writes the bytes of frames 2 and 3 that aren't dots.
table Tear | command: Str                           | first: Int | last: Int | writes: Str {
  repair   | "repair 2:2x2+0+0 3:2x1+1+1 2:1x1+1+1" | 3          | 7         | "eb..ee.......hc."
  withdraw | "withdraw 1"                           | 2          | 5         | ".ee.....ii..ii.."
  cut      | "cut 3"                                | 2          | 5         | ".aa.....mm..mm.."
}

test "recovery overwrites a byte if and only if the torn change could have left it" (seed: u64)
    with scenarios {
  var rng = random.new(seed)
  tear = each(Tear.all)
  with_reel(one_speck, () => {
    expect_success("repair 3:2x2+0+0 2:2x1+1+0")
    before = reel_bytes()
    kill_at_write(tear.first + rng.below(tear.last - tear.first + 1), tear.command)

    // Another program sets a few bytes, each to its old value, its new one, or any letter.
    var found = reel_bytes(), recovered = copy before, is_refused = false
    for _ in 0..rng.below(4) {
      at = 8 + rng.below(16)
      found[at] = [before[at], tear.writes[at - 8], "Xabcehim"[rng.below(8)]][rng.below(3)]
    }

    for at in 8..24 {
      written = tear.writes[at - 8]
      if written == '.' {
        recovered[at] = found[at]
      } else if found[at] != before[at] and found[at] != written {
        is_refused = true
      }
    }

    write_file("reel/2.raw", found[8..16])
    write_file("reel/3.raw", found[16..24])
    result = run_command("reel {["list", "recover", "repair --from -"][rng.below(3)]}")
    expect reel_bytes() == if is_refused { found } else { recovered }
    expect result.exit_code == if is_refused { 1 } else { 0 }
  })
}

// Kills a repair once it has patched frame 1 and one row of frame 2.
fn tear_a_repair() {
  kill_at_write(6, "repair 1:2x2+0+0 2:2x2+0+0")
  expect bytes_of(2) == [40, 40, 20, 20, 20, 20, 20, 20]
}

fn make_hard_link(from: Path, at: Path) {
  main_host().edit_disk(disk => with Fs, Disk, FileInfo, FileControl = edit disk {
    file_details.make_hard_link(from, at) catch e { panic("{e}") }
  })
}

const hard_linked = "reel/2.raw has another hard link, which would change along with it"

test "recovery doesn't write through a hard link" with scenarios {
  with_reel(shades, () => {
    tear_a_repair()
    remove_file("reel/2.raw")
    make_hard_link("reel/3.raw", "reel/2.raw")
    expect refusal(each("recover", "recover --force", "list")) == hard_linked
    expect bytes_of(3) == shades.frames[2]
  })
}

test "recovery works once a linked frame has been replaced by a copy" with scenarios {
  with_reel(shades, () => {
    tear_a_repair()
    torn = bytes_of(2)
    make_hard_link("reel/2.raw", "backup")
    expect refusal("recover") == hard_linked
    expect bytes_of(2) == torn

    remove_file("reel/2.raw")
    write_file("reel/2.raw", torn)
    expect_success("recover")
    expect shades.are_intact()
  })
}

// Sends each signal at each of the command's file operations, and expects it to end by that signal.
fn run_with_each_signal(command: Str, max_operations: Int) {
  operation = each(1..=max_operations)
  (signal, number) = each((SignalKind.hup, 1), (SignalKind.int, 2), (SignalKind.term, 15))
  process = start_command("reel {command}")
  (exit_code, signaled) = sim.pause_at_file_operation(
    operation,
    1m,
    () => process.wait_for_exit(1m),
    _ => process.signal(signal),
  )

  if operation == max_operations { expect signaled is none }  // So no operation was left out.
  expect exit_code == if signaled is none { 0 } else { 128 + number }
}

test "a signal waits until the frames are whole" with scenarios {
  with_reel(shades, () => {
    run_with_each_signal("repair 1:1x2+0+0 5:1x2+0+0", max_operations: 200)
    is_repaired = bytes_of(1) == [20, 10, 10, 10, 20, 10, 10, 10]
      and bytes_of(5) == [120, 200, 200, 200, 120, 200, 200, 200]
    expect is_repaired or shades.are_intact()
    expect run_command("reel recover") == CommandResult {}
  })
}

test "in any command, a signal waits until a rollback has finished" with scenarios {
  with_reel(shades, () => {
    tear_a_repair()
    torn = shades.found()
    run_with_each_signal(each("recover", "recover --force", "list", "cut 3"), max_operations: 150)
    if shades.found() == torn { return }

    expect shades.are_intact()
    expect run_command("reel recover") == CommandResult {}
  })
}
