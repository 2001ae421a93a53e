// These tests run the real main on a simulated machine.
import codec
import file_details
import sim
import unix { SignalKind }
import server/scenarios {
  CommandResult, check_all_or_nothing, kill, main_host, read_file_bytes, remove_file, run_command,
  start_command, write_file,
}
import ./helpers {
  Writer, all_files, bytes_of, expect_output, expect_success, kill_at_write, make_repaired_reel,
  refusal, shades, state, with_machine, with_reel, with_repaired_reel,
}

test "spots can come from a file or from standard input" with scenarios {
  with_reel(shades, () => {
    write_file("dust", "# Tuesday\n\n  1:1x1+0+0  # a hair\r\n5:1x1+0+0")
    expect_output("repair --from dust", "repair 1: 1:1x1+0+0 from 2\nrepair 2: 5:1x1+0+0 from 4\n")
    expect run_command("reel repair --from -", input: "1:1x1+1+1\n")
      == CommandResult { stdout: "repair 3: 1:1x1+1+1 from 2\n" }
    expect_output("repair --from -", "")

    write_file("dust", "1:1x1+0+0\nhair\n")
    expect refusal("repair --from dust")
      == "line 2 isn't a spot, which looks like FIRST[-LAST]:WIDTHxHEIGHT+LEFT+TOP[@DX,DY]"
  })
}

test "every file of spots is repaired, in order, after the spots that are named" with scenarios {
  with_reel(shades, () => {
    write_file("dust", "1:1x1+0+0\n")
    write_file("hairs", "5:1x1+0+0\n")
    expect run_command(
      "reel repair --from hairs --from - --from dust 1:1x1+1+1",
      input: "5:1x1+1+1",
    ).stdout == """
      repair 1: 1:1x1+1+1 from 2
      repair 2: 5:1x1+0+0 from 4
      repair 3: 5:1x1+1+1 from 4
      repair 4: 1:1x1+0+0 from 2

      """
  })
}

test "whatever fails, a change is made whole or not at all" with scenarios {
  with_repaired_reel(() => {
    check_all_or_nothing("reel {each(Writer.all).command}", reads: ["reel list"])
  })
}

test "whatever fails, recovery leaves frames that agree with the list" with scenarios {
  command = each(Writer.all).command
  with_repaired_reel(() => {
    make_repaired_reel("twin")
    untouched = state("twin")
    expect run_command("twin {command}").exit_code == 0
    finished = state("twin")

    result = simulate(() => run_command("reel {command}"))
    recovered = state("reel")
    expect recovered == finished or (recovered == untouched and result.exit_code != 0)

    // A command that says it failed has changed nothing, unless it says that it may have.
    if result.exit_code == 1 and not result.stderr.contains("may be torn") {
      expect recovered == untouched
    }
  })
}

test "whatever fails, a forced withdrawal is made whole or not at all" with scenarios {
  with_repaired_reel(() => {
    write_file("reel/3.raw", "rescan!!")
    check_all_or_nothing("reel withdraw 1 --force", reads: ["reel list"])
  })
}

// An earlier build left this on a real disk, when it was killed during `withdraw 1`.
const torn_history =
  "gn8PrsuiArW1S7pEIyMjI4X/bix7rKOY+zr+AgACAgBCTkaF/24se6yjmPs6/gEBAwIBhQs8bVlRdz62"
    + "MdEDogNZIthdeNWDs16HqwLHAR/GFd7ZQYqSkAABhf9uLHuso5j7Ov4CAAICAIOzXoerAscBH3XyYSfa"
    + "AnKyBAKF/24se6yjmPs6/gEBAwIBZAIfq7ogoawoeQwDHwipEC4Nl2DKg888/26Y+8AACQIEgnd+uZVq"
    + "AUZmMS5yYXcCRmYyLnJhdwNGZjMucmF3BEZmNC5yYXcFRmY1LnJhd2EFVVQxUlHz6KA="

test "a torn change that an earlier build left is rolled back" with scenarios {
  with_machine(() => {
    for at, scan in shades.frames { write_file("reel/f{at + 1}.raw", scan) }
    write_file("reel/.retouch/history", codec.from_base64(torn_history) else panic("it's base64"))
    write_file("reel/.retouch/originals/1", [20, 20, 20, 20, 60, 60])
    write_file("reel/f2.raw", [20, 20, 20, 20, 35, 35, 20, 20])
    write_file("reel/f3.raw", [60, 60, 60, 60, 60, 78, 70, 60])
    expect run_command("reel list") == CommandResult {
      stderr: "retouch: rolled back a change that wasn't finished\n",
      stdout: """
        5 frames of 4x2 gray
        cut before frame 5
        repair 1: 2:2x2+0+0 from 1 and 3
        repair 2: 3:2x1+1+1 from 2 and 4

        """,
    }

    expect read_file_bytes("reel/f2.raw") == [35, 35, 20, 20, 35, 35, 20, 20]
    expect_success("withdraw --all")
    for at, scan in shades.frames { expect read_file_bytes("reel/f{at + 1}.raw") == scan }
  })
}

// Kills a repair once it has patched frame 1 and one row of frame 2.
fn tear_a_repair() {
  kill_at_write(6, "repair 1:2x2+0+0 2:2x2+0+0")
  expect bytes_of(2) == [40, 40, 20, 20, 20, 20, 20, 20]
}

fn make_hard_link(from: Path, at: Path) {
  main_host().edit_disk(disk => with Fs, Disk, FileInfo, FileControl = edit disk {
    file_details.make_hard_link(from, at) catch e { panic("{e}") }
  })
}

const hard_linked = "reel/2.raw has another hard link, which would change along with it"

test "recovery doesn't write through a hard link" with scenarios {
  with_reel(shades, () => {
    tear_a_repair()
    remove_file("reel/2.raw")
    make_hard_link("reel/3.raw", "reel/2.raw")
    expect refusal(each("recover", "recover --force", "list")) == hard_linked
    expect bytes_of(3) == shades.frames[2]
  })
}

test "recovery works once a linked frame has been replaced by a copy" with scenarios {
  with_reel(shades, () => {
    tear_a_repair()
    torn = bytes_of(2)
    make_hard_link("reel/2.raw", "backup")
    expect refusal("recover") == hard_linked
    expect bytes_of(2) == torn

    remove_file("reel/2.raw")
    write_file("reel/2.raw", torn)
    expect_success("recover")
    expect shades.are_intact()
  })
}

fn free_bytes() -> Int { main_host().edit_disk(disk => disk.free_bytes) }

// The disk has room to save one whole frame's pixels, but not to journal them too.
fn with_tight_disk(scene: fn()) {
  with_machine(() => {
    for frame in 1..=2 { write_file("reel/{frame}.raw", List.filled(1000, u8(frame))) }

    expect_success("init --width 100 --height 10 --format gray")
    main_host().edit_disk(disk => { disk.free_bytes = 1010 })
    scene()
  })
}

test "a repair that doesn't fit on the disk gives back the room that it took" with scenarios {
  with_tight_disk(() => {
    result = run_command("reel repair 1:100x10+0+0")
    expect_output("recover", "")
    expect free_bytes() == 1010
    expect result.exit_code == 1 and not result.stderr.contains("torn")
  })
}

test "recovery works on a disk that a killed repair has filled" with scenarios {
  with_tight_disk(() => {
    _ = sim.pause_at_file_operation(
      each(1..=100),
      1m,
      () => run_command("reel repair 1:100x10+0+0"),
      _ => kill(),
    )
    expect_output("recover", "")
    expect free_bytes() == 1010
  })
}

test "however little room there is, a change is made or leaves no trace" with scenarios {
  with_repaired_reel(() => {
    untouched = all_files()
    room = 10 * each(0..=50)
    main_host().edit_disk(disk => { disk.free_bytes = room })
    result = run_command("reel {each(Writer.all).command}")
    if room == 500 { expect result.exit_code == 0 }  // So no way to run out was left out.
    if result.exit_code == 0 { return }

    expect result.exit_code == 1
    reason = result.stderr.trim_prefix("retouch: rolled back a change that wasn't finished\n")
    expect reason.lines() is [line] and line.ends_with("the disk is full")
    expect all_files() == untouched
  })
}

// Sends each signal at each of the command's file operations, and expects it to end by that signal.
fn run_with_each_signal(command: Str, max_operations: Int) {
  operation = each(1..=max_operations)
  (signal, number) = each((SignalKind.hup, 1), (SignalKind.int, 2), (SignalKind.term, 15))
  process = start_command("reel {command}")
  (exit_code, signaled) = sim.pause_at_file_operation(
    operation,
    1m,
    () => process.wait_for_exit(1m),
    _ => process.signal(signal),
  )

  if operation == max_operations { expect signaled is none }  // So no operation was left out.
  expect exit_code == if signaled is none { 0 } else { 128 + number }
}

test "a signal waits until the frames are whole" with scenarios {
  with_reel(shades, () => {
    run_with_each_signal("repair 1:1x2+0+0 5:1x2+0+0", max_operations: 200)
    is_repaired = bytes_of(1) == [20, 10, 10, 10, 20, 10, 10, 10]
      and bytes_of(5) == [120, 200, 200, 200, 120, 200, 200, 200]
    expect is_repaired or shades.are_intact()
    expect run_command("reel recover") == CommandResult {}
  })
}

test "in any command, a signal waits until a rollback has finished" with scenarios {
  with_reel(shades, () => {
    tear_a_repair()
    torn = shades.found()
    run_with_each_signal(each("recover", "recover --force", "list", "cut 3"), max_operations: 150)
    if shades.found() == torn { return }

    expect shades.are_intact()
    expect run_command("reel recover") == CommandResult {}
  })
}

test "a wrong command line exits with 2" with scenarios {
  with_machine(() => {
    shades.write()
    expect run_command(
      each(
        "reel",
        "reel polish",
        "reel repair",
        "reel init --width 0",
        "reel withdraw",
        "reel withdraw 1 --all",
        "reel adopt",
        "reel adopt --force",
      )
    ).exit_code == 2
  })
}
