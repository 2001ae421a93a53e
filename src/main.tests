// These tests run the real main on a simulated machine.
import codec
import file_details
import sim
import unix { SignalKind }
import server/scenarios {
  CommandResult, check_all_or_nothing, check_concurrent, kill, main_host, read_file_bytes,
  remove_file, run_command, start_command, write_file,
}
import ./helpers {
  all_files, bytes_of, expect_output, expect_success, files_in, kill_at_write, refusal, shades,
  with_machine, with_reel,
}

test "a reel is set up once, and other files are left out of it" with scenarios {
  with_machine(() => {
    shades.write()
    write_file("reel/notes.txt", "graded on Monday")
    write_file("reel/._1.raw", "a Mac's attributes")
    expect refusal("list") == "the reel isn't set up yet: run init first"
    expect_output(shades.init(), "5 frames of 4x2 gray\n")
    expect_output("list", "5 frames of 4x2 gray\n")
    expect refusal(shades.init()) == "the reel is already set up"
  })
}

test "init refuses frames that it can't put in order, or that have another size" with scenarios {
  with_machine(() => {
    shades.write()
    expect refusal("init --width 4 --height 2 --format rgb24")
      == "reel/1.raw has 8 bytes, but a 4x2 rgb24 frame has 24"

    write_file("reel/g01.raw", "12345678")
    expect refusal(shades.init()) == "1.raw and g01.raw have the same frame number"
    write_file("reel/a.raw", "12345678")
    expect refusal(shades.init()) == "a.raw has no frame number before .raw"
    write_file("empty/notes.txt", "")
    expect run_command("empty {shades.init()}").stderr.contains("the folder has no frames")
  })
}

test "a spot is filled from both neighbors, as earlier repairs left them" with scenarios {
  with_reel(shades, () => {
    expect_output("repair 2:2x2+1+0", "repair 1: 2:2x2+1+0 from 1 and 3\n")
    expect bytes_of(2) == [20, 35, 35, 20, 20, 35, 35, 20]
    expect_output(
      "repair 1:2x1+2+1 3:2x1+0+0",
      "repair 2: 1:2x1+2+1 from 2\nrepair 3: 3:2x1+0+0 from 2 and 4\n",
    )

    expect bytes_of(1) == [10, 10, 10, 10, 10, 10, 35, 20]
    expect bytes_of(3) == [70, 78, 60, 60, 60, 60, 60, 60]
    expect run_command("reel list").stdout.lines().size == 4
  })
}

test "only the covered pixels are saved, as they were scanned" with scenarios {
  with_reel(shades, () => {
    expect_success("repair 2:2x1+0+0")
    expect_success("repair 2:2x1+1+0 3:1x1+0+0")
    expect read_file_bytes("reel/.retouch/originals/1") == [20, 20]
    expect read_file_bytes("reel/.retouch/originals/2") == [20, 20, 60]
  })
}

test "spots can come from a file or from standard input" with scenarios {
  with_reel(shades, () => {
    write_file("dust", "# Tuesday\n\n  1:1x1+0+0  # a hair\r\n5:1x1+0+0")
    expect_output("repair --from dust", "repair 1: 1:1x1+0+0 from 2\nrepair 2: 5:1x1+0+0 from 4\n")
    expect run_command("reel repair --from -", input: "1:1x1+1+1\n")
      == CommandResult { stdout: "repair 3: 1:1x1+1+1 from 2\n" }
    expect_output("repair --from -", "")

    write_file("dust", "1:1x1+0+0\nhair\n")
    expect refusal("repair --from dust")
      == "line 2 isn't a spot, which looks like FIRST[-LAST]:WIDTHxHEIGHT+LEFT+TOP[@DX,DY]"
  })
}

test "every file of spots is repaired, in order, after the spots that are named" with scenarios {
  with_reel(shades, () => {
    write_file("dust", "1:1x1+0+0\n")
    write_file("hairs", "5:1x1+0+0\n")
    expect run_command(
      "reel repair --from hairs --from - --from dust 1:1x1+1+1",
      input: "5:1x1+1+1",
    ).stdout == """
      repair 1: 1:1x1+1+1 from 2
      repair 2: 5:1x1+0+0 from 4
      repair 3: 5:1x1+1+1 from 4
      repair 4: 1:1x1+0+0 from 2

      """
  })
}

test "one bad spot refuses them all" with scenarios {
  with_reel(shades, () => {
    expect refusal("repair 2:1x1+0+0 6:1x1+0+0") == "there's no frame 6"
    expect refusal("repair 2:1x1+0+0 2:2x1+3+0") == "2:2x1+3+0 doesn't fit in a 4x2 gray frame"
    expect refusal("repair 2:1x1+0+0 2:1x1")
      == "'2:1x1' isn't a spot, which looks like FIRST[-LAST]:WIDTHxHEIGHT+LEFT+TOP[@DX,DY]"

    expect shades.are_intact()
    expect_output("list", "5 frames of 4x2 gray\n")
  })
}

test "a withdrawal redoes the repairs that overlapped or borrowed" with scenarios {
  with_reel(shades, () => {
    expect_success("repair 2:2x1+0+0 2:2x1+1+0 3:1x1+0+0 3:1x1+3+1")
    expect_output(
      "withdraw 1",
      """
        withdrew repair 1: 2:2x1+0+0
        redid repair 2: 2:2x1+1+0 from 1 and 3
        redid repair 3: 3:1x1+0+0 from 2 and 4

        """,
    )

    expect bytes_of(2) == [20, 35, 35, 20, 20, 20, 20, 20]
    expect bytes_of(3) == [70, 60, 60, 60, 60, 60, 60, 70]
    expect refusal("withdraw 2 1") == "there's no repair 1"
  })
}

test "withdrawing every repair restores the scans, and frees the saved pixels" with scenarios {
  with_repaired_reel(() => {
    expect_success("withdraw {each("--all", "2 1 2")}")
    expect shades.are_intact()
    expect read_file_bytes("reel/.retouch/originals/1") is none
    expect_output("withdraw --all", "")
    expect_output("repair 1:1x1+0+0", "repair 3: 1:1x1+0+0 from 2\n")
  })
}

test "a command's saved pixels are freed with the last of its repairs" with scenarios {
  with_repaired_reel(() => {
    expect_success("repair 5:1x1+0+0")
    expect_success("withdraw 2")
    expect read_file_bytes("reel/.retouch/originals/1") is not none
    expect_success("withdraw 1")
    expect read_file_bytes("reel/.retouch/originals/1") is none
    expect read_file_bytes("reel/.retouch/originals/3") == [200]
  })
}

test "damaged saved pixels are never written to a frame" with scenarios {
  with_repaired_reel(() => {
    write_file("reel/.retouch/originals/1", each("", "123456"))
    before = state("reel")
    expect refusal("withdraw --all") == "reel/.retouch/originals/1 is damaged"
    expect state("reel") == before
  })
}

fn changed_outside(frame: Int) -> Text {
  "another program has changed the repaired pixels of frame {frame}. Put them back, or use "
    + "withdraw --force to overwrite them. If it's a new scan, adopt it"
}

test "repaired pixels that another program changed are only overwritten by force" with scenarios {
  with_repaired_reel(() => {
    write_file("reel/3.raw", "rescan!!")
    expect refusal(each("withdraw 1", "withdraw 2", "repair 3:1x1+0+0", "cut 4"))
      == changed_outside(3)
    expect bytes_of(3) == "rescan!!".bytes
    expect_success("withdraw --all --force")
    expect bytes_of(3) == "resca<<!".bytes
  })
}

test "a change to any one byte is noticed, if and only if it's in a spot" with scenarios {
  with_reel(shades, () => {
    expect_success("repair 2:1x1+0+0 4:1x1+2+0 2:1x2+1+0")
    expect_success("repair 2:2x1+2+1")
    at = each(0..8)
    var painted = bytes_of(2)
    painted[at] += 1
    write_file("reel/2.raw", painted)

    is_in_spot = at is 0 | 1 | 5 | 6 | 7
    command = each("withdraw 1", "withdraw 3", "withdraw 4", "repair 2:1x1+0+0", "cut 3")
    if is_in_spot {
      expect refusal(command) == changed_outside(2)
      expect bytes_of(2) == painted
    } else {
      expect_success("{command}")
      expect bytes_of(2)[at] == painted[at]
    }
  })
}

test "every frame that a command would write is checked for changes" with scenarios {
  with_reel(shades, () => {
    expect_success("repair 1:1x1+0+0 3:1x1+1+0 5:1x1+2+0")
    frame = each(1, 3, 5)
    write_file("reel/{frame}.raw", "rescan!!")
    before = state("reel")
    expect refusal("withdraw --all") == changed_outside(frame)
    expect state("reel") == before
  })
}

test "a changed frame doesn't hold up work on others, and is still noticed afterward"
    with scenarios {
  with_reel(shades, () => {
    expect_success("repair 1:1x1+0+0 5:1x1+0+0")
    write_file("reel/5.raw", "rescan!!")
    expect_success("withdraw 1")
    expect refusal("withdraw 2") == changed_outside(5)
  })
}

test "changed pixels that a forced withdrawal didn't overwrite still need force" with scenarios {
  with_reel(shades, () => {
    expect_success("repair 2:1x1+0+0 3:1x1+3+1 2:1x1+3+1 3:1x1+1+0")
    write_file("reel/2.raw", "rescan!!")
    expect_success("withdraw 1 4 --force")
    expect bytes_of(2) == concat([[20], "escan!!"])
    expect refusal(each("withdraw 3", "withdraw --all", "cut 3")) == changed_outside(2)

    // Repair 3 averaged 10 and the 70 that repair 2 left. Putting that back mends the frame.
    write_file("reel/2.raw", concat([[20], "escan!", [40]]))
    expect_success("withdraw --all")
    expect bytes_of(2) == concat([[20], "escan!", [20]])
  })
}

test "once every changed pixel has been overwritten, no more force is needed" with scenarios {
  with_reel(shades, () => {
    expect_success("repair 2:2x1+0+0 2:2x1+1+0 2:1x1+3+1")
    write_file("reel/2.raw", concat(["!!!", bytes_of(2)[3..]]))
    expect_success("withdraw {each("1", "--all")} --force")
    expect_success("repair 2:1x1+0+1")
    expect_success("withdraw --all")
    expect shades.are_intact()
  })
}

test "another program's change outside the spots is kept" with scenarios {
  with_reel(shades, () => {
    expect_success("repair 2:1x1+0+0")
    write_file("reel/2.raw", concat([bytes_of(2)[..1], "painted"]))
    expect_success("withdraw 1")
    expect bytes_of(2) == concat([[20], "painted"])
  })
}

test "the scans come back even if another program changed what the repairs borrowed"
    with scenarios {
  with_repaired_reel(() => {
    lender = each(1, 4)
    write_file("reel/{lender}.raw", "painted!")
    writer = each(Writer.all)
    second_scan = if writer is :adopt { bytes_of(2) } else { shades.frames[1] }
    expect_success("{writer.command}")
    expect_success("withdraw --all")
    expect bytes_of(lender) == "painted!".bytes
    expect bytes_of(2) == second_scan and bytes_of(3) == shades.frames[2]
  })
}

test "withdrawing all of a frame's repairs by force needs no neighbor" with scenarios {
  with_reel(shades, () => {
    expect_success("repair 2:1x1+0+0 2:1x1+3+1")
    write_file("reel/2.raw", "rescan!!")
    remove_file("reel/1.raw")
    expect refusal("withdraw 1 --force") == `"reel/1.raw": no such file or folder`
    expect bytes_of(2) == "rescan!!".bytes
    expect_success("withdraw 1 2 --force")
    expect bytes_of(2) == concat([[20], "escan!", [20]])
  })
}

test "a repair beside a cut borrows only from its own scene" with scenarios {
  with_reel(shades, () => {
    expect_output("cut 5 3", "")
    expect_output(
      "repair 2:1x1+0+0 3:1x1+0+0",
      "repair 1: 2:1x1+0+0 from 1\nrepair 2: 3:1x1+0+0 from 4\n",
    )
    expect bytes_of(2)[0] == 10 and bytes_of(3)[0] == 120
    expect refusal("repair 5:1x1+0+0") == "frame 5 has no neighbor in its scene to borrow from"
    expect run_command("reel list").stdout.contains("cut before frame 3\ncut before frame 5\n")
  })
}

test "a cut that's marked late, or unmarked, redoes the repairs beside it" with scenarios {
  with_reel(shades, () => {
    expect_output("repair 2:1x1+0+0", "repair 1: 2:1x1+0+0 from 1 and 3\n")
    expect_output("cut 3", "redid repair 1: 2:1x1+0+0 from 1\n")
    expect bytes_of(2)[0] == 10
    expect refusal("cut 2")
      == "these repairs would have no neighbor to borrow from, so withdraw them first: 1"
    expect refusal("cut 6") == "there's no frame 6"
    expect refusal("uncut 2") == "there's no cut before frame 2"
    expect_output("uncut 3", "redid repair 1: 2:1x1+0+0 from 1 and 3\n")
    expect bytes_of(2)[0] == 35
  })
}

// What a restorer sees after recovery: the list of repairs, and every file.
fn state(folder: Str) -> (CommandResult, Map<Text, List<u8>>) {
  expect run_command("{folder} recover").exit_code == 0
  (run_command("{folder} list"), files_in(folder))
}

fn make_repaired_reel(folder: Str) {
  shades.set_up(folder)
  expect run_command("{folder} repair 2:2x2+0+0 3:2x1+1+1").exit_code == 0
}

fn with_repaired_reel(scene: fn()) {
  with_machine(() => {
    make_repaired_reel("reel")
    scene()
  })
}

// Commands that change such a reel.
table Writer   | command: Str {
  repair       | "repair 2:2x2+1+0 3:4x2+0+0 2:1x2+2+0"
  repair_span  | "repair 2-4:2x1+1+1"
  withdraw     | "withdraw 1"
  withdraw_all | "withdraw --all"
  cut          | "cut 2"
  adopt        | "adopt 2 --force"
}

test "whatever fails, a change is made whole or not at all" with scenarios {
  with_repaired_reel(() => {
    check_all_or_nothing("reel {each(Writer.all).command}", reads: ["reel list"])
  })
}

test "whatever fails, recovery leaves frames that agree with the list" with scenarios {
  command = each(Writer.all).command
  with_repaired_reel(() => {
    make_repaired_reel("twin")
    untouched = state("twin")
    expect run_command("twin {command}").exit_code == 0
    finished = state("twin")

    result = simulate(() => run_command("reel {command}"))
    recovered = state("reel")
    expect recovered == finished or (recovered == untouched and result.exit_code != 0)

    // A command that says it failed has changed nothing, unless it says that it may have.
    if result.exit_code == 1 and not result.stderr.contains("may be torn") {
      expect recovered == untouched
    }
  })
}

test "whatever fails, a forced withdrawal is made whole or not at all" with scenarios {
  with_repaired_reel(() => {
    write_file("reel/3.raw", "rescan!!")
    check_all_or_nothing("reel withdraw 1 --force", reads: ["reel list"])
  })
}

test "whatever fails, a reel is set up whole or not at all" with scenarios {
  with_machine(() => {
    shades.write()
    check_all_or_nothing("reel {shades.init()}", reads: ["reel list"])
  })
}

// An earlier build left this on a real disk, when it was killed during `withdraw 1`.
const torn_history =
  "gn8PrsuiArW1S7pEIyMjI4X/bix7rKOY+zr+AgACAgBCTkaF/24se6yjmPs6/gEBAwIBhQs8bVlRdz62"
    + "MdEDogNZIthdeNWDs16HqwLHAR/GFd7ZQYqSkAABhf9uLHuso5j7Ov4CAAICAIOzXoerAscBH3XyYSfa"
    + "AnKyBAKF/24se6yjmPs6/gEBAwIBZAIfq7ogoawoeQwDHwipEC4Nl2DKg888/26Y+8AACQIEgnd+uZVq"
    + "AUZmMS5yYXcCRmYyLnJhdwNGZjMucmF3BEZmNC5yYXcFRmY1LnJhd2EFVVQxUlHz6KA="

test "a torn change that an earlier build left is rolled back" with scenarios {
  with_machine(() => {
    for at, scan in shades.frames { write_file("reel/f{at + 1}.raw", scan) }
    write_file("reel/.retouch/history", codec.from_base64(torn_history) else panic("it's base64"))
    write_file("reel/.retouch/originals/1", [20, 20, 20, 20, 60, 60])
    write_file("reel/f2.raw", [20, 20, 20, 20, 35, 35, 20, 20])
    write_file("reel/f3.raw", [60, 60, 60, 60, 60, 78, 70, 60])
    expect run_command("reel list") == CommandResult {
      stderr: "retouch: rolled back a change that wasn't finished\n",
      stdout: """
        5 frames of 4x2 gray
        cut before frame 5
        repair 1: 2:2x2+0+0 from 1 and 3
        repair 2: 3:2x1+1+1 from 2 and 4

        """,
    }

    expect read_file_bytes("reel/f2.raw") == [35, 35, 20, 20, 35, 35, 20, 20]
    expect_success("withdraw --all")
    for at, scan in shades.frames { expect read_file_bytes("reel/f{at + 1}.raw") == scan }
  })
}

// Kills a repair once it has patched frame 1 and one row of frame 2.
fn tear_a_repair() {
  kill_at_write(6, "repair 1:2x2+0+0 2:2x2+0+0")
  expect bytes_of(2) == [40, 40, 20, 20, 20, 20, 20, 20]
}

fn make_hard_link(from: Path, at: Path) {
  main_host().edit_disk(disk => with Fs, Disk, FileInfo, FileControl = edit disk {
    file_details.make_hard_link(from, at) catch e { panic("{e}") }
  })
}

const hard_linked = "reel/2.raw has another hard link, which would change along with it"

test "recovery doesn't write through a hard link" with scenarios {
  with_reel(shades, () => {
    tear_a_repair()
    remove_file("reel/2.raw")
    make_hard_link("reel/3.raw", "reel/2.raw")
    expect refusal(each("recover", "recover --force", "list")) == hard_linked
    expect bytes_of(3) == shades.frames[2]
  })
}

test "recovery works once a linked frame has been replaced by a copy" with scenarios {
  with_reel(shades, () => {
    tear_a_repair()
    torn = bytes_of(2)
    make_hard_link("reel/2.raw", "backup")
    expect refusal("recover") == hard_linked
    expect bytes_of(2) == torn

    remove_file("reel/2.raw")
    write_file("reel/2.raw", torn)
    expect_success("recover")
    expect shades.are_intact()
  })
}

fn free_bytes() -> Int { main_host().edit_disk(disk => disk.free_bytes) }

// The disk has room to save one whole frame's pixels, but not to journal them too.
fn with_tight_disk(scene: fn()) {
  with_machine(() => {
    for frame in 1..=2 { write_file("reel/{frame}.raw", List.filled(1000, u8(frame))) }

    expect_success("init --width 100 --height 10 --format gray")
    main_host().edit_disk(disk => { disk.free_bytes = 1010 })
    scene()
  })
}

test "a repair that doesn't fit on the disk gives back the room that it took" with scenarios {
  with_tight_disk(() => {
    result = run_command("reel repair 1:100x10+0+0")
    expect_output("recover", "")
    expect free_bytes() == 1010
    expect result.exit_code == 1 and not result.stderr.contains("torn")
  })
}

test "recovery works on a disk that a killed repair has filled" with scenarios {
  with_tight_disk(() => {
    _ = sim.pause_at_file_operation(
      each(1..=100),
      1m,
      () => run_command("reel repair 1:100x10+0+0"),
      _ => kill(),
    )
    expect_output("recover", "")
    expect free_bytes() == 1010
  })
}

test "however little room there is, a change is made or leaves no trace" with scenarios {
  with_repaired_reel(() => {
    untouched = all_files()
    room = 10 * each(0..=50)
    main_host().edit_disk(disk => { disk.free_bytes = room })
    result = run_command("reel {each(Writer.all).command}")
    if room == 500 { expect result.exit_code == 0 }  // So no way to run out was left out.
    if result.exit_code == 0 { return }

    expect result.exit_code == 1
    reason = result.stderr.trim_prefix("retouch: rolled back a change that wasn't finished\n")
    expect reason.lines() is [line] and line.ends_with("the disk is full")
    expect all_files() == untouched
  })
}

// Sends each signal at each of the command's file operations, and expects it to end by that signal.
fn run_with_each_signal(command: Str, max_operations: Int) {
  operation = each(1..=max_operations)
  (signal, number) = each((SignalKind.hup, 1), (SignalKind.int, 2), (SignalKind.term, 15))
  process = start_command("reel {command}")
  (exit_code, signaled) = sim.pause_at_file_operation(
    operation,
    1m,
    () => process.wait_for_exit(1m),
    _ => process.signal(signal),
  )

  if operation == max_operations { expect signaled is none }  // So no operation was left out.
  expect exit_code == if signaled is none { 0 } else { 128 + number }
}

test "a signal waits until the frames are whole" with scenarios {
  with_reel(shades, () => {
    run_with_each_signal("repair 1:1x2+0+0 5:1x2+0+0", max_operations: 200)
    is_repaired = bytes_of(1) == [20, 10, 10, 10, 20, 10, 10, 10]
      and bytes_of(5) == [120, 200, 200, 200, 120, 200, 200, 200]
    expect is_repaired or shades.are_intact()
    expect run_command("reel recover") == CommandResult {}
  })
}

test "in any command, a signal waits until a rollback has finished" with scenarios {
  with_reel(shades, () => {
    tear_a_repair()
    torn = shades.found()
    run_with_each_signal(each("recover", "recover --force", "list", "cut 3"), max_operations: 150)
    if shades.found() == torn { return }

    expect shades.are_intact()
    expect run_command("reel recover") == CommandResult {}
  })
}

test "a frame that can't be written stops a repair before it starts" with scenarios {
  with_reel(shades, () => {
    main_host().edit_disk(disk => { disk.denied = ["reel/3.raw"] })
    expect run_command("reel repair 1:1x1+0+0 3:1x1+0+0").exit_code == 1
    expect_output("list", "5 frames of 4x2 gray\n")
    expect shades.are_intact()
  })
}

test "two commands at once act as if one ran after the other" with scenarios {
  set_time_limit(120s)
  first = each(Writer.all).command
  second = each(each(Writer.all).command, "list")
  with_repaired_reel(() => check_concurrent("reel {first}", "reel {second}"))
}

test "recovery doesn't roll back a change that's still being made" with scenarios {
  set_time_limit(120s)
  with_repaired_reel(() => check_concurrent("reel {each(Writer.all).command}", "reel recover"))
}

test "of two that set up a reel at once, only one does" with scenarios {
  with_machine(() => {
    shades.write()
    check_concurrent("reel {shades.init()}", "reel init --width 2 --height 4 --format gray")
  })
}

test "a damaged history is refused" with scenarios {
  with_reel(shades, () => {
    write_file("reel/.retouch/history", "not a history")
    expect refusal("list") == "reel/.retouch/history is damaged"
  })
}

test "saved pixels outlast a missing history, so a backup of it still restores the scans"
    with scenarios {
  with_repaired_reel(() => {
    backup = read_file_bytes("reel/.retouch/history") else panic("the reel is set up")
    remove_file("reel/.retouch/history")
    results = [shades.init(), each(Writer.all).command, "recover"].map(
      command => run_command("reel {command}")
    )

    write_file("reel/.retouch/history", backup)
    expect run_command("reel withdraw --all").stderr == ""
    expect shades.are_intact()
    stderr =
      "retouch: reel/.retouch/history is missing, but the pixels that its repairs covered are "
        + "still saved. Restore it from a backup\n"
    expect results.all(result => result == CommandResult { exit_code: 1, stderr })
  })
}

test "a wrong command line exits with 2" with scenarios {
  with_machine(() => {
    shades.write()
    expect run_command(
      each(
        "reel",
        "reel polish",
        "reel repair",
        "reel init --width 0",
        "reel withdraw",
        "reel withdraw 1 --all",
        "reel adopt",
        "reel adopt --force",
      )
    ).exit_code == 2
  })
}
