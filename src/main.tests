// These tests run the real main on a simulated machine.
import codec
import file_details
import sim
import unix { SignalKind }
import server/scenarios {
  CommandResult, check_all_or_nothing, check_concurrent, kill, main_host, power_loss, remove_file,
  read_file_bytes, run_command, start_command, write_file,
}

// Five frames of 4x2 gray pixels. Every pixel of a frame has the same value.
const shades: List<u8> = [10, 20, 60, 120, 200]
const init = "init --width 4 --height 2 --format gray"

fn write_scans(folder: Str) {
  for at, shade in shades { write_file("{folder}/f{at + 1}.raw", List.filled(8, shade)) }
}

fn with_scans(scene: fn()) {
  scenarios.run(main, autostart: false, () => {
    write_scans("reel")
    scene()
  })
}

fn with_reel(scene: fn()) {
  with_scans(() => {
    expect_output(init, "5 frames of 4x2 gray\n")
    scene()
  })
}

fn expect_output(command: Str, stdout: Str) {
  expect run_command("reel {command}") == CommandResult { stdout }
}

// The name and size of each file that the program keeps in a reel's folder.
fn kept_files(folder: Str) -> List<(Text, Int)> {
  var kept = List<(Text, Int)>()
  for path, contents in main_host().edit_disk(disk => copy disk.files) {
    if path.strip_prefix("{folder}/.retouch/") is some(name) { kept.push((name, contents.size)) }
  }

  kept.sorted()
}

fn expect_refusal(command: Str, message: Str) {
  kept = kept_files("reel")
  expect run_command("reel {command}")
    == CommandResult { exit_code: 1, stderr: "retouch: {message}\n" }
  expect kept_files("reel") == kept
}

fn pixels(frame: Int, folder: Str = "reel") -> List<u8> {
  read_file_bytes("{folder}/f{frame}.raw") else panic("the frame is missing")
}

fn all_pixels(folder: Str) -> List<List<u8>> {
  List.filled_by(shades.size, at => pixels(at + 1, folder))
}

fn is_as_scanned() -> Bool {
  all_pixels("reel") == shades.map(shade => List.filled(8, shade))
}

test "a reel is set up once, and other files are left out of it" with scenarios {
  with_scans(() => {
    write_file("reel/notes.txt", "graded on Monday")
    write_file("reel/._f1.raw", "a Mac's attributes")
    expect_refusal("list", "the reel isn't set up yet: run init first")
    expect_output(init, "5 frames of 4x2 gray\n")
    expect_output("list", "5 frames of 4x2 gray\n")
    expect_refusal(init, "the reel is already set up")
  })
}

test "init refuses frames that it can't put in order, or that have another size" with scenarios {
  with_scans(() => {
    expect_refusal(
      "init --width 4 --height 2 --format rgb24",
      "reel/f1.raw has 8 bytes, but a 4x2 rgb24 frame has 24",
    )

    write_file("reel/g01.raw", "12345678")
    expect_refusal(init, "f1.raw and g01.raw have the same frame number")
    write_file("reel/a.raw", "12345678")
    expect_refusal(init, "a.raw has no frame number before .raw")
    write_file("empty/notes.txt", "")
    expect run_command("empty {init}").stderr.contains("the folder has no frames")
  })
}

test "a spot is filled from both neighbors, as earlier repairs left them" with scenarios {
  with_reel(() => {
    expect_output("repair 2:2x2+1+0", "repair 1: 2:2x2+1+0 from 1 and 3\n")
    expect pixels(2) == [20, 35, 35, 20, 20, 35, 35, 20]
    expect_output(
      "repair 1:2x1+2+1 3:2x1+0+0",
      "repair 2: 1:2x1+2+1 from 2\nrepair 3: 3:2x1+0+0 from 2 and 4\n",
    )

    expect pixels(1) == [10, 10, 10, 10, 10, 10, 35, 20]
    expect pixels(3) == [70, 78, 60, 60, 60, 60, 60, 60]
    expect run_command("reel list").stdout.lines().size == 4
  })
}

test "only the covered pixels are saved, as they were scanned" with scenarios {
  with_reel(() => {
    expect run_command("reel repair 2:2x1+0+0").exit_code == 0
    expect run_command("reel repair 2:2x1+1+0 3:1x1+0+0").exit_code == 0
    expect read_file_bytes("reel/.retouch/originals/1") == [20, 20]
    expect read_file_bytes("reel/.retouch/originals/2") == [20, 20, 60]
  })
}

test "spots can come from a file or from standard input" with scenarios {
  with_reel(() => {
    write_file("dust", "# Tuesday\n\n  1:1x1+0+0  # a hair\r\n5:1x1+0+0")
    expect_output("repair --from dust", "repair 1: 1:1x1+0+0 from 2\nrepair 2: 5:1x1+0+0 from 4\n")
    expect run_command("reel repair --from -", input: "1:1x1+1+1\n")
      == CommandResult { stdout: "repair 3: 1:1x1+1+1 from 2\n" }
    expect_output("repair --from -", "")

    write_file("dust", "1:1x1+0+0\nhair\n")
    expect_refusal(
      "repair --from dust",
      "line 2 isn't a spot, which looks like FIRST[-LAST]:WIDTHxHEIGHT+LEFT+TOP[@DX,DY]",
    )
  })
}

test "every file of spots is repaired, in order, after the spots that are named" with scenarios {
  with_reel(() => {
    write_file("dust", "1:1x1+0+0\n")
    write_file("hairs", "5:1x1+0+0\n")
    expect run_command(
      "reel repair --from hairs --from - --from dust 1:1x1+1+1",
      input: "5:1x1+1+1",
    ).stdout == """
      repair 1: 1:1x1+1+1 from 2
      repair 2: 5:1x1+0+0 from 4
      repair 3: 5:1x1+1+1 from 4
      repair 4: 1:1x1+0+0 from 2

      """
  })
}

test "one bad spot refuses them all" with scenarios {
  with_reel(() => {
    expect_refusal("repair 2:1x1+0+0 6:1x1+0+0", "there's no frame 6")
    expect_refusal("repair 2:1x1+0+0 2:2x1+3+0", "2:2x1+3+0 doesn't fit in a 4x2 gray frame")
    expect_refusal(
      "repair 2:1x1+0+0 2:1x1",
      "'2:1x1' isn't a spot, which looks like FIRST[-LAST]:WIDTHxHEIGHT+LEFT+TOP[@DX,DY]",
    )

    expect is_as_scanned()
    expect_output("list", "5 frames of 4x2 gray\n")
  })
}

test "a withdrawal redoes the repairs that overlapped or borrowed" with scenarios {
  with_reel(() => {
    expect run_command("reel repair 2:2x1+0+0 2:2x1+1+0 3:1x1+0+0 3:1x1+3+1").exit_code == 0
    expect_output(
      "withdraw 1",
      """
        withdrew repair 1: 2:2x1+0+0
        redid repair 2: 2:2x1+1+0 from 1 and 3
        redid repair 3: 3:1x1+0+0 from 2 and 4

        """,
    )

    expect pixels(2) == [20, 35, 35, 20, 20, 20, 20, 20]
    expect pixels(3) == [70, 60, 60, 60, 60, 60, 60, 70]
    expect_refusal("withdraw 2 1", "there's no repair 1")
  })
}

test "withdrawing every repair restores the scans, and frees the saved pixels" with scenarios {
  with_repaired_reel(() => {
    expect run_command("reel withdraw {each("--all", "2 1 2")}").exit_code == 0
    expect is_as_scanned()
    expect read_file_bytes("reel/.retouch/originals/1") is none
    expect_output("withdraw --all", "")
    expect_output("repair 1:1x1+0+0", "repair 3: 1:1x1+0+0 from 2\n")
  })
}

test "a command's saved pixels are freed with the last of its repairs" with scenarios {
  with_repaired_reel(() => {
    expect run_command("reel repair 5:1x1+0+0").exit_code == 0
    expect run_command("reel withdraw 2").exit_code == 0
    expect read_file_bytes("reel/.retouch/originals/1") is not none
    expect run_command("reel withdraw 1").exit_code == 0
    expect read_file_bytes("reel/.retouch/originals/1") is none
    expect read_file_bytes("reel/.retouch/originals/3") == [200]
  })
}

test "damaged saved pixels are never written to a frame" with scenarios {
  with_repaired_reel(() => {
    write_file("reel/.retouch/originals/1", each("", "123456"))
    before = state("reel")
    expect_refusal("withdraw --all", "reel/.retouch/originals/1 is damaged")
    expect state("reel") == before
  })
}

fn changed_outside(frame: Int) -> Text {
  "another program has changed the repaired pixels of frame {frame}. Put them back, or use "
    + "withdraw --force to overwrite them. If it's a new scan, adopt it"
}

test "repaired pixels that another program changed are only overwritten by force" with scenarios {
  with_repaired_reel(() => {
    write_file("reel/f3.raw", "rescan!!")
    expect_refusal(
      each("withdraw 1", "withdraw 2", "repair 3:1x1+0+0", "cut 4"),
      changed_outside(3),
    )
    expect pixels(3) == "rescan!!".bytes
    expect run_command("reel withdraw --all --force").exit_code == 0
    expect pixels(3) == "resca<<!".bytes
  })
}

test "a change to any one byte is noticed, if and only if it's in a spot" with scenarios {
  with_reel(() => {
    expect run_command("reel repair 2:1x1+0+0 4:1x1+2+0 2:1x2+1+0").exit_code == 0
    expect run_command("reel repair 2:2x1+2+1").exit_code == 0
    at = each(0..8)
    var painted = pixels(2)
    painted[at] += 1
    write_file("reel/f2.raw", painted)

    is_in_spot = at is 0 | 1 | 5 | 6 | 7
    command = each("withdraw 1", "withdraw 3", "withdraw 4", "repair 2:1x1+0+0", "cut 3")
    if is_in_spot {
      expect_refusal(command, changed_outside(2))
      expect pixels(2) == painted
    } else {
      expect run_command("reel {command}").exit_code == 0
      expect pixels(2)[at] == painted[at]
    }
  })
}

test "every frame that a command would write is checked for changes" with scenarios {
  with_reel(() => {
    expect run_command("reel repair 1:1x1+0+0 3:1x1+1+0 5:1x1+2+0").exit_code == 0
    frame = each(1, 3, 5)
    write_file("reel/f{frame}.raw", "rescan!!")
    before = state("reel")
    expect_refusal("withdraw --all", changed_outside(frame))
    expect state("reel") == before
  })
}

test "a changed frame doesn't hold up work on others, and is still noticed afterward"
    with scenarios {
  with_reel(() => {
    expect run_command("reel repair 1:1x1+0+0 5:1x1+0+0").exit_code == 0
    write_file("reel/f5.raw", "rescan!!")
    expect run_command("reel withdraw 1").exit_code == 0
    expect_refusal("withdraw 2", changed_outside(5))
  })
}

test "changed pixels that a forced withdrawal didn't overwrite still need force" with scenarios {
  with_reel(() => {
    expect run_command("reel repair 2:1x1+0+0 3:1x1+3+1 2:1x1+3+1 3:1x1+1+0").exit_code == 0
    write_file("reel/f2.raw", "rescan!!")
    expect run_command("reel withdraw 1 4 --force").exit_code == 0
    expect pixels(2) == concat([[20], "escan!!"])
    expect_refusal(each("withdraw 3", "withdraw --all", "cut 3"), changed_outside(2))

    // Repair 3 averaged 10 and the 70 that repair 2 left. Putting that back mends the frame.
    write_file("reel/f2.raw", concat([[20], "escan!", [40]]))
    expect run_command("reel withdraw --all").exit_code == 0
    expect pixels(2) == concat([[20], "escan!", [20]])
  })
}

test "once every changed pixel has been overwritten, no more force is needed" with scenarios {
  with_reel(() => {
    expect run_command("reel repair 2:2x1+0+0 2:2x1+1+0 2:1x1+3+1").exit_code == 0
    write_file("reel/f2.raw", concat(["!!!", pixels(2)[3..]]))
    expect run_command("reel withdraw {each("1", "--all")} --force").exit_code == 0
    expect run_command("reel repair 2:1x1+0+1").exit_code == 0
    expect run_command("reel withdraw --all").exit_code == 0
    expect is_as_scanned()
  })
}

test "another program's change outside the spots is kept" with scenarios {
  with_reel(() => {
    expect run_command("reel repair 2:1x1+0+0").exit_code == 0
    write_file("reel/f2.raw", concat([pixels(2)[..1], "painted"]))
    expect run_command("reel withdraw 1").exit_code == 0
    expect pixels(2) == concat([[20], "painted"])
  })
}

test "the scans come back even if another program changed what the repairs borrowed"
    with scenarios {
  with_repaired_reel(() => {
    lender = each(1, 4)
    write_file("reel/f{lender}.raw", "painted!")
    writer = each(Writer.all)
    second_scan = if writer is :adopt { pixels(2) } else { List.filled(8, shades[1]) }
    expect run_command("reel {writer.command}").exit_code == 0
    expect run_command("reel withdraw --all").exit_code == 0
    expect pixels(lender) == "painted!".bytes
    expect pixels(2) == second_scan and pixels(3) == List.filled(8, shades[2])
  })
}

test "withdrawing all of a frame's repairs by force needs no neighbor" with scenarios {
  with_reel(() => {
    expect run_command("reel repair 2:1x1+0+0 2:1x1+3+1").exit_code == 0
    write_file("reel/f2.raw", "rescan!!")
    remove_file("reel/f1.raw")
    expect_refusal("withdraw 1 --force", `"reel/f1.raw": no such file or folder`)
    expect pixels(2) == "rescan!!".bytes
    expect run_command("reel withdraw 1 2 --force").exit_code == 0
    expect pixels(2) == concat([[20], "escan!", [20]])
  })
}

test "a repair beside a cut borrows only from its own scene" with scenarios {
  with_reel(() => {
    expect_output("cut 5 3", "")
    expect_output(
      "repair 2:1x1+0+0 3:1x1+0+0",
      "repair 1: 2:1x1+0+0 from 1\nrepair 2: 3:1x1+0+0 from 4\n",
    )
    expect pixels(2)[0] == 10 and pixels(3)[0] == 120
    expect_refusal("repair 5:1x1+0+0", "frame 5 has no neighbor in its scene to borrow from")
    expect run_command("reel list").stdout.contains("cut before frame 3\ncut before frame 5\n")
  })
}

test "a cut that's marked late, or unmarked, redoes the repairs beside it" with scenarios {
  with_reel(() => {
    expect_output("repair 2:1x1+0+0", "repair 1: 2:1x1+0+0 from 1 and 3\n")
    expect_output("cut 3", "redid repair 1: 2:1x1+0+0 from 1\n")
    expect pixels(2)[0] == 10
    expect_refusal(
      "cut 2",
      "these repairs would have no neighbor to borrow from, so withdraw them first: 1",
    )
    expect_refusal("cut 6", "there's no frame 6")
    expect_refusal("uncut 2", "there's no cut before frame 2")
    expect_output("uncut 3", "redid repair 1: 2:1x1+0+0 from 1 and 3\n")
    expect pixels(2)[0] == 35
  })
}

// What a restorer sees after recovery: the list of repairs, the frames, and the room that's taken.
fn state(folder: Str) -> (CommandResult, List<List<u8>>, List<(Text, Int)>) {
  expect run_command("{folder} recover").exit_code == 0
  (run_command("{folder} list"), all_pixels(folder), kept_files(folder))
}

fn make_repaired_reel(folder: Str) {
  write_scans(folder)
  expect run_command("{folder} {init}").exit_code == 0
  expect run_command("{folder} repair 2:2x2+0+0 3:2x1+1+1").exit_code == 0
}

fn with_repaired_reel(scene: fn()) {
  scenarios.run(main, autostart: false, () => {
    make_repaired_reel("reel")
    scene()
  })
}

// Commands that change such a reel.
table Writer   | command: Str {
  repair       | "repair 2:2x2+1+0 3:4x2+0+0 2:1x2+2+0"
  repair_span  | "repair 2-4:2x1+1+1"
  withdraw     | "withdraw 1"
  withdraw_all | "withdraw --all"
  cut          | "cut 2"
  adopt        | "adopt 2 --force"
}

test "whatever fails, a change is made whole or not at all" with scenarios {
  with_repaired_reel(() => {
    check_all_or_nothing("reel {each(Writer.all).command}", reads: ["reel list"])
  })
}

test "whatever fails, recovery leaves frames that agree with the list" with scenarios {
  command = each(Writer.all).command
  with_repaired_reel(() => {
    make_repaired_reel("twin")
    untouched = state("twin")
    expect run_command("twin {command}").exit_code == 0
    finished = state("twin")

    result = simulate(() => run_command("reel {command}"))
    recovered = state("reel")
    expect recovered == finished or (recovered == untouched and result.exit_code != 0)

    // A command that says it failed has changed nothing, unless it says that it may have.
    if result.exit_code == 1 and not result.stderr.contains("may be torn") {
      expect recovered == untouched
    }
  })
}

test "whatever fails, a forced withdrawal is made whole or not at all" with scenarios {
  with_repaired_reel(() => {
    write_file("reel/f3.raw", "rescan!!")
    check_all_or_nothing("reel withdraw 1 --force", reads: ["reel list"])
  })
}

test "whatever fails, a reel is set up whole or not at all" with scenarios {
  with_scans(() => check_all_or_nothing("reel {init}", reads: ["reel list"]))
}

// An earlier build left this on a real disk, when it was killed during `withdraw 1`.
const torn_history =
  "gn8PrsuiArW1S7pEIyMjI4X/bix7rKOY+zr+AgACAgBCTkaF/24se6yjmPs6/gEBAwIBhQs8bVlRdz62"
    + "MdEDogNZIthdeNWDs16HqwLHAR/GFd7ZQYqSkAABhf9uLHuso5j7Ov4CAAICAIOzXoerAscBH3XyYSfa"
    + "AnKyBAKF/24se6yjmPs6/gEBAwIBZAIfq7ogoawoeQwDHwipEC4Nl2DKg888/26Y+8AACQIEgnd+uZVq"
    + "AUZmMS5yYXcCRmYyLnJhdwNGZjMucmF3BEZmNC5yYXcFRmY1LnJhd2EFVVQxUlHz6KA="

test "a torn change that an earlier build left is rolled back" with scenarios {
  with_scans(() => {
    write_file("reel/.retouch/history", codec.from_base64(torn_history) else panic("it's base64"))
    write_file("reel/.retouch/originals/1", [20, 20, 20, 20, 60, 60])
    write_file("reel/f2.raw", [20, 20, 20, 20, 35, 35, 20, 20])
    write_file("reel/f3.raw", [60, 60, 60, 60, 60, 78, 70, 60])
    expect run_command("reel list") == CommandResult {
      stderr: "retouch: rolled back a change that wasn't finished\n",
      stdout: """
        5 frames of 4x2 gray
        cut before frame 5
        repair 1: 2:2x2+0+0 from 1 and 3
        repair 2: 3:2x1+1+1 from 2 and 4

        """,
    }

    expect pixels(2) == [35, 35, 20, 20, 35, 35, 20, 20]
    expect run_command("reel withdraw --all").exit_code == 0
    expect is_as_scanned()
  })
}

// Kills a repair once it has patched frame 1 and one row of frame 2.
fn tear_a_repair() {
  _ = simulate(
    replay: "crash(Disk.write_at, 6)",
    () => run_command("reel repair 1:2x2+0+0 2:2x2+0+0"),
  )
  expect pixels(2) == [40, 40, 20, 20, 20, 20, 20, 20]
}

fn make_hard_link(from: Path, at: Path) {
  main_host().edit_disk(disk => with Fs, Disk, FileInfo, FileControl = edit disk {
    file_details.make_hard_link(from, at) catch e { panic("{e}") }
  })
}

const hard_linked = "reel/f2.raw has another hard link, which would change along with it"

test "recovery doesn't write through a hard link" with scenarios {
  with_reel(() => {
    tear_a_repair()
    remove_file("reel/f2.raw")
    make_hard_link("reel/f3.raw", "reel/f2.raw")
    expect_refusal(each("recover", "recover --force", "list"), hard_linked)
    expect pixels(3) == List.filled(8, shades[2])
  })
}

test "recovery works once a linked frame has been replaced by a copy" with scenarios {
  with_reel(() => {
    tear_a_repair()
    torn = pixels(2)
    make_hard_link("reel/f2.raw", "backup")
    expect_refusal("recover", hard_linked)
    expect pixels(2) == torn

    remove_file("reel/f2.raw")
    write_file("reel/f2.raw", torn)
    expect run_command("reel recover").exit_code == 0
    expect is_as_scanned()
  })
}

fn free_bytes() -> Int { main_host().edit_disk(disk => disk.free_bytes) }

// The disk has room to save one whole frame's pixels, but not to journal them too.
fn with_tight_disk(scene: fn()) {
  scenarios.run(main, autostart: false, () => {
    for frame in 1..=2 {
      write_file("reel/f{frame}.raw", List.filled(1000, u8(frame)))
    }

    expect run_command("reel init --width 100 --height 10 --format gray").exit_code == 0
    main_host().edit_disk(disk => { disk.free_bytes = 1010 })
    scene()
  })
}

test "a repair that doesn't fit on the disk gives back the room that it took" with scenarios {
  with_tight_disk(() => {
    result = run_command("reel repair 1:100x10+0+0")
    expect_output("recover", "")
    expect free_bytes() == 1010
    expect result.exit_code == 1 and not result.stderr.contains("torn")
  })
}

test "recovery works on a disk that a killed repair has filled" with scenarios {
  with_tight_disk(() => {
    _ = sim.pause_at_file_operation(
      each(1..=100),
      1m,
      () => run_command("reel repair 1:100x10+0+0"),
      _ => kill(),
    )
    expect_output("recover", "")
    expect free_bytes() == 1010
  })
}

test "however little room there is, a change is made or leaves no trace" with scenarios {
  with_repaired_reel(() => {
    untouched = (all_pixels("reel"), kept_files("reel"))
    room = 10 * each(0..=50)
    main_host().edit_disk(disk => { disk.free_bytes = room })
    result = run_command("reel {each(Writer.all).command}")
    if room == 500 { expect result.exit_code == 0 }  // So no way to run out was left out.
    if result.exit_code == 0 { return }

    expect result.exit_code == 1
    reason = result.stderr.trim_prefix("retouch: rolled back a change that wasn't finished\n")
    expect reason.lines() is [line] and line.ends_with("the disk is full")
    expect (all_pixels("reel"), kept_files("reel")) == untouched
  })
}

// Sends each signal at each of the command's file operations, and expects it to end by that signal.
fn run_with_each_signal(command: Str, max_operations: Int) {
  operation = each(1..=max_operations)
  (signal, number) = each((SignalKind.hup, 1), (SignalKind.int, 2), (SignalKind.term, 15))
  process = start_command("reel {command}")
  (exit_code, signaled) = sim.pause_at_file_operation(
    operation,
    1m,
    () => process.wait_for_exit(1m),
    _ => process.signal(signal),
  )

  if operation == max_operations { expect signaled is none }  // So no operation was left out.
  expect exit_code == if signaled is none { 0 } else { 128 + number }
}

test "a signal waits until the frames are whole" with scenarios {
  with_reel(() => {
    run_with_each_signal("repair 1:1x2+0+0 5:1x2+0+0", max_operations: 200)
    is_repaired = pixels(1) == [20, 10, 10, 10, 20, 10, 10, 10]
      and pixels(5) == [120, 200, 200, 200, 120, 200, 200, 200]
    expect is_repaired or is_as_scanned()
    expect run_command("reel recover") == CommandResult {}
  })
}

test "in any command, a signal waits until a rollback has finished" with scenarios {
  with_reel(() => {
    tear_a_repair()
    torn = all_pixels("reel")
    run_with_each_signal(each("recover", "recover --force", "list", "cut 3"), max_operations: 150)
    if all_pixels("reel") == torn { return }

    expect is_as_scanned()
    expect run_command("reel recover") == CommandResult {}
  })
}

test "a frame that can't be written stops a repair before it starts" with scenarios {
  with_reel(() => {
    main_host().edit_disk(disk => { disk.denied = ["reel/f3.raw"] })
    expect run_command("reel repair 1:1x1+0+0 3:1x1+0+0").exit_code == 1
    expect_output("list", "5 frames of 4x2 gray\n")
    expect is_as_scanned()
  })
}

test "two commands at once act as if one ran after the other" with scenarios {
  set_time_limit(120s)
  first = each(Writer.all).command
  second = each(each(Writer.all).command, "list")
  with_repaired_reel(() => check_concurrent("reel {first}", "reel {second}"))
}

test "recovery doesn't roll back a change that's still being made" with scenarios {
  with_repaired_reel(() => check_concurrent("reel {each(Writer.all).command}", "reel recover"))
}

test "of two that set up a reel at once, only one does" with scenarios {
  with_scans(() => check_concurrent("reel {init}", "reel init --width 2 --height 4 --format gray"))
}

test "a damaged history is refused" with scenarios {
  with_reel(() => {
    write_file("reel/.retouch/history", "not a history")
    expect_refusal("list", "reel/.retouch/history is damaged")
  })
}

test "saved pixels outlast a missing history, so a backup of it still restores the scans"
    with scenarios {
  with_repaired_reel(() => {
    backup = read_file_bytes("reel/.retouch/history") else panic("the reel is set up")
    remove_file("reel/.retouch/history")
    results =
      [init, each(Writer.all).command, "recover"].map(command => run_command("reel {command}"))

    write_file("reel/.retouch/history", backup)
    expect run_command("reel withdraw --all").stderr == ""
    expect is_as_scanned()
    stderr =
      "retouch: reel/.retouch/history is missing, but the pixels that its repairs covered are "
        + "still saved. Restore it from a backup\n"
    expect results.all(result => result == CommandResult { exit_code: 1, stderr })
  })
}

test "a wrong command line exits with 2" with scenarios {
  with_scans(() => {
    expect run_command(
      each(
        "reel",
        "reel polish",
        "reel repair",
        "reel init --width 0",
        "reel withdraw",
        "reel withdraw 1 --all",
        "reel adopt",
        "reel adopt --force",
      )
    ).exit_code == 2
  })
}
