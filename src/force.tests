// Frames that other programs have changed: when --force is needed, and which a refusal names.
import random
import server/scenarios { remove_file, run_command, write_file }
import ./helpers {
  Writer, all_files, bytes_of, changed_outside, dusty, expect_names, expect_success, paint, refusal,
  shades, state, with_reel, with_repaired_reel,
}

test "repaired pixels that another program changed are only overwritten by force" with scenarios {
  with_repaired_reel(() => {
    write_file("reel/3.raw", "rescan!!")
    expect refusal(each("withdraw 1", "withdraw 2", "repair 3:1x1+0+0", "cut 4"))
      == changed_outside(3)
    expect bytes_of(3) == "rescan!!".bytes
    expect_success("withdraw --all --force")
    expect bytes_of(3) == "resca<<!".bytes
  })
}

test "a change to any one byte is noticed, if and only if it's in a spot" with scenarios {
  with_reel(shades, () => {
    expect_success("repair 2:1x1+0+0 4:1x1+2+0 2:1x2+1+0")
    expect_success("repair 2:2x1+2+1")
    at = each(0..8)
    var painted = bytes_of(2)
    painted[at] += 1
    write_file("reel/2.raw", painted)

    is_in_spot = at is 0 | 1 | 5 | 6 | 7
    command = each("withdraw 1", "withdraw 3", "withdraw 4", "repair 2:1x1+0+0", "cut 3")
    if is_in_spot {
      expect refusal(command) == changed_outside(2)
      expect bytes_of(2) == painted
    } else {
      expect_success("{command}")
      expect bytes_of(2)[at] == painted[at]
    }
  })
}

test "every frame that a command would write is checked for changes" with scenarios {
  with_reel(shades, () => {
    expect_success("repair 1:1x1+0+0 3:1x1+1+0 5:1x1+2+0")
    frame = each(1, 3, 5)
    write_file("reel/{frame}.raw", "rescan!!")
    before = state("reel")
    expect refusal("withdraw --all") == changed_outside(frame)
    expect state("reel") == before
  })
}

test "a changed frame doesn't hold up work on others, and is still noticed afterward"
    with scenarios {
  with_reel(shades, () => {
    expect_success("repair 1:1x1+0+0 5:1x1+0+0")
    write_file("reel/5.raw", "rescan!!")
    expect_success("withdraw 1")
    expect refusal("withdraw 2") == changed_outside(5)
  })
}

test "changed pixels that a forced withdrawal didn't overwrite still need force" with scenarios {
  with_reel(shades, () => {
    expect_success("repair 2:1x1+0+0 3:1x1+3+1 2:1x1+3+1 3:1x1+1+0")
    write_file("reel/2.raw", "rescan!!")
    expect_success("withdraw 1 4 --force")
    expect bytes_of(2) == concat([[20], "escan!!"])
    expect refusal(each("withdraw 3", "withdraw --all", "cut 3")) == changed_outside(2)

    // Repair 3 averaged 10 and the 70 that repair 2 left. Putting that back mends the frame.
    write_file("reel/2.raw", concat([[20], "escan!", [40]]))
    expect_success("withdraw --all")
    expect bytes_of(2) == concat([[20], "escan!", [20]])
  })
}

test "once every changed pixel has been overwritten, no more force is needed" with scenarios {
  with_reel(shades, () => {
    expect_success("repair 2:2x1+0+0 2:2x1+1+0 2:1x1+3+1")
    write_file("reel/2.raw", concat(["!!!", bytes_of(2)[3..]]))
    expect_success("withdraw {each("1", "--all")} --force")
    expect_success("repair 2:1x1+0+1")
    expect_success("withdraw --all")
    expect shades.are_intact()
  })
}

test "another program's change outside the spots is kept" with scenarios {
  with_reel(shades, () => {
    expect_success("repair 2:1x1+0+0")
    write_file("reel/2.raw", concat([bytes_of(2)[..1], "painted"]))
    expect_success("withdraw 1")
    expect bytes_of(2) == concat([[20], "painted"])
  })
}

test "the scans come back even if another program changed what the repairs borrowed"
    with scenarios {
  with_repaired_reel(() => {
    lender = each(1, 4)
    write_file("reel/{lender}.raw", "painted!")
    writer = each(Writer.all)
    second_scan = if writer is :adopt { bytes_of(2) } else { shades.frames[1] }
    expect_success("{writer.command}")
    expect_success("withdraw --all")
    expect bytes_of(lender) == "painted!".bytes
    expect bytes_of(2) == second_scan and bytes_of(3) == shades.frames[2]
  })
}

test "withdrawing all of a frame's repairs by force needs no neighbor" with scenarios {
  with_reel(shades, () => {
    expect_success("repair 2:1x1+0+0 2:1x1+3+1")
    write_file("reel/2.raw", "rescan!!")
    remove_file("reel/1.raw")
    expect refusal("withdraw 1 --force") == `"reel/1.raw": no such file or folder`
    expect bytes_of(2) == "rescan!!".bytes
    expect_success("withdraw 1 2 --force")
    expect bytes_of(2) == concat([[20], "escan!", [20]])
  })
}

test "a refused withdrawal names every changed frame that it would write" with scenarios {
  with_reel(dusty, () => {
    expect_success("repair 4-5:2x2+1+0")
    write_file("reel/4.raw", "mQmmmmmm")
    write_file("reel/5.raw", "NNNNNNNN")
    expect refusal("withdraw 1")
      == "another program has changed the repaired pixels of frame 4, frame 5. Put them back, or "
        + "use withdraw --force to overwrite them. If one is a new scan, adopt it"
  })
}

const all_frames: List<Int> = [1, 2, 3, 4, 5, 6]

// They're in any order, and some may come twice.
fn some_frames(edit rng: random.Rng) -> List<Int> {
  List.filled_by(1 + rng.below(8), _ => 1 + rng.below(6))
}

// The command's report, with all that it did undone.
fn rehearse(command: Str) -> Text {
  files = all_files()
  result = run_command("reel {command}")
  expect result.exit_code == 0
  for path in all_files().keys().filter(path => not files.has(path)) { remove_file(path) }
  for path, contents in files { write_file(path, contents) }
  result.stdout
}

test "a refusal names just the frames that need force, once each and in rising order" (seed: u64)
    with scenarios {
  var rng = random.new(seed)
  repaired = some_frames(edit rng)
  painted = some_frames(edit rng)
  adopted = some_frames(edit rng)
  adopt = "adopt " + adopted.map(frame => "{frame}").join(" ")
  command = each("withdraw --all", "withdraw 1", "cut 3 5", "repair 2-5:1x1+3+1", "{adopt} --force")
  with_reel(dusty, () => {
    expect_success("repair " + repaired.map(frame => "{frame}:1x1+0+0").join(" "))
    written = rehearse(command).lines().filter(line => not line.starts_with("dropped")).join("\n")
    for frame in painted { paint(frame, 0, '!') }

    changed = all_frames.filter(
      frame => repaired.has(frame) and painted.has(frame) and written.contains(": {frame}:")
    )
    if not changed.is_empty() { expect_names(refusal(command), changed) }

    still_repaired = all_frames.filter(
      frame => repaired.has(frame) and not painted.has(frame) and adopted.has(frame)
    )
    if not still_repaired.is_empty() { expect_names(refusal(adopt), still_repaired) }
    if changed.is_empty() { expect_success(command) }
  })
}
