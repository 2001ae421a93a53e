// Frames that other programs have changed: when --force is needed, and which a refusal names.
import random
import server/scenarios { remove_file, run_command, write_file }
import ./helpers {
  Writer, all_files, bytes_of, changed_outside, dusty, expect_names, expect_output, expect_success,
  paint, pixels, refusal, shades, state, with_reel, with_repaired_reel,
}

test "repaired pixels that another program changed are only overwritten by force" with scenarios {
  with_repaired_reel(() => {
    write_file("reel/3.raw", "rescan!!")
    expect refusal(each("withdraw 1", "withdraw 2", "repair 3:1x1+0+0", "cut 4"))
      == changed_outside(3)
    expect bytes_of(3) == "rescan!!".bytes
    expect_success("withdraw --all --force")
    expect bytes_of(3) == "resca<<!".bytes
  })
}

test "a change to any one byte is noticed, if and only if it's in a spot" with scenarios {
  with_reel(shades, () => {
    expect_success("repair 2:1x1+0+0 4:1x1+2+0 2:1x2+1+0")
    expect_success("repair 2:2x1+2+1")
    at = each(0..8)
    var painted = bytes_of(2)
    painted[at] += 1
    write_file("reel/2.raw", painted)

    is_in_spot = at is 0 | 1 | 5 | 6 | 7
    command = each("withdraw 1", "withdraw 3", "withdraw 4", "repair 2:1x1+0+0", "cut 3")
    if is_in_spot {
      expect refusal(command) == changed_outside(2)
      expect bytes_of(2) == painted
    } else {
      expect_success("{command}")
      expect bytes_of(2)[at] == painted[at]
    }
  })
}

test "every frame that a command would write is checked for changes" with scenarios {
  with_reel(shades, () => {
    expect_success("repair 1:1x1+0+0 3:1x1+1+0 5:1x1+2+0")
    frame = each(1, 3, 5)
    write_file("reel/{frame}.raw", "rescan!!")
    before = state("reel")
    expect refusal("withdraw --all") == changed_outside(frame)
    expect state("reel") == before
  })
}

test "a changed frame doesn't hold up work on others, and is still noticed afterward"
    with scenarios {
  with_reel(shades, () => {
    expect_success("repair 1:1x1+0+0 5:1x1+0+0")
    write_file("reel/5.raw", "rescan!!")
    expect_success("withdraw 1")
    expect refusal("withdraw 2") == changed_outside(5)
  })
}

test "changed pixels that a forced withdrawal didn't overwrite still need force" with scenarios {
  with_reel(shades, () => {
    expect_success("repair 2:1x1+0+0 3:1x1+3+1 2:1x1+3+1 3:1x1+1+0")
    write_file("reel/2.raw", "rescan!!")
    expect_success("withdraw 1 4 --force")
    expect bytes_of(2) == concat([[20], "escan!!"])
    expect refusal(each("withdraw 3", "withdraw --all", "cut 3")) == changed_outside(2)

    // Repair 3 averaged 10 and the 70 that repair 2 left. Putting that back mends the frame.
    write_file("reel/2.raw", concat([[20], "escan!", [40]]))
    expect_success("withdraw --all")
    expect bytes_of(2) == concat([[20], "escan!", [20]])
  })
}

test "once every changed pixel has been overwritten, no more force is needed" with scenarios {
  with_reel(shades, () => {
    expect_success("repair 2:2x1+0+0 2:2x1+1+0 2:1x1+3+1")
    write_file("reel/2.raw", concat(["!!!", bytes_of(2)[3..]]))
    expect_success("withdraw {each("1", "--all")} --force")
    expect_success("repair 2:1x1+0+1")
    expect_success("withdraw --all")
    expect shades.are_intact()
  })
}

test "another program's change outside the spots is kept" with scenarios {
  with_reel(shades, () => {
    expect_success("repair 2:1x1+0+0")
    write_file("reel/2.raw", concat([bytes_of(2)[..1], "painted"]))
    expect_success("withdraw 1")
    expect bytes_of(2) == concat([[20], "painted"])
  })
}

test "the scans come back even if another program changed what the repairs borrowed"
    with scenarios {
  with_repaired_reel(() => {
    lender = each(1, 4)
    write_file("reel/{lender}.raw", "painted!")
    writer = each(Writer.all)
    second_scan = if writer is :adopt { bytes_of(2) } else { shades.frames[1] }
    expect_success("{writer.command}")
    expect_success("withdraw --all")
    expect bytes_of(lender) == "painted!".bytes
    expect bytes_of(2) == second_scan and bytes_of(3) == shades.frames[2]
  })
}

test "withdrawing all of a frame's repairs by force needs no neighbor" with scenarios {
  with_reel(shades, () => {
    expect_success("repair 2:1x1+0+0 2:1x1+3+1")
    write_file("reel/2.raw", "rescan!!")
    remove_file("reel/1.raw")
    expect refusal("withdraw 1 --force") == `"reel/1.raw": no such file or folder`
    expect bytes_of(2) == "rescan!!".bytes
    expect_success("withdraw 1 2 --force")
    expect bytes_of(2) == concat([[20], "escan!", [20]])
  })
}

test "a refused withdrawal names every changed frame that it would write" with scenarios {
  with_reel(dusty, () => {
    expect_success("repair 4-5:2x2+1+0")
    write_file("reel/4.raw", "mQmmmmmm")
    write_file("reel/5.raw", "NNNNNNNN")
    expect refusal("withdraw 1")
      == "another program has changed the repaired pixels of frame 4, frame 5. Put them back, or "
        + "use withdraw --force to overwrite them. If one is a new scan, adopt it"
  })
}

test "a refused adoption names every frame that needs force" with scenarios {
  with_reel(dusty, () => {
    expect_success("repair 5:2x2+1+0 4:2x2+1+0")
    expect refusal("adopt 5 4 3 5")
      == "frame 4, frame 5 still hold what their repairs left, so they don't look like new scans. "
        + "Use adopt --force to give up the pixels that they covered"
  })
}

const all_frames: List<Int> = [1, 2, 3, 4, 5, 6]

// They're in any order, and some may come twice.
fn some_frames(edit rng: random.Rng) -> List<Int> {
  List.filled_by(1 + rng.below(8), _ => 1 + rng.below(6))
}

// The command's report, with all that it did undone.
fn rehearse(command: Str) -> Text {
  files = all_files()
  result = run_command("reel {command}")
  expect result.exit_code == 0
  for path in all_files().keys().filter(path => not files.has(path)) { remove_file(path) }
  for path, contents in files { write_file(path, contents) }
  result.stdout
}

test "a refusal names just the frames that need force, once each and in rising order" (seed: u64)
    with scenarios {
  var rng = random.new(seed)
  repaired = some_frames(edit rng)
  painted = some_frames(edit rng)
  adopted = some_frames(edit rng)
  adopt = "adopt " + adopted.map(frame => "{frame}").join(" ")
  command = each("withdraw --all", "withdraw 1", "cut 3 5", "repair 2-5:1x1+3+1", "{adopt} --force")
  with_reel(dusty, () => {
    expect_success("repair " + repaired.map(frame => "{frame}:1x1+0+0").join(" "))
    written = rehearse(command).lines().filter(line => not line.starts_with("dropped")).join("\n")
    for frame in painted { paint(frame, 0, '!') }

    changed = all_frames.filter(
      frame => repaired.has(frame) and painted.has(frame) and written.contains(": {frame}:")
    )
    if not changed.is_empty() { expect_names(refusal(command), changed) }

    still_repaired = all_frames.filter(
      frame => repaired.has(frame) and not painted.has(frame) and adopted.has(frame)
    )
    if not still_repaired.is_empty() { expect_names(refusal(adopt), still_repaired) }
    if changed.is_empty() { expect_success(command) }
  })
}

fn cannot_tell(frames: Str) -> Text {
  "{frames} may still hold what repairs left, and after a forced withdrawal adopt can't tell. Use "
    + "adopt --force to give up the pixels that they covered"
}

test "a frame keeps its originals after a forced withdrawal beside a new scan" with scenarios {
  with_reel(dusty, () => {
    expect_output(
      "repair 2:1x1+1+0 2:1x1+2+1 4-5:2x2+1+0",
      """
        repair 1: 2:1x1+1+0 from 1 and 3
        repair 2: 2:1x1+2+1 from 1 and 3
        repair 3: 4:2x2+1+0 from 3 and 6
        repair 3: 5:2x2+1+0 from 3 and 6

        """,
    )

    expect_names(refusal("adopt 5 4 3"), [4, 5])
    write_file("reel/4.raw", "mQmmmmmm")
    write_file("reel/5.raw", "NNNNNNNN")
    expect_names(refusal("withdraw 3"), [4, 5])

    write_file("reel/1.raw", "cccccccc")
    write_file("reel/2.raw", "eQXeeXee")
    expect_output("withdraw 1 --force", "withdrew repair 1: 2:1x1+1+0\n")
    expect pixels(2) == "eXXeeXee"
    expect refusal("adopt 2") == cannot_tell("frame 2")

    expect_output("adopt 5", "dropped repair 3: 5:2x2+1+0\n")
    expect_output(
      "withdraw --all --force",
      "withdrew repair 2: 2:1x1+2+1\nwithdrew repair 3: 4:2x2+1+0\n",
    )
    expect "{pixels(2)} {pixels(4)} {pixels(5)}" == "eXXeeXXe mYYmmYYm NNNNNNNN"
  })
}

test "a frame keeps its originals after a forced withdrawal beside a changed border"
    with scenarios {
  with_reel(dusty, () => {
    expect_success("repair 2:1x1+0+0 1:1x1+3+0 4:1x1+0+0")
    expect_success("repair --match 2:1x1+2+1")
    write_file("reel/2.raw", "ggggggeg")
    expect_success("withdraw 1 --force")
    expect refusal("adopt 2") == cannot_tell("frame 2")
    expect refusal("adopt 4 3 2 1") == cannot_tell("frame 1, frame 2, frame 4")
    expect_success("adopt 2 --force")
  })
}

// A spot within one row. It covers the frame's bytes from `start` up to `end`.
data Speck { id: Int, frame: Int, start: Int, end: Int }

fn repair_a_speck(edit rng: random.Rng, id: Int, frame: Int) -> Speck {
  start = rng.below(8)
  width = if start % 4 == 3 { 1 } else { 1 + rng.below(2) }
  option = if rng.below(2) == 0 { " --match" } else { "" }
  expect_success("repair{option} {frame}:{width}x1+{start % 4}+{start / 4}")
  Speck { id, frame, start, end: start + width }
}

test "after forced withdrawals, adopt needs force for a frame that holds its repairs" (seed: u64)
    with scenarios {
  var rng = random.new(seed)
  is_only_spots_painted = each(true, false)
  frame = 1 + rng.below(2)
  with_reel(dusty, () => {
    var standing = List<Speck>()
    for id in 1..=5 {
      standing.push(repair_a_speck(edit rng, id, if id % 2 == 1 { frame } else { 3 - frame }))
    }

    // What the program itself last wrote at each place in the frame.
    var left = bytes_of(frame)
    for _ in 0..1 + rng.below(3) {
      for speck in standing {
        if rng.below(2) == 0 { paint(speck.frame, speck.start, '!') }
        if not is_only_spots_painted { paint(1 + rng.below(3), rng.below(8), '!') }
      }

      withdrawn = standing[rng.below(standing.size)].id
      result = run_command("reel withdraw {withdrawn} --force")
      expect result.exit_code == 0
      for speck in standing {
        if speck.frame == frame and result.stdout.contains("repair {speck.id}:") {
          for at in speck.start..speck.end { left[at] = bytes_of(frame)[at] }
        }
      }

      standing.retain(speck => speck.id != withdrawn)
    }

    if rng.below(2) == 0 { write_file("reel/{frame}.raw", left) }
    found = bytes_of(frame)
    own = standing.filter(speck => speck.frame == frame)
    holds_repairs = not own.is_empty()
      and own.all(speck => found[speck.start..speck.end] == left[speck.start..speck.end])
    if holds_repairs {
      message = refusal("adopt {frame}")
      expect message.contains("adopt --force")
      expect_names(message, [frame])
    } else if is_only_spots_painted or own.is_empty() {
      expect not run_command("reel adopt {frame}").stderr.contains("adopt --force")
    }
  })
}

test "adopt can tell again once all of a frame's spots have been redone" with scenarios {
  with_reel(dusty, () => {
    expect_success("repair 2:1x1+1+0 2:1x1+2+1")
    write_file("reel/1.raw", "cccccccc")
    paint(2, 1, 'Q')
    expect_success("withdraw 1 --force")

    // This is what repair 2 would give now, but not what it left.
    paint(2, 6, 'f')
    expect_success("repair 2:1x1+0+0")
    paint(2, 6, 'e')
    expect refusal("adopt 2") == cannot_tell("frame 2")

    paint(2, 6, 'f')
    expect_success("adopt 1")
    write_file("reel/2.raw", "NNNNNNNN")
    expect_success("adopt 2")
  })
}

test "a forced withdrawal doesn't need the withdrawn repair's own lender" with scenarios {
  with_reel(dusty, () => {
    expect_success("repair 4-5:1x1+1+0 4:1x1+2+1")
    paint(4, 1, 'Q')
    remove_file("reel/6.raw")
    expect_success("withdraw 1 --force")
    expect refusal("adopt 4") == cannot_tell("frame 4")
    expect_success("withdraw 2")
    expect pixels(4) == "mYYmmYYm"
  })
}
