// Adopting frames that have been scanned again.
import random
import server/scenarios { main_host, power_loss, remove_file, run_command, write_file }
import ./helpers {
  Scanner, all_files, bytes_of, changed_outside, changed_while_torn, dusty, expect_names,
  expect_output, expect_success, files_in, kill_at_write, new_scan, one_speck, paint, pixels,
  refusal, rescan, with_reel,
}

fn with_four_repairs(scene: fn()) {
  with_reel(one_speck, () => {
    expect_output(
      "repair 3:1x1+0+0 2:2x2+1+0 4:1x1+0+0 4:1x1+3+1",
      """
        repair 1: 3:1x1+0+0 from 2 and 4
        repair 2: 2:2x2+1+0 from 1 and 3
        repair 3: 4:1x1+0+0 from 3 and 5
        repair 4: 4:1x1+3+1 from 3 and 5

        """,
    )

    scene()
  })
}

const adopted_2 = """
  redid repair 1: 3:1x1+0+0 from 2 and 4
  dropped repair 2: 2:2x2+1+0
  redid repair 3: 4:1x1+0+0 from 3 and 5

  """

fn still_repaired(frame: Int) -> Text {
  "frame {frame} still holds what its repairs left, so it doesn't look like a new scan. Use adopt "
    + "--force to give up the pixels that they covered"
}

test "an adopted frame counts as if it had always been the scan" with scenarios {
  with_four_repairs(() => {
    expect refusal("adopt 2") == still_repaired(2)
    write_file("reel/2.raw", "gggggggY")
    expect refusal("adopt 2 9") == "there's no frame 9"
    expect_output("adopt 2", adopted_2)
    expect one_speck.middle_frames() == "gggggggY jiiiiiii nmmmmmmm"

    expect_output("repair 2:1x1+3+1", "repair 5: 2:1x1+3+1 from 1 and 3\n")
    expect_output(
      "adopt 4 4 --force",
      """
        redid repair 1: 3:1x1+0+0 from 2 and 4
        dropped repair 3: 4:1x1+0+0
        dropped repair 4: 4:1x1+3+1

        """,
    )

    expect one_speck.middle_frames() == "ggggggge kiiiiiii nmmmmmmm"
    expect_output("withdraw --all", "withdrew repair 1: 3:1x1+0+0\nwithdrew repair 5: 2:1x1+3+1\n")
    expect one_speck.middle_frames() == "gggggggY iiiiiiii nmmmmmmm"
    expect files_in("reel/.retouch/originals").is_empty()
  })
}

test "dropped repairs leave no more behind than withdrawn ones" with scenarios {
  with_reel(one_speck, () => {
    expect_success("repair 2:2x2+1+0")
    repaired = all_files()
    expect_success("withdraw 1")
    withdrawn = all_files()

    for path, contents in repaired { write_file(path, contents) }
    write_file("reel/2.raw", one_speck.frames[1])
    expect_output("adopt 2", "dropped repair 1: 2:2x2+1+0\n")
    expect all_files() == withdrawn
  })
}

test "a repaired frame is adopted without force if and only if a spot has changed" with scenarios {
  with_four_repairs(() => {
    write_file("reel/2.raw", "gggggggY")
    at = each(0..8)
    var painted = bytes_of(4)
    painted[at] = '!'
    write_file("reel/4.raw", painted)
    if at is 0 | 7 {
      expect_success("adopt 2 4")
      expect bytes_of(4) == painted
    } else {
      expect refusal("adopt 2 4") == still_repaired(4)
    }
  })
}

test "a refused adoption names every frame that needs force" with scenarios {
  with_reel(dusty, () => {
    expect_success("repair 5:2x2+1+0 4:2x2+1+0")
    expect refusal("adopt 5 4 3 5")
      == "frame 4, frame 5 still hold what their repairs left, so they don't look like new scans. "
        + "Use adopt --force to give up the pixels that they covered"
  })
}

test "a frame that's missing or has the wrong size isn't adopted, even by force" with scenarios {
  with_four_repairs(() => {
    frame = each(1, 2)
    command = "adopt {frame}{each("", " --force")}"
    write_file("reel/{frame}.raw", "short")
    expect refusal(command) == "reel/{frame}.raw has 5 bytes, but a 4x2 gray frame has 8"
    remove_file("reel/{frame}.raw")
    expect refusal(command) == "\"reel/{frame}.raw\": no such file or folder"
  })
}

test "adopting one frame doesn't spoil another new scan, even by force" with scenarios {
  with_four_repairs(() => {
    for frame in [2, 4] { write_file("reel/{frame}.raw", "gggggggY") }
    expect refusal(each("adopt 2", "adopt 2 --force")) == changed_outside(4)

    expect_success("adopt 2 4")
    expect one_speck.middle_frames() == "gggggggY giiiiiii gggggggY"
  })
}

test "repairs whose saved pixels are lost can be given up" with scenarios {
  with_reel(one_speck, () => {
    expect_success("repair 3:1x1+1+0")
    expect_success("repair 2:2x2+1+0")
    pack = "reel/.retouch/originals/2"
    if each(true, false) { remove_file(pack) } else { write_file(pack, "junk") }
    expect run_command("reel withdraw --all").exit_code == 1

    expect_success("adopt 2 --force")
    expect files_in("reel/.retouch/originals").keys() == ["1"]
    expect_output("withdraw --all", "withdrew repair 1: 3:1x1+1+0\n")
    expect one_speck.middle_frames() == "ebeeeeee iiiiiiii mmmmmmmm"
  })
}

test "neighbors whose saved pixels are all lost are given up together" with scenarios {
  with_four_repairs(() => {
    remove_file("reel/.retouch/originals/1")
    repaired = one_speck.found()
    expect refusal("adopt 2 --force") == `"reel/.retouch/originals/1": no such file or folder`
    expect_success("adopt 2 3 4 --force")
    expect_output("withdraw --all", "")
    expect one_speck.found() == repaired
  })
}

test "a scan that replaced a torn frame is adopted from its copy" with scenarios {
  with_four_repairs(() => {
    kill_at_write(3, "withdraw --all")
    write_file("reel/2.raw", "gggggggY")
    expect refusal("adopt 2") == changed_while_torn("frame 2")
    _ = simulate(() => run_command("reel recover --force"))
    expect_success("recover --force")
    write_file("reel/2.raw", "gggggggY")
    expect_output("adopt 2", adopted_2)
    expect one_speck.middle_frames() == "gggggggY jiiiiiii nmmmmmmm"
  })
}

test "whatever fails, adopting a frame with no repairs is done whole or not at all" with scenarios {
  with_four_repairs(() => {
    write_file("reel/5.raw", "zzzzzzzz")
    result = simulate(() => run_command("reel adopt 5"))
    expect_success("recover")
    expect pixels(4) == "rmmmmmmr" or (pixels(4) == "mmmmmmmm" and result.exit_code != 0)
    if result.exit_code == 1 and not result.stderr.contains("may be torn") {
      expect pixels(4) == "mmmmmmmm"
    }

    expect_success("withdraw --all")
    expect one_speck.found()[..4] == one_speck.frames[..4] and pixels(5) == "zzzzzzzz"
  })
}

test "an adopted scan outlasts a power cut" with scenarios {
  with_reel(dusty, () => {
    expect_success("repair 2:2x2+1+0")
    rescan(2, each(Scanner.all))
    expect_success("adopt 2")
    power_loss()
    expect pixels(2) == new_scan
  })
}

test "whatever fails, adopt changes nothing until every named frame is on the disk" with scenarios {
  scanner = each(Scanner.all)
  with_reel(dusty, () => {
    // Frame 6 has no repair of its own, and lends to frame 5.
    expect_success("repair 2:2x2+1+0 5:2x2+1+0")
    untouched = (run_command("reel list").stdout, pixels(5))
    for frame in [2, 6] { rescan(frame, scanner) }

    result = simulate(() => run_command("reel adopt 6 2"))
    power_loss()
    if (run_command("reel list").stdout, pixels(5)) == untouched {
      expect result.exit_code != 0
    } else {
      expect pixels(2) == new_scan and pixels(6) == new_scan
    }
  })
}

test "if a new scan can't be synced, adopt doesn't even roll back" with scenarios {
  with_reel(dusty, () => {
    expect_success("repair 2:2x2+1+0 4:2x2+1+0")
    kill_at_write(3, "withdraw 2")
    expect pixels(4) == "mYYmmbbm"
    rescan(2, each(Scanner.all))
    main_host().edit_disk(disk => { disk.failing_syncs = 1 })
    expect refusal(each("adopt 2", "adopt 2 --force")).contains("reel/2.raw")
  })
}

fn cannot_tell(frames: Str) -> Text {
  "{frames} may still hold what repairs left, and after a forced withdrawal adopt can't tell. Use "
    + "adopt --force to give up the pixels that they covered"
}

test "a frame keeps its originals after a forced withdrawal beside a new scan" with scenarios {
  with_reel(dusty, () => {
    expect_output(
      "repair 2:1x1+1+0 2:1x1+2+1 4-5:2x2+1+0",
      """
        repair 1: 2:1x1+1+0 from 1 and 3
        repair 2: 2:1x1+2+1 from 1 and 3
        repair 3: 4:2x2+1+0 from 3 and 6
        repair 3: 5:2x2+1+0 from 3 and 6

        """,
    )

    expect_names(refusal("adopt 5 4 3"), [4, 5])
    write_file("reel/4.raw", "mQmmmmmm")
    write_file("reel/5.raw", "NNNNNNNN")
    expect_names(refusal("withdraw 3"), [4, 5])

    write_file("reel/1.raw", "cccccccc")
    write_file("reel/2.raw", "eQXeeXee")
    expect_output("withdraw 1 --force", "withdrew repair 1: 2:1x1+1+0\n")
    expect pixels(2) == "eXXeeXee"
    expect refusal("adopt 2") == cannot_tell("frame 2")

    expect_output("adopt 5", "dropped repair 3: 5:2x2+1+0\n")
    expect_output(
      "withdraw --all --force",
      "withdrew repair 2: 2:1x1+2+1\nwithdrew repair 3: 4:2x2+1+0\n",
    )
    expect "{pixels(2)} {pixels(4)} {pixels(5)}" == "eXXeeXXe mYYmmYYm NNNNNNNN"
  })
}

test "a frame keeps its originals after a forced withdrawal beside a changed border"
    with scenarios {
  with_reel(dusty, () => {
    expect_success("repair 2:1x1+0+0 1:1x1+3+0 4:1x1+0+0")
    expect_success("repair --match 2:1x1+2+1")
    write_file("reel/2.raw", "ggggggeg")
    expect_success("withdraw 1 --force")
    expect refusal("adopt 2") == cannot_tell("frame 2")
    expect refusal("adopt 4 3 2 1") == cannot_tell("frame 1, frame 2, frame 4")
    expect_success("adopt 2 --force")
  })
}

// A spot within one row. It covers the frame's bytes from `start` up to `end`.
data Speck { id: Int, frame: Int, start: Int, end: Int }

fn repair_a_speck(edit rng: random.Rng, id: Int, frame: Int) -> Speck {
  start = rng.below(8)
  width = if start % 4 == 3 { 1 } else { 1 + rng.below(2) }
  option = if rng.below(2) == 0 { " --match" } else { "" }
  expect_success("repair{option} {frame}:{width}x1+{start % 4}+{start / 4}")
  Speck { id, frame, start, end: start + width }
}

test "after forced withdrawals, adopt needs force for a frame that holds its repairs" (seed: u64)
    with scenarios {
  var rng = random.new(seed)
  is_only_spots_painted = each(true, false)
  frame = 1 + rng.below(2)
  with_reel(dusty, () => {
    var standing = List<Speck>()
    for id in 1..=5 {
      standing.push(repair_a_speck(edit rng, id, if id % 2 == 1 { frame } else { 3 - frame }))
    }

    // What the program itself last wrote at each place in the frame.
    var left = bytes_of(frame)
    for _ in 0..1 + rng.below(3) {
      for speck in standing {
        if rng.below(2) == 0 { paint(speck.frame, speck.start, '!') }
        if not is_only_spots_painted { paint(1 + rng.below(3), rng.below(8), '!') }
      }

      withdrawn = standing[rng.below(standing.size)].id
      result = run_command("reel withdraw {withdrawn} --force")
      expect result.exit_code == 0
      for speck in standing {
        if speck.frame == frame and result.stdout.contains("repair {speck.id}:") {
          for at in speck.start..speck.end { left[at] = bytes_of(frame)[at] }
        }
      }

      standing.retain(speck => speck.id != withdrawn)
    }

    if rng.below(2) == 0 { write_file("reel/{frame}.raw", left) }
    found = bytes_of(frame)
    own = standing.filter(speck => speck.frame == frame)
    holds_repairs = not own.is_empty()
      and own.all(speck => found[speck.start..speck.end] == left[speck.start..speck.end])
    if holds_repairs {
      message = refusal("adopt {frame}")
      expect message.contains("adopt --force")
      expect_names(message, [frame])
    } else if is_only_spots_painted or own.is_empty() {
      expect not run_command("reel adopt {frame}").stderr.contains("adopt --force")
    }
  })
}

test "adopt can tell again once all of a frame's spots have been redone" with scenarios {
  with_reel(dusty, () => {
    expect_success("repair 2:1x1+1+0 2:1x1+2+1")
    write_file("reel/1.raw", "cccccccc")
    paint(2, 1, 'Q')
    expect_success("withdraw 1 --force")

    // This is what repair 2 would give now, but not what it left.
    paint(2, 6, 'f')
    expect_success("repair 2:1x1+0+0")
    paint(2, 6, 'e')
    expect refusal("adopt 2") == cannot_tell("frame 2")

    paint(2, 6, 'f')
    expect_success("adopt 1")
    write_file("reel/2.raw", "NNNNNNNN")
    expect_success("adopt 2")
  })
}

test "a forced withdrawal doesn't need the withdrawn repair's own lender" with scenarios {
  with_reel(dusty, () => {
    expect_success("repair 4-5:1x1+1+0 4:1x1+2+1")
    paint(4, 1, 'Q')
    remove_file("reel/6.raw")
    expect_success("withdraw 1 --force")
    expect refusal("adopt 4") == cannot_tell("frame 4")
    expect_success("withdraw 2")
    expect pixels(4) == "mYYmmYYm"
  })
}
