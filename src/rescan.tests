// Frames that are scanned again, on reels whose pixels are letters.
import server/scenarios { remove_file, run_command, write_file }
import ./helpers {
  all_files, bytes_of, changed_while_torn, expect_output, expect_success, files_in, kill_at_write,
  one_speck, pixels, refusal, with_reel,
}

fn with_four_repairs(scene: fn()) {
  with_reel(one_speck, () => {
    expect_output(
      "repair 3:1x1+0+0 2:2x2+1+0 4:1x1+0+0 4:1x1+3+1",
      """
        repair 1: 3:1x1+0+0 from 2 and 4
        repair 2: 2:2x2+1+0 from 1 and 3
        repair 3: 4:1x1+0+0 from 3 and 5
        repair 4: 4:1x1+3+1 from 3 and 5

        """,
    )

    scene()
  })
}

const adopted_2 = """
  redid repair 1: 3:1x1+0+0 from 2 and 4
  dropped repair 2: 2:2x2+1+0
  redid repair 3: 4:1x1+0+0 from 3 and 5

  """

fn still_repaired(frame: Int) -> Text {
  "frame {frame} still holds what its repairs left, so it doesn't look like a new scan. Use adopt "
    + "--force to give up the pixels that they covered"
}

test "an adopted frame counts as if it had always been the scan" with scenarios {
  with_four_repairs(() => {
    expect refusal("adopt 2") == still_repaired(2)
    write_file("reel/2.raw", "gggggggY")
    expect refusal("adopt 2 9") == "there's no frame 9"
    expect_output("adopt 2", adopted_2)
    expect one_speck.middle_frames() == "gggggggY jiiiiiii nmmmmmmm"

    expect_output("repair 2:1x1+3+1", "repair 5: 2:1x1+3+1 from 1 and 3\n")
    expect_output(
      "adopt 4 4 --force",
      """
        redid repair 1: 3:1x1+0+0 from 2 and 4
        dropped repair 3: 4:1x1+0+0
        dropped repair 4: 4:1x1+3+1

        """,
    )

    expect one_speck.middle_frames() == "ggggggge kiiiiiii nmmmmmmm"
    expect_output("withdraw --all", "withdrew repair 1: 3:1x1+0+0\nwithdrew repair 5: 2:1x1+3+1\n")
    expect one_speck.middle_frames() == "gggggggY iiiiiiii nmmmmmmm"
    expect files_in("reel/.retouch/originals").is_empty()
  })
}

test "dropped repairs leave no more behind than withdrawn ones" with scenarios {
  with_reel(one_speck, () => {
    expect_success("repair 2:2x2+1+0")
    repaired = all_files()
    expect_success("withdraw 1")
    withdrawn = all_files()

    for path, contents in repaired { write_file(path, contents) }
    write_file("reel/2.raw", one_speck.frames[1])
    expect_output("adopt 2", "dropped repair 1: 2:2x2+1+0\n")
    expect all_files() == withdrawn
  })
}

test "a repaired frame is adopted without force if and only if a spot has changed" with scenarios {
  with_four_repairs(() => {
    write_file("reel/2.raw", "gggggggY")
    at = each(0..8)
    var painted = bytes_of(4)
    painted[at] = '!'
    write_file("reel/4.raw", painted)
    if at is 0 | 7 {
      expect_success("adopt 2 4")
      expect bytes_of(4) == painted
    } else {
      expect refusal("adopt 2 4") == still_repaired(4)
    }
  })
}

test "a frame that's missing or has the wrong size isn't adopted, even by force" with scenarios {
  with_four_repairs(() => {
    frame = each(1, 2)
    command = "adopt {frame}{each("", " --force")}"
    write_file("reel/{frame}.raw", "short")
    expect refusal(command) == "reel/{frame}.raw has 5 bytes, but a 4x2 gray frame has 8"
    remove_file("reel/{frame}.raw")
    expect refusal(command) == "\"reel/{frame}.raw\": no such file or folder"
  })
}

test "adopting one frame doesn't spoil another new scan, even by force" with scenarios {
  with_four_repairs(() => {
    for frame in [2, 4] { write_file("reel/{frame}.raw", "gggggggY") }
    expect refusal(each("adopt 2", "adopt 2 --force"))
      == "another program has changed the repaired pixels of frame 4. Put them back, or use "
        + "withdraw --force to overwrite them. If it's a new scan, adopt it"

    expect_success("adopt 2 4")
    expect one_speck.middle_frames() == "gggggggY giiiiiii gggggggY"
  })
}

test "repairs whose saved pixels are lost can be given up" with scenarios {
  with_reel(one_speck, () => {
    expect_success("repair 3:1x1+1+0")
    expect_success("repair 2:2x2+1+0")
    pack = "reel/.retouch/originals/2"
    if each(true, false) { remove_file(pack) } else { write_file(pack, "junk") }
    expect run_command("reel withdraw --all").exit_code == 1

    expect_success("adopt 2 --force")
    expect files_in("reel/.retouch/originals").keys() == ["1"]
    expect_output("withdraw --all", "withdrew repair 1: 3:1x1+1+0\n")
    expect one_speck.middle_frames() == "ebeeeeee iiiiiiii mmmmmmmm"
  })
}

test "neighbors whose saved pixels are all lost are given up together" with scenarios {
  with_four_repairs(() => {
    remove_file("reel/.retouch/originals/1")
    repaired = one_speck.found()
    expect refusal("adopt 2 --force") == `"reel/.retouch/originals/1": no such file or folder`
    expect_success("adopt 2 3 4 --force")
    expect_output("withdraw --all", "")
    expect one_speck.found() == repaired
  })
}

test "a scan that replaced a torn frame is adopted from its copy" with scenarios {
  with_four_repairs(() => {
    kill_at_write(3, "withdraw --all")
    write_file("reel/2.raw", "gggggggY")
    expect refusal("adopt 2") == changed_while_torn("frame 2")
    _ = simulate(() => run_command("reel recover --force"))
    expect_success("recover --force")
    write_file("reel/2.raw", "gggggggY")
    expect_output("adopt 2", adopted_2)
    expect one_speck.middle_frames() == "gggggggY jiiiiiii nmmmmmmm"
  })
}

test "whatever fails, adopting a frame with no repairs is done whole or not at all" with scenarios {
  with_four_repairs(() => {
    write_file("reel/5.raw", "zzzzzzzz")
    result = simulate(() => run_command("reel adopt 5"))
    expect_success("recover")
    expect pixels(4) == "rmmmmmmr" or (pixels(4) == "mmmmmmmm" and result.exit_code != 0)
    if result.exit_code == 1 and not result.stderr.contains("may be torn") {
      expect pixels(4) == "mmmmmmmm"
    }

    expect_success("withdraw --all")
    expect one_speck.found()[..4] == one_speck.frames[..4] and pixels(5) == "zzzzzzzz"
  })
}
