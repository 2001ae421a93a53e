// Frames that are scanned again, on reels whose pixels are letters.
import codec
import random
import server/scenarios { CommandResult, remove_file, run_command, write_file }
import ./helpers {
  all_files, bytes_of, changed_while_torn, expect_output, expect_success, files_in, kill_at_write,
  one_speck, pixels, refusal, with_reel,
}

test "recovery leaves a new scan alone, unless it's forced" with scenarios {
  with_reel(one_speck, () => {
    kill_at_write(5, "repair 2:2x2+1+0")
    expect pixels(2) == "eeeeeeee"
    write_file("reel/2.raw", "gggggggg")
    command = each(
      "list",
      "recover",
      "repair 4:1x1+0+0",
      "cut 5",
      "withdraw --all --force",
      "adopt 2 --force",
    )
    expect refusal(command) == changed_while_torn("frame 2")

    expect pixels(2) == "gggggggg"
    expect run_command("reel recover --force")
      == CommandResult { stderr: "retouch: rolled back a change that wasn't finished\n" }
    expect pixels(2) == "gXXggXXg"
    expect_output("list", "5 frames of 4x2 gray\n")
  })
}

test "recovery names every new scan, and doesn't roll back the other frames" with scenarios {
  with_reel(one_speck, () => {
    kill_at_write(5, "repair 1:1x1+0+0 2:1x1+1+0 2:1x1+2+0 5:1x1+0+0")
    for frame in [2, 5] { write_file("reel/{frame}.raw", "gggggggg") }
    expect refusal("recover") == changed_while_torn("frame 2, frame 5")
    expect pixels(1) == "eaaaaaaa"
  })
}

// All the frames, end to end.
fn reel_bytes() -> List<u8> { one_speck.found().join([]) }

// Changes to a reel with two repairs. Each is torn if it's killed at one of these writes, and it
// writes the bytes of frames 2 and 3 that aren't dots.
table Tear | command: Str                           | first: Int | last: Int | writes: Str {
  repair   | "repair 2:2x2+0+0 3:2x1+1+1 2:1x1+1+1" | 3          | 7         | "eb..ee.......hc."
  withdraw | "withdraw 1"                           | 2          | 5         | ".ee.....ii..ii.."
  cut      | "cut 3"                                | 2          | 5         | ".aa.....mm..mm.."
}

test "recovery overwrites a byte if and only if the torn change could have left it" (seed: u64)
    with scenarios {
  var rng = random.new(seed)
  tear = each(Tear.all)
  with_reel(one_speck, () => {
    expect_success("repair 3:2x2+0+0 2:2x1+1+0")
    before = reel_bytes()
    kill_at_write(tear.first + rng.below(tear.last - tear.first + 1), tear.command)

    // Another program sets a few bytes, each to its old value, its new one, or any letter.
    var found = reel_bytes(), recovered = copy before, is_refused = false
    for _ in 0..rng.below(4) {
      at = 8 + rng.below(16)
      found[at] = [before[at], tear.writes[at - 8], "Xabcehim"[rng.below(8)]][rng.below(3)]
    }

    for at in 8..24 {
      written = tear.writes[at - 8]
      if written == '.' {
        recovered[at] = found[at]
      } else if found[at] != before[at] and found[at] != written {
        is_refused = true
      }
    }

    write_file("reel/2.raw", found[8..16])
    write_file("reel/3.raw", found[16..24])
    result = run_command("reel {["list", "recover", "repair --from -"][rng.below(3)]}")
    expect reel_bytes() == if is_refused { found } else { recovered }
    expect result.exit_code == if is_refused { 1 } else { 0 }
  })
}

fn with_four_repairs(scene: fn()) {
  with_reel(one_speck, () => {
    expect_output(
      "repair 3:1x1+0+0 2:2x2+1+0 4:1x1+0+0 4:1x1+3+1",
      """
        repair 1: 3:1x1+0+0 from 2 and 4
        repair 2: 2:2x2+1+0 from 1 and 3
        repair 3: 4:1x1+0+0 from 3 and 5
        repair 4: 4:1x1+3+1 from 3 and 5

        """,
    )

    scene()
  })
}

const adopted_2 = """
  redid repair 1: 3:1x1+0+0 from 2 and 4
  dropped repair 2: 2:2x2+1+0
  redid repair 3: 4:1x1+0+0 from 3 and 5

  """

fn still_repaired(frame: Int) -> Text {
  "frame {frame} still holds what its repairs left, so it doesn't look like a new scan. Use adopt "
    + "--force to give up the pixels that they covered"
}

test "an adopted frame counts as if it had always been the scan" with scenarios {
  with_four_repairs(() => {
    expect refusal("adopt 2") == still_repaired(2)
    write_file("reel/2.raw", "gggggggY")
    expect refusal("adopt 2 9") == "there's no frame 9"
    expect_output("adopt 2", adopted_2)
    expect one_speck.middle_frames() == "gggggggY jiiiiiii nmmmmmmm"

    expect_output("repair 2:1x1+3+1", "repair 5: 2:1x1+3+1 from 1 and 3\n")
    expect_output(
      "adopt 4 4 --force",
      """
        redid repair 1: 3:1x1+0+0 from 2 and 4
        dropped repair 3: 4:1x1+0+0
        dropped repair 4: 4:1x1+3+1

        """,
    )

    expect one_speck.middle_frames() == "ggggggge kiiiiiii nmmmmmmm"
    expect_output("withdraw --all", "withdrew repair 1: 3:1x1+0+0\nwithdrew repair 5: 2:1x1+3+1\n")
    expect one_speck.middle_frames() == "gggggggY iiiiiiii nmmmmmmm"
    expect files_in("reel/.retouch/originals").is_empty()
  })
}

test "dropped repairs leave no more behind than withdrawn ones" with scenarios {
  with_reel(one_speck, () => {
    expect_success("repair 2:2x2+1+0")
    repaired = all_files()
    expect_success("withdraw 1")
    withdrawn = all_files()

    for path, contents in repaired { write_file(path, contents) }
    write_file("reel/2.raw", one_speck.frames[1])
    expect_output("adopt 2", "dropped repair 1: 2:2x2+1+0\n")
    expect all_files() == withdrawn
  })
}

test "a repaired frame is adopted without force if and only if a spot has changed" with scenarios {
  with_four_repairs(() => {
    write_file("reel/2.raw", "gggggggY")
    at = each(0..8)
    var painted = bytes_of(4)
    painted[at] = '!'
    write_file("reel/4.raw", painted)
    if at is 0 | 7 {
      expect_success("adopt 2 4")
      expect bytes_of(4) == painted
    } else {
      expect refusal("adopt 2 4") == still_repaired(4)
    }
  })
}

test "a frame that's missing or has the wrong size isn't adopted, even by force" with scenarios {
  with_four_repairs(() => {
    frame = each(1, 2)
    command = "adopt {frame}{each("", " --force")}"
    write_file("reel/{frame}.raw", "short")
    expect refusal(command) == "reel/{frame}.raw has 5 bytes, but a 4x2 gray frame has 8"
    remove_file("reel/{frame}.raw")
    expect refusal(command) == "\"reel/{frame}.raw\": no such file or folder"
  })
}

test "adopting one frame doesn't spoil another new scan, even by force" with scenarios {
  with_four_repairs(() => {
    for frame in [2, 4] { write_file("reel/{frame}.raw", "gggggggY") }
    expect refusal(each("adopt 2", "adopt 2 --force"))
      == "another program has changed the repaired pixels of frame 4. Put them back, or use "
        + "withdraw --force to overwrite them. If it's a new scan, adopt it"

    expect_success("adopt 2 4")
    expect one_speck.middle_frames() == "gggggggY giiiiiii gggggggY"
  })
}

test "repairs whose saved pixels are lost can be given up" with scenarios {
  with_reel(one_speck, () => {
    expect_success("repair 3:1x1+1+0")
    expect_success("repair 2:2x2+1+0")
    pack = "reel/.retouch/originals/2"
    if each(true, false) { remove_file(pack) } else { write_file(pack, "junk") }
    expect run_command("reel withdraw --all").exit_code == 1

    expect_success("adopt 2 --force")
    expect files_in("reel/.retouch/originals").keys() == ["1"]
    expect_output("withdraw --all", "withdrew repair 1: 3:1x1+1+0\n")
    expect one_speck.middle_frames() == "ebeeeeee iiiiiiii mmmmmmmm"
  })
}

test "neighbors whose saved pixels are all lost are given up together" with scenarios {
  with_four_repairs(() => {
    remove_file("reel/.retouch/originals/1")
    repaired = one_speck.found()
    expect refusal("adopt 2 --force") == `"reel/.retouch/originals/1": no such file or folder`
    expect_success("adopt 2 3 4 --force")
    expect_output("withdraw --all", "")
    expect one_speck.found() == repaired
  })
}

test "a scan that replaced a torn frame is adopted from its copy" with scenarios {
  with_four_repairs(() => {
    kill_at_write(3, "withdraw --all")
    write_file("reel/2.raw", "gggggggY")
    expect refusal("adopt 2") == changed_while_torn("frame 2")
    _ = simulate(() => run_command("reel recover --force"))
    expect_success("recover --force")
    write_file("reel/2.raw", "gggggggY")
    expect_output("adopt 2", adopted_2)
    expect one_speck.middle_frames() == "gggggggY jiiiiiii nmmmmmmm"
  })
}

test "whatever fails, adopting a frame with no repairs is done whole or not at all" with scenarios {
  with_four_repairs(() => {
    write_file("reel/5.raw", "zzzzzzzz")
    result = simulate(() => run_command("reel adopt 5"))
    expect_success("recover")
    expect pixels(4) == "rmmmmmmr" or (pixels(4) == "mmmmmmmm" and result.exit_code != 0)
    if result.exit_code == 1 and not result.stderr.contains("may be torn") {
      expect pixels(4) == "mmmmmmmm"
    }

    expect_success("withdraw --all")
    expect one_speck.found()[..4] == one_speck.frames[..4] and pixels(5) == "zzzzzzzz"
  })
}

// The last build without spans left these on a real disk: after `repair 2:2x2+1+0 3:1x1+1+0`, and
// when it was then killed during `withdraw 1`.
const whole_history =
  "g38PrsvK0GCFCzxtWVF3PrYx0QOiA1ki2F141YOzXoerAscBHzsm87ytgHVqAAGF/24se6yjmPs6/gIA"
    + "AgIBg7Neh6sCxwEfRbQ/r5U3N8MEAoX/bix7rKOY+zr+AQADAQFkAh/2VACrX2PCMgMfRbQ/r5U3N8OD"
    + "zzz/bpj7wAAJAgSCd365lWoBRTEucmF3AkUyLnJhdwNFMy5yYXcERTQucmF3BUU1LnJhd2BgD0zsdPVn"
    + "B+w="

const torn_history =
  "g38PrsvK0KICtbVLukRlZWVlhf9uLHuso5j7Ov4CAAICAUFphf9uLHuso5j7Ov4BAAMBAYULPG1ZUXc+"
    + "tjHRA6IDWSLYXXjVg7Neh6sCxwEfOybzvK2AdWoAAYX/bix7rKOY+zr+AgACAgGDs16HqwLHAR9FtD+v"
    + "lTc3wwQChf9uLHuso5j7Ov4BAAMBAWQCH/ZUAKtfY8IyAx9FtD+vlTc3w4PPPP9umPvAAAkCBIJ3frmV"
    + "agFFMS5yYXcCRTIucmF3A0UzLnJhdwRFNC5yYXcFRTUucmF3YKICtbVLukRYWFhYhf9uLHuso5j7Ov4C"
    + "AAICAUFjhf9uLHuso5j7Ov4BAAMBAZHoloYfRw4Q"

test "a reel from before spans opens, torn or not, and takes a span" with scenarios {
  with_reel(one_speck, () => {
    (saved, frame_2, stderr) = each(
      (whole_history, "eeeeeeee", ""),
      (torn_history, "eXXeeeee", "retouch: rolled back a change that wasn't finished\n"),
    )

    write_file("reel/.retouch/history", codec.from_base64(saved) else panic("it's base64"))
    write_file("reel/.retouch/originals/1", "XXXXi")
    write_file("reel/2.raw", frame_2)
    expect run_command("reel list") == CommandResult {
      stderr,
      stdout: """
        5 frames of 4x2 gray
        repair 1: 2:2x2+1+0 from 1 and 3
        repair 2: 3:1x1+1+0 from 2 and 4

        """,
    }

    expect pixels(2) == "eeeeeeee"
    expect_output(
      "repair 3-4:1x1+1+0",
      "repair 3: 3:1x1+1+0 from 2 and 5\nrepair 3: 4:1x1+1+0 from 2 and 5\n",
    )

    expect_success("withdraw --all")
    expect one_speck.are_intact()
  })
}
