// Reels that earlier builds left, whose histories have to go on opening.
import codec
import server/scenarios { CommandResult, read_file_bytes, run_command, write_file }
import ./helpers {
  changed_outside, dusty, expect_lines, expect_output, expect_success, files_in, flickering,
  one_speck, pixels, refusal, shades, with_machine, with_reel,
}

fn write_history(base64: Str) {
  write_file("reel/.retouch/history", codec.from_base64(base64) else panic("it's base64"))
}

// An earlier build left this on a real disk, when it was killed during `withdraw 1`.
const torn_history =
  "gn8PrsuiArW1S7pEIyMjI4X/bix7rKOY+zr+AgACAgBCTkaF/24se6yjmPs6/gEBAwIBhQs8bVlRdz62"
    + "MdEDogNZIthdeNWDs16HqwLHAR/GFd7ZQYqSkAABhf9uLHuso5j7Ov4CAAICAIOzXoerAscBH3XyYSfa"
    + "AnKyBAKF/24se6yjmPs6/gEBAwIBZAIfq7ogoawoeQwDHwipEC4Nl2DKg888/26Y+8AACQIEgnd+uZVq"
    + "AUZmMS5yYXcCRmYyLnJhdwNGZjMucmF3BEZmNC5yYXcFRmY1LnJhd2EFVVQxUlHz6KA="

test "a torn change that an earlier build left is rolled back" with scenarios {
  with_machine(() => {
    for at, scan in shades.frames { write_file("reel/f{at + 1}.raw", scan) }
    write_history(torn_history)
    write_file("reel/.retouch/originals/1", [20, 20, 20, 20, 60, 60])
    write_file("reel/f2.raw", [20, 20, 20, 20, 35, 35, 20, 20])
    write_file("reel/f3.raw", [60, 60, 60, 60, 60, 78, 70, 60])
    expect run_command("reel list") == CommandResult {
      stderr: "retouch: rolled back a change that wasn't finished\n",
      stdout: """
        5 frames of 4x2 gray
        cut before frame 5
        repair 1: 2:2x2+0+0 from 1 and 3
        repair 2: 3:2x1+1+1 from 2 and 4

        """,
    }

    expect read_file_bytes("reel/f2.raw") == [35, 35, 20, 20, 35, 35, 20, 20]
    expect_success("withdraw --all")
    for at, scan in shades.frames { expect read_file_bytes("reel/f{at + 1}.raw") == scan }
  })
}

// The last build without spans left these on a real disk: after `repair 2:2x2+1+0 3:1x1+1+0`, and
// when it was then killed during `withdraw 1`.
const whole_before_spans =
  "g38PrsvK0GCFCzxtWVF3PrYx0QOiA1ki2F141YOzXoerAscBHzsm87ytgHVqAAGF/24se6yjmPs6/gIA"
    + "AgIBg7Neh6sCxwEfRbQ/r5U3N8MEAoX/bix7rKOY+zr+AQADAQFkAh/2VACrX2PCMgMfRbQ/r5U3N8OD"
    + "zzz/bpj7wAAJAgSCd365lWoBRTEucmF3AkUyLnJhdwNFMy5yYXcERTQucmF3BUU1LnJhd2BgD0zsdPVn"
    + "B+w="

const torn_before_spans =
  "g38PrsvK0KICtbVLukRlZWVlhf9uLHuso5j7Ov4CAAICAUFphf9uLHuso5j7Ov4BAAMBAYULPG1ZUXc+"
    + "tjHRA6IDWSLYXXjVg7Neh6sCxwEfOybzvK2AdWoAAYX/bix7rKOY+zr+AgACAgGDs16HqwLHAR9FtD+v"
    + "lTc3wwQChf9uLHuso5j7Ov4BAAMBAWQCH/ZUAKtfY8IyAx9FtD+vlTc3w4PPPP9umPvAAAkCBIJ3frmV"
    + "agFFMS5yYXcCRTIucmF3A0UzLnJhdwRFNC5yYXcFRTUucmF3YKICtbVLukRYWFhYhf9uLHuso5j7Ov4C"
    + "AAICAUFjhf9uLHuso5j7Ov4BAAMBAZHoloYfRw4Q"

test "a reel from before spans opens, torn or not, and takes a span" with scenarios {
  with_reel(one_speck, () => {
    (saved, frame_2, stderr) = each(
      (whole_before_spans, "eeeeeeee", ""),
      (torn_before_spans, "eXXeeeee", "retouch: rolled back a change that wasn't finished\n"),
    )

    write_history(saved)
    write_file("reel/.retouch/originals/1", "XXXXi")
    write_file("reel/2.raw", frame_2)
    expect run_command("reel list") == CommandResult {
      stderr,
      stdout: """
        5 frames of 4x2 gray
        repair 1: 2:2x2+1+0 from 1 and 3
        repair 2: 3:1x1+1+0 from 2 and 4

        """,
    }

    expect pixels(2) == "eeeeeeee"
    expect_output(
      "repair 3-4:1x1+1+0",
      "repair 3: 3:1x1+1+0 from 2 and 5\nrepair 3: 4:1x1+1+0 from 2 and 5\n",
    )

    expect_success("withdraw --all")
    expect one_speck.are_intact()
  })
}

// The last build without --match left this on a real disk, after
// `repair 2:2x1+1+1 5-6:1x1+2+0@1,0`.
const before_matching =
  "g38PrsvK0GCFCzxtWVF3PrYx0QOjBFki2F35gHjVg7Neh6sCxwEfnjBZMOIR3YYAAeCF/24se6yjmPs6/gEBAgIBg7Ne"
    + "h6sCxwEfJS41NmhStB8CAoNUG+qgk+uCoutN7AABAAGF/24se6yjmPs6/gEABQECg7Neh6sCxwEfJS41NmhStB8DAoNU"
    + "G+qgk+uCoutN7AABAQCF/24se6yjmPs6/gEABgECZgIfNOArVy+4PJEFH6nL15e8S2aMBh/GuHPIf9nt8oPPPP9umPvA"
    + "AAkDCIJ3frmVcgFFMS5yYXcCRTIucmF3A0UzLnJhdwRFNC5yYXcFRTUucmF3BkU2LnJhdwdFNy5yYXcIRTgucmF3CUU5"
    + "LnJhd2BgdQiODWiN5U0="

test "a reel from before --match opens, and its repairs stay plain" with scenarios {
  with_reel(flickering, () => {
    write_history(before_matching)
    write_file("reel/.retouch/originals/1", "####")
    write_file("reel/2.raw", "#hhhhhhhhfhhh#hhhhhhhhhh")
    write_file("reel/5.raw", "GHEJKLMNGHIJKLMNGHIJKLMN")
    write_file("reel/6.raw", "ABDDEFGHABCDEFGHABCDEFGH")
    flickering.expect_step(
      "repair --match 2:1x1+5+1",
      ["repair 3: 2:1x1+5+1 from 1 and 3, matched"],
      [(2, "#hhhhhhh hfhhhrhh hhhhhhhh")],
    )

    flickering.expect_step(
      "cut 3 6",
      [
        "redid repair 1: 2:2x1+1+1 from 1",
        "redid repair 2: 5:1x1+2+0@1,0 from 4",
        "redid repair 2: 6:1x1+2+0@1,0 from 7",
        "redid repair 3: 2:1x1+5+1 from 1, matched",
      ],
      [(2, "#hhhhhhh heghhrhh hhhhhhhh")],
    )

    expect_success("withdraw --all")
    expect flickering.are_intact()
  })
}

// The first build with stamps left this on a real disk. It has every field that a history can: a
// cut, a matched span, and a frame whose seal a forced withdrawal left a guess.
const with_guessed_seal =
  "g38PrsvK0GCGCzxtWVF37p8+tjHRBKMEWSLYXfmAeNWDs16HqwLHAR/lGuNuHBsN2wEC4IX/bix7rKOY+zr+AQECAQKD"
    + "s16HqwLHAx+H2Ig78cGn9AADhFQb6qD5rJPrgqLrTewAAAABAYX/bix7rKOY+zr+AgAEAgGDs16HqwLHAx/Y5ag7DUhZ"
    + "2wQDhFQb6qD5rJPrgqLrTewAAAEBAIX/bix7rKOY+zr+AgAFAgFmBB9IArULK2OlzAUfXdj3350sscUCH03uKvBcug3Q"
    + "YQKDzzz/bpj7wAAJAgSCd365lWwBRTEucmF3AkUyLnJhdwNFMy5yYXcERTQucmF3BUU1LnJhdwZFNi5yYXdhBmCAxv9U"
    + "oD3jRg=="

test "a reel with stamps opens, and its seals mean what they did" with scenarios {
  with_reel(dusty, () => {
    write_history(with_guessed_seal)
    for (pack, saved) in [(1, "XX"), (3, "YYYYZZZZ")] {
      write_file("reel/.retouch/originals/{pack}", saved)
      write_file("reel/.retouch/{pack}.stamp", "")
    }

    for (frame, left) in [(1, "cccccccc"), (2, "eXXeeXee"), (4, "mmmmmmmm"), (5, "qqqqqqqq")] {
      write_file("reel/{frame}.raw", left)
    }

    expect_lines("list", [
      "6 frames of 4x2 gray",
      "cut before frame 6",
      "repair 2: 2:1x1+2+1 from 1 and 3",
      "repair 3: 4:2x2+1+0 from 3, matched",
      "repair 3: 5:2x2+1+0 from 3, matched",
    ])

    expect refusal("adopt 2").contains("can't tell")
    expect refusal("adopt 4").contains("still holds")
    expect refusal("withdraw --all") == changed_outside(2)
    expect_success("withdraw --all --force")
    expect dusty.found()[1..] == dusty.frames[1..]
    expect files_in("reel/.retouch").keys() == ["history"]
  })
}
