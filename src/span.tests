// Spots that stay for several frames, and pictures that move, on reels whose pixels are letters.
import server/scenarios {
  CommandResult, check_all_or_nothing, main_host, read_file, run_command, write_file,
}
import ./main as retouch

// The top row fades, with dirt on frames 2 to 4. The bottom row moves right by a pixel a frame.
const scans: List<Text> = [
  "aaaaaaFGHIJK",
  "##ddddE#GHIJ",
  "##ffffD#FGHI",
  "##iiiiCDEFGH",
  "kkkkkkBCDEFG",
  "mmmmmmABCDEF",
]

fn with_reel(scene: fn()) {
  scenarios.run(retouch.main, autostart: false, () => {
    for at, scan in scans { write_file("reel/{at + 1}.raw", scan) }
    expect_output("init --width 6 --height 2 --format gray", ["6 frames of 6x2 gray"])
    scene()
  })
}

fn expect_output(command: Str, lines: [Str]) {
  expect run_command("reel {command}")
    == CommandResult { stdout: lines.map(line => "{line}\n").join("") }
}

fn expect_refusal(command: Str, message: Str) {
  files = all_files()
  expect run_command("reel {command}")
    == CommandResult { exit_code: 1, stderr: "retouch: {message}\n" }
  expect all_files() == files
}

fn all_files() -> Map<Text, List<u8>> { main_host().edit_disk(disk => copy disk.files) }

fn pixels(frame: Int) -> Text {
  read_file("reel/{frame}.raw") else panic("the frame is missing")
}

// Frames 2 to 4. No test changes the others.
fn middle_frames() -> Text {
  expect [1, 5, 6].all(frame => pixels(frame) == scans[frame - 1])
  "{pixels(2)} {pixels(3)} {pixels(4)}"
}

fn no_lender(frame: Int, spot: Str) -> Text {
  "frame {frame} has nothing to borrow from for {spot}. A lender has to be just outside the span, "
    + "in that frame's scene, and have all of the shifted rectangle"
}

test "a span is one repair, and fades from one lender to the other" with scenarios {
  with_reel(() => {
    write_file("dust", "2-4:2x1+0+0  # a hair\n")
    expect_output("repair {each("2-4:2x1+0+0", "--from dust")}", [
      "repair 1: 2:2x1+0+0 from 1 and 5",
      "repair 1: 3:2x1+0+0 from 1 and 5",
      "repair 1: 4:2x1+0+0 from 1 and 5",
    ])

    expect middle_frames() == "ddddddE#GHIJ ffffffD#FGHI iiiiiiCDEFGH"
    expect read_file("reel/.retouch/originals/1") == "######"
    expect_output("withdraw 1", [
      "withdrew repair 1: 2:2x1+0+0",
      "withdrew repair 1: 3:2x1+0+0",
      "withdrew repair 1: 4:2x1+0+0",
    ])

    expect middle_frames() == scans[1..4].join(" ")
    expect_output("repair 4-4:1x1+0+0", ["repair 2: 4:1x1+0+0 from 3 and 5"])
  })
}

test "a span that can't be filled refuses the whole command" with scenarios {
  with_reel(() => {
    expect_refusal("repair 2:1x1+0+0 4-2:1x1+0+0", "the span of 4-2:1x1+0+0 runs backward")
    expect_refusal("repair 2:1x1+0+0 0-2:1x1+0+0", "there's no frame 0")
    expect_refusal("repair 2:1x1+0+0 1-{each(7, 1 << 56)}:1x1+0+0", "there's no frame 7")
    expect_refusal("repair 2-3:2x1+5+0", "2-3:2x1+5+0 doesn't fit in a 6x2 gray frame")
    expect_refusal("repair 2:1x1+0+0 1-6:1x1+0+0", no_lender(1, "1-6:1x1+0+0"))
    expect_output("cut 3 4", [])
    expect_refusal("repair 2-4:1x1+0+0", no_lender(3, "2-4:1x1+0+0"))
  })
}

test "a cut may split a span, unless a frame would be left with no lender" with scenarios {
  with_reel(() => {
    expect run_command("reel repair 2-4:2x1+0+0").exit_code == 0
    expect_output("cut 4", [
      "redid repair 1: 2:2x1+0+0 from 1",
      "redid repair 1: 3:2x1+0+0 from 1",
      "redid repair 1: 4:2x1+0+0 from 5",
    ])

    expect middle_frames() == "aaddddE#GHIJ aaffffD#FGHI kkiiiiCDEFGH"
    expect_refusal(
      "cut {each(2, 3, 5)}",
      "these repairs would have no neighbor to borrow from, so withdraw them first: 1",
    )
  })
}

test "a span loses only its adopted frames, and is gone with the last of them" with scenarios {
  with_reel(() => {
    expect run_command("reel repair 2-4:2x1+0+0").exit_code == 0
    expect_output("adopt 2 4 --force", [
      "dropped repair 1: 2:2x1+0+0",
      "dropped repair 1: 4:2x1+0+0",
    ])
    expect_output("adopt 2", [])
    expect_output("adopt 5", ["redid repair 1: 3:2x1+0+0 from 1 and 5"])
    expect_output("adopt 3 --force", ["dropped repair 1: 3:2x1+0+0"])
    expect_refusal("withdraw 1", "there's no repair 1")
    expect read_file("reel/.retouch/originals/1") is none
  })
}

test "whatever fails, a span changes on all of its frames or on none" with scenarios {
  with_reel(() => {
    expect run_command("reel repair 2-4:2x1+0+0").exit_code == 0

    // Saved pixels that couldn't be freed are left for `recover`.
    check_all_or_nothing("reel {each("withdraw 1", "cut 4", "adopt 5")}", reads: [
      "reel recover", "reel list",
    ])
  })
}

test "a span is redone frame by frame, and follows the picture" with scenarios {
  with_reel(() => {
    expect_output(
      "repair 2-4:2x1+0+0 2-3:1x1+1+1@1,0 4:1x1+2+1@1,0 4-4:1x1+1+1@1,0 5:1x1+5+0@0,0",
      [
        "repair 1: 2:2x1+0+0 from 1 and 5",
        "repair 1: 3:2x1+0+0 from 1 and 5",
        "repair 1: 4:2x1+0+0 from 1 and 5",
        "repair 2: 2:1x1+1+1@1,0 from 1 and 4",
        "repair 2: 3:1x1+1+1@1,0 from 4",
        "repair 3: 4:1x1+2+1@1,0 from 3 and 5",
        "repair 4: 4:1x1+1+1@1,0 from 3 and 5",
        "repair 5: 5:1x1+5+0 from 4 and 6",
      ],
    )

    expect middle_frames() == "ddddddEFGHIJ ffffffDEFGHI iiiiiiCDEFGH"
    expect_refusal(
      "cut 4",
      "these repairs would have no neighbor to borrow from, so withdraw them first: 2",
    )
    expect_output("withdraw 2", [
      "withdrew repair 2: 2:1x1+1+1@1,0",
      "withdrew repair 2: 3:1x1+1+1@1,0",
      "redid repair 3: 4:1x1+2+1@1,0 from 3 and 5",
    ])

    expect middle_frames() == "ddddddE#GHIJ ffffffD#FGHI iiiiiiCD4FGH"
    expect_output("cut 4", [
      "redid repair 1: 2:2x1+0+0 from 1",
      "redid repair 1: 3:2x1+0+0 from 1",
      "redid repair 1: 4:2x1+0+0 from 5",
      "redid repair 3: 4:1x1+2+1@1,0 from 5",
      "redid repair 4: 4:1x1+1+1@1,0 from 5",
    ])

    expect middle_frames() == "aaddddE#GHIJ aaffffD#FGHI kkiiiiCDEFGH"
    write_file("reel/3.raw", "ggggggDEFGHI")
    expect_output("adopt 3", ["dropped repair 1: 3:2x1+0+0"])
    expect middle_frames() == "aaddddE#GHIJ ggggggDEFGHI kkiiiiCDEFGH"
    expect_output("uncut 4", [
      "redid repair 1: 2:2x1+0+0 from 1 and 5",
      "redid repair 1: 4:2x1+0+0 from 1 and 5",
      "redid repair 3: 4:1x1+2+1@1,0 from 3 and 5",
      "redid repair 4: 4:1x1+1+1@1,0 from 3 and 5",
    ])

    expect middle_frames() == "ddddddE#GHIJ ggggggDEFGHI iiiiiiCDEFGH"
    expect_refusal("repair 2:1x1+5+0 5-6:1x1+0+0@1,0", no_lender(5, "5-6:1x1+0+0@1,0"))
  })
}

test "a motion that leaves the picture is refused, however large it is" with scenarios {
  with_reel(() => {
    spot = "{each("2", "2-4")}:1x1+2+0@{each(6, -6, Int.max_value(), Int.min_value())},0"
    expect_refusal("repair {spot}", no_lender(2, spot))
  })
}
