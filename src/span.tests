// Spots that stay for several frames, and pictures that move, on reels whose pixels are letters.
import server/scenarios { check_all_or_nothing, read_file, write_file }
import ./helpers { expect_lines, expect_success, panning, refusal, with_reel }

fn no_lender(frame: Int, spot: Str) -> Text {
  "frame {frame} has nothing to borrow from for {spot}. A lender has to be just outside the span, "
    + "in that frame's scene, and have all of the shifted rectangle"
}

test "a span is one repair, and fades from one lender to the other" with scenarios {
  with_reel(panning, () => {
    write_file("dust", "2-4:2x1+0+0  # a hair\n")
    expect_lines("repair {each("2-4:2x1+0+0", "--from dust")}", [
      "repair 1: 2:2x1+0+0 from 1 and 5",
      "repair 1: 3:2x1+0+0 from 1 and 5",
      "repair 1: 4:2x1+0+0 from 1 and 5",
    ])

    expect panning.middle_frames() == "ddddddE#GHIJ ffffffD#FGHI iiiiiiCDEFGH"
    expect read_file("reel/.retouch/originals/1") == "######"
    expect_lines("withdraw 1", [
      "withdrew repair 1: 2:2x1+0+0",
      "withdrew repair 1: 3:2x1+0+0",
      "withdrew repair 1: 4:2x1+0+0",
    ])

    expect panning.are_intact()
    expect_lines("repair 4-4:1x1+0+0", ["repair 2: 4:1x1+0+0 from 3 and 5"])
  })
}

test "a span that can't be filled refuses the whole command" with scenarios {
  with_reel(panning, () => {
    expect refusal("repair 2:1x1+0+0 4-2:1x1+0+0") == "the span of 4-2:1x1+0+0 runs backward"
    expect refusal("repair 2:1x1+0+0 0-2:1x1+0+0") == "there's no frame 0"
    expect refusal("repair 2:1x1+0+0 1-{each(7, 1 << 56)}:1x1+0+0") == "there's no frame 7"
    expect refusal("repair 2-3:2x1+5+0") == "2-3:2x1+5+0 doesn't fit in a 6x2 gray frame"
    expect refusal("repair 2:1x1+0+0 1-6:1x1+0+0") == no_lender(1, "1-6:1x1+0+0")
    expect_lines("cut 3 4", [])
    expect refusal("repair 2-4:1x1+0+0") == no_lender(3, "2-4:1x1+0+0")
  })
}

test "a cut may split a span, unless a frame would be left with no lender" with scenarios {
  with_reel(panning, () => {
    expect_success("repair 2-4:2x1+0+0")
    expect_lines("cut 4", [
      "redid repair 1: 2:2x1+0+0 from 1",
      "redid repair 1: 3:2x1+0+0 from 1",
      "redid repair 1: 4:2x1+0+0 from 5",
    ])

    expect panning.middle_frames() == "aaddddE#GHIJ aaffffD#FGHI kkiiiiCDEFGH"
    expect refusal("cut {each(2, 3, 5)}")
      == "these repairs would have no neighbor to borrow from, so withdraw them first: 1"
  })
}

test "a span loses only its adopted frames, and is gone with the last of them" with scenarios {
  with_reel(panning, () => {
    expect_success("repair 2-4:2x1+0+0")
    expect_lines("adopt 2 4 --force", [
      "dropped repair 1: 2:2x1+0+0",
      "dropped repair 1: 4:2x1+0+0",
    ])
    expect_lines("adopt 2", [])
    expect_lines("adopt 5", ["redid repair 1: 3:2x1+0+0 from 1 and 5"])
    expect_lines("adopt 3 --force", ["dropped repair 1: 3:2x1+0+0"])
    expect refusal("withdraw 1") == "there's no repair 1"
    expect read_file("reel/.retouch/originals/1") is none
  })
}

test "whatever fails, a span changes on all of its frames or on none" with scenarios {
  with_reel(panning, () => {
    expect_success("repair 2-4:2x1+0+0")

    // Saved pixels that couldn't be freed are left for `recover`.
    check_all_or_nothing("reel {each("withdraw 1", "cut 4", "adopt 5")}", reads: [
      "reel recover", "reel list",
    ])
  })
}

test "a span is redone frame by frame, and follows the picture" with scenarios {
  with_reel(panning, () => {
    expect_lines("repair 2-4:2x1+0+0 2-3:1x1+1+1@1,0 4:1x1+2+1@1,0 4-4:1x1+1+1@1,0 5:1x1+5+0@0,0", [
      "repair 1: 2:2x1+0+0 from 1 and 5",
      "repair 1: 3:2x1+0+0 from 1 and 5",
      "repair 1: 4:2x1+0+0 from 1 and 5",
      "repair 2: 2:1x1+1+1@1,0 from 1 and 4",
      "repair 2: 3:1x1+1+1@1,0 from 4",
      "repair 3: 4:1x1+2+1@1,0 from 3 and 5",
      "repair 4: 4:1x1+1+1@1,0 from 3 and 5",
      "repair 5: 5:1x1+5+0 from 4 and 6",
    ])

    expect panning.middle_frames() == "ddddddEFGHIJ ffffffDEFGHI iiiiiiCDEFGH"
    expect refusal("cut 4")
      == "these repairs would have no neighbor to borrow from, so withdraw them first: 2"
    expect_lines("withdraw 2", [
      "withdrew repair 2: 2:1x1+1+1@1,0",
      "withdrew repair 2: 3:1x1+1+1@1,0",
      "redid repair 3: 4:1x1+2+1@1,0 from 3 and 5",
    ])

    expect panning.middle_frames() == "ddddddE#GHIJ ffffffD#FGHI iiiiiiCD4FGH"
    expect_lines("cut 4", [
      "redid repair 1: 2:2x1+0+0 from 1",
      "redid repair 1: 3:2x1+0+0 from 1",
      "redid repair 1: 4:2x1+0+0 from 5",
      "redid repair 3: 4:1x1+2+1@1,0 from 5",
      "redid repair 4: 4:1x1+1+1@1,0 from 5",
    ])

    expect panning.middle_frames() == "aaddddE#GHIJ aaffffD#FGHI kkiiiiCDEFGH"
    write_file("reel/3.raw", "ggggggDEFGHI")
    expect_lines("adopt 3", ["dropped repair 1: 3:2x1+0+0"])
    expect panning.middle_frames() == "aaddddE#GHIJ ggggggDEFGHI kkiiiiCDEFGH"
    expect_lines("uncut 4", [
      "redid repair 1: 2:2x1+0+0 from 1 and 5",
      "redid repair 1: 4:2x1+0+0 from 1 and 5",
      "redid repair 3: 4:1x1+2+1@1,0 from 3 and 5",
      "redid repair 4: 4:1x1+1+1@1,0 from 3 and 5",
    ])

    expect panning.middle_frames() == "ddddddE#GHIJ ggggggDEFGHI iiiiiiCDEFGH"
    expect refusal("repair 2:1x1+5+0 5-6:1x1+0+0@1,0") == no_lender(5, "5-6:1x1+0+0@1,0")
  })
}

test "a motion that leaves the picture is refused, however large it is" with scenarios {
  with_reel(panning, () => {
    spot = "{each("2", "2-4")}:1x1+2+0@{each(6, -6, Int.max_value(), Int.min_value())},0"
    expect refusal("repair {spot}") == no_lender(2, spot)
  })
}
