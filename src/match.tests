// Fills that are matched to their frames' brightness, on a reel whose pixels are letters.
import server/scenarios { check_all_or_nothing, read_file, write_file }
import ./helpers { expect_success, flickering, with_reel }

test "a repair is matched for as long as it stands, and only if it was asked to be" with scenarios {
  with_reel(flickering, () => {
    flickering.expect_step(
      "repair --match 2:2x1+1+1",
      ["repair 1: 2:2x1+1+1 from 1 and 3, matched"],
      [(2, "#hhhhhhh hlnhh#hh hhhhhhhh")],
    )

    flickering.expect_step(
      "repair 2:1x1+5+1",
      ["repair 2: 2:1x1+5+1 from 1 and 3"],
      [(2, "#hhhhhhh hlnhhlhh hhhhhhhh")],
    )

    write_file("spots.txt", "9:2x1+0+0\n9:1x1+7+2\n")
    flickering.expect_step(
      "repair --match --from spots.txt 5-6:1x1+2+0@1,0",
      [
        "repair 3: 5:1x1+2+0@1,0 from 4 and 7, matched",
        "repair 3: 6:1x1+2+0@1,0 from 4 and 7, matched",
        "repair 4: 9:2x1+0+0 from 8, matched",
        "repair 5: 9:1x1+7+2 from 8, matched",
      ],
      [
        (5, "GHIJKLMN GHIJKLMN GHIJKLMN"),
        (6, "ABCDEFGH ABCDEFGH ABCDEFGH"),
        (9, "rrsAAAAA qprAAAAA AAAAAAA\0"),
      ],
    )

    flickering.expect_step(
      "cut 3",
      ["redid repair 1: 2:2x1+1+1 from 1, matched", "redid repair 2: 2:1x1+5+1 from 1"],
      [(2, "#hhhhhhh hlnhhkhh hhhhhhhh")],
    )

    flickering.expect_step(
      "withdraw 3",
      ["withdrew repair 3: 5:1x1+2+0@1,0", "withdrew repair 3: 6:1x1+2+0@1,0"],
      [(5, "GH#JKLMN GHIJKLMN GHIJKLMN"), (6, "AB#DEFGH ABCDEFGH ABCDEFGH")],
    )

    flickering.expect_step(
      "repair --match 5:8x3+0+0",
      ["repair 6: 5:8x3+0+0 from 4 and 6, matched"],
      [(5, "CD5FGHIJ CDEFGHIJ CDEFGHIJ")],
    )

    flickering.expect_step(
      "list",
      [
        "9 frames of 8x3 gray",
        "cut before frame 3",
        "repair 1: 2:2x1+1+1 from 1, matched",
        "repair 2: 2:1x1+5+1 from 1",
        "repair 4: 9:2x1+0+0 from 8, matched",
        "repair 5: 9:1x1+7+2 from 8, matched",
        "repair 6: 5:8x3+0+0 from 4 and 6, matched",
      ],
      [],
    )
  })
}

test "a matched repair is redone when one that only touched it is withdrawn" with scenarios {
  with_reel(flickering, () => {
    expect_success("repair 2:8x1+0+2")
    flickering.expect_step(
      "repair --match 2:8x2+0+0",
      ["repair 2: 2:8x2+0+0 from 1 and 3, matched"],
      [(2, "bbbbbbbb bfhbblbb bbbbbbbb")],
    )

    expect read_file("reel/.retouch/originals/2") == "#hhhhhhhh##hh#hh"
    flickering.expect_step(
      "withdraw 1",
      ["withdrew repair 1: 2:8x1+0+2", "redid repair 2: 2:8x2+0+0 from 1 and 3, matched"],
      [(2, "hhhhhhhh hlnhhrhh hhhhhhhh")],
    )

    flickering.expect_step("adopt 2 --force", ["dropped repair 2: 2:8x2+0+0"], [])
  })
}

test "a matched repair that's redone doesn't see a later one on its border" with scenarios {
  with_reel(flickering, () => {
    expect_success("repair --match 2:8x2+0+0")
    expect_success("repair 2:8x1+0+2")
    flickering.expect_step(
      "cut 3",
      ["redid repair 1: 2:8x2+0+0 from 1, matched", "redid repair 2: 2:8x1+0+2 from 1"],
      [(2, "hhhhhhhh hlnhhrhh aaaaaaaa")],
    )
  })
}

test "whatever fails, a matched repair is made or redone whole or not at all" with scenarios {
  with_reel(flickering, () => {
    expect_success("repair 2:8x1+0+2")
    expect_success("repair --match 2:8x2+0+0")

    // Saved pixels that couldn't be freed are left for `recover`.
    command = each("withdraw 1", "repair --match 5-6:1x1+2+0@1,0")
    check_all_or_nothing("reel {command}", reads: ["reel recover", "reel list"])
  })
}
