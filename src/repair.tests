// Plain repairs of one frame, and the cuts that they stop at.
import server/scenarios { main_host, read_file_bytes, run_command }
import ./helpers { bytes_of, expect_output, expect_success, refusal, shades, with_reel }

test "a spot is filled from both neighbors, as earlier repairs left them" with scenarios {
  with_reel(shades, () => {
    expect_output("repair 2:2x2+1+0", "repair 1: 2:2x2+1+0 from 1 and 3\n")
    expect bytes_of(2) == [20, 35, 35, 20, 20, 35, 35, 20]
    expect_output(
      "repair 1:2x1+2+1 3:2x1+0+0",
      "repair 2: 1:2x1+2+1 from 2\nrepair 3: 3:2x1+0+0 from 2 and 4\n",
    )

    expect bytes_of(1) == [10, 10, 10, 10, 10, 10, 35, 20]
    expect bytes_of(3) == [70, 78, 60, 60, 60, 60, 60, 60]
    expect run_command("reel list").stdout.lines().size == 4
  })
}

test "only the covered pixels are saved, as they were scanned" with scenarios {
  with_reel(shades, () => {
    expect_success("repair 2:2x1+0+0")
    expect_success("repair 2:2x1+1+0 3:1x1+0+0")
    expect read_file_bytes("reel/.retouch/originals/1") == [20, 20]
    expect read_file_bytes("reel/.retouch/originals/2") == [20, 20, 60]
  })
}

test "one bad spot refuses them all" with scenarios {
  with_reel(shades, () => {
    expect refusal("repair 2:1x1+0+0 6:1x1+0+0") == "there's no frame 6"
    expect refusal("repair 2:1x1+0+0 2:2x1+3+0") == "2:2x1+3+0 doesn't fit in a 4x2 gray frame"
    expect refusal("repair 2:1x1+0+0 2:1x1")
      == "'2:1x1' isn't a spot, which looks like FIRST[-LAST]:WIDTHxHEIGHT+LEFT+TOP[@DX,DY]"

    expect shades.are_intact()
    expect_output("list", "5 frames of 4x2 gray\n")
  })
}

test "a frame that can't be written stops a repair before it starts" with scenarios {
  with_reel(shades, () => {
    main_host().edit_disk(disk => { disk.denied = ["reel/3.raw"] })
    expect run_command("reel repair 1:1x1+0+0 3:1x1+0+0").exit_code == 1
    expect_output("list", "5 frames of 4x2 gray\n")
    expect shades.are_intact()
  })
}

test "a repair beside a cut borrows only from its own scene" with scenarios {
  with_reel(shades, () => {
    expect_output("cut 5 3", "")
    expect_output(
      "repair 2:1x1+0+0 3:1x1+0+0",
      "repair 1: 2:1x1+0+0 from 1\nrepair 2: 3:1x1+0+0 from 4\n",
    )
    expect bytes_of(2)[0] == 10 and bytes_of(3)[0] == 120
    expect refusal("repair 5:1x1+0+0") == "frame 5 has no neighbor in its scene to borrow from"
    expect run_command("reel list").stdout.contains("cut before frame 3\ncut before frame 5\n")
  })
}

test "a cut that's marked late, or unmarked, redoes the repairs beside it" with scenarios {
  with_reel(shades, () => {
    expect_output("repair 2:1x1+0+0", "repair 1: 2:1x1+0+0 from 1 and 3\n")
    expect_output("cut 3", "redid repair 1: 2:1x1+0+0 from 1\n")
    expect bytes_of(2)[0] == 10
    expect refusal("cut 2")
      == "these repairs would have no neighbor to borrow from, so withdraw them first: 1"
    expect refusal("cut 6") == "there's no frame 6"
    expect refusal("uncut 2") == "there's no cut before frame 2"
    expect_output("uncut 3", "redid repair 1: 2:1x1+0+0 from 1 and 3\n")
    expect bytes_of(2)[0] == 35
  })
}
