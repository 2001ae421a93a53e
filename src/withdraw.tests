// Withdrawing repairs, and what becomes of their saved pixels.
import server/scenarios { read_file_bytes, write_file }
import ./helpers {
  bytes_of, expect_output, expect_success, refusal, shades, state, with_reel, with_repaired_reel,
}

test "a withdrawal redoes the repairs that overlapped or borrowed" with scenarios {
  with_reel(shades, () => {
    expect_success("repair 2:2x1+0+0 2:2x1+1+0 3:1x1+0+0 3:1x1+3+1")
    expect_output(
      "withdraw 1",
      """
        withdrew repair 1: 2:2x1+0+0
        redid repair 2: 2:2x1+1+0 from 1 and 3
        redid repair 3: 3:1x1+0+0 from 2 and 4

        """,
    )

    expect bytes_of(2) == [20, 35, 35, 20, 20, 20, 20, 20]
    expect bytes_of(3) == [70, 60, 60, 60, 60, 60, 60, 70]
    expect refusal("withdraw 2 1") == "there's no repair 1"
  })
}

test "withdrawing every repair restores the scans, and frees the saved pixels" with scenarios {
  with_repaired_reel(() => {
    expect_success("withdraw {each("--all", "2 1 2")}")
    expect shades.are_intact()
    expect read_file_bytes("reel/.retouch/originals/1") is none
    expect_output("withdraw --all", "")
    expect_output("repair 1:1x1+0+0", "repair 3: 1:1x1+0+0 from 2\n")
  })
}

test "a command's saved pixels are freed with the last of its repairs" with scenarios {
  with_repaired_reel(() => {
    expect_success("repair 5:1x1+0+0")
    expect_success("withdraw 2")
    expect read_file_bytes("reel/.retouch/originals/1") is not none
    expect_success("withdraw 1")
    expect read_file_bytes("reel/.retouch/originals/1") is none
    expect read_file_bytes("reel/.retouch/originals/3") == [200]
  })
}

test "damaged saved pixels are never written to a frame" with scenarios {
  with_repaired_reel(() => {
    write_file("reel/.retouch/originals/1", each("", "123456"))
    before = state("reel")
    expect refusal("withdraw --all") == "reel/.retouch/originals/1 is damaged"
    expect state("reel") == before
  })
}
