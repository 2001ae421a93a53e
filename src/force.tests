// When --force is needed, and which frames a refusal names.
import server/scenarios { write_file }
import ./dusty_reel { expect_success, refusal, with_reel }

test "a refused withdrawal names every changed frame that it would write" with scenarios {
  with_reel(() => {
    expect_success("repair 4-5:2x2+1+0")
    write_file("reel/4.raw", "mQmmmmmm")
    write_file("reel/5.raw", "NNNNNNNN")
    expect refusal("withdraw 1")
      == "another program has changed the repaired pixels of frame 4, frame 5. Put them back, or "
        + "use withdraw --force to overwrite them. If one is a new scan, adopt it"
  })
}

test "a refused adoption names every frame that needs force" with scenarios {
  with_reel(() => {
    expect_success("repair 5:2x2+1+0 4:2x2+1+0")
    expect refusal("adopt 5 4 3 5")
      == "frame 4, frame 5 still hold what their repairs left, so they don't look like new scans. "
        + "Use adopt --force to give up the pixels that they covered"
  })
}
