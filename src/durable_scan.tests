// A new scan is on the disk before anything relies on it.
import server/scenarios { power_loss }
import ./dusty_reel { Scanner, expect_success, new_scan, pixels, rescan, with_reel }

test "an adopted scan outlasts a power cut" with scenarios {
  with_reel(() => {
    expect_success("repair 2:2x2+1+0")
    rescan(2, each(Scanner.all))
    expect_success("adopt 2")
    power_loss()
    expect pixels(2) == new_scan
  })
}
