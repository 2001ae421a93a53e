// A new scan is on the disk before anything relies on it.
import server/scenarios { main_host, power_loss, run_command }
import ./helpers {
  Scanner, dusty, expect_success, kill_at_write, new_scan, pixels, refusal, rescan, with_reel,
}

test "an adopted scan outlasts a power cut" with scenarios {
  with_reel(dusty, () => {
    expect_success("repair 2:2x2+1+0")
    rescan(2, each(Scanner.all))
    expect_success("adopt 2")
    power_loss()
    expect pixels(2) == new_scan
  })
}

test "whatever fails, adopt changes nothing until every named frame is on the disk" with scenarios {
  scanner = each(Scanner.all)
  with_reel(dusty, () => {
    // Frame 6 has no repair of its own, and lends to frame 5.
    expect_success("repair 2:2x2+1+0 5:2x2+1+0")
    untouched = (run_command("reel list").stdout, pixels(5))
    for frame in [2, 6] { rescan(frame, scanner) }

    result = simulate(() => run_command("reel adopt 6 2"))
    power_loss()
    if (run_command("reel list").stdout, pixels(5)) == untouched {
      expect result.exit_code != 0
    } else {
      expect pixels(2) == new_scan and pixels(6) == new_scan
    }
  })
}

test "if a new scan can't be synced, adopt doesn't even roll back" with scenarios {
  with_reel(dusty, () => {
    expect_success("repair 2:2x2+1+0 4:2x2+1+0")
    kill_at_write(3, "withdraw 2")
    expect pixels(4) == "mYYmmbbm"
    rescan(2, each(Scanner.all))
    main_host().edit_disk(disk => { disk.failing_syncs = 1 })
    expect refusal(each("adopt 2", "adopt 2 --force")).contains("reel/2.raw")
  })
}
