// A change is whole or absent after a kill, a power cut, a failing disk or a full one.
import sim
import server/scenarios { check_all_or_nothing, kill, main_host, run_command, write_file }
import ./helpers {
  Writer, all_files, expect_output, expect_success, make_repaired_reel, state, with_machine,
  with_repaired_reel,
}

test "whatever fails, a change is made whole or not at all" with scenarios {
  with_repaired_reel(() => {
    check_all_or_nothing("reel {each(Writer.all).command}", reads: ["reel list"])
  })
}

test "whatever fails, recovery leaves frames that agree with the list" with scenarios {
  command = each(Writer.all).command
  with_repaired_reel(() => {
    make_repaired_reel("twin")
    untouched = state("twin")
    expect run_command("twin {command}").exit_code == 0
    finished = state("twin")

    result = simulate(() => run_command("reel {command}"))
    recovered = state("reel")
    expect recovered == finished or (recovered == untouched and result.exit_code != 0)

    // A command that says it failed has changed nothing, unless it says that it may have.
    if result.exit_code == 1 and not result.stderr.contains("may be torn") {
      expect recovered == untouched
    }
  })
}

test "whatever fails, a forced withdrawal is made whole or not at all" with scenarios {
  with_repaired_reel(() => {
    write_file("reel/3.raw", "rescan!!")
    check_all_or_nothing("reel withdraw 1 --force", reads: ["reel list"])
  })
}

fn free_bytes() -> Int { main_host().edit_disk(disk => disk.free_bytes) }

// The disk has room to save one whole frame's pixels, but not to journal them too.
fn with_tight_disk(scene: fn()) {
  with_machine(() => {
    for frame in 1..=2 { write_file("reel/{frame}.raw", List.filled(1000, u8(frame))) }

    expect_success("init --width 100 --height 10 --format gray")
    main_host().edit_disk(disk => { disk.free_bytes = 1010 })
    scene()
  })
}

test "a repair that doesn't fit on the disk gives back the room that it took" with scenarios {
  with_tight_disk(() => {
    result = run_command("reel repair 1:100x10+0+0")
    expect_output("recover", "")
    expect free_bytes() == 1010
    expect result.exit_code == 1 and not result.stderr.contains("torn")
  })
}

test "recovery works on a disk that a killed repair has filled" with scenarios {
  with_tight_disk(() => {
    _ = sim.pause_at_file_operation(
      each(1..=100),
      1m,
      () => run_command("reel repair 1:100x10+0+0"),
      _ => kill(),
    )
    expect_output("recover", "")
    expect free_bytes() == 1010
  })
}

test "however little room there is, a change is made or leaves no trace" with scenarios {
  with_repaired_reel(() => {
    untouched = all_files()
    room = 10 * each(0..=50)
    main_host().edit_disk(disk => { disk.free_bytes = room })
    result = run_command("reel {each(Writer.all).command}")
    if room == 500 { expect result.exit_code == 0 }  // So no way to run out was left out.
    if result.exit_code == 0 { return }

    expect result.exit_code == 1
    reason = result.stderr.trim_prefix("retouch: rolled back a change that wasn't finished\n")
    expect reason.lines() is [line] and line.ends_with("the disk is full")
    expect all_files() == untouched
  })
}
