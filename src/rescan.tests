// Frames that are scanned again, on reels whose pixels are letters.
import server/scenarios { CommandResult, read_file, run_command, write_file }
import ./main as retouch

const scans: List<Text> = ["aaaaaaaa", "eXXeeXXe", "iiiiiiii", "mmmmmmmm", "qqqqqqqq"]

fn with_reel(scene: fn()) {
  scenarios.run(retouch.main, autostart: false, () => {
    for at, scan in scans { write_file("reel/{at + 1}.raw", scan) }
    expect_output("init --width 4 --height 2 --format gray", "5 frames of 4x2 gray\n")
    scene()
  })
}

fn expect_output(command: Str, stdout: Str) {
  expect run_command("reel {command}") == CommandResult { stdout }
}

fn pixels(frame: Int) -> Text {
  read_file("reel/{frame}.raw") else panic("the frame is missing")
}

// Kills the command just before this one of its writes. A repair's first two are of the saved
// pixels and the journal, and then there's one for each row of a spot.
fn kill_at_write(number: Int, command: Str) {
  _ = simulate(replay: "crash(Disk.write_at, {number})", () => run_command("reel {command}"))
}

test "recovery leaves a new scan alone" with scenarios {
  with_reel(() => {
    kill_at_write(5, "repair 2:2x2+1+0")
    expect pixels(2) == "eeeeeeee"
    write_file("reel/2.raw", "gggggggg")
    result = run_command("reel list")
    expect pixels(2) == "gggggggg"
    expect result.exit_code == 1
  })
}
