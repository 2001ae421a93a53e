// These tests run the real main on a simulated machine.
import server/scenarios { CommandResult, remove_file, run_command, write_file }

// Five frames of 4x2 gray pixels. Every pixel of a frame has the same value.
const shades: List<u8> = [10, 20, 60, 120, 200]
const init = "init --width 4 --height 2 --format gray"

fn with_scans(scene: fn()) {
  scenarios.run(main, autostart: false, () => {
    for at, shade in shades { write_file("reel/f{at + 1}.raw", List.filled(8, shade)) }
    scene()
  })
}

fn with_reel(scene: fn()) {
  with_scans(() => {
    expect_output(init, "5 frames of 4x2 gray\n")
    scene()
  })
}

fn expect_output(command: Str, stdout: Str) {
  expect run_command("reel {command}") == CommandResult { stdout }
}

fn expect_refusal(command: Str, message: Str) {
  expect run_command("reel {command}")
    == CommandResult { exit_code: 1, stderr: "retouch: {message}\n" }
}

test "a reel is set up once, and other files are left out of it" with scenarios {
  with_scans(() => {
    write_file("reel/notes.txt", "graded on Monday")
    write_file("reel/._f1.raw", "a Mac's attributes")
    expect_refusal("list", "the reel isn't set up yet: run init first")
    expect_output(init, "5 frames of 4x2 gray\n")
    expect_output("list", "5 frames of 4x2 gray\n")
    expect_refusal(init, "the reel is already set up")
  })
}

test "init refuses frames that it can't put in order, or that have another size" with scenarios {
  with_scans(() => {
    expect_refusal(
      "init --width 4 --height 2 --format rgb24",
      "reel/f1.raw has 8 bytes, but a 4x2 rgb24 frame has 24",
    )

    write_file("reel/g01.raw", "12345678")
    expect_refusal(init, "f1.raw and g01.raw have the same frame number")
    write_file("reel/a.raw", "12345678")
    expect_refusal(init, "a.raw has no frame number before .raw")
    write_file("empty/notes.txt", "")
    expect run_command("empty {init}").stderr.contains("the folder has no frames")
  })
}

test "a damaged history is refused" with scenarios {
  with_reel(() => {
    write_file("reel/.retouch/history", "not a history")
    expect_refusal("list", "reel/.retouch/history is damaged")
  })
}

test "a wrong command line exits with 2" with scenarios {
  with_scans(() => {
    expect run_command(each("reel", "reel polish", "reel init --width 0")).exit_code == 2
  })
}
