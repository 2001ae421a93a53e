// Setting up a reel.
import server/scenarios { check_all_or_nothing, check_concurrent, run_command, write_file }
import ./helpers { expect_output, refusal, shades, with_machine }

test "a reel is set up once, and other files are left out of it" with scenarios {
  with_machine(() => {
    shades.write()
    write_file("reel/notes.txt", "graded on Monday")
    write_file("reel/._1.raw", "a Mac's attributes")
    expect refusal("list") == "the reel isn't set up yet: run init first"
    expect_output(shades.init(), "5 frames of 4x2 gray\n")
    expect_output("list", "5 frames of 4x2 gray\n")
    expect refusal(shades.init()) == "the reel is already set up"
  })
}

test "init refuses frames that it can't put in order, or that have another size" with scenarios {
  with_machine(() => {
    shades.write()
    expect refusal("init --width 4 --height 2 --format rgb24")
      == "reel/1.raw has 8 bytes, but a 4x2 rgb24 frame has 24"

    write_file("reel/g01.raw", "12345678")
    expect refusal(shades.init()) == "1.raw and g01.raw have the same frame number"
    write_file("reel/a.raw", "12345678")
    expect refusal(shades.init()) == "a.raw has no frame number before .raw"
    write_file("empty/notes.txt", "")
    expect run_command("empty {shades.init()}").stderr.contains("the folder has no frames")
  })
}

test "whatever fails, a reel is set up whole or not at all" with scenarios {
  with_machine(() => {
    shades.write()
    check_all_or_nothing("reel {shades.init()}", reads: ["reel list"])
  })
}

test "of two that set up a reel at once, only one does" with scenarios {
  with_machine(() => {
    shades.write()
    check_concurrent("reel {shades.init()}", "reel init --width 2 --height 4 --format gray")
  })
}
