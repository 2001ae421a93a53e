// The command line, and the files of spots that it names.
import server/scenarios { CommandResult, read_file, run_command, write_file }
import ./helpers { expect_lines, expect_output, refusal, shades, with_machine, with_reel }

test "spots can come from a file or from standard input" with scenarios {
  with_reel(shades, () => {
    write_file("dust", "# Tuesday\n\n  1:1x1+0+0  # a hair\r\n5:1x1+0+0")
    expect_output("repair --from dust", "repair 1: 1:1x1+0+0 from 2\nrepair 2: 5:1x1+0+0 from 4\n")
    expect run_command("reel repair --from -", input: "1:1x1+1+1\n")
      == CommandResult { stdout: "repair 3: 1:1x1+1+1 from 2\n" }
    expect_output("repair --from -", "")

    write_file("dust", "1:1x1+0+0\nhair\n")
    expect refusal("repair --from dust")
      == "line 2 isn't a spot, which looks like FIRST[-LAST]:WIDTHxHEIGHT+LEFT+TOP[@DX,DY]"
  })
}

test "every file of spots is repaired, in order, after the spots that are named" with scenarios {
  with_reel(shades, () => {
    write_file("dust", "1:1x1+0+0\n")
    write_file("hairs", "5:1x1+0+0\n")
    expect run_command(
      "reel repair --from hairs --from - --from dust 1:1x1+1+1",
      input: "5:1x1+1+1",
    ).stdout == """
      repair 1: 1:1x1+1+1 from 2
      repair 2: 5:1x1+0+0 from 4
      repair 3: 5:1x1+1+1 from 4
      repair 4: 1:1x1+0+0 from 2

      """
  })
}

test "a wrong command line exits with 2" with scenarios {
  with_machine(() => {
    shades.write()
    expect run_command(
      each(
        "reel",
        "reel polish",
        "reel repair",
        "reel init --width 0",
        "reel withdraw",
        "reel withdraw 1 --all",
        "reel adopt",
        "reel adopt --force",
      )
    ).exit_code == 2
  })
}

// Frames 86401, 86402 and 86405 have these pixels, and the other two are as they were scanned.
fn expect_scans(first: Str, second: Str, fifth: Str) {
  found = [0, 1, 2, 4, 5].map(last => read_file("reel/scan.008640{last}.raw") else "missing")
  expect found.join(" ") == "abcABC {first} {second} mnoppp {fifth}"
}

test "a day's work on a color reel, with a lost frame and a scanner's names" with scenarios {
  with_machine(() => {
    for (last, scan) in [
      (0, "abcABC"),
      (1, "###DEF"),
      (2, "dfh###"),
      (4, "mnoppp"),
      (5, "###qrs"),
    ] {
      write_file("reel/scan.008640{last}.raw", scan)
    }

    write_file("reel/notes.txt", "frame 86403 is lost\n")
    expect_output("init --width 2 --height 1 --format rgb24", "5 frames of 2x1 rgb24\n")
    expect_scans("###DEF", "dfh###", "###qrs")

    spots = "# dust\r\n86401:1x1+0+0  # a speck\r\n\r\n86402:1x1+1+0\r\n86405:1x1+0+0"
    expect run_command("reel repair --from -", input: spots) == CommandResult {
      stdout: """
        repair 1: 86401:1x1+0+0 from 86400 and 86402
        repair 2: 86402:1x1+1+0 from 86401
        repair 3: 86405:1x1+0+0 from 86404

        """,
    }

    expect refusal("repair --from -", input: "86400:1x1+0+0\n\nhair\n").starts_with("line 3 ")
    expect run_command("reel withdraw 1 --all") is CommandResult { exit_code: 2, stdout: "", .. }
    expect_output("recover", "")
    expect_scans("cdfDEF", "dfhDEF", "mnoqrs")

    expect_lines("withdraw 3 1 3", [
      "withdrew repair 1: 86401:1x1+0+0",
      "withdrew repair 3: 86405:1x1+0+0",
    ])
    expect_scans("###DEF", "dfhDEF", "###qrs")

    expect_lines("repair --match 86401:1x1+0+0", [
      "repair 4: 86401:1x1+0+0 from 86400 and 86402, matched",
    ])
    expect_scans("degDEF", "dfhDEF", "###qrs")

    write_file("reel/.retouch/history", "not a history")
    expect refusal("withdraw --all --force") == "reel/.retouch/history is damaged"
  })
}
