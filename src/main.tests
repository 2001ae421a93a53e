// The command line, and the files of spots that it names.
import server/scenarios { CommandResult, run_command, write_file }
import ./helpers { expect_output, refusal, shades, with_machine, with_reel }

test "spots can come from a file or from standard input" with scenarios {
  with_reel(shades, () => {
    write_file("dust", "# Tuesday\n\n  1:1x1+0+0  # a hair\r\n5:1x1+0+0")
    expect_output("repair --from dust", "repair 1: 1:1x1+0+0 from 2\nrepair 2: 5:1x1+0+0 from 4\n")
    expect run_command("reel repair --from -", input: "1:1x1+1+1\n")
      == CommandResult { stdout: "repair 3: 1:1x1+1+1 from 2\n" }
    expect_output("repair --from -", "")

    write_file("dust", "1:1x1+0+0\nhair\n")
    expect refusal("repair --from dust")
      == "line 2 isn't a spot, which looks like FIRST[-LAST]:WIDTHxHEIGHT+LEFT+TOP[@DX,DY]"
  })
}

test "every file of spots is repaired, in order, after the spots that are named" with scenarios {
  with_reel(shades, () => {
    write_file("dust", "1:1x1+0+0\n")
    write_file("hairs", "5:1x1+0+0\n")
    expect run_command(
      "reel repair --from hairs --from - --from dust 1:1x1+1+1",
      input: "5:1x1+1+1",
    ).stdout == """
      repair 1: 1:1x1+1+1 from 2
      repair 2: 5:1x1+0+0 from 4
      repair 3: 5:1x1+1+1 from 4
      repair 4: 1:1x1+0+0 from 2

      """
  })
}

test "a wrong command line exits with 2" with scenarios {
  with_machine(() => {
    shades.write()
    expect run_command(
      each(
        "reel",
        "reel polish",
        "reel repair",
        "reel init --width 0",
        "reel withdraw",
        "reel withdraw 1 --all",
        "reel adopt",
        "reel adopt --force",
      )
    ).exit_code == 2
  })
}
