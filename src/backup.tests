// A history that's restored from a backup.
import server/scenarios { read_file_bytes, write_file }
import ./dusty_reel { all_files, expect_output, expect_success, init, pixels, refusal, with_reel }

const history_file = "reel/.retouch/history"

const older_history =
  "reel/.retouch/history is older than the saved pixels, some of which are a later repair's. "
    + "Restore a newer history, or use recover --force to free those and keep their fills for good"

fn back_up() -> List<u8> {
  read_file_bytes(history_file) else panic("the reel is set up")
}

test "an older history is refused, until recovery is forced" with scenarios {
  with_reel(() => {
    expect_success("repair 2:2x2+1+0")
    backup = back_up()
    names = all_files().keys().sorted()
    expect_success("repair 4:2x2+1+0")
    write_file(history_file, backup)
    command = each(
      "withdraw --all",
      "withdraw 1 --force",
      "repair 5:1x1+0+0",
      "adopt 4 --force",
      "cut 3",
      "list",
      "recover",
      init,
    )
    expect refusal(command) == older_history

    expect_output("recover --force", "")
    expect all_files().keys().sorted() == names
    expect_output("withdraw --all", "withdrew repair 1: 2:2x2+1+0\n")
    expect pixels(2) == "eXXeeXXe" and pixels(4) == "mmmmmmmm"
  })
}
