// A history that's damaged, lost, or restored from a backup.
import random
import sim
import server/scenarios {
  CommandResult, kill, power_loss, read_file_bytes, remove_file, run_command, write_file,
}
import ./helpers {
  Writer, all_files, dusty, expect_output, expect_success, files_in, pixels, refusal, shades,
  with_reel, with_repaired_reel,
}

const history_file = "reel/.retouch/history"

const older_history =
  "reel/.retouch/history is older than the saved pixels, some of which are a later repair's. "
    + "Restore a newer history, or use recover --force to free those and keep their fills for good"

fn back_up() -> List<u8> {
  read_file_bytes(history_file) else panic("the reel is set up")
}

test "a damaged history is refused" with scenarios {
  with_reel(shades, () => {
    write_file(history_file, "not a history")
    expect refusal("list") == "reel/.retouch/history is damaged"
  })
}

test "saved pixels outlast a missing history, so a backup of it still restores the scans"
    with scenarios {
  with_repaired_reel(() => {
    backup = back_up()
    remove_file(history_file)
    results = [shades.init(), each(Writer.all).command, "recover"].map(
      command => run_command("reel {command}")
    )

    write_file(history_file, backup)
    expect run_command("reel withdraw --all").stderr == ""
    expect shades.are_intact()
    stderr =
      "retouch: reel/.retouch/history is missing, but the pixels that its repairs covered are "
        + "still saved. Restore it from a backup\n"
    expect results.all(result => result == CommandResult { exit_code: 1, stderr })
  })
}

test "an older history is refused, until recovery is forced" with scenarios {
  with_reel(dusty, () => {
    expect_success("repair 2:2x2+1+0")
    backup = back_up()
    names = all_files().keys().sorted()
    expect_success("repair 4:2x2+1+0")
    write_file(history_file, backup)
    command = each(
      "withdraw --all",
      "withdraw 1 --force",
      "repair 5:1x1+0+0",
      "adopt 4 --force",
      "cut 3",
      "list",
      "recover",
      dusty.init(),
    )
    expect refusal(command) == older_history

    expect_output("recover --force", "")
    expect all_files().keys().sorted() == names
    expect_output("withdraw --all", "withdrew repair 1: 2:2x2+1+0\n")
    expect pixels(2) == "eXXeeXXe" and pixels(4) == "mbbmmbbm"
  })
}

// The highest number of a repair that stands, or 0. It lists a copy, so that nothing is recovered.
fn latest_repair(copy_name: Str) -> Int {
  for name, contents in files_in("reel") { write_file("{copy_name}/{name}", contents) }
  listed = run_command("{copy_name} list")
  expect listed.exit_code == 0
  listed.stdout.lines().filter_map(line => line.trim_prefix("repair ").cut(':').0.to_int()).max()
    else 0
}

// Restores the backup. If that has to be refused, the newest history still gives back the scans.
fn restore(backup: [u8], is_refused: Bool) {
  newest = back_up()
  write_file(history_file, backup)
  if not is_refused {
    expect_success("recover")
    return
  }

  expect refusal("recover") == older_history
  write_file(history_file, newest)
  expect_success("withdraw --all")
  expect dusty.are_intact()
}

test "whatever fails, a backup is refused if and only if a later repair was made" with scenarios {
  with_reel(dusty, () => {
    backup = back_up()

    // A power cut can undo a killed repair, so any cut comes before we ask whether it was made.
    if each(true, false) {
      _ = simulate(() => run_command("reel repair 4:2x2+1+0"))
      power_loss()
    } else {
      _ = simulate(except: [:power_loss], () => run_command("reel repair 4:2x2+1+0"))
    }

    restore(backup, is_refused: latest_repair("copy") == 1)
  })
}

const max_operations = 200

test "a backup from any moment before a repair was made is refused" with scenarios {
  with_reel(dusty, () => {
    operation = each(1..=max_operations)
    (_, taken) = sim.pause_at_file_operation(
      operation,
      1m,
      () => expect_success("repair 4:2x2+1+0"),
      _ => back_up(),
    )

    if operation == max_operations { expect taken is none }  // So no operation was left out.
    if taken is some(backup) { restore(backup, is_refused: backup != back_up()) }
  })
}

test "after any commands, a backup is refused if and only if a later repair stands" (seed: u64)
    with scenarios {
  var rng = random.new(seed)
  with_reel(dusty, () => {
    var backups = List<(List<u8>, Int)>(), made = 0, latest = 0
    for step in 0..1 + rng.below(6) {
      if step == 0 or rng.below(2) == 0 {
        expect_success("list")
        backups.push((back_up(), made))
      }

      repair = "repair {1 + rng.below(6)}:2x2+1+0"
      match rng.below(3) {
        0 if latest > 0 => expect_success("withdraw {latest}")
        1 => {
          operation = 1 + rng.below(max_operations)
          _ = sim.pause_at_file_operation(
            operation,
            1m,
            () => run_command("reel {repair}"),
            _ => kill(),
          )
        }
        else => expect_success(repair)
      }

      latest = latest_repair("copy{step}")
      made = max(made, latest)
    }

    (backup, made_by_then) = backups[rng.below(backups.size)]
    restore(backup, is_refused: latest > made_by_then)
  })
}

// An earlier build left the same packs, and no stamps.
fn remove_stamps() {
  for path in all_files().keys().filter(path => path.ends_with(".stamp")) { remove_file(path) }
}

test "an earlier build's pack passes for a killed repair's, unless its number is too high"
    with scenarios {
  with_reel(dusty, () => {
    backup = back_up()
    count = each(1..=3)
    commands: List<Text> = ["repair 2:2x2+1+0", "repair 4:2x2+1+0", "withdraw 1"]
    for command in commands[..count] { expect_success(command) }
    remove_stamps()
    restore(backup, is_refused: count > 1)
  })
}

test "whatever fails, a forced recovery only succeeds if it accepts the history" with scenarios {
  with_reel(dusty, () => {
    expect_success("repair 2:2x2+1+0")
    backup = back_up()
    for frame in [4, 5] { expect_success("repair {frame}:2x2+1+0") }
    write_file(history_file, backup)
    result = simulate(() => run_command("reel recover --force"))
    if result.exit_code != 0 { expect_success("recover --force") }
    expect_success("withdraw --all")
    expect pixels(2) == "eXXeeXXe" and pixels(4) == "mbbmmbbm"
  })
}
