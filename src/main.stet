// The command line. README.md describes the commands.
import cli
import io
import sockets
import ./area { Extent, Frame }
import ./commands { Outcome, Request }
import ./frames
import ./history { RepairId }
import ./history_file
import ./layout { Format, Layout }
import ./mark { Mark }
import ./originals
import ./problem { Problem }
import ./reel { Reel }
import ./rollback
import ./signals

// Repairs dust spots in raw film frames, in place, so that any repair can be withdrawn later.
data Options { reel: cli.File, command: Command }

type Command =
  | init(InitOptions)  // set up a folder of numbered .raw frames
  | repair(RepairOptions)  // fill each spot, written FIRST[-LAST]:WIDTHxHEIGHT+LEFT+TOP[@DX,DY]
  | withdraw(WithdrawOptions)  // take repairs back, and redo the later ones that depended on them
  | cut(frames: FrameNumbers)  // mark each frame as the first of a new scene
  | uncut(frames: FrameNumbers)  // remove such marks
  | adopt(AdoptOptions)  // take each frame as its new scan, and drop its repairs
  | list  // show the repairs
  | recover(RecoverOptions)  // roll back a torn change, as every command does first

type FrameNumbers = List<Frame> where it.size > 0

data InitOptions {
  width: Extent,   // in pixels
  height: Extent,  // in pixels
  format: Format,  // how a pixel is stored
}

data RepairOptions {
  spots: List<Text>,
  from: List<cli.FileOrDash>,  // read more spots from this file, one on each line
  is_matched: Bool,            // match each fill's brightness to the pixels around its spot
} where not spots.is_empty() or not from.is_empty(), "name some spots, or pass --from"

data WithdrawOptions {
  repairs: List<RepairId>,
  all: Bool,    // withdraw every repair
  force: Bool,  // even where another program has changed the repaired pixels
} where all == repairs.is_empty(), "name the repairs to withdraw, or else pass --all"

data AdoptOptions {
  frames: FrameNumbers,
  force: Bool,  // even a frame that still holds what its repairs left
}

data RecoverOptions {
  force: Bool,  // even over pixels that the torn change didn't write, or with an older history
}

Options is cli.Cli { reel as "REEL", command as "COMMAND" }
InitOptions is cli.Cli { format as "--format" }

RepairOptions is cli.Cli {
  spots as "SPOT", from as "--from FILE", is_matched as "--match"
}

WithdrawOptions is cli.Cli { repairs as "REPAIR" }
AdoptOptions is cli.Cli { frames as "FRAME" }
RecoverOptions is cli.Cli

// The only change that's made is the one that was decided on, from the history that was found.
claim before Reel.commit(opened, change, _) inside change_reel {
  Reel.commit never called and any commands.decide(asked, _) returned outcome {
    identical(asked.history, opened.history) and identical(outcome.change, change)
  }
}

// There's no other way to make a change, or to save a history.
claim never uses Reel.commit except [change_reel]
claim never uses reel.Reel.apply except [Reel.commit]
claim never uses history_file.save except [reel.create, reel.Reel.apply, rollback.settle]

// Frames are only written under a journal, and only through `write_block`.
claim never uses frames.Frames.write except [reel.Reel.apply, rollback.settle]

// Signals wait whenever frames are being written.
claim before frames.Frames.write(_, _) inside sockets.receive_signals { true }

claim never uses files except [
  files.read,
  io.Folder.open_to_edit,
  io.Folder.lock,
  io.Folder.make_folders,
  io.Folder.sync,
  io.File.sync,
  frames.Frames.open_to_write,
  frames.write_block,
  history_file.save,
  originals.save,
  originals.remove_all_but,
  originals.remove_unmade,
]

// Saved pixels are only freed by the functions whose claims say which.
claim never uses originals.remove_all_but except [reel.Reel.commit, rollback.recover]
claim never uses originals.remove_unmade except [reel.Reel.back_out, rollback.settle]

const exit_failed = 1
const exit_output_lost = 3

// Returns what to print. The reel is unlocked by then, so a slow reader holds nobody up.
fn run(path: Path, command: Command) -> Text {
  // Each --force lifts just its own refusal.
  claim before rollback.settle(_, _, forced) {
    if forced { command is :recover(RecoverOptions { force: true }) }
  }

  claim before Reel.commit(_, _, forced) {
    if forced { command is :withdraw(WithdrawOptions { force: true, .. }) }
  }

  match command {
    :init(InitOptions { width, height, format }) => {
      commands.listing(reel.create(path, Layout { width, height, format }).history)
    }
    :repair(options) => {
      var spots = options.spots.map(text => parse_spot(text))
      for file in options.from { spots.append(read_spots(file.path())) }
      change_reel(path, :repair(spots, options.is_matched))
    }
    :withdraw(WithdrawOptions { repairs, all, force }) => {
      change_reel(path, if all { :withdraw_all } else { :withdraw(repairs) }, force)
    }
    :cut(frames) => change_reel(path, :cut(frames))
    :uncut(frames) => change_reel(path, :uncut(frames))
    :adopt(AdoptOptions { frames, force }) => change_reel(path, :adopt(frames, force))
    :list => commands.listing(reel.open(path).history)
    :recover(RecoverOptions { force }) => {
      rollback.recover(path, force)
      ""
    }
  }
}

fn parse_spot(text: Str) -> Mark { mark.parse(text) else fail Problem.bad_spot(text) }

// Reads standard input if there's no path.
fn read_spots(path: Path?) -> List<Mark> {
  var spots = List<Mark>(), line_number = 0
  io.reader_or_stdin(path).each_line(line => {
    line_number += 1
    text = line.cut('#').0.trim().utf8_lossy()
    if not text.is_empty() {
      spots.push(mark.parse(text) else fail Problem.bad_spot_line(line_number))
    }
  })

  spots
}

fn change_reel(path: Path, request: Request, force: Bool = false) -> Text {
  claim before commands.decide(_, asked) { asked == request }
  claim before Reel.commit(_, _, forced) { forced == force }
  claim if succeeds { Reel.commit returned _ }

  // No frame is adopted until it's on the disk, under its name.
  claim before Reel.commit(opened, _, _) {
    if request is :adopt(adopted, _) { frames.are_synced(opened.history.film.files, adopted) }
  }

  opened = reel.open(path, new_scans: if request is :adopt(adopted, _) { adopted } else { [] })
  Outcome { change, report } = commands.decide(opened, request)
  _ = signals.hold(() => opened.commit(change, force))
  report
}

fn main() -> u8 {
  options = cli.read<Options>("retouch") catch e { return cli.report(e) }
  report = run(options.reel.path(), options.command) catch e {
    return io.report(exit_failed, "retouch: {e}")
  }

  io.with_stdout(print => print(report)) catch e {
    return io.report(exit_output_lost, "retouch: the work was done, but its report was lost: {e}")
  }

  0
}
