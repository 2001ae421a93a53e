// The command line. README.md describes the commands.
import cli
import io
import ./area { Area, Extent, Frame }
import ./commands { Outcome }
import ./history { RepairId }
import ./layout { Format, Layout }
import ./problem { Problem }
import ./reel { Reel }

// Repairs dust spots in raw film frames, in place, so that any repair can be withdrawn later.
data Options { reel: cli.File, command: Command }

type Command =
  | init(Init)                 // set up a folder of numbered .raw frames
  | repair(spots: List<Text>)  // fill each spot, written FRAME:WIDTHxHEIGHT+LEFT+TOP
  | withdraw(Withdraw)         // take repairs back, and redo the later ones that depended on them
  | cut(frames: Frames)        // mark each frame as the first of a new scene
  | uncut(frames: Frames)      // remove such marks
  | list                       // show the repairs
  | recover                    // roll back a torn change, as every command does first

type Frames = List<Frame> where it.size > 0

data Init {
  width: Extent,   // in pixels
  height: Extent,  // in pixels
  format: Format,  // how a pixel is stored
}

data Withdraw {
  repairs: List<RepairId>,
  all: Bool,  // withdraw every repair
} where all == repairs.is_empty(), "name the repairs to withdraw, or else pass --all"

Options is cli.Cli { reel as "REEL", command as "COMMAND" }
Init is cli.Cli { format as "--format" }
Withdraw is cli.Cli { repairs as "REPAIR" }

const exit_failed = 1
const exit_output_lost = 3

// Returns what to print. The reel is unlocked by then, so a slow reader holds nobody up.
fn run(path: Path, command: Command) -> Text {
  match command {
    :init(Init { width, height, format }) => {
      commands.listing(reel.create(path, Layout { width, height, format }).history)
    }
    :repair(words) => {
      spots = words.map(word => parse_spot(word))
      change_reel(path, opened => commands.repair(opened, spots))
    }
    :withdraw(Withdraw { repairs, all }) => change_reel(path, opened => {
      if all { commands.withdraw_all(opened) } else { commands.withdraw(opened, repairs) }
    })
    :cut(frames) => change_reel(path, opened => commands.cut(opened, frames))
    :uncut(frames) => change_reel(path, opened => commands.uncut(opened, frames))
    :list => commands.listing(reel.open(path).history)
    :recover => {
      reel.recover(path)
      ""
    }
  }
}

fn parse_spot(text: Str) -> Area { area.parse(text) else fail Problem.bad_spot(text) }

fn change_reel(path: Path, command: fn(Reel) -> Outcome fails io.Error | Problem) -> Text {
  opened = reel.open(path)
  Outcome { change, report } = command(opened)
  opened.commit(change)
  report
}

fn main() -> u8 {
  options = cli.read<Options>("retouch") catch e { return cli.report(e) }
  report = run(options.reel.path(), options.command) catch e {
    return io.report(exit_failed, "retouch: {e}")
  }

  io.with_stdout(print => print(report)) catch e {
    return io.report(exit_output_lost, "retouch: the work was done, but its report was lost: {e}")
  }

  0
}
