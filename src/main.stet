// The command line. README.md describes the commands.
import cli
import io
import ./area { Extent }
import ./history { History }
import ./layout { Format, Layout }
import ./reel

// Repairs dust spots in raw film frames, in place, so that any repair can be withdrawn later.
data Options { reel: cli.File, command: Command }

type Command =
  | init(Init)  // set up a folder of numbered .raw frames
  | list        // show the reel

data Init {
  width: Extent,   // in pixels
  height: Extent,  // in pixels
  format: Format,  // how a pixel is stored
}

Options is cli.Cli { reel as "REEL", command as "COMMAND" }
Init is cli.Cli { format as "--format" }

const exit_failed = 1
const exit_output_lost = 3

// Returns what to print. The reel is unlocked by then, so a slow reader holds nobody up.
fn run(path: Path, command: Command) -> Text {
  match command {
    :init(Init { width, height, format }) => {
      listing(reel.create(path, Layout { width, height, format }).history)
    }
    :list => listing(reel.open(path).history)
  }
}

fn listing(history: History) -> Text {
  "{history.film.files.size.with_noun("frame", "frames")} of {history.layout}\n"
}

fn main() -> u8 {
  options = cli.read<Options>("retouch") catch e { return cli.report(e) }
  report = run(options.reel.path(), options.command) catch e {
    return io.report(exit_failed, "retouch: {e}")
  }

  io.with_stdout(print => print(report)) catch e {
    return io.report(exit_output_lost, "retouch: the work was done, but its report was lost: {e}")
  }

  0
}
