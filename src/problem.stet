// Why a command was refused.
import system
import ./area { Frame }
import ./layout { Layout }
import ./mark { Mark, Motion }

pub type Problem =
  | not_set_up
  | already_set_up
  | no_frames
  | unnumbered(name: Text)
  | same_number(first: Text, second: Text)
  | wrong_size(name: Text, size: Int, layout: Layout)
  | hard_linked(name: Text)
  | changed_outside(frames: List<Frame>)
  | changed_while_torn(frames: List<Frame>)
  | damaged(name: Text)
  | lost_history(name: Text)
  | older_history(name: Text)
  | bad_spot(text: Text)
  | bad_spot_line(line_number: Int)
  | no_frame(Frame)
  | backward(Mark)
  | outside_frame(Mark, Layout)
  | no_lender(Frame, Mark)
  | no_repair(id: Size)
  | no_cut(Frame)
  | stranded(ids: List<Size>)
  | still_repaired(frames: List<Frame>)
  | maybe_repaired(frames: List<Frame>)

pub Problem is Shown {
  fn text(self) -> LogLine { system.unquoted_line(@message()) }
}

const spot_form = "FIRST[-LAST]:WIDTHxHEIGHT+LEFT+TOP[@DX,DY]"

fn Problem.message(self) -> Text {
  match self {
    :not_set_up => "the reel isn't set up yet: run init first"
    :already_set_up => "the reel is already set up"
    :no_frames => "the folder has no frames, with names such as 0001.raw"
    :unnumbered(name) => "{name} has no frame number before .raw"
    :same_number(first, second) => "{first} and {second} have the same frame number"
    :wrong_size(name, size, layout) => {
      "{name} has {size} bytes, but a {layout} frame has {layout.frame_size()}"
    }
    :hard_linked(name) => "{name} has another hard link, which would change along with it"
    :changed_outside(frames) => {
      it_is = if frames.size == 1 { "it's" } else { "one is" }
      "another program has changed the repaired pixels of {name_all(frames)}. Put them back, or "
        + "use withdraw --force to overwrite them. If {it_is} a new scan, adopt it"
    }
    :changed_while_torn(frames) => {
      "rolling back a torn change would overwrite pixels that it didn't write, so keep a copy of "
        + "any new scan before you run recover --force. Those pixels are in {name_all(frames)}"
    }
    :damaged(name) => "{name} is damaged"
    :lost_history(name) => {
      "{name} is missing, but the pixels that its repairs covered are still saved. Restore it "
        + "from a backup"
    }
    :older_history(name) => {
      "{name} is older than the saved pixels, some of which are a later repair's. Restore a newer "
        + "history, or use recover --force to free those and keep their fills for good"
    }
    :bad_spot(text) => "'{text}' isn't a spot, which looks like {spot_form}"
    :bad_spot_line(number) => "line {number} isn't a spot, which looks like {spot_form}"
    :no_frame(frame) => "there's no frame {frame}"
    :backward(spot) => "the span of {spot} runs backward"
    :outside_frame(spot, layout) => "{spot} doesn't fit in a {layout} frame"
    :no_lender(frame, spot) if spot.last == spot.area.frame and spot.motion == Motion {} => {
      "frame {frame} has no neighbor in its scene to borrow from"
    }
    :no_lender(frame, spot) => {
      "frame {frame} has nothing to borrow from for {spot}. A lender has to be just outside the "
        + "span, in that frame's scene, and have all of the shifted rectangle"
    }
    :no_repair(id) => "there's no repair {id}"
    :no_cut(frame) => "there's no cut before frame {frame}"
    :stranded(ids) => {
      list = ids.map(id => "{id}").join(" ")
      "these repairs would have no neighbor to borrow from, so withdraw them first: {list}"
    }
    :still_repaired([frame]) => {
      "frame {frame} still holds what its repairs left, so it doesn't look like a new scan. Use "
        + "adopt --force to give up the pixels that they covered"
    }
    :still_repaired(frames) => {
      "{name_all(frames)} still hold what their repairs left, so they don't look like new scans. "
        + "Use adopt --force to give up the pixels that they covered"
    }
    :maybe_repaired(frames) => {
      "{name_all(frames)} may still hold what repairs left, and after a forced withdrawal adopt "
        + "can't tell. Use adopt --force to give up the pixels that they covered"
    }
  }
}

fn name_all(frames: [Frame]) -> Text { frames.sorted().map(frame => "frame {frame}").join(", ") }
