// The frame files, which are read and patched in place, a row of a spot at a time.
import file_details
import io
import ./area { Area, Frame }
import ./history { History }
import ./layout { Block, Layout }
import ./problem { Problem }

const suffix = ".raw"

pub data Frames { folder: read io.Folder, layout: Layout, files: read Map<Frame, Text> }

pub fn of(folder: io.Folder, history: History) -> Frames {
  Frames { folder, layout: history.layout, files: history.film.files }
}

pub fn touched_by(blocks: [Block]) -> Set<Frame> { Set.of(blocks.map(block => block.area.frame)) }

// Finds the frames in a folder, and checks that each has the layout's size.
pub fn find(folder: io.Folder, layout: Layout) -> Map<Frame, Text> {
  var files = Map<Frame, Text>()
  for name in folder.list_names() {
    if name.starts_with(".") or not name.ends_with(suffix) { continue }
    frame = frame_number(name) else fail Problem.unnumbered(name)
    if files.get(frame) is some(other) { fail Problem.same_number(other, name) }
    check_size(folder.open(name), layout)
    files[frame] = name
  }

  if files.is_empty() { fail Problem.no_frames }
  files
}

// The digits just before the suffix.
fn frame_number(name: Str) -> Frame? {
  stem = (try name.strip_suffix(suffix)).bytes
  start = stem.find_last_where(byte => not byte.is_digit()).map(at => at + 1) else 0
  Frame.of(try stem[start..].parse_digits(10))
}

fn check_size(file: io.File, layout: Layout) {
  size = file.size()
  if size != layout.frame_size() { fail Problem.wrong_size(file.name, size, layout) }
}

// The name by which claims know a frame's file.
pub spec fn Frames.is_named(self, frame: Frame, name: Str) -> Bool {
  @files.get(frame) is some(file) and name == @folder.name_of(file)
}

pub fn Frames.read(self, area: Area) -> Block {
  claim if succeeds { result.area == area and @layout.is_whole(result) }

  // It returns the bytes that the frame's file has in the area.
  claim never uses files except [files.read]
  claim every name: Text, contents: List<u8> {
    if succeeds and @is_named(area.frame, name) and io.holds(name, contents) {
      @layout.file_has(contents, result)
    }
  }

  file = @folder.open(@files[area.frame])
  check_size(file, @layout)

  var bytes = List<u8>()
  bytes.reserve(@layout.block_size(area))
  for row in 0..area.height {
    invariant bytes.size == row * @layout.row_size(area)
    invariant every contents: List<u8> {
      if io.holds(file.name, contents) { @layout.has_rows(contents, area, bytes, row) }
    }

    at = @layout.row_offset(area, row)
    bytes.extend(file.read_exact(at, @layout.row_size(area)) else fail file.error(:changed))
  }

  Block { area, bytes }
}

// Fails unless the frame's file is there, and has the right size.
pub fn Frames.check_readable(self, frame: Frame) {
  check_size(@folder.open(@files[frame]), @layout)
}

// Whether each of these frames' files has been synced, and so has the folder that names them.
pub spec fn are_synced(files: Map<Frame, Text>, frames: [Frame]) -> Bool {
  every frame in frames {
    if files.get(frame) is some(name) { is_synced(name) and is_synced("") }
  }
}

spec fn is_synced(name: Str) -> Bool {
  any io.Folder.sync(_, synced) returned _ { synced == name }
}

// Makes what other programs wrote to these frames durable, without opening them to write. It
// passes over one that's missing, which `check_readable` refuses.
pub fn Frames.sync(self, frames: [Frame]) {
  claim if succeeds { are_synced(@files, frames) }

  for done, frame in frames {
    invariant every earlier in frames[..done] {
      if @files.get(earlier) is some(name) { is_synced(name) }
    }

    if @files.get(frame) is some(name) { @folder.sync(name) }
  }

  if not frames.is_empty() { @folder.sync() }
}

// Fails unless the frame can be patched.
pub fn Frames.check_patchable(self, frame: Frame) { _ = @open_to_write(frame) }

// The blocks are durable when this returns. A frame is synced once for each run of its blocks.
pub fn Frames.write(self, blocks: [Block]) {
  // It writes just these blocks, each to its own frame.
  claim before write_block(file, layout, block) {
    blocks.has(block) and layout == @layout and @is_named(block.area.frame, file.name)
  }

  // No file is written unless it was just found to have no other name.
  claim before write_block(file, _, _) {
    last link_count(counted) returned links and counted.name == file.name and links <= 1
  }

  claim if succeeds {
    every block in blocks { write_block(block: block) returned _ }
  }

  claim if succeeds {
    after write_block(written, _, _) returned _ {
      any io.File.sync(synced) returned _ { synced.name == written.name }
    }
  }

  runs = blocks.chunks_by(block => block.area.frame)
  prove every block in blocks {
    any run in runs { run.has(block) }
  }

  for done, run in runs {
    invariant every written in runs[..done] {
      every block in written { write_block(block: block) returned _ }
    }

    file = @open_to_write(run[0].area.frame)
    for block in run { write_block(file, @layout, block) }

    file.sync()
  }
}

// A hard link would carry the patch to another frame, or to a backup.
fn Frames.open_to_write(self, frame: Frame) -> io.File {
  file = @folder.open_to_write(@files[frame], create: false)
  check_size(file, @layout)
  if link_count(file) > 1 { fail Problem.hard_linked(file.name) }
  file
}

fn link_count(file: io.File) -> Int { file_details.metadata_of(file).links }

fn write_block(file: io.File, layout: Layout, block: Block) {
  claim before io.File.write_at(_, at, data) { layout.is_within(block.area, at, data.size) }

  // It writes every row of the block, in its place, and nothing else.
  claim before io.File.write_at(written, at, data) {
    written.name == file.name
      and any row in 0..block.area.height { layout.is_row(block, row, at, data) }
  }

  claim if succeeds {
    every row in 0..block.area.height {
      any io.File.write_at(_, at, data) returned _ { layout.is_row(block, row, at, data) }
    }
  }

  size = layout.row_size(block.area)
  for row in 0..block.area.height {
    file.write_at(layout.row_offset(block.area, row), block.bytes[row * size..(row + 1) * size])
  }
}
