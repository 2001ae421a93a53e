import system { FakeDisk }

with Fs, Disk, FileInfo, FileControl = FakeDisk.new()

expect frame_number("reel2.0086400.raw") == 86400
expect frame_number("7.raw") == 7
expect frame_number("reel2.raw.raw") is none

fn with_frames(scene: fn(Frames) fails io.Error | Problem) {
  io.make_folders("reel")
  io.save("reel/1.raw", "aabbccddeeffgghhii")
  folder = io.Folder.open_to_edit("reel")
  layout = Layout { width: 3, height: 3, format: :gray16le }
  files = find(folder, layout)
  scene(Frames { folder, layout, files })
}

const corner = Area { frame: 1, left: 1, top: 1, width: 2, height: 2 }

test "a block is read and written in place" {
  with_frames(frames => {
    expect frames.read(corner).bytes == "eeffhhii".bytes
    frames.write([Block { area: corner, bytes: copy "EEFFHHII".bytes }])
    expect io.read_text("reel/1.raw") == "aabbccddEEFFggHHII"
  })
}

test "a frame whose size has changed is neither read nor written" {
  with_frames(frames => {
    io.save("reel/1.raw", "short")
    expect frames.read(corner) fails Problem.wrong_size(..)
    expect frames.write([
      Block { area: corner, bytes: copy "EEFFHHII".bytes },
    ]) fails Problem.wrong_size(..)
  })
}

test "a frame with a second name can't be patched" {
  with_frames(frames => {
    frames.check_patchable(1)
    file_details.make_hard_link("reel/1.raw", "backup")
    expect frames.check_patchable(1) fails Problem.hard_linked(_)
  })
}
