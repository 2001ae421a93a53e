// How a frame file holds its pixels: row by row from the top, with no header and no padding.
import bytes { Bytes }
import ./area { Area, Extent }
import ./patch { Patch, Pixel }

type Channels = Int where 1 <= it <= 4

table Sample    | size: Int {
  byte          | 1
  little_endian | 2
  big_endian    | 2
}

// The names are FFmpeg's. The order of the channels doesn't matter, since each is blended alone.
pub table Format | channels: Channels | sample: Sample {
  gray           | 1                  | :byte
  gray16le       | 1                  | :little_endian
  gray16be       | 1                  | :big_endian
  rgb24          | 3                  | :byte
  rgb48le        | 3                  | :little_endian
  rgb48be        | 3                  | :big_endian
  rgba           | 4                  | :byte
  rgba64le       | 4                  | :little_endian
  rgba64be       | 4                  | :big_endian
}

pub fn Format.pixel_size(self) -> Int { @channels * @sample.size }

// Reads a pixel from the start of `bytes`.
fn Format.read_pixel(self, bytes: [u8]) -> Pixel {
  var pixel: Pixel = 0
  for channel in 0..@channels {
    sample = match @sample {
      :byte => u16(bytes[channel])
      :little_endian => bytes.load_le16(2 * channel)
      :big_endian => bytes.load_be16(2 * channel)
    }

    pixel |= u64(sample) << (16 * channel)
  }

  pixel
}

fn Format.put_pixel(self, pixel: Pixel, edit bytes: List<u8>) {
  for channel in 0..@channels {
    sample = u16((pixel >> (16 * channel)) & 0xffff)
    match @sample {
      :byte => bytes.push(u8(sample))
      :little_endian => bytes.put_le16(sample)
      :big_endian => bytes.put_be16(sample)
    }
  }
}

pub data Layout { width: Extent, height: Extent, format: Format }

pub Layout is Bytes

pub Layout is Shown {
  fn text(self) -> Text { "{@width}x{@height} {@format.name}" }
}

// The pixels of an area as the frame file spells them, with one row after another.
pub data Block { area: Area, bytes: List<u8> }

pub Block is Bytes

pub fn Layout.frame_size(self) -> Int { @width * @height * @format.pixel_size() }
pub fn Layout.row_size(self, area: Area) -> Int { area.width * @format.pixel_size() }
pub fn Layout.block_size(self, area: Area) -> Int { area.height * @row_size(area) }

pub fn Layout.contains(self, area: Area) -> Bool {
  area.right() <= @width and area.bottom() <= @height
}

// Whether all of these bytes of a frame file belong to pixels in the area.
pub spec fn Layout.is_within(self, area: Area, start: Int, size: Int) -> Bool {
  every offset in start..start + size {
    pixel = offset / @format.pixel_size()
    area.left <= pixel % @width < area.right() and area.top <= pixel / @width < area.bottom()
  }
}

// Where one of the area's rows starts in the frame file.
pub fn Layout.row_offset(self, area: Area, row: Int) -> Int {
  require @contains(area), 0 <= row < area.height
  claim @is_within(area, result, @row_size(area))

  ((area.top + row) * @width + area.left) * @format.pixel_size()
}

pub fn Layout.decode(self, block: Block) -> Patch {
  require block.bytes.size == @block_size(block.area)

  Patch.filled_by(block.area, (x, y) => {
    @format.read_pixel(block.bytes[(y * block.area.width + x) * @format.pixel_size()..])
  })
}

pub fn Layout.encode(self, patch: Patch) -> Block {
  var bytes = List<u8>()
  bytes.reserve(@block_size(patch.area))
  for row in patch.rows {
    for pixel in row { @format.put_pixel(pixel, edit bytes) }
  }

  Block { area: patch.area, bytes }
}
