// How a frame file holds its pixels: row by row from the top, with no header and no padding.
part proofs/layout

import bytes { Bytes }
import ./area { Area, Extent, Place }
import ./patch { Patch, Pixel, channel }

type Channels = Int where 1 <= it <= 4

table Sample    | size: Int {
  byte          | 1
  little_endian | 2
  big_endian    | 2
}

// The names are FFmpeg's. The order of the channels doesn't matter, since each is blended alone.
pub table Format | channels: Channels | sample: Sample {
  gray           | 1                  | :byte
  gray16le       | 1                  | :little_endian
  gray16be       | 1                  | :big_endian
  rgb24          | 3                  | :byte
  rgb48le        | 3                  | :little_endian
  rgb48be        | 3                  | :big_endian
  rgba           | 4                  | :byte
  rgba64le       | 4                  | :little_endian
  rgba64be       | 4                  | :big_endian
}

pub fn Format.pixel_size(self) -> Int { @channels * @sample.size }

// The pixel that has the largest value in each of the format's channels.
pub fn Format.white(self) -> Pixel {
  claim every pixel: Pixel {
    @fits(pixel) == every index in 0..4 { channel(pixel, index) <= channel(result, index) }
  }

  largest: Pixel = if @sample is :byte { 0x00ff_00ff_00ff_00ff } else { 0xffff_ffff_ffff_ffff }
  largest >> (16 * (4 - @channels))
}

// One channel of the pixel whose bytes begin at `start`. It's 0 if the format has no such channel.
spec fn Format.sample_at(self, bytes: [u8], start: Int, index: Int) -> Int {
  if index >= @channels { return 0 }
  match @sample {
    :byte => byte_at(bytes, start + index)
    :little_endian =>
      byte_at(bytes, start + 2 * index) + 256 * byte_at(bytes, start + 2 * index + 1)
    :big_endian => 256 * byte_at(bytes, start + 2 * index) + byte_at(bytes, start + 2 * index + 1)
  }
}

spec fn byte_at(bytes: [u8], at: Int) -> Int { bytes.get(at) else 0 }

// Whether the bytes from `start` on are this pixel's.
spec fn Format.spells(self, bytes: [u8], start: Int, pixel: Pixel) -> Bool {
  every index in 0..4 { channel(pixel, index) == @sample_at(bytes, start, index) }
}

// Whether the format has a way to spell the pixel.
pub spec fn Format.fits(self, pixel: Pixel) -> Bool {
  every index in 0..4 {
    channel(pixel, index)
      <= if index >= @channels { 0 } else if @sample is :byte { 0xff } else { 0xffff }
  }
}

// Reads a pixel from the start of `bytes`.
fn Format.read_pixel(self, bytes: [u8]) -> Pixel {
  claim @spells(bytes, 0, result) and @fits(result)

  var pixel: Pixel = 0
  for index in 0..@channels {
    sample = match @sample {
      :byte => u16(bytes[index])
      :little_endian => bytes.load_le16(2 * index)
      :big_endian => bytes.load_be16(2 * index)
    }

    pixel |= u64(sample) << (16 * index)
  }

  pixel
}

fn Format.put_pixel(self, pixel: Pixel, edit bytes: List<u8>) {
  claim bytes.size == old bytes.size + @pixel_size() and (old bytes).is_prefix_of(bytes)
  claim if @fits(pixel) { @spells(bytes, old bytes.size, pixel) }

  for index in 0..@channels {
    sample = u16((pixel >> (16 * index)) & 0xffff)
    match @sample {
      :byte => bytes.push(u8(sample))
      :little_endian => bytes.put_le16(sample)
      :big_endian => bytes.put_be16(sample)
    }
  }
}

pub data Layout { width: Extent, height: Extent, format: Format }

pub Layout is Bytes

pub Layout is Shown {
  fn text(self) -> Text { "{@width}x{@height} {@format.name}" }
}

// The pixels of an area as the frame file spells them, with one row after another.
pub data Block { area: Area, bytes: List<u8> }

pub Block is Bytes

pub fn Layout.frame_size(self) -> Int { @width * @height * @format.pixel_size() }
pub fn Layout.row_size(self, area: Area) -> Int { area.width * @format.pixel_size() }
pub fn Layout.block_size(self, area: Area) -> Int { area.height * @row_size(area) }

pub fn Layout.contains(self, area: Area) -> Bool {
  area.right() <= @width and area.bottom() <= @height
}

pub spec fn Layout.has_place(self, place: Place) -> Bool {
  0 <= place.x < @width and 0 <= place.y < @height
}

// Whether all of these bytes of a frame file belong to pixels in the area.
pub spec fn Layout.is_within(self, area: Area, start: Int, size: Int) -> Bool {
  every offset in start..start + size {
    pixel = offset / @format.pixel_size()
    area.left <= pixel % @width < area.right() and area.top <= pixel / @width < area.bottom()
  }
}

// Where a pixel's bytes begin in the frame file.
pub spec fn Layout.offset_of(self, x: Int, y: Int) -> Int {
  (y * @width + x) * @format.pixel_size()
}

// Whether these are the bytes of one of the block's rows, and this is their place in the frame
// file.
pub spec fn Layout.is_row(self, block: Block, row: Int, at: Int, data: [u8]) -> Bool {
  size = block.area.width * @format.pixel_size()
  at == @offset_of(block.area.left, block.area.top + row)
    and data.size == size
    and appears_at(block.bytes, data, row * size)
}

// Whether a frame file with these contents has the block's bytes in the block's area.
pub spec fn Layout.file_has(self, contents: [u8], block: Block) -> Bool {
  @is_whole(block) and @has_rows(contents, block.area, block.bytes, block.area.height)
}

pub spec fn Layout.has_rows(self, contents: [u8], area: Area, bytes: [u8], count: Int) -> Bool {
  size = area.width * @format.pixel_size()
  every row in 0..count {
    every at in 0..size {
      bytes.get(row * size + at) == contents.get(@offset_of(area.left, area.top + row) + at)
    }
  }
}

// Where one of the area's rows starts in the frame file.
pub fn Layout.row_offset(self, area: Area, row: Int) -> Int {
  require @contains(area), 0 <= row < area.height
  claim @is_within(area, result, @row_size(area))

  ((area.top + row) * @width + area.left) * @format.pixel_size()
}

// Whether the block has this pixel at a place in its area.
pub spec fn Layout.has_pixel(self, block: Block, place: Place, pixel: Pixel) -> Bool {
  position = (place.y - block.area.top) * block.area.width + place.x - block.area.left
  @format.spells(block.bytes, position * @format.pixel_size(), pixel)
}

pub spec fn Layout.is_whole(self, block: Block) -> Bool {
  block.bytes.size == block.area.height * block.area.width * @format.pixel_size()
}

// Whether the block's bytes are the patch's pixels.
pub spec fn Layout.spells(self, block: Block, patch: Patch) -> Bool {
  every place: Place {
    if patch.area.has(place) { @has_pixel(block, place, patch.at(place)) }
  }
}

pub spec fn Layout.fits(self, patch: Patch) -> Bool {
  every place: Place {
    if patch.area.has(place) { @format.fits(patch.at(place)) }
  }
}

pub fn Layout.decode(self, block: Block) -> Patch {
  require block.bytes.size == @block_size(block.area)
  claim result.area == block.area and @spells(block, result) and @fits(result)

  Patch.filled_by(block.area, (x, y) => {
    @format.read_pixel(block.bytes[(y * block.area.width + x) * @format.pixel_size()..])
  })
}

pub fn Layout.encode(self, patch: Patch) -> Block {
  claim result.area == patch.area and @is_whole(result)
  claim if @fits(patch) { @spells(result, patch) }

  var bytes = List<u8>()
  bytes.reserve(@block_size(patch.area))
  for y, row in patch.rows {
    for x, pixel in row {
      // The rows above have been written, and so has this one up to x.
      invariant @has_encoded(bytes, patch, y * patch.area.width + x)

      spec earlier = bytes
      @format.put_pixel(pixel, edit bytes)
      proof one_more_pixel(self, earlier, bytes, patch, x, y)
    }
  }

  Block { area: patch.area, bytes }
}

// Bytes turn into pixels and back unchanged.
pub proof fn bytes_survive(layout: Layout, block: Block) {
  require layout.is_whole(block)
  claim if layout.encode(layout.decode(block)) returns encoded { encoded == block }

  if layout.encode(layout.decode(block)) returns encoded {
    same_pixels_same_bytes(layout, encoded, block)
  }
}

// There's only one way to spell a rectangle of pixels. So to restore its pixels is to restore its
// bytes.
pub proof fn same_pixels_same_bytes(layout: Layout, a: Block, b: Block) {
  require a.area == b.area, layout.is_whole(a), layout.is_whole(b)
  require every place: Place {
    if a.area.has(place) {
      any pixel: Pixel {
        layout.has_pixel(a, place, pixel) and layout.has_pixel(b, place, pixel)
      }
    }
  }

  claim a == b

  prove every at in 0..a.bytes.size { a.bytes[at] == b.bytes[at] } by {
    same_byte(layout, a, b, at)
  }
}

// Nor can the same bytes be two different pixels.
pub proof fn same_bytes_same_pixel(layout: Layout, block: Block, place: Place, a: Pixel, b: Pixel) {
  about layout.has_pixel(block, place, a), layout.has_pixel(block, place, b)

  require layout.has_pixel(block, place, a), layout.has_pixel(block, place, b)

  claim a == b
}

// A block that's read from a frame file has the file's pixels, each in its own place.
pub proof fn block_has_files_pixels(
  layout: Layout,
  contents: [u8],
  block: Block,
  place: Place,
  pixel: Pixel,
) {
  require layout.file_has(contents, block), block.area.has(place)
  claim layout.has_pixel(block, place, pixel)
    == layout.format.spells(contents, layout.offset_of(place.x, place.y), pixel)
}
