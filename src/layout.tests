import random
import ./areas { area_of }

test "every format gives back the bytes that it decoded" (format: Format, seed: u64) {
  layout = Layout { width: 9, height: 9, format }
  spot = area_of("1:3x2+4+5")
  var rng = random.new(seed)
  bytes = List.filled_by(layout.block_size(spot), _ => u8(rng.below(256)))
  expect layout.encode(layout.decode(Block { area: spot, bytes })) == Block { area: spot, bytes }
}

test "each format has its own channels and byte order" {
  bytes: List<u8> = [1, 2, 3, 4, 5, 6, 7, 8]
  expect Format.gray.read_pixel(bytes) == 0x01
  expect Format.gray16le.read_pixel(bytes) == 0x0201
  expect Format.gray16be.read_pixel(bytes) == 0x0102
  expect Format.rgb24.read_pixel(bytes) == 0x0003_0002_0001
  expect Format.rgb48le.read_pixel(bytes) == 0x0605_0403_0201
  expect Format.rgb48be.read_pixel(bytes) == 0x0506_0304_0102
  expect Format.rgba.read_pixel(bytes) == 0x0004_0003_0002_0001
  expect Format.rgba64le.read_pixel(bytes) == 0x0807_0605_0403_0201
  expect Format.rgba64be.read_pixel(bytes) == 0x0708_0506_0304_0102
}

test "a spot may reach the frame's last byte, but not go past an edge" {
  layout = Layout { width: 10, height: 4, format: :rgb48le }
  corner = area_of("1:3x2+7+2")
  expect layout.row_offset(corner, 1) + layout.row_size(corner) == layout.frame_size()
  expect layout.contains(corner)
  expect not layout.contains(area_of(each("1:4x2+7+2", "1:3x3+7+2")))
}

test "white has every bit of its bytes set" {
  format = each(Format.all)
  expect format.white() == format.read_pixel(List.filled(8, u8(0xff)))
}
