// Where each pixel's bytes lie in a block.
part of layout

// Whether the bytes are those of the patch's first `count` pixels.
spec fn Layout.has_encoded(self, bytes: [u8], patch: Patch, count: Int) -> Bool {
  bytes.size == count * @format.pixel_size() and every place: Place {
    position = (place.y - patch.area.top) * patch.area.width + place.x - patch.area.left
    if patch.area.has(place) and position < count and @format.fits(patch.at(place)) {
      @format.spells(bytes, position * @format.pixel_size(), patch.at(place))
    }
  }
}

proof fn one_more_pixel(layout: Layout, earlier: [u8], bytes: [u8], patch: Patch, x: Int, y: Int) {
  require 0 <= x < patch.area.width, 0 <= y < patch.area.height
  require layout.has_encoded(earlier, patch, y * patch.area.width + x)
  require bytes.size == earlier.size + layout.format.pixel_size(), earlier.is_prefix_of(bytes)
  require if layout.format.fits(patch.rows[y][x]) {
    layout.format.spells(bytes, earlier.size, patch.rows[y][x])
  }

  claim layout.has_encoded(bytes, patch, y * patch.area.width + x + 1)
}

proof fn same_spelling(format: Format, a: [u8], b: [u8], start: Int, pixel: Pixel) {
  require 0 <= start, start + format.pixel_size() <= a.size, a.size == b.size
  require format.spells(a, start, pixel), format.spells(b, start, pixel)
  claim every at in start..start + format.pixel_size() { a[at] == b[at] }
}

proof fn same_byte(layout: Layout, a: Block, b: Block, at: Int) {
  require a.area == b.area, layout.is_whole(a), layout.is_whole(b), 0 <= at < a.bytes.size
  require every place: Place {
    if a.area.has(place) {
      any pixel: Pixel {
        layout.has_pixel(a, place, pixel) and layout.has_pixel(b, place, pixel)
      }
    }
  }

  claim a.bytes[at] == b.bytes[at]

  size = layout.format.pixel_size()
  position = at / size
  prove 0 <= position < a.area.height * a.area.width
  prove 0 <= position / a.area.width < a.area.height
  place = Place {
    frame: a.area.frame,
    x: a.area.left + position % a.area.width,
    y: a.area.top + position / a.area.width,
  }

  prove a.area.has(place)
  prove every pixel: Pixel {
    if layout.has_pixel(a, place, pixel) and layout.has_pixel(b, place, pixel) {
      a.bytes[at] == b.bytes[at]
    }
  } by {
    same_spelling(layout.format, a.bytes, b.bytes, position * size, pixel)
  }
}
