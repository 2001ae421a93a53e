// Ties the bytes in the files to what repairs mean.
import ./area { Place }
import ./film { Step, are_for }
import ./layout { Block, Layout, same_pixels_same_bytes }
import ./patch { Patch }
import ./replay { Pixels, pixel_after, pixel_in }

// Whether frames of this layout could have had these pixels.
pub spec fn could_be_scans(layout: Layout, scans: Pixels) -> Bool {
  every place: Place { layout.format.fits(pixel_in(scans, place)) }
}

// Whether the block's bytes are the pixels that the steps leave on the scans.
pub spec fn shows(layout: Layout, block: Block, scans: Pixels, steps: [Step]) -> Bool {
  opaque
  layout.is_whole(block) and every place: Place {
    if block.area.has(place) {
      layout.has_pixel(block, place, pixel_after(scans, steps, place))
    }
  }
}

pub fn encode_all(layout: Layout, patches: [Patch]) -> List<Block> {
  claim result.map(block => block.area) == patches.map(patch => patch.area)
  claim every scans: Pixels, earlier: [Step], steps: [Step] {
    if could_be_scans(layout, scans)
        and are_for(layout, earlier + steps)
        and every patch in patches { replay.shows(patch, scans, earlier + steps) } {
      every block in result { shows(layout, block, scans, earlier + steps) }
    }
  }

  prove every scans: Pixels, earlier: [Step], steps: [Step], patch: Patch {
    if could_be_scans(layout, scans)
        and are_for(layout, earlier + steps)
        and replay.shows(patch, scans, earlier + steps) {
      layout.fits(patch)
    }
  } by {
    rendered_fits(layout, patch, scans, earlier + steps)
  }

  patches.map(patch => layout.encode(patch))
}

// No repair makes a pixel that the format can't spell.
proof fn repairs_fit(layout: Layout, scans: Pixels, steps: [Step], place: Place) {
  require could_be_scans(layout, scans), are_for(layout, steps)
  claim layout.format.fits(pixel_after(scans, steps, place))

  if steps.last() is some(last) {
    earlier = steps[..steps.size - 1]
    repairs_fit(layout, scans, earlier, place)
    repairs_fit(layout, scans, earlier, last.spot.carry(place, last.before))
    repairs_fit(layout, scans, earlier, last.spot.carry(place, last.after))
  }
}

pub proof fn decoded_shows(
  layout: Layout,
  block: Block,
  patch: Patch,
  scans: Pixels,
  steps: [Step],
) {
  require patch.area == block.area, layout.spells(block, patch), shows(layout, block, scans, steps)
  claim replay.shows(patch, scans, steps)
}

proof fn rendered_fits(layout: Layout, patch: Patch, scans: Pixels, steps: [Step]) {
  require could_be_scans(layout, scans), are_for(layout, steps), replay.shows(patch, scans, steps)
  claim layout.fits(patch)

  prove every place: Place { layout.format.fits(pixel_after(scans, steps, place)) } by {
    repairs_fit(layout, scans, steps, place)
  }
}

pub proof fn shows_the_same(layout: Layout, block: Block, scans: Pixels, a: [Step], b: [Step]) {
  require shows(layout, block, scans, a)
  require every place: Place {
    if block.area.has(place) { pixel_after(scans, a, place) == pixel_after(scans, b, place) }
  }

  claim shows(layout, block, scans, b)
}

// Once no repair stands, a block that's written has the very bytes that were scanned.
pub proof fn scans_come_back(layout: Layout, scans: Pixels, scanned: Block, written: Block) {
  require scanned.area == written.area
  require shows(layout, scanned, scans, []), shows(layout, written, scans, [])
  claim written.bytes == scanned.bytes

  same_pixels_same_bytes(layout, scanned, written)
}
