// Works out the pixels that repairs leave, from the frames on the disk and their saved originals.
part of reel

// Returns the pixels that new repairs leave in their spots.
pub fn Reel.render_onto_frames(self, steps: [Step]) -> List<Block> {
  claim if succeeds {
    result.map(block => block.area) == steps.map(step => step.spot)
  }

  claim every scans: Pixels {
    if succeeds and @is_from(scans) and are_for(@history.layout, steps) {
      every block in result {
        shows(@history.layout, block, scans, @history.standing() + steps)
      }
    }
  }

  patches = with Footage = Overlay { frames: @frames(), layers: Layers.new() } {
    replay.render(steps, steps.map(step => step.spot))
  }

  prove every scans: Pixels {
    if @is_from(scans) { replay.footage_is(scans, @history.standing()) }
  }

  prove if are_for(@history.layout, steps) { are_for(@history.layout, @history.standing() + steps) }
  prove every scans: Pixels {
    if @is_from(scans) {
      every patch in patches { replay.shows(patch, scans, @history.standing() + steps) }
    }
  }

  picture.encode_all(@history.layout, patches)
}

// Returns the pixels that the steps leave in the targets. `inputs` is all that this has to read.
pub fn Reel.render_onto_scans(
  self,
  steps: [Step],
  targets: [Area],
  inputs: Region,
  adopted: Set<Frame> = Set(),
) -> List<Block> {
  proved require every place: Place {
    if replay.is_input(steps, targets, place) { inputs.has(place) }
  }

  claim if succeeds { result.map(block => block.area) == targets }
  claim every former: Pixels, scans: Pixels {
    if succeeds and @is_rescanned(former, scans, adopted) and are_for(@history.layout, steps) {
      every block in result { shows(@history.layout, block, scans, steps) }
    }
  }

  patches = with Footage = @scans(inputs, adopted) { replay.render(steps, targets) }
  prove every former: Pixels, scans: Pixels {
    if @is_rescanned(former, scans, adopted) {
      every replay.fetch(_) returned got {
        every place: Place {
          if got.area.has(place) and inputs.has(place) { got.at(place) == pixel_in(scans, place) }
        }
      }
    }
  }

  prove every former: Pixels, scans: Pixels {
    if @is_rescanned(former, scans, adopted) { replay.footage_is(scans, []) }
  }

  spec no_steps: [Step] = []
  prove every former: Pixels, scans: Pixels {
    if @is_rescanned(former, scans, adopted) {
      every patch in patches { replay.shows(patch, scans, no_steps + steps) }
    }
  }

  picture.encode_all(@history.layout, patches)
}

// The frames on the disk, with some layers on top.
data Overlay { frames: Frames, layers: Layers }

Overlay is Footage {
  fn read(self, area: Area) -> Patch {
    claim every was: History, former: Pixels, scans: Pixels, adopted: Set<Frame>, place: Place {
      is_own = @frames.layout == was.layout and identical(@frames.files, was.film.files)
      if succeeds and is_own and frames_show(was, former, scans, adopted) and area.has(place) {
        result.at(place) == @layers.at(place, pixel_found(was, former, scans, adopted, place))
      }
    }

    @layers.over(@frames.layout.decode(@frames.read(area)))
  }
}

// The frames as they were scanned. That's only so within the region. An adopted frame is its own
// scan, so what was saved for it isn't read.
fn Reel.scans(self, region: Region, adopted: Set<Frame>) -> Overlay {
  claim if succeeds { @is_own(result.frames) }
  claim every former: Pixels, scans: Pixels, place: Place {
    if succeeds
        and @originals_show(former)
        and differ_only_in(adopted, former, scans)
        and region.has(place) {
      result.layers.at(place, pixel_found(@history, former, scans, adopted, place))
        == pixel_in(scans, place)
    }
  }

  var layers = Layers.new()
  for done, part in @history.parts {
    invariant every scans: Pixels, place: Place, under: Pixel {
      is_covered = any earlier in @history.parts[..done] { earlier.spot.has(place) }
      if @originals_show(scans) and region.has(place) and not adopted.has(place.frame) {
        layers.at(place, under) == if is_covered { pixel_in(scans, place) } else { under }
      }
    }

    invariant every place: Place, under: Pixel {
      if adopted.has(place.frame) { layers.at(place, under) == under }
    }

    if adopted.has(part.spot.frame) or not region.overlaps(part.spot) { continue }
    original = originals.load(@folder, @history.layout, part.spot, part.original)
    patch = @history.layout.decode(original)
    prove every scans: Pixels {
      if @originals_show(scans) { replay.shows(patch, scans, []) }
    } by {
      picture.decoded_shows(@history.layout, original, patch, scans, [])
    }

    layers.add(patch)
  }

  prove every scans: Pixels, place: Place {
    if every part in @history.parts { not part.spot.has(place) } {
      pixel_after(scans, @history.standing(), place) == pixel_in(scans, place)
    }
  } by {
    replay.only_spots_change(scans, @history.standing(), place)
  }

  Overlay { frames: @frames(), layers }
}
