// Places and rectangles in a reel of frames.
import bytes { Bytes }

// The number in a frame's file name.
pub type Frame = Size

// Keeps a frame's size in bytes within a file offset, whatever its format.
pub const max_extent = 1 << 28

pub type Extent = Int where 1 <= it <= max_extent
pub type Offset = Int where 0 <= it <= max_extent

// How many frames away a lender is. The bound keeps a weighted sum of channels within an Int, and
// is more frames than a Map can hold.
pub const max_distance = 1 << 32

pub type Distance = Int where 1 <= it <= max_distance

// One pixel of one frame. The top left corner is at 0, 0.
pub data Place { frame: Frame, x: Int, y: Int }

// Where a rectangle begins.
pub data Corner { frame: Frame, left: Offset, top: Offset }

// A rectangle in one frame. As text, it's FRAME:WIDTHxHEIGHT+LEFT+TOP.
pub data Area { frame: Frame, left: Offset, top: Offset, width: Extent, height: Extent }

pub Area is Bytes

pub Area is Shown {
  fn text(self) -> Text { "{@frame}:{@rectangle()}" }
}

pub fn Area.rectangle(self) -> Text { "{@width}x{@height}+{@left}+{@top}" }

// Reads WIDTHxHEIGHT+LEFT+TOP, as that rectangle of the frame.
pub fn parse_rectangle(text: Str, frame: Frame) -> Area? {
  [size, left, top] = text.split('+').list() else return none
  (width, some(height)) = size.cut('x') else return none
  Area {
    frame,
    left: try Offset.of(try left.parse_digits(10)),
    top: try Offset.of(try top.parse_digits(10)),
    width: try Extent.of(try width.parse_digits(10)),
    height: try Extent.of(try height.parse_digits(10)),
  }
}

pub fn Area.corner(self) -> Corner { Corner { frame: @frame, left: @left, top: @top } }

// The first column and the first row that are past the area.
pub fn Area.right(self) -> Int { @left + @width }
pub fn Area.bottom(self) -> Int { @top + @height }

pub fn Area.has(self, place: Place) -> Bool {
  place.frame == @frame and @left <= place.x < @left + @width and @top <= place.y < @top + @height
}

// Whether the place touches the rectangle from outside, if only at a corner.
pub spec fn Area.is_touched_by(self, place: Place) -> Bool {
  place.frame == @frame
    and not @has(place)
    and @left - 1 <= place.x <= @right()
    and @top - 1 <= place.y <= @bottom()
}

pub spec fn has_no_repeats(places: [Place]) -> Bool {
  every later in 0..places.size {
    every earlier in 0..later { places[earlier] != places[later] }
  }
}

// Some of these places may be past an edge of the picture.
pub fn Area.border(self) -> List<Place> {
  claim every place: Place { result.has(place) == @is_touched_by(place) }
  claim has_no_repeats(result)

  above = List.filled_by(@width + 2, at => Place { frame: @frame, x: @left - 1 + at, y: @top - 1 })
  left = List.filled_by(@height, at => Place { frame: @frame, x: @left - 1, y: @top + at })
  right = left.map(place => Place { ..place, x: @right() })
  below = above.map(place => Place { ..place, y: @bottom() })

  // This says where each place is in the list.
  prove every place: Place {
    if @is_touched_by(place) {
      if place.y == @top - 1 {
        above[place.x - @left + 1] == place
      } else if place.y == @bottom() {
        below[place.x - @left + 1] == place
      } else if place.x == @left - 1 {
        left[place.y - @top] == place
      } else {
        right[place.y - @top] == place
      }
    }
  }

  above + left + right + below
}

// The same rectangle in another frame.
pub fn Area.in_frame(self, frame: Frame) -> Area { Area { ..self, frame } }

// A rectangle of the same size somewhere else.
pub fn Area.moved_to(self, corner: Corner) -> Area {
  Area { ..self, frame: corner.frame, left: corner.left, top: corner.top }
}

// Where a pixel of the area or its border goes when the area is moved to the corner.
pub spec fn Area.carry(self, place: Place, to: Corner) -> Place {
  if not @has(place) and not @is_touched_by(place) { return place }
  Place { frame: to.frame, x: place.x - @left + to.left, y: place.y - @top + to.top }
}

pub fn Area.overlaps(self, other: Area) -> Bool {
  claim every place: Place {
    if @has(place) and other.has(place) { result }
  }

  @frame == other.frame
    and max(@left, other.left) < min(@right(), other.right())
    and max(@top, other.top) < min(@bottom(), other.bottom())
}

// A set of pixels, made of areas.
pub type Region { by_frame: Map<Frame, List<Area>> }

pub spec fn Region.has(self, place: Place) -> Bool {
  covers(@by_frame.get(place.frame) else [], place)
}

pub spec fn covers(areas: [Area], place: Place) -> Bool {
  any area in areas { area.has(place) }
}

pub fn Region.of(areas: [Area]) -> Region {
  claim every place: Place { result.has(place) == covers(areas, place) }

  var region = Region { by_frame: Map() }
  for area in areas { region.add(area) }
  region
}

pub fn Region.add(edit self, area: Area) {
  claim every place: Place { @has(place) == ((old self).has(place) or area.has(place)) }

  @by_frame.get_or_insert(area.frame, []).push(area)
}

pub fn Region.overlaps(self, area: Area) -> Bool {
  claim every place: Place {
    if @has(place) and area.has(place) { result }
  }

  parts = @by_frame.get(area.frame) else return false
  parts.any(part => part.overlaps(area))
}
