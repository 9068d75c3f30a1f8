// Finds room for names on the map, so that none covers a marker or another name.
import unicode
import ./viewport { Pixel }

// The viewer chooses the font, so these are estimates for 12-pixel text.
const char_width = 8.0
const line_height = 14.0
const marker_radius = 9.0

data Patch { center: Pixel, half_width: F64, half_height: F64 }

// The pixels in `left..right` and `top..bottom`.
data Block { left: Int, right: Int, top: Int, bottom: Int }

// Room is tracked by the pixel, so placing a name takes no longer when there are more markers.
pub type Layout { width: F64, height: F64, taken_rows: List<List<Bool>> }

pub fn Layout.new(width: F64, height: F64, markers: [Pixel]) -> Layout {
  taken_rows = List.filled(nearest(height), List.filled(nearest(width), false))
  var layout = Layout { width, height, taken_rows }
  for center in markers {
    layout.reserve(Patch { center, half_width: marker_radius, half_height: marker_radius })
  }

  layout
}

// Reserves room for a name beside its marker, and returns the middle of that room. Returns none if
// every side of the marker is taken.
pub fn Layout.place(edit self, name: Str, marker: Pixel) -> Pixel? {
  half_width = F64(unicode.display_width(name)) * char_width / 2.0
  half_height = line_height / 2.0
  for (right, down) in [(1, 0), (-1, 0), (0, -1), (0, 1), (1, -1), (-1, -1), (1, 1), (-1, 1)] {
    center = Pixel {
      x: marker.x + F64(right) * (marker_radius + 1.0 + half_width),
      y: marker.y + F64(down) * (marker_radius + 1.0 + half_height),
    }

    patch = Patch { center, half_width, half_height }
    if @has_room_for(patch) {
      @reserve(patch)
      return center
    }
  }

  none
}

fn Layout.has_room_for(self, patch: Patch) -> Bool {
  patch.half_width <= patch.center.x <= @width - patch.half_width
    and patch.half_height <= patch.center.y <= @height - patch.half_height
    and not @is_any_taken(patch)
}

fn Layout.is_any_taken(self, patch: Patch) -> Bool {
  Block { left, right, top, bottom } = @pixels_under(patch)
  @taken_rows[top..bottom].any(row => row[left..right].has(true))
}

fn Layout.reserve(edit self, patch: Patch) {
  Block { left, right, top, bottom } = @pixels_under(patch)
  for edit row in @taken_rows[top..bottom] { row[left..right].fill(true) }
}

// Leaves out any part of the patch that's off the picture.
fn Layout.pixels_under(self, patch: Patch) -> Block {
  Block {
    left: nearest(max(patch.center.x - patch.half_width, 0.0)),
    right: nearest(min(patch.center.x + patch.half_width, @width)),
    top: nearest(max(patch.center.y - patch.half_height, 0.0)),
    bottom: nearest(min(patch.center.y + patch.half_height, @height)),
  }
}

fn nearest(pixels: F64) -> Int {
  pixels.round().to_int() else panic("a picture's size is finite")
}

test "names at one position take different sides, and stay in the picture" {
  marker = Pixel { x: 50.0, y: 10.0 }
  var layout = Layout(100.0, 20.0, [marker])
  expect layout.place("AB", marker) == Pixel { x: 68.0, y: 10.0 }
  expect layout.place("CD", marker) == Pixel { x: 32.0, y: 10.0 }
  expect layout.place("EF", marker) is none
}

type Markers = List<(u8, u8)> where it.size <= 12

test "a name covers no marker or other name, and a lone one is always placed" (given: Markers) {
  markers = given.map(((x, y)) => Pixel { x: F64(x) / 3.0, y: F64(y) / 3.0 })
  var layout = Layout(90.0, 90.0, markers), placed = List<Pixel>()
  for marker in markers {
    middle = layout.place("AB", marker) else continue
    expect 8.0 <= middle.x <= 82.0 and 7.0 <= middle.y <= 83.0

    // A name is 16 by 14 and a marker's room is 18 by 18. They may share less than a pixel.
    expect markers.all(at => (at.x - middle.x).abs() > 16.0 or (at.y - middle.y).abs() > 15.0)
    expect placed.all(at => (at.x - middle.x).abs() > 15.0 or (at.y - middle.y).abs() > 13.0)
    placed.push(middle)
  }

  if markers.size == 1 { expect placed.size == 1 }
}
