// Finds room for names on the map, so that none covers a marker or another name.
import unicode
import ./viewport { Pixel }

// The viewer chooses the font, so these are estimates for 12-pixel text.
const char_width = 8.0
const line_height = 14.0
const marker_radius = 9.0

data Patch { center: Pixel, half_width: F64, half_height: F64 }

fn Patch.overlaps(self, other: Patch) -> Bool {
  (@center.x - other.center.x).abs() < @half_width + other.half_width
    and (@center.y - other.center.y).abs() < @half_height + other.half_height
}

pub type Layout { width: F64, height: F64, taken: List<Patch> }

pub fn Layout.new(width: F64, height: F64, markers: [Pixel]) -> Layout {
  taken =
    markers.map(center => Patch { center, half_width: marker_radius, half_height: marker_radius })
  Layout { width, height, taken }
}

// Reserves room for a name beside its marker, and returns the middle of that room. Returns none if
// every side of the marker is taken.
pub fn Layout.place(edit self, name: Str, marker: Pixel) -> Pixel? {
  half_width = F64(unicode.display_width(name)) * char_width / 2.0
  half_height = line_height / 2.0
  for (right, down) in [(1, 0), (-1, 0), (0, -1), (0, 1), (1, -1), (-1, -1), (1, 1), (-1, 1)] {
    center = Pixel {
      x: marker.x + F64(right) * (marker_radius + 1.0 + half_width),
      y: marker.y + F64(down) * (marker_radius + 1.0 + half_height),
    }

    patch = Patch { center, half_width, half_height }
    if @has_room_for(patch) {
      @taken.push(patch)
      return center
    }
  }

  none
}

fn Layout.has_room_for(self, patch: Patch) -> Bool {
  patch.half_width <= patch.center.x <= @width - patch.half_width
    and patch.half_height <= patch.center.y <= @height - patch.half_height
    and not @taken.any(other => other.overlaps(patch))
}

test "names at one position take different sides, and stay in the picture" {
  marker = Pixel { x: 50.0, y: 10.0 }
  var layout = Layout(100.0, 20.0, [marker])
  expect layout.place("AB", marker) == Pixel { x: 68.0, y: 10.0 }
  expect layout.place("CD", marker) == Pixel { x: 32.0, y: 10.0 }
  expect layout.place("EF", marker) is none
}

type Markers = List<(u8, u8)> where it.size <= 12

test "a name covers no marker or other name, and a lone one is always placed" (given: Markers) {
  markers = given.map(((x, y)) => Pixel { x: F64(x) / 3.0, y: F64(y) / 3.0 })
  var layout = Layout(90.0, 90.0, markers), placed = List<Pixel>()
  for marker in markers {
    middle = layout.place("AB", marker) else continue
    expect 8.0 <= middle.x <= 82.0 and 7.0 <= middle.y <= 83.0

    // A name is 16 by 14 and a marker's room is 18 by 18. They may share less than a pixel.
    expect markers.all(at => (at.x - middle.x).abs() > 16.0 or (at.y - middle.y).abs() > 15.0)
    expect placed.all(at => (at.x - middle.x).abs() > 15.0 or (at.y - middle.y).abs() > 13.0)
    placed.push(middle)
  }

  if markers.size == 1 { expect placed.size == 1 }
}
