// Finds room for names on the map, so that none covers a marker or another name, or could be taken
// for the name of something else.
import unicode
import ./lines { Lines, Patch }
import ./shapes { Anchor }
import ./viewport { Pixel }

// The viewer chooses the font, so these are estimates for 12-pixel text.
const line_height = 14.0
const marker_radius = 9.0

// From the middle of a marker to its name.
const gap = marker_radius + 1.0

// Distances that differ by less than this many pixels are the same.
const tie = 0.25

// A name's places beside a marker, best first, as steps to the right and down.
const sides = [(1, 0), (-1, 0), (0, -1), (0, 1), (1, -1), (-1, -1), (1, 1), (-1, 1)]

// A fault with the points of its line, or a station or a site with its one point.
pub data Feature { name: Text, points: List<Pixel> }

// A name could be taken for that of another feature of its kind.
pub type Kind = fault | station_or_site

pub data PlacedName { text: Text, at: Pixel, anchor: Anchor }

// The pixels in `left..right` and `top..bottom`.
data Block { left: Int, right: Int, top: Int, bottom: Int }

// Room is tracked by the pixel, so placing a name takes no longer when there are more markers.
pub type Layout { width: F64, height: F64, taken_rows: List<List<Bool>> }

pub fn Layout.new(width: F64, height: F64, markers: [Pixel]) -> Layout {
  taken_rows = List.filled(nearest(height), List.filled(nearest(width), false))
  var layout = Layout { width, height, taken_rows }
  for center in markers {
    layout.reserve(Patch { center, half_width: marker_radius, half_height: marker_radius })
  }

  layout
}

// Reserves room for the names of all the features of one kind, in order, and leaves out those that
// have no place.
pub fn Layout.place_all(edit self, features: [Feature], kind: Kind) -> List<PlacedName> {
  all_lines = Lines(features.map(feature => feature.points[..]))
  var placed = List<PlacedName>()
  for index, feature in features {
    (name, room) = @find_place(feature, (patch, own_distance) => {
      not all_lines.has_other_within(index, patch, kind.clearance(own_distance))
    }) else continue

    @reserve(room)
    placed.push(name)
  }

  placed
}

// How far the others must be from a name that's this far from its own feature.
fn Kind.clearance(self, own_distance: F64) -> F64 {
  match self {
    :fault => max(own_distance + tie, shapes.fault_line_width)
    :station_or_site => own_distance - tie  // Two may share a position, and both be named.
  }
}

// `is_clear` is given the room that the name would need, and its distance from its own feature.
fn Layout.find_place(
  self,
  feature: Feature,
  is_clear: fn(Patch, F64) -> Bool,
) -> (PlacedName, Patch)? {
  width = widest(feature.name)
  own_line = Lines([feature.points[..]])

  // Neighbors that are all but at one position have the same places.
  for alike in feature.points.chunks_by(at => (nearest(at.x / tie), nearest(at.y / tie))) {
    marker = alike[0]
    for side in sides {
      room = beside(marker, side, width)
      if not @has_room_for(room) { continue }

      // A narrow font may fill only half of the room.
      own_distance = own_line.distance_to(beside(marker, side, width / 2.0), limit: 2.0 * gap)
      if is_clear(room, own_distance) { return (PlacedName(feature.name, room, side.0), room) }
    }
  }

  none
}

fn beside(marker: Pixel, side: (Int, Int), width: F64) -> Patch {
  (half_width, half_height) = (width / 2.0, line_height / 2.0)
  center = Pixel {
    x: marker.x + F64(side.0) * (gap + half_width),
    y: marker.y + F64(side.1) * (gap + half_height),
  }

  Patch { center, half_width, half_height }
}

// The name is set against its marker's end of the room, so that it's as near in any font.
fn PlacedName.new(name: Str, room: Patch, right: Int) -> PlacedName {
  at = Pixel { ..room.center, x: room.center.x - F64(right) * room.half_width }
  PlacedName {
    text: name,
    at,
    anchor: if right > 0 { :start } else if right < 0 { :end } else { :middle },
  }
}

// Enough for the name in a wide font, and little more, or it would lose places where it fits.
fn widest(name: Str) -> F64 {
  var width = 0.0
  for letter in name.chars { width += letter_width(letter) }
  width
}

fn letter_width(letter: Char) -> F64 {
  match letter {
    'i' | 'j' | 'l' | 'I' | 'J' | ' ' | '.' | ',' | '\'' | ':' | ';' | '/' | '|' => 4.0
    'f' | 'r' | 't' | '-' | '(' | ')' | '[' | ']' | '!' => 5.0
    'm' | 'w' | 'M' | 'W' | '@' | '%' => 12.0
    'a'..='z' | '0'..='9' => 8.0
    'A'..='Z' => 9.5
    else => F64(unicode.char_width(letter)) * if unicode.is_upper(letter) { 13.0 } else { 9.5 }
  }
}

fn Layout.has_room_for(self, patch: Patch) -> Bool {
  patch.half_width <= patch.center.x <= @width - patch.half_width
    and patch.half_height <= patch.center.y <= @height - patch.half_height
    and not @is_any_taken(patch)
}

fn Layout.is_any_taken(self, patch: Patch) -> Bool {
  Block { left, right, top, bottom } = @pixels_under(patch)
  @taken_rows[top..bottom].any(row => row[left..right].has(true))
}

fn Layout.reserve(edit self, patch: Patch) {
  Block { left, right, top, bottom } = @pixels_under(patch)
  for edit row in @taken_rows[top..bottom] { row[left..right].fill(true) }
}

// Leaves out any part of the patch that's off the picture.
fn Layout.pixels_under(self, patch: Patch) -> Block {
  Block {
    left: nearest(max(patch.center.x - patch.half_width, 0.0)),
    right: nearest(min(patch.center.x + patch.half_width, @width)),
    top: nearest(max(patch.center.y - patch.half_height, 0.0)),
    bottom: nearest(min(patch.center.y + patch.half_height, @height)),
  }
}

fn nearest(pixels: F64) -> Int {
  pixels.round().to_int() else panic("a picture's size is finite")
}
