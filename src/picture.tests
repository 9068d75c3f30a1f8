// Reads a map back as a person would: positions by its numbered grid, and meanings by its legend.
// Nothing here calls the code that draws it.
import ./plane { Point }
import ./units

// A shape or some words. A circle's only point is its center.
pub data Mark {
  tag: Text,
  points: List<(F64, F64)>,
  radius: F64,
  fill: Text,
  stroke: Text,
  stroke_width: F64,
  words: Text,
  anchor: Text,
  tip: Text,
}

// Whether the box around this mark comes within a marker's radius of the other's first point.
pub fn Mark.may_cover(self, other: Mark) -> Bool {
  (x, y) = other.points[0]
  @points.any(at => at.0 < x + 5.0)
    and @points.any(at => at.0 > x - 5.0)
    and @points.any(at => at.1 < y + 5.0)
    and @points.any(at => at.1 > y - 5.0)
}

// The color that a shape paints at this pixel, if any. Words paint none.
pub fn Mark.color_at(self, at: (F64, F64)) -> Text? {
  if @tag == "text" { return none }
  (to_outline, is_inside) = if @tag == "circle" {
    beyond = distance(at, @points[0]) - @radius
    (beyond.abs(), beyond < 0.0)
  } else {
    edges = edges_through(if @tag == "polygon" { @points + [@points[0]] } else { @points })
    (
      edges.map(edge => distance_to_edge(at, edge)).min() else panic("a shape has a point"),
      edges.count(edge => passes_left_of(at, edge)) % 2 == 1,
    )
  }

  if @stroke != "none" and to_outline <= @stroke_width / 2.0 { return @stroke }
  if @fill != "none" and is_inside { @fill } else { none }
}

data Edge { from: (F64, F64), to: (F64, F64) }

// From each point to the next. The last edge has no length.
fn edges_through(points: [(F64, F64)]) -> List<Edge> {
  List.filled_by(points.size, i => Edge { from: points[i], to: points.get(i + 1) else points[i] })
}

fn distance(a: (F64, F64), b: (F64, F64)) -> F64 { (a.0 - b.0).hypot(a.1 - b.1) }

fn distance_to_edge(at: (F64, F64), edge: Edge) -> F64 {
  Edge { from, to } = edge
  if from == to { return distance(at, from) }
  (right, down) = (to.0 - from.0, to.1 - from.1)
  along = ((at.0 - from.0) * right + (at.1 - from.1) * down) / (right * right + down * down)
  share = along.clamp(0.0, 1.0)
  distance(at, (from.0 + share * right, from.1 + share * down))
}

fn passes_left_of(at: (F64, F64), edge: Edge) -> Bool {
  Edge { from, to } = edge
  (from.1 > at.1) != (to.1 > at.1)
    and from.0 + (to.0 - from.0) * (at.1 - from.1) / (to.1 - from.1) < at.0
}

// The widths of ASCII's characters from the space on, in tenths of a pixel. They're for 12-pixel
// DejaVu Sans, which is among the widest of the usual fonts.
const letter_widths = [
  38, 48, 55, 100, 76, 114, 94, 33, 47, 47, 60, 100, 38, 43, 38, 40, 76, 76, 76, 76, 76, 76, 76, 76,
  76, 76, 40, 40, 100, 100, 100, 64, 120, 82, 82, 84, 92, 76, 69, 93, 90, 35, 35, 79, 67, 104, 90,
  95, 72, 95, 83, 76, 73, 88, 82, 119, 82, 73, 82, 47, 40, 47, 100, 60, 60, 74, 76, 66, 76, 74, 42,
  76, 76, 33, 33, 70, 33, 117, 76, 73, 76, 76, 49, 62, 47, 76, 71, 98, 71, 71, 63, 76, 40, 76, 100,
]

// The viewer chooses the font.
pub table Font | scale: F64 {
  wide         | 1.0
  narrow       | 0.8
}

pub data Frame { left: F64, right: F64, top: F64, bottom: F64 }

pub fn Font.width(self, words: Str) -> F64 {
  @scale * F64(words.bytes.sum(letter => letter_widths[letter - ' '])) / 10.0
}

// The edges of these words.
pub fn Mark.frame(self, font: Font) -> Frame { @frame_of_width(font.width(@words)) }

pub fn Mark.frame_of_width(self, width: F64) -> Frame {
  (x, baseline) = @points[0]
  left = match @anchor {
    "start" => x
    "end" => x - width
    else => x - width / 2.0
  }

  Frame { left, right: left + width, top: baseline - 11.2, bottom: baseline + 2.8 }
}

pub fn Frame.around(center: (F64, F64), width: F64, height: F64) -> Frame {
  (left, top) = (center.0 - width / 2.0, center.1 - height / 2.0)
  Frame { left, right: left + width, top, bottom: top + height }
}

pub fn Frame.overlaps(self, other: Frame) -> Bool {
  @left < other.right and other.left < @right and @top < other.bottom and other.top < @bottom
}

fn Frame.distance_to(self, at: (F64, F64)) -> F64 {
  distance(at, (at.0.clamp(@left, @right), at.1.clamp(@top, @bottom)))
}

pub fn Frame.distance_to_marker(self, marker: Mark) -> F64 { @distance_to(marker.center()) }

// Along an edge, the distance falls and then rises, so this closes in on its least by thirds.
pub fn Frame.distance_to_line(self, points: [(F64, F64)]) -> F64 {
  var least = F64.infinity()
  for edge in edges_through(points) {
    var from = edge.from, to = edge.to
    while distance(from, to) > 0.001 {
      (right, down) = ((to.0 - from.0) / 3.0, (to.1 - from.1) / 3.0)
      first = (from.0 + right, from.1 + down)
      second = (to.0 - right, to.1 - down)
      if @distance_to(first) < @distance_to(second) { to = second } else { from = first }
    }

    least = min(least, @distance_to(from))
  }

  least
}

pub fn Mark.center(self) -> (F64, F64) {
  count = F64(@points.size)
  (@points.sum(at => at.0) / count, @points.sum(at => at.1) / count)
}

// The marks in the order that they're drawn.
pub data Picture { map: List<Mark>, legend: List<Mark> }

pub fn Picture.read(image: Str) -> Picture {
  [_, map, legend] =
    image.split_text("<g transform=").list() else panic("there's a map and a legend")
  Picture { map: map.lines().filter_map(read_mark), legend: legend.lines().filter_map(read_mark) }
}

fn read_mark(line: Str) -> Mark? {
  tag = try ["polygon", "polyline", "circle", "text"].first_where(name => line.contains("<{name} "))
  points: List<(F64, F64)> = match tag {
    "circle" => [(number(attribute(line, "cx")), number(attribute(line, "cy")))]
    "text" => [(number(attribute(line, "x")), number(attribute(line, "y")))]
    else => attribute(line, "points").words().map(pair => {
      (x, y) = pair.cut(',')
      (number(x), number(y else ""))
    })
  }

  Mark {
    tag,
    points,
    radius: attribute(line, "r").to_float() else 0.0,
    fill: attribute(line, "fill"),
    stroke: attribute(line, "stroke"),
    stroke_width: attribute(line, "stroke-width").to_float() else 1.0,
    words: if tag == "text" { line.trim_suffix("</text>").cut_last('>').1 else "" } else { "" },
    anchor: attribute(line, "text-anchor"),
    tip: between(line, "<title>", "</title>"),
  }
}

fn attribute(line: Str, name: Str) -> Text { between(line, " {name}='", "'") }

fn between(line: Str, start: Str, end: Str) -> Text {
  (line.cut_text(start).1 else "").cut_text(end).0
}

fn number(text: Str) -> F64 { text.to_float() else panic("a position is a number") }

pub fn Picture.with_tip(self, tip: Str) -> Mark {
  found = @map.filter(mark => mark.tip == tip)
  expect found.map(mark => mark.tip) == [tip]
  found[0]
}

// The names of the faults, stations and sites. Unlike the grid's numbers, they have a halo.
pub fn Picture.names(self) -> List<Mark> {
  @map.filter(mark => mark.tag == "text" and mark.stroke == "white")
}

// The map's border is its first polygon.
pub fn Picture.has_inside(self, frame: Frame) -> Bool {
  border = @map.first_where(mark => mark.tag == "polygon") else panic("the map has a border")
  (right, bottom) = border.points[2]
  frame.left >= 0.0 and frame.right <= right and frame.top >= 0.0 and frame.bottom <= bottom
}

// The line that runs through a fault's points.
pub fn Picture.line_of(self, fault: Str) -> Mark {
  points = @map
    .filter(mark => mark.tip.starts_with("{fault}, point "))
    .sorted_by(mark => number(between(mark.tip, ", point ", ":")))
    .map(mark => mark.center())
  @map.first_where(mark => mark.tag == "polyline" and mark.tip == "" and mark.points == points)
    else panic("a fault has a line")
}

// The shape that's seen at this pixel of the map, and its color there.
pub fn Picture.seen_at(self, at: (F64, F64)) -> (Mark, Text)? {
  top = try @map.last_where(mark => mark.color_at(at) is not none)
  (top, try top.color_at(at))
}

// The color in the middle of the legend's symbol for this meaning.
pub fn Picture.legend_color(self, meaning: Str) -> Text {
  row = @legend.find_where(mark => mark.words == meaning) else panic("the legend has the meaning")
  @legend[row - 1].fill
}

// What the legend says beside the symbols that match.
pub fn Picture.legend_for(self, matches: fn(Mark) -> Bool) -> List<Text> {
  var found = List<Text>()
  for index in 1..@legend.size {
    if matches(@legend[index - 1]) { found.push(@legend[index].words) }
  }

  found
}

// Expects one marker with this tip, which is centered on the point and has this meaning.
pub fn Picture.expect_marker(self, tip: Str, point: Point, meaning: Str) {
  marker = @with_tip(tip)
  @expect_at([marker.center()], [point])
  expect @legend_for(symbol => {
    symbol.points.size == marker.points.size
      and symbol.fill == marker.fill
      and symbol.stroke == marker.stroke
  }) == [meaning]
}

// Pixels are written to two places, so these agree with the grid to well within a tenth of one.
pub fn Picture.expect_at(self, pixels: [(F64, F64)], points: [Point]) {
  (columns, rows) = @grid()
  expect pixels.size == points.size
  for index, point in points {
    expect (pixels[index].0 - along_grid(columns, point.x)).abs() < 0.1
    expect (pixels[index].1 - along_grid(rows, point.y)).abs() < 0.1
  }
}

data GridLine { value: Int, pixel: F64 }

// The map begins with its grid lines, each followed by its number.
fn Picture.grid(self) -> (List<GridLine>, List<GridLine>) {
  var columns = List<GridLine>(), rows = List<GridLine>()
  for pair in @map.chunks(2) {
    [from, to] = pair[0].points else break
    value = units.read(pair[1].words) else panic("a grid line has a number")
    if from.0 == to.0 { columns.push(GridLine { value, pixel: from.0 }) }
    if from.1 == to.1 { rows.push(GridLine { value, pixel: from.1 }) }
  }

  (columns, rows)
}

fn along_grid(lines: [GridLine], value: Int) -> F64 {
  (first, last) = (lines[0], lines[lines.size - 1])
  first.pixel
    + (last.pixel - first.pixel) * F64(value - first.value) / F64(last.value - first.value)
}
