// Reads a map back as a person would: positions by its numbered grid, and meanings by its legend.
// Nothing here calls the code that draws it.
import ./measures { Frame }
import ./plane { Point }
import ./units

// A shape or some words. A circle's only point is its center.
pub data Mark {
  tag: Text,
  points: List<(F64, F64)>,
  radius: F64,
  fill: Text,
  stroke: Text,
  stroke_width: F64,
  words: Text,
  anchor: Text,
  tip: Text,
}

pub fn Mark.center(self) -> (F64, F64) { measures.center_of(@points) }

// Whether the box around this mark comes within a marker's radius of the other's first point.
pub fn Mark.may_cover(self, other: Mark) -> Bool {
  measures.is_near_box(other.points[0], @points, 5.0)
}

// The color that a shape paints at this pixel, if any. Words paint none.
pub fn Mark.color_at(self, at: (F64, F64)) -> Text? {
  if @tag == "text" { return none }
  (to_outline, is_inside) = if @tag == "circle" {
    beyond = measures.distance(at, @points[0]) - @radius
    (beyond.abs(), beyond < 0.0)
  } else {
    outline = if @tag == "polygon" { @points + [@points[0]] } else { @points }
    (measures.distance_to_line(at, outline), measures.is_inside(at, outline))
  }

  if @stroke != "none" and to_outline <= @stroke_width / 2.0 { return @stroke }
  if @fill != "none" and is_inside { @fill } else { none }
}

// The marks in the order that they're drawn.
pub data Picture { map: List<Mark>, legend: List<Mark> }

pub fn Picture.read(image: Str) -> Picture {
  [_, map, legend] =
    image.split_text("<g transform=").list() else panic("there's a map and a legend")
  Picture { map: map.lines().filter_map(read_mark), legend: legend.lines().filter_map(read_mark) }
}

fn read_mark(line: Str) -> Mark? {
  tag = try ["polygon", "polyline", "circle", "text"].first_where(name => line.contains("<{name} "))
  points: List<(F64, F64)> = match tag {
    "circle" => [(number(attribute(line, "cx")), number(attribute(line, "cy")))]
    "text" => [(number(attribute(line, "x")), number(attribute(line, "y")))]
    else => attribute(line, "points").words().map(pair => {
      (x, y) = pair.cut(',')
      (number(x), number(y else ""))
    })
  }

  Mark {
    tag,
    points,
    radius: attribute(line, "r").to_float() else 0.0,
    fill: attribute(line, "fill"),
    stroke: attribute(line, "stroke"),
    stroke_width: attribute(line, "stroke-width").to_float() else 1.0,
    words: if tag == "text" { line.trim_suffix("</text>").cut_last('>').1 else "" } else { "" },
    anchor: attribute(line, "text-anchor"),
    tip: between(line, "<title>", "</title>"),
  }
}

fn attribute(line: Str, name: Str) -> Text { between(line, " {name}='", "'") }

fn between(line: Str, start: Str, end: Str) -> Text {
  (line.cut_text(start).1 else "").cut_text(end).0
}

fn number(text: Str) -> F64 { text.to_float() else panic("a position is a number") }

pub fn Picture.with_tip(self, tip: Str) -> Mark {
  found = @map.filter(mark => mark.tip == tip)
  expect found.map(mark => mark.tip) == [tip]
  found[0]
}

// The names of the faults, stations and sites. Unlike the grid's numbers, they have a halo.
pub fn Picture.names(self) -> List<Mark> {
  @map.filter(mark => mark.tag == "text" and mark.stroke == "white")
}

// The map's border is its first polygon.
pub fn Picture.has_inside(self, frame: Frame) -> Bool {
  border = @map.first_where(mark => mark.tag == "polygon") else panic("the map has a border")
  (right, bottom) = border.points[2]
  frame.left >= 0.0 and frame.right <= right and frame.top >= 0.0 and frame.bottom <= bottom
}

// The line that runs through a fault's points.
pub fn Picture.line_of(self, fault: Str) -> Mark {
  points = @map
    .filter(mark => mark.tip.starts_with("{fault}, point "))
    .sorted_by(mark => number(between(mark.tip, ", point ", ":")))
    .map(mark => mark.center())
  @map.first_where(mark => mark.tag == "polyline" and mark.tip == "" and mark.points == points)
    else panic("a fault has a line")
}

// The shape that's seen at this pixel of the map, and its color there.
pub fn Picture.seen_at(self, at: (F64, F64)) -> (Mark, Text)? {
  top = try @map.last_where(mark => mark.color_at(at) is not none)
  (top, try top.color_at(at))
}

// The color in the middle of the legend's symbol for this meaning.
pub fn Picture.legend_color(self, meaning: Str) -> Text {
  row = @legend.find_where(mark => mark.words == meaning) else panic("the legend has the meaning")
  @legend[row - 1].fill
}

// What the legend says beside the symbols that match.
pub fn Picture.legend_for(self, matches: fn(Mark) -> Bool) -> List<Text> {
  var found = List<Text>()
  for index in 1..@legend.size {
    if matches(@legend[index - 1]) { found.push(@legend[index].words) }
  }

  found
}

// Expects one marker with this tip, which is centered on the point and has this meaning.
pub fn Picture.expect_marker(self, tip: Str, point: Point, meaning: Str) {
  marker = @with_tip(tip)
  @expect_at([marker.center()], [point])
  expect @legend_for(symbol => {
    symbol.points.size == marker.points.size
      and symbol.fill == marker.fill
      and symbol.stroke == marker.stroke
  }) == [meaning]
}

// Pixels are written to two places, so these agree with the grid to well within a tenth of one.
pub fn Picture.expect_at(self, pixels: [(F64, F64)], points: [Point]) {
  (columns, rows) = @grid()
  expect pixels.size == points.size
  for index, point in points {
    expect (pixels[index].0 - along_grid(columns, point.x)).abs() < 0.1
    expect (pixels[index].1 - along_grid(rows, point.y)).abs() < 0.1
  }
}

data GridLine { value: Int, pixel: F64 }

// The map begins with its grid lines, each followed by its number.
fn Picture.grid(self) -> (List<GridLine>, List<GridLine>) {
  var columns = List<GridLine>(), rows = List<GridLine>()
  for pair in @map.chunks(2) {
    [from, to] = pair[0].points else break
    value = units.read(pair[1].words) else panic("a grid line has a number")
    if from.0 == to.0 { columns.push(GridLine { value, pixel: from.0 }) }
    if from.1 == to.1 { rows.push(GridLine { value, pixel: from.1 }) }
  }

  (columns, rows)
}

fn along_grid(lines: [GridLine], value: Int) -> F64 {
  (first, last) = (lines[0], lines[lines.size - 1])
  first.pixel
    + (last.pixel - first.pixel) * F64(value - first.value) / F64(last.value - first.value)
}
