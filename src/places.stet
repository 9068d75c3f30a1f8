// Reads stations, fault points and sites, which are all CSV with the columns name, x and y.
import csv
import unicode
import ./plane { Coordinate, Point }
import ./units

pub data Place { name: Text, point: Point }

// A fault's points share its name. A station or a site is known by its name alone.
pub type Names = unique | shared

pub type Problem =
  | no_rows
  | missing_column(Text)
  | repeated_column(Text)
  | joined_rows(line: Size)
  | bad_name(line: Size)
  | repeated_name(line: Size, first_line: Size)
  | bad_coordinate(line: Size, column: Text)

pub Problem is Shown {
  fn text(self) -> LogLine {
    match self {
      :no_rows => "there are no rows below the header"
      :missing_column(column) => "the header has no column {column} (it needs name, x and y)"
      :repeated_column(column) => "the header has more than one column {column}"
      :joined_rows(line) => "line {line}: a quote joins this line to another row"
      :bad_name(line) => "line {line}: the name is blank or has a control character"
      :repeated_name(line, first_line) => "line {line}: line {first_line} already has this name"
      :bad_coordinate(line, column) =>
        "line {line}: {column} must be a number from -1e9 to 1e9, with at most 9 decimal places"
    }
  }
}

// Returns a place for each row, and at least one.
pub fn parse(text: Str, names: Names) -> List<Place> {
  // `csv.named_reader` won't do, since it refuses a repeated heading even on a column that's
  // ignored.
  var reader = csv.reader(text, ',')
  header: List<Text> = if reader.next() { reader.row } else { [] }
  name_column = find_column(header, "name")
  x_column = find_column(header, "x")
  y_column = find_column(header, "y")
  if count_positions(header, x_column, y_column) > 0 { fail Problem.joined_rows(reader.line) }

  var places = List<Place>(), first_lines = Map<Text, Size>()
  while reader.next() {
    if reader.row.size != header.size {
      fail csv.ParseError { line: reader.line, kind: :wrong_cell_count }
    }

    has_several_lines = reader.row.any(cell => cell.has('\n'))
    if has_several_lines and count_positions(reader.row, x_column, y_column) > 1 {
      fail Problem.joined_rows(reader.line)
    }

    name = read_name(reader, name_column)
    first_line = first_lines.get_or_insert(name, reader.line)
    if names is :unique and first_line != reader.line {
      fail Problem.repeated_name(reader.line, first_line)
    }

    point = Point {
      x: read_coordinate(reader, x_column, "x"),
      y: read_coordinate(reader, y_column, "y"),
    }

    places.push(Place { name, point })
  }

  if places.is_empty() { fail Problem.no_rows }
  places
}

pub fn points(places: [Place]) -> List<Point> {
  claim result == positions(places)

  places.map(place => place.point)
}

pub spec fn positions(places: [Place]) -> [Point] { places.map(place => place.point) }

fn find_column(header: [Text], name: Str) -> Size {
  headings = header.map(heading => heading.trim().lower_ascii())
  if headings.count(heading => heading == name) > 1 { fail Problem.repeated_column(name) }
  headings.find_where(heading => heading == name) else fail Problem.missing_column(name)
}

// CSV takes all that's between two quotes as one cell, even if they were meant as ditto marks on
// different rows. So this reads each of a row's lines alone, and counts those that have a position.
fn count_positions(row: [Text], x_column: Size, y_column: Size) -> Int {
  // A comma that's quoted within one line doesn't start a column.
  joined = row.map(cell => if cell.has('\n') { cell } else { cell.replace(",", " ") }).join(",")
  joined.lines().count(line => {
    is_number = line.split(',').map(cell => cell.trim().to_float() is not none)

    // If the line has cells to spare, they may be on either side of its position.
    [0, max(is_number.size - row.size, 0)].any(shift => {
      is_number.get(x_column + shift) == true and is_number.get(y_column + shift) == true
    })
  })
}

// An accent can be typed in two ways, which mustn't make two names.
fn read_name(reader: csv.Reader, column: Size) -> Text {
  name = unicode.nfc(unicode.trim(reader.row[column]))
  if name.is_empty() or name.chars.any(char => char.is_unsafe_to_print()) {
    fail Problem.bad_name(reader.line)
  }

  name
}

fn read_coordinate(reader: csv.Reader, column: Size, axis: Str) -> Coordinate {
  units.read(reader.row[column].trim()) else fail Problem.bad_coordinate(reader.line, axis)
}
