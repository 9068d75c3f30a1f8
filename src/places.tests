import ./model { at }

test "columns are found by name, as a spreadsheet writes them" {
  text = "\u{feff}Y, Name ,elevation,x\r\n2, Alder ,310,-1.5\r\n\r\n0,\"Bay, north\",,1e-9\r\n"
  expect parse(text, :unique) == [
    Place { name: "Alder", point: at(-1_500_000_000, 2_000_000_000) },
    Place { name: "Bay, north", point: at(1, 0) },
  ]
}

test "only a fault's points may share a name" {
  text = "name,x,y\nPe\u{f1}a,0,0\nB,0,0\nPen\u{303}a,1,1\n"
  expect parse(text, :shared).map(place => place.name) == ["Peña", "B", "Peña"]
  expect parse(text, :unique) fails Problem.repeated_name(4, 2)
}

test "a bad file is refused, and the line is named" {
  expect parse("", :unique) fails Problem.missing_column("name")
  expect parse("name,x,lat\nA,1,2\n", :unique) fails Problem.missing_column("y")
  expect parse("name,x,y,X\nA,1,2,3\n", :unique) fails Problem.repeated_column("x")
  expect parse("name,x,y\n", :unique) fails Problem.no_rows
  expect parse("name,x,y\n ,1,2\n", :unique) fails Problem.bad_name(2)
  expect parse("name,x,y\nA\u{1b}[2J,1,2\n", :unique) fails Problem.bad_name(2)
  expect parse("name,x,y\nA,1,2\nB,1,\n", :unique) fails Problem.bad_coordinate(3, "y")
  expect parse("name,x,y\nA,0.1234567891,2\n", :unique) fails Problem.bad_coordinate(2, "x")
  expect parse("name,x,y\n{each("A,1", "A,1,5,2")}\n", :unique) fails csv.ParseError {
    line: 2,
    kind: :wrong_cell_count,
  }
}

test "a damaged file is refused, or loses no row" (index: u8, byte: u8) {
  var input = copy "name,x,y\nA,1.5,-2\n\"B, b\",3e2,4\n".bytes
  input[Int(index) % input.size] = byte
  text = input.utf8() else return
  places = parse(text, :unique) catch _ { return }
  expect places.size == 2
}

test "every row is read, in order and exactly, even one that repeats" (
  first: Point,
  others: List<Point>,
) {
  given = [first, first] + others
  rows = given.map(point => "{units.write(point.y)},F,{units.write(point.x)}")
  text = "y,name,x\n" + rows.join(each("\n", "\r\n", "\n\n")) + each("", "\n")
  expect parse(text, :shared) == given.map(point => Place { name: "F", point })
}

test "one bad row refuses the whole file, wherever it is" {
  var rows: List<Text> = ["name,x,y", "A,1,2", "B,3,4"]
  bad = each(
    ",,",
    ",1,2",
    "C",
    "C,1",
    "C,1,2,3",
    "C,north,2",
    "C,1,1e-10",
    "C,1,2e9",
    "\"C,1,2",
    "C,1,2\rD,3,4",
  )
  rows.insert(each(1..4), bad)
  expect parse(rows.join("\n"), each(Names.all)) fails _
}

test "ditto marks can't hide a row" {
  text = """
    name,x,y,source
    Coast,55,45,survey
    Coast,60,50,"
    Coast,116,54,"
    """
  expect parse(text, :shared) fails Problem.joined_rows(3)
}

test "nor can quotes in the header" {
  expect parse([`name,x,y,"`, `A,1,2,"`, `B,3,4,`].join("\n"), :unique) fails Problem.joined_rows(1)
  expect parse(
    [`"a,",name,x,y`, `"b,c,A,1,2`, `d,",B,3,4`].join("\n"),
    :unique,
  ) fails Problem.joined_rows(2)
}

table Remark | typed: Str {
  plain      | "vault"
  ditto      | `"`
  unclosed   | `"moved`
  inches     | `pipe 6"`
  quoted     | `"old, dry"`
}

type Remarks = List<(Remark, Remark)> where 2 <= it.size <= 4

test "wherever quotes are typed, each line is a place or the file is refused" (remarks: Remarks) {
  (first_column, second_column) = (each(0..4), each(0, 4))
  var text = ""
  for line, (first, second) in remarks {
    var cells: List<Text> = if line == 0 { ["name", "x", "y"] } else { ["F", "{line}e-9", "0"] }
    cells.insert(first_column, first.typed)
    cells.insert(second_column, second.typed)
    text.add(cells.join(",") + "\n")
  }

  found = parse(text, :shared) catch _ { return }
  expect points(found) == List.filled_by(remarks.size - 1, index => at(index + 1, 0))
}

test "a remark may run over several lines" {
  remark = "\"Hill Farm{each("\n", "\r\n")}12, Mill Lane, Alder, Bay County, 90210\n\""
  text = each("name,x,y,site\nA,1e-9,0,{remark}\n", "site,name,x,y\n{remark},A,1e-9,0\n")
  expect parse(text, :unique) == [Place { name: "A", point: at(1, 0) }]
}

test "a remark with a line that reads as a row refuses the file" {
  text = "name,x,y,note\nA,0,0,\"vault\ncost $1,250,000\"\nB,10,0,\nC,0,10,\n"
  expect parse(text, :unique) fails Problem.joined_rows(2)
}

test "columns that are ignored may share a heading" {
  expect parse("name,x,unit,y,unit\nA,1e-9,m,2e-9,m\n", :unique)
    == [Place { name: "A", point: at(1, 2) }]
}

table Heading | typed: Str | is_needed: Bool {
  unit        | "unit"     | false
  loud_unit   | " UNIT"    | false
  empty       | ""         | false
  space       | " "        | false
  second_name | "Name"     | true
  second_x    | "x"        | true
  second_y    | "Y "       | true
}

type MoreColumns = List<(Heading, u8)> where it.size <= 4

test "more columns change nothing, unless one is a second name, x or y" (more: MoreColumns) {
  var header: List<Text> = ["name", "x", "y"], row: List<Text> = ["A", "1e-9", "2e-9"]
  for (heading, index) in more {
    column = Int(index) % (header.size + 1)
    header.insert(column, heading.typed)
    row.insert(column, "7")
  }

  text = "{header.join(",")}\n{row.join(",")}\n"
  if more.any(((heading, _)) => heading.is_needed) {
    expect parse(text, :unique) fails _
  } else {
    expect parse(text, :unique) == [Place { name: "A", point: at(1, 2) }]
  }
}
