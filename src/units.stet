// Coordinates as people write them. The plane counts in billionths of the user's unit.
import ./plane { Coordinate }

type Written = Decimal(9)

// Returns none for a number that would have to be rounded, or is out of range.
pub fn read(text: Str) -> Coordinate? { Coordinate.of((try Written.read(text)).units) }

pub fn write(coordinate: Int) -> Text { Written.units(coordinate).text().without_trailing_zeros() }

// Writes an area that's in square billionths, to at least four significant digits.
pub fn write_area(area: F64) -> Text {
  if area == 0.0 { return "0" }
  scaled = area / 1e18
  exponent = scaled.log10().floor().to_int() else panic("an area is positive and finite")
  scaled.to_fixed(max(3 - exponent, 0)).with_commas()
}

expect read("-12.5") == -12_500_000_000
expect read("1e9") == plane.max_coordinate
expect write(100_000_000_000) == "100"

test "what can't be taken exactly is refused" {
  expect read(each("", "north", "NaN", "1,5", "0.0000000001", "1000000000.000000001", "1e30"))
    is none
}

test "a coordinate reads back as it was written" (coordinate: Coordinate) {
  expect read(write(coordinate)) == coordinate
}

test "a tenth decimal place is refused, unless it's 0" (coordinate: Coordinate) {
  digit = each(0..10)
  found = read("{Written.units(coordinate).text()}{digit}")
  expect found == if digit == 0 { some(coordinate) } else { none }
}

test "an area keeps four digits, whatever the unit" {
  expect [0.0, 1.23456e13, 1.6e19, 1.23456e20, 1.2345678e25].map(area => write_area(area))
    == ["0", "0.00001235", "16.00", "123.5", "12,345,678"]
}
