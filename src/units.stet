// Coordinates as people write them. The plane counts in billionths of the user's unit.
import ./plane { Coordinate }

type Written = Decimal(9)

// Returns none for a number that would have to be rounded, or is out of range.
pub fn read(text: Str) -> Coordinate? { Coordinate.of((try Written.read(text)).units) }

pub fn write(coordinate: Int) -> Text { Written.units(coordinate).text().without_trailing_zeros() }

expect read("-12.5") == -12_500_000_000
expect read("1e9") == plane.max_coordinate
expect write(100_000_000_000) == "100"

test "what can't be taken exactly is refused" {
  expect read(each("", "north", "NaN", "1,5", "0.0000000001", "1000000000.000000001", "1e30"))
    is none
}

test "a coordinate reads back as it was written" (coordinate: Coordinate) {
  expect read(write(coordinate)) == coordinate
}
