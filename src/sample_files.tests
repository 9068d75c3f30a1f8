// The input files that tests on several subjects share.
import ./runs { Inputs }

// The example in README.md.
pub const example_stations: Str = embed "../example/stations.csv"
const example_faults: Str = embed "../example/faults.csv"
const example_sites: Str = embed "../example/sites.csv"

pub const example = Inputs {
  stations: example_stations,
  faults: example_faults,
  sites: example_sites,
}

pub const small_square = "name,x,y\nSW,0,0\nSE,4,0\nNE,4,4\nNW,0,4\n"

// With `small_square` and one failure, these points are safe, at risk and outside.
pub const main_and_coast = "name,x,y\nMain,2,2\nMain,3.5,2\nCoast,5,2\n"
