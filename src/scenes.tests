// Maps on which stations, sites and faults are from a fraction of a pixel to a name's length apart.
import ./model { at }
import ./places { Place }
import ./plane { Point }
import ./sample_places { named, named_by_index }
import ./study { Study }

// These are in quarters of a pixel.
type Quarters = Int where -160 <= it <= 160
type Stride = Int where -12 <= it <= 12

type Position = (Quarters, Quarters)
type Positions = List<Position> where 1 <= it.size <= 4
type StrideCount = Int where 1 <= it <= 16

// A fault is digitized coarsely, at any positions, or finely, in equal strides.
type Trace = coarse(Positions) | fine(start: Position, stride: (Stride, Stride), count: StrideCount)
type Traces = List<Trace> where 1 <= it.size <= 4

pub type Scene { stations: Positions, sites: Positions, traces: Traces, may_fail: Bool }

// Some have wide letters, and some narrow ones.
const station_names = ["WMOW", "S1", "Little Hill", "HAW"]
const site_names = ["Quarry", "N", "Mow Common", "Mill"]
const fault_names = ["West", "E", "Little Rift Valley", "WOODMAN"]

pub fn Scene.study(self) -> Study {
  var rows = List<Place>()
  for index, trace in @traces { rows.append(named(fault_names[index], trace.points())) }

  // Two distant sites set the scale.
  frame = [-1456, 1456].map(x => Place { name: "Far{x}", point: at(x, -400) })
  sites = named_by_index(points(@sites), i => site_names[i]) + frame
  Study(named_by_index(points(@stations), i => station_names[i]), rows, sites, Int(@may_fail))
}

fn Trace.points(self) -> List<Point> {
  match self {
    :coarse(positions) => points(positions)
    :fine(start, stride, count) =>
      List.filled_by(count + 1, i => at(start.0 + i * stride.0, start.1 + i * stride.1))
  }
}

fn points(positions: [Position]) -> List<Point> { positions.map(((x, y)) => at(x, y)) }
