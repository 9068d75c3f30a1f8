// Maps on which stations, sites and faults are from a fraction of a pixel to a name's length apart.
import ./model { at }
import ./places { Place }
import ./plane { Point }
import ./sample_places { named, named_by_index }
import ./study { Study }

// These are in quarters of a pixel.
type Position = Int where -160 <= it <= 160
type Step = Int where -12 <= it <= 12

type Spot = (Position, Position)
type Spots = List<Spot> where 1 <= it.size <= 4
type StepCount = Int where 1 <= it <= 16

// A fault is digitized coarsely, at any spots, or finely, in equal steps.
type Trace = coarse(Spots) | fine(start: Spot, step: (Step, Step), count: StepCount)
type Traces = List<Trace> where 1 <= it.size <= 4

pub type Scene { stations: Spots, sites: Spots, traces: Traces, may_fail: Bool }

// Some have wide letters, and some narrow ones.
const station_names = ["WMOW", "S1", "Little Hill", "HAW"]
const site_names = ["Quarry", "N", "Mow Common", "Mill"]
const fault_names = ["West", "E", "Little Rift Valley", "WOODMAN"]

pub fn Scene.study(self) -> Study {
  var rows = List<Place>()
  for index, trace in @traces { rows.append(named(fault_names[index], trace.points())) }

  // Two distant sites set the scale.
  frame = [-1456, 1456].map(x => Place { name: "Far{x}", point: at(x, -400) })
  sites = named_by_index(points(@sites), i => site_names[i]) + frame
  Study(named_by_index(points(@stations), i => station_names[i]), rows, sites, Int(@may_fail))
}

fn Trace.points(self) -> List<Point> {
  match self {
    :coarse(spots) => points(spots)
    :fine(start, step, count) =>
      List.filled_by(count + 1, i => at(start.0 + i * step.0, start.1 + i * step.1))
  }
}

fn points(spots: [Spot]) -> List<Point> { spots.map(((x, y)) => at(x, y)) }
