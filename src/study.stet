// All that a run finds out about a network.
import ./faults { Fault }
import ./places { Place }

pub data Study { stations: List<Place>, failures: Size, faults: List<Fault> }

pub fn Study.new(stations: [Place], fault_rows: [Place], failures: Size) -> Study {
  positions = places.points(stations)
  Study { stations, failures, faults: faults.assess(positions, fault_rows, failures) }
}

// The least depth that stays surrounded, whichever stations fail.
pub fn Study.safe_depth(self) -> Int { @failures + 1 }
