// Gathers a fault's neighboring points into stretches, for the report to show once each.
import ./faults { Fault, FaultPoint }
import ./plane { Point }
import ./survey { Outage }
import ./terms

// `first` and `last` are indexes of the fault's points. The depth and the outages are those of
// every point from the one to the other.
pub data Stretch { first: Size, last: Size, depth: Size, outages: [Outage] }

// The same depth isn't enough, since an outage that exposes one point may not expose the next.
fn Stretch.can_take(self, next: FaultPoint) -> Bool {
  next.depth == @depth and next.outages == @outages
}

// Whether the stretches run through this many points in order, with no gap or overlap.
spec fn is_partition(stretches: [Stretch], count: Int) -> Bool {
  (if stretches.is_empty() {
    count == 0
  } else {
    stretches[0].first == 0 and stretches[stretches.size - 1].last == count - 1
  })
    and (every stretch in stretches { stretch.first <= stretch.last < count })
    and every i in 1..stretches.size { stretches[i].first == stretches[i - 1].last + 1 }
}

// Whether each point has the depth and the outages of its stretch.
spec fn are_uniform(stretches: [Stretch], points: [FaultPoint]) -> Bool {
  every stretch in stretches {
    every index, along in points {
      if stretch.first <= index <= stretch.last {
        along.depth == stretch.depth and along.outages == stretch.outages
      }
    }
  }
}

// Whether no stretch could be joined to the one before it.
spec fn are_longest(stretches: [Stretch]) -> Bool {
  every i in 1..stretches.size {
    stretches[i].depth != stretches[i - 1].depth or stretches[i].outages != stretches[i - 1].outages
  }
}

pub fn gather(points: [FaultPoint]) -> List<Stretch> {
  claim is_partition(result, points.size) and are_uniform(result, points) and are_longest(result)

  var stretches = List<Stretch>()
  for index, along in points {
    if edit stretches.last() is some(current) and current.can_take(along) {
      current.last = index
    } else {
      stretches.push(Stretch {
        first: index,
        last: index,
        depth: along.depth,
        outages: along.outages,
      })
    }
  }

  stretches
}

// A stretch never misleads about any of its points. The depth is true, each outage exposes the
// point, and if the point isn't safe, no loss that would expose it is left out.
pub proof fn stretch_is_true(
  stations: [Point],
  fault: Fault,
  failures: Size,
  stretch: Stretch,
  index: Size,
) {
  require faults.is_assessed(stations, fault, failures)
  require gather(fault.points).has(stretch), stretch.first <= index <= stretch.last
  claim stretch.depth == terms.depth(stations, fault.points[index].point)
  claim every outage in stretch.outages {
    terms.is_exposed(stations, outage, fault.points[index].point)
  }

  claim if stretch.depth <= failures {
    terms.are_outages_within(stations, fault.points[index].point, failures, stretch.outages)
  }
}
