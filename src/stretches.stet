// Gathers a fault's neighboring points into stretches, for the report to show once each.
import ./faults { FaultPoint }
import ./survey { Outage }

// `first` and `last` are positions among the fault's points. The depth and the outages are those of
// every point from the one to the other.
pub data Stretch { first: Size, last: Size, depth: Size, outages: [Outage] }

// The same depth isn't enough, since an outage that exposes one point may not expose the next.
fn Stretch.can_take(self, next: FaultPoint) -> Bool {
  next.depth == @depth and next.outages == @outages
}

pub fn gather(points: [FaultPoint]) -> List<Stretch> {
  var stretches = List<Stretch>()
  for index, along in points {
    if edit stretches.last() is some(current) and current.can_take(along) {
      current.last = index
    } else {
      stretches.push(Stretch {
        first: index,
        last: index,
        depth: along.depth,
        outages: along.outages,
      })
    }
  }

  stretches
}
