// A slow, plain planner, which builds each set and measures every fault point again.
import ./model { Cell, Cells }

type FaultCells = List<Cell> where 1 <= it.size <= 5
type SiteCells = List<Cell> where it.size <= 6
type Failures = Int where 0 <= it <= 3

// The sites are in the order of the ranking, and a set lists positions in it.
pub data Case { stations: Cells, fault_points: FaultCells, sites: SiteCells, failures: Failures }

pub fn Case.depths(self, set: [Size]) -> List<Int> {
  network = model.place_all(@stations + set.map(site => @sites[site]))
  @fault_points.map(cell => model.depth(network, model.place(cell)))
}

// The worst depth, the points at it, and the points that aren't safe.
pub fn Case.figures(self, set: [Size]) -> (Int, Int, Int) {
  depths = @depths(set).sorted()
  (depths[0], depths.count(depth => depth == depths[0]), depths.count(depth => depth <= @failures))
}

// The better of two sets has the smaller cost.
pub fn Case.cost(self, set: [Size]) -> (Int, Int, Int, Int, List<Size>) {
  (worst, at_worst, not_safe) = @figures(set)
  (-worst, at_worst, not_safe, set.size, set.sorted())
}

fn Case.all_sites(self) -> List<Size> { List.filled_by(@sites.size, site => Size(site)) }

pub fn Case.best_set(self, limit: Int) -> List<Size> {
  var best = List<Size>()
  for mask in 0..(1 << @sites.size) {
    set = @all_sites().filter(site => ((mask >> site) & 1) == 1)
    if set.size <= limit and @cost(set) < @cost(best) { best = set }
  }

  best
}

// The set with the best one of the other candidates at its end.
fn Case.with_best(self, set: [Size], candidates: [Size]) -> List<Size>? {
  larger = candidates.filter(site => not set.has(site)).map(site => set + [site])
  larger.min_by(other => @cost(other))
}

pub fn Case.extended(self, set: [Size], limit: Int) -> List<Size> {
  larger = @with_best(set, @all_sites()) else return set
  if set.size < limit and @cost(larger) < @cost(set) { @extended(larger, limit) } else { set }
}
