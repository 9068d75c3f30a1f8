// A slow, plain planner, which builds each set and measures every fault point again.
import ./model { Cell, Cells, Failures, FewCells }

type SiteCells = List<Cell> where it.size <= 6

// The sites are in the order of the ranking, and a set lists indexes in it.
pub data Case { stations: Cells, fault_points: FewCells, sites: SiteCells, failures: Failures }

pub fn Case.depths(self, set: [Size]) -> List<Int> {
  network = model.place_all(@stations + set.map(site => @sites[site]))
  @fault_points.map(cell => model.depth(network, model.place(cell)))
}

// The worst depth, the points at it, and the points that aren't safe.
pub fn Case.figures(self, set: [Size]) -> (Int, Int, Int) {
  depths = @depths(set).sorted()
  (depths[0], depths.count(depth => depth == depths[0]), depths.count(depth => depth <= @failures))
}

// The better of two sets has the smaller cost.
pub fn Case.cost(self, set: [Size]) -> (Int, Int, Int, Int, List<Size>) {
  (worst, at_worst, not_safe) = @figures(set)
  (-worst, at_worst, not_safe, set.size, set.sorted())
}

fn Case.all_sites(self) -> List<Size> { List.filled_by(@sites.size, site => Size(site)) }

fn Case.sets(self, limit: Int) -> List<List<Size>> {
  List
    .filled_by(1 << @sites.size, mask => @all_sites().filter(site => ((mask >> site) & 1) == 1))
    .filter(set => set.size <= limit)
}

pub fn Case.best_set(self, limit: Int) -> List<Size> {
  @sets(limit).min_by(set => @cost(set)) else panic("there's always the empty set")
}

// The set with the best one of the other candidates at its end.
fn Case.with_best(self, set: [Size], candidates: [Size]) -> List<Size>? {
  larger = candidates.filter(site => not set.has(site)).map(site => set + [site])
  larger.min_by(other => @cost(other))
}

pub fn Case.extended(self, set: [Size], limit: Int) -> List<Size> {
  larger = @with_best(set, @all_sites()) else return set
  if set.size < limit and @cost(larger) < @cost(set) { @extended(larger, limit) } else { set }
}

// The planned sites in their order of building, and whether every set was tried.
pub fn Case.plan(self, limit: Int, budget: Int = 1_000_000) -> (List<Size>, Bool) {
  var tried = limit
  while @sets(tried).count(set => not set.is_empty()) > budget { tried -= 1 }
  chosen = @extended(@best_set(tried), limit)

  var order = List<Size>()
  while @with_best(order, chosen) is some(longer) { order = longer }
  (order, tried == limit)
}
