// Small inputs for a whole run, and what the plain model says of them.
import ./model { Cell, Cells, Failures, FewCells }
import ./plane { Point }
import ./plan_model { Case }
import ./plans { Limit }
import ./sample_places { named_by_index }
import ./study { Study }

pub data Network { stations: Cells, fault_points: FewCells, sites: FewCells, failures: Failures }
  where not stations.is_empty()

// A fault point, with its number along its fault.
pub data Finding { fault: Text, number: Int, cell: Cell, depth: Int, standing: Text }

// A site, with the figures that the ranking should give it.
pub data ExpectedSite { name: Text, cell: Cell, worst: Int, at_worst: Int, deepened: Int }

// A cell's position for the user. It's off center, so that x and y can't be swapped unnoticed.
pub fn written(cell: Cell) -> (Int, Int) { (cell.x + 50, cell.y - 7) }

pub fn position(cell: Cell) -> Point {
  (x, y) = written(cell)
  model.at(x * 1_000_000_000, y * 1_000_000_000)
}

pub fn station_name(index: Int) -> Text { "S{index}" }
pub fn site_name(index: Int) -> Text { "N{index}" }

// The rows of two faults take turns.
pub fn fault_name(row: Int) -> Text { ["Ridge", "Basin"][row % 2] }

// What the program makes of these inputs.
pub fn Network.study(self, build: Limit? = none) -> Study {
  Study(
    named_by_index(@stations.map(position), station_name),
    named_by_index(@fault_points.map(position), fault_name),
    named_by_index(@sites.map(position), site_name),
    @failures,
    build,
  )
}

pub fn Network.findings(self) -> List<Finding> {
  List.filled_by(@fault_points.size, row => {
    cell = @fault_points[row]
    depth = depth_among(@stations, cell)
    standing = if depth > @failures { "safe" } else if depth > 0 { "at risk" } else { "outside" }
    Finding { fault: fault_name(row), number: row / 2 + 1, cell, depth, standing }
  })
}

// The sites, best first.
pub fn Network.ranking(self) -> List<ExpectedSite> {
  total_before = @findings().sum(finding => finding.depth)
  List
    .filled_by(@sites.size, index => {
      cell = @sites[index]
      depths = @fault_points.map(point => depth_among(@stations + [cell], point)).sorted()
      ExpectedSite {
        name: site_name(index),
        cell,
        worst: depths[0],
        at_worst: depths.count(depth => depth == depths[0]),
        deepened: depths.sum() - total_before,
      }
    })
    .sorted_by(site => (-site.worst, site.at_worst, -site.deepened))
}

// These inputs as the plain planner takes them.
pub fn Network.case(self) -> Case {
  sites = @ranking().map(site => site.cell)
  Case { stations: @stations, fault_points: @fault_points, sites, failures: @failures }
}

fn depth_among(stations: [Cell], cell: Cell) -> Int {
  model.depth(model.place_all(stations), model.place(cell))
}
