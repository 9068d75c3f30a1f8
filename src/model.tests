// Slow, plain versions of the spec's terms, and small crowded networks to try them on. Nothing here
// calls the program's own geometry.
import ./plane { Point }

// On so small a grid, stations often line up or share a position.
pub type Step = Int where -2 <= it <= 2
pub data Cell { x: Step, y: Step }
pub type Cells = List<Cell> where it.size <= 9

pub fn at(x: Int, y: Int) -> Point { Point { x, y } }

pub fn place(cell: Cell, scale: Int = 1) -> Point { at(cell.x * scale, cell.y * scale) }

pub fn place_all(cells: [Cell], scale: Int = 1) -> List<Point> {
  cells.map(cell => place(cell, scale))
}
