// Fits the plane into a picture, with north at the top and one scale for both axes.
import ./plane { Point }

pub data Pixel { x: F64, y: F64 }

pub const width = 840.0
const min_height = 480.0
const padding = 56.0
const min_grid_gap = 80.0

pub type Viewport { center: Point, pixels_per_unit: F64, pub readonly height: F64 }

pub fn Viewport.around(points: [Point]) -> Viewport {
  require not points.is_empty()

  (x, x_span) = middle_and_span(points.map(point => point.x))
  (y, y_span) = middle_and_span(points.map(point => point.y))

  // A single position has no span, and any scale will do.
  pixels_per_unit = (width - 2.0 * padding) / F64(max(max(x_span, y_span), 16))
  height = max(min_height, (F64(y_span) * pixels_per_unit + 2.0 * padding).round())
  Viewport { center: Point { x, y }, pixels_per_unit, height }
}

fn middle_and_span(values: [Int]) -> (Int, Int) {
  (some(low), some(high)) = (values.min(), values.max()) else panic("there is a point to show")
  ((low + high) / 2, high - low)
}

pub fn Viewport.pixel(self, point: Point) -> Pixel {
  Pixel { x: @column(point.x), y: @row(point.y) }
}

// These subtract before they convert, so that a small network far from the origin keeps its shape.
pub fn Viewport.column(self, x: Int) -> F64 { width / 2.0 + F64(x - @center.x) * @pixels_per_unit }
pub fn Viewport.row(self, y: Int) -> F64 { @height / 2.0 - F64(y - @center.y) * @pixels_per_unit }

// The round values of x and of y that are in view.
pub fn Viewport.grid_xs(self) -> List<Int> { @grid(@center.x, width) }
pub fn Viewport.grid_ys(self) -> List<Int> { @grid(@center.y, @height) }

fn Viewport.grid(self, middle: Int, pixels: F64) -> List<Int> {
  step = @grid_step()
  reach = (pixels / 2.0 / @pixels_per_unit).floor().to_int()
    else panic("the view is little wider than the plane")
  first = (middle - reach).floor_div(step) + 1
  last = (middle + reach).floor_div(step)
  List.filled_by(last - first + 1, index => (first + index) * step)
}

fn Viewport.grid_step(self) -> Int {
  var power = 1
  loop {
    for digit in [1, 2, 5] {
      if F64(digit * power) * @pixels_per_unit >= min_grid_gap { return digit * power }
    }

    power *= 10
  }
}
