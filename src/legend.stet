// The key to the map, drawn from its own top left corner.
import markup
import ./faults { Standing }
import ./highlight { Highlight }
import ./shapes
import ./study { Study }
import ./viewport { Pixel }

pub const width = 190.0
const row_height = 24.0
const max_scale_rows = 9

pub fn draw(study: Study) -> List<Html> {
  var rows = List<Html>()
  add_row(edit rows, "Station", at => shapes.station(at))
  if study.safe_region() is not none {
    add_row(edit rows, "Edge of safe ground", at => {
      shapes.line([Pixel { ..at, x: 1.0 }, Pixel { ..at, x: 19.0 }], shapes.safe_color, 3.0)
    })
  }

  if not study.faults.is_empty() {
    for standing in Standing.all {
      add_row(edit rows, "Fault point, {standing.label}", at => {
        Html.join([shapes.fault_point_outline(at), shapes.fault_point(at, standing)])
      })
    }
  }

  if Highlight.of(study)?.meaning is some(meaning) {
    add_row(edit rows, meaning, at => shapes.site(at, is_highlighted: true))
    add_row(edit rows, "Other site", at => shapes.site(at, is_highlighted: false))
  }

  rows + depth_scale(study.regions.size, F64(rows.size + 1) * row_height)
}

fn add_row(edit rows: List<Html>, meaning: Str, symbol: fn(Pixel) -> Html) {
  y = (F64(rows.size) + 0.5) * row_height
  rows.push(Html.join([symbol(Pixel { x: 10.0, y }), shapes.text(meaning, Pixel { x: 30.0, y })]))
}

// Every depth has a band. If there are many, the bands get thinner, and only some are numbered.
fn depth_scale(deepest: Size, top: F64) -> List<Html> {
  var parts: List<Html> = [shapes.text("Depth", Pixel { x: 0.0, y: top })]
  depths_per_row = deepest.ceil_div(max_scale_rows)
  band = row_height / F64(depths_per_row)
  for depth in 1..=deepest {
    y = top + 16.0 + F64(depth - 1) * band
    parts.push(
      shapes.rectangle(Pixel { x: 0.0, y }, 20.0, band, shapes.depth_color(depth, deepest))
    )
    if (deepest - depth) % depths_per_row == 0 {
      parts.push(shapes.text("{depth}", Pixel { x: 30.0, y: y + band / 2.0 }))
    }
  }

  parts
}
