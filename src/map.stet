// Draws a study as an SVG map.
import markup
import ./faults { Fault, Standing }
import ./highlight { Highlight }
import ./legend
import ./names { Feature, Layout }
import ./places
import ./plane { Point }
import ./shapes { number }
import ./study { Study }
import ./units
import ./viewport { Pixel, Viewport }

const left_margin = 84.0
const top_margin = 56.0
const gap = 24.0
const grid_color = "#e4e7eb"
const contour_color = "#5b8db8"
const origin = Pixel { x: 0.0, y: 0.0 }

pub fn draw(study: Study) -> Text {
  view = Viewport.around(marked_points(study))
  layers = [
    draw_grid(view),
    draw_regions(study, view),
    draw_fault_lines(study, view),
    // All the outlines go under all the points, or those of close points would hide their colors.
    draw_fault_point_outlines(study, view),
    draw_fault_points(study, view, :safe),
    draw_sites(study, view),
    draw_stations(study, view),
    // Markers overlap, so warnings go over the rest, with the gravest on top.
    draw_fault_points(study, view, :at_risk),
    draw_fault_points(study, view, :outside),
    draw_names(study, view),
  ].map(layer => Html.join(layer))

  legend_left = left_margin + viewport.width + gap
  (width, height) = (legend_left + legend.width, top_margin + view.height + 2.0 * gap)
  image: Html = """
    <svg xmlns='http://www.w3.org/2000/svg' width='{number(width)}' height='{number(height)}' viewBox='0 0 {number(width)} {number(height)}' font-family='sans-serif'>
    {shapes.rectangle(origin, width, height, "white")}
    {shapes.text(study.headline(), Pixel { x: left_margin, y: top_margin / 2.0 }, size: 17)}
    <g transform='translate({number(left_margin)},{number(top_margin)})'>{layers}</g>
    <g transform='translate({number(legend_left)},{number(top_margin)})'>{legend.draw(study)}</g>
    </svg>

    """
  image.xml()
}

fn marked_points(study: Study) -> List<Point> {
  places.points(study.stations) + study.sites.map(site => site.place.point) + fault_points(study)
}

fn fault_points(study: Study) -> List<Point> {
  study.faults.flat_map(fault => fault.points.map(along => along.point))
}

fn draw_grid(view: Viewport) -> List<Html> {
  var parts = List<Html>()
  for value in view.grid_xs() {
    x = view.column(value)
    parts.push(shapes.line([Pixel { x, y: 0.0 }, Pixel { x, y: view.height }], grid_color, 1.0))
    parts.push(shapes.text(units.write(value), Pixel { x, y: view.height + 16.0 }, :middle))
  }

  for value in view.grid_ys() {
    y = view.row(value)
    parts.push(shapes.line([Pixel { x: 0.0, y }, Pixel { x: viewport.width, y }], grid_color, 1.0))
    parts.push(shapes.text(units.write(value), Pixel { x: -8.0, y }, :end))
  }

  parts + [shapes.rectangle(origin, viewport.width, view.height, "none", "#9aa5b1")]
}

fn draw_regions(study: Study, view: Viewport) -> List<Html> {
  // Contours get finer as they get more crowded, or they'd hide the colors between them.
  contour_width = min(0.8, 12.0 / F64(study.regions.size))
  var areas = List<Html>(), flats = List<Html>()
  for region in study.regions {
    corners = region.corners.map(corner => view.pixel(corner))
    color = shapes.depth_color(region.depth, study.regions.size)
    tip = "Depth {region.depth}"
    if corners.size >= 3 {
      areas.push(shapes.with_tip(tip, shapes.polygon(corners, color, contour_color, contour_width)))
    } else {
      flats.push(shapes.with_tip(tip, draw_flat(corners, color, 7.0)))
    }
  }

  areas + [draw_safe_edge(study, view)] + flats
}

fn draw_safe_edge(study: Study, view: Viewport) -> Html {
  region = study.safe_region() else return ""
  corners = region.corners.map(corner => view.pixel(corner))
  edge = if corners.size >= 3 {
    shapes.polygon(corners, "none", shapes.safe_color, 3.0)
  } else {
    draw_flat(corners, shapes.safe_color, 12.0)
  }

  shapes.with_tip("Safe ground", edge)
}

// A segment or a point has no area, so it needs some thickness to be seen.
fn draw_flat(corners: [Pixel], color: Str, thickness: F64) -> Html {
  if corners is [point] {
    return shapes.circle(point, thickness / 2.0 + 3.0, color, "none")
  }

  shapes.line(corners, color, thickness)
}

fn draw_fault_lines(study: Study, view: Viewport) -> List<Html> {
  study.faults.map(fault => {
    shapes.line(fault_pixels(fault, view), shapes.fault_color, shapes.fault_line_width)
  })
}

fn fault_pixels(fault: Fault, view: Viewport) -> List<Pixel> {
  fault.points.map(along => view.pixel(along.point))
}

fn draw_fault_point_outlines(study: Study, view: Viewport) -> List<Html> {
  fault_points(study).map(point => shapes.fault_point_outline(view.pixel(point)))
}

fn draw_fault_points(study: Study, view: Viewport, standing: Standing) -> List<Html> {
  var parts = List<Html>()
  for fault in study.faults {
    for index, along in fault.points {
      if faults.standing(along.depth, study.failures) != standing { continue }
      tip = "{fault.name}, point {index + 1}: depth {along.depth}, {standing.label}"
      parts.push(shapes.with_tip(tip, shapes.fault_point(view.pixel(along.point), standing)))
    }
  }

  parts
}

// The highlighted sites are drawn last, so that no other site covers them.
fn draw_sites(study: Study, view: Viewport) -> List<Html> {
  highlighted = Highlight.of(study)?.sites else return []
  var parts = List<Html>()
  for index in reverse 0..study.sites.size {
    if not highlighted.any(site => site.index == index) {
      parts.push(draw_site(study, view, index, is_highlighted: false))
    }
  }

  for site in reverse highlighted {
    parts.push(draw_site(study, view, site.index, is_highlighted: true, site.detail))
  }

  parts
}

fn draw_site(
  study: Study,
  view: Viewport,
  index: Size,
  is_highlighted: Bool,
  detail: Str = "",
) -> Html {
  site = study.sites[index]
  tip = "{site.place.name}: rank {index + 1}, worst depth {site.worst.depth}{detail}"
  shapes.with_tip(tip, shapes.site(view.pixel(site.place.point), is_highlighted))
}

fn draw_stations(study: Study, view: Viewport) -> List<Html> {
  study.stations.map(
    station => shapes.with_tip(station.name, shapes.station(view.pixel(station.point)))
  )
}

// On a crowded map, the names that come first here get the room.
fn draw_names(study: Study, view: Viewport) -> List<Html> {
  fault_lines =
    study.faults.map(fault => Feature { name: fault.name, points: fault_pixels(fault, view) })
  var markers = study.stations.map(station => {
    Feature { name: station.name, points: [view.pixel(station.point)] }
  })

  for index, site in study.sites {
    name = "{index + 1}. {site.place.name}"
    markers.push(Feature { name, points: [view.pixel(site.place.point)] })
  }

  var layout =
    Layout(viewport.width, view.height, marked_points(study).map(point => view.pixel(point)))
  fault_names = layout.place_all(fault_lines, :fault)
  (fault_names + layout.place_all(markers, :station_or_site)).map(name => {
    shapes.with_halo(shapes.text(name.text, name.at, name.anchor))
  })
}
