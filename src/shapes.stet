// The SVG shapes that the map and its legend share.
import markup
import ./faults { Standing }
import ./viewport { Pixel }

pub const ink = "#1c2733"
pub const fault_color = "#8c2d19"
pub const safe_color = "#0a7a3d"
pub const fault_line_width = 2.0

pub type Anchor = start | middle | end

pub fn text(words: Str, at: Pixel, anchor: Anchor = :start, size: Int = 12) -> Html {
  baseline = at.y + F64(size) * 0.35
  "<text x='{number(at.x)}' y='{number(baseline)}' text-anchor='{anchor.name}' font-size='{size}' fill='{ink}'>{words}</text>\n"
}

pub fn line(points: [Pixel], color: Str, width: F64) -> Html {
  "<polyline points='{point_list(points)}' fill='none' stroke='{color}' stroke-width='{number(width)}' stroke-linecap='round' stroke-linejoin='round'/>\n"
}

pub fn polygon(corners: [Pixel], fill: Str, edge: Str, width: F64 = 1.0) -> Html {
  "<polygon points='{point_list(corners)}' fill='{fill}' stroke='{edge}' stroke-width='{number(width)}' stroke-linejoin='round'/>\n"
}

pub fn circle(center: Pixel, radius: F64, fill: Str, edge: Str) -> Html {
  "<circle cx='{number(center.x)}' cy='{number(center.y)}' r='{number(radius)}' fill='{fill}' stroke='{edge}'/>\n"
}

pub fn rectangle(corner: Pixel, width: F64, height: F64, fill: Str, edge: Str = "none") -> Html {
  polygon(around(corner, [(0.0, 0.0), (width, 0.0), (width, height), (0.0, height)]), fill, edge)
}

pub fn station(at: Pixel) -> Html {
  polygon(around(at, [(0.0, -8.0), (7.0, 4.0), (-7.0, 4.0)]), ink, "white")
}

pub fn site(at: Pixel, is_highlighted: Bool) -> Html {
  corners = around(at, [(0.0, -8.0), (8.0, 0.0), (0.0, 8.0), (-8.0, 0.0)])
  polygon(corners, if is_highlighted { "#8e3bbd" } else { "white" }, "#8e3bbd", 1.5)
}

pub fn fault_point(at: Pixel, standing: Standing) -> Html {
  circle(at, 4.5, standing_color(standing), "none")
}

// This goes under a fault point, and shows around its edge.
pub fn fault_point_outline(at: Pixel) -> Html { circle(at, 5.5, fault_color, "none") }

// These differ in lightness too, for readers who can't tell the hues apart.
table standing_color(standing: Standing) -> Str {
  :safe    => "white"
  :at_risk => "#ffb020"
  :outside => "#c1121f"
}

// A browser shows the tip while the pointer is over the shape.
pub fn with_tip(tip: Str, shape: Html) -> Html { "<g><title>{tip}</title>{shape}</g>\n" }

// Keeps text readable where a line passes behind it.
pub fn with_halo(words: Html) -> Html {
  "<g stroke='white' stroke-opacity='0.7' stroke-width='3' stroke-linejoin='round' paint-order='stroke'>{words}</g>\n"
}

// Runs from pale at depth 1 to a strong blue at the deepest.
pub fn depth_color(depth: Size, deepest: Size) -> Text {
  channels = [(226, 62), (239, 134), (249, 204)].map(((pale, strong)) => {
    "{pale + (strong - pale) * (depth - 1) / max(deepest - 1, 1)}"
  })

  "rgb({channels.join(",")})"
}

fn around(center: Pixel, offsets: [(F64, F64)]) -> List<Pixel> {
  offsets.map(((right, down)) => Pixel { x: center.x + right, y: center.y + down })
}

fn point_list(points: [Pixel]) -> Text {
  points.map(point => "{number(point.x)},{number(point.y)}").join(" ")
}

pub fn number(value: F64) -> Text { value.to_fixed(2).without_trailing_zeros() }
