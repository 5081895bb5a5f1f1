// A station's symbol: how it's drawn, how far it reaches and what it covers. All lengths are in
// pixels.
//
// It's a disc colored by mean size, in a ring colored by sorting, or else a gray diamond. Just
// outside its radius is its fringe, which may hold an orange rim, dashes, or both.
import markup
import math
import ./frame { Point }
import ./grain { SizeClass, SortingClass }
import ./marks { blank, ink, pixels }

const outline_width = 0.7

// The rim and the dashes both end at the fringe's outer edge, so they hide neither color.
const fringe_width = 3.0
const rim_width = 2.4
const dashes_width = 2.0

pub data Shape {
  is_diamond: Bool = false,  // The station is planned, and has no position.
  has_rim: Bool = false,     // It's short of the grabs that were planned.
  has_dashes: Bool = false,  // Its statistics are partly assumed.
}

fn Shape.has_fringe(self) -> Bool { @has_rim or @has_dashes }

// How far from its center a symbol of any shape may reach.
pub fn widest_reach(radius: F64) -> F64 { radius + fringe_width }

// How far from its center this one reaches, apart from its outline.
pub fn Shape.reach(self, radius: F64) -> F64 {
  if @has_fringe() { widest_reach(radius) } else { radius }
}

// The symbols on a chart all have the same radius, so that's passed in.
pub data Symbol { center: Point, shape: Shape = Shape {} }

// Just what decides the part of the chart that a symbol covers.
pub type Footprint { pub readonly center: Point, is_diamond: Bool, has_fringe: Bool }

pub fn Symbol.footprint(self) -> Footprint {
  Footprint { center: @center, is_diamond: @shape.is_diamond, has_fringe: @shape.has_fringe() }
}

// A disc covers all that's inside its fringe, but the chart shows between a diamond and its rim.
pub fn Footprint.covers(self, point: Point, radius: F64) -> Bool {
  outline = outline_width / 2.0
  beyond = @center.distance_to(point) - radius
  if not is_under(beyond, if @has_fringe { fringe_width } else { outline }) { return false }
  if not @is_diamond or is_under(fringe_width - rim_width, beyond) { return true }

  along_axes = (point.x - @center.x).abs() + (point.y - @center.y).abs()
  is_under((along_axes - radius) / F64(2.0).sqrt(), outline)
}

// A point on the very edge isn't covered, however its distance was rounded.
fn is_under(length: F64, limit: F64) -> Bool { length < limit - 1e-9 }

// From dark red through sand to blue.
pub table size_color(class: SizeClass) -> Literal {
  :gravel           => "#8c2d1c"
  :very_coarse_sand => "#d1602b"
  :coarse_sand      => "#f2a13c"
  :medium_sand      => "#fadd6e"
  :fine_sand        => "#b5dba0"
  :very_fine_sand   => "#55b0b0"
  :mud              => "#2f6ca8"
}

// Purples, which no size has. They darken as the sorting gets poorer.
pub table sorting_color(class: SortingClass) -> Literal {
  :very_well        => "#fde9f1"
  :well             => "#f7bfdc"
  :moderately_well  => "#e88fc8"
  :moderately       => "#c75cb5"
  :poorly           => "#93329a"
  :very_poorly      => "#591a72"
  :extremely_poorly => "#200a35"
}

const diamond_gray: Literal = "#7d8a93"
const rim_orange: Literal = "#ff9500"

pub data Colors { disc: Literal = blank, ring: Literal = blank }

// A diamond is gray whatever the colors.
pub fn Symbol.draw(self, radius: F64, colors: Colors = Colors {}) -> Html {
  body = if @shape.is_diamond {
    draw_diamond(@center, radius)
  } else {
    draw_disc(@center, radius, colors)
  }

  rim: Html = if @shape.has_rim { draw_rim(@center, radius) } else { "" }
  dashes: Html = if @shape.has_dashes { draw_dashes(@center, radius) } else { "" }
  "{body}{rim}{dashes}"
}

fn draw_disc(at: Point, radius: F64, colors: Colors) -> Html {
  (x, y) = (pixels(at.x), pixels(at.y))

  // The outlines would leave little of a small symbol's ring.
  disc_share = if radius < 8.0 { 0.58 } else { 0.68 }
  """
    <circle cx="{x}" cy="{y}" r="{pixels(radius)}" fill="{colors.ring}" stroke="{ink}" stroke-width="{outline_width}"/>
    <circle cx="{x}" cy="{y}" r="{pixels(radius * disc_share)}" fill="{colors.disc}" stroke="{blank}"/>
    """
}

fn draw_diamond(at: Point, radius: F64) -> Html {
  (x, y) = (pixels(at.x), pixels(at.y))
  (left, right) = (pixels(at.x - radius), pixels(at.x + radius))
  (top, bottom) = (pixels(at.y - radius), pixels(at.y + radius))
  """
    <polygon points="{x},{top} {right},{y} {x},{bottom} {left},{y}" fill="{diamond_gray}" stroke="{ink}" stroke-width="{outline_width}"/>
    """
}

fn draw_rim(at: Point, radius: F64) -> Html {
  middle = widest_reach(radius) - rim_width / 2.0
  """
    <circle cx="{pixels(at.x)}" cy="{pixels(at.y)}" r="{pixels(middle)}" fill="none" stroke="{rim_orange}" stroke-width="{rim_width}"/>
    """
}

fn draw_dashes(at: Point, radius: F64) -> Html {
  middle = widest_reach(radius) - dashes_width / 2.0
  """
    <circle cx="{pixels(at.x)}" cy="{pixels(at.y)}" r="{pixels(middle)}" fill="none" stroke="{ink}" stroke-width="{dashes_width}" stroke-dasharray="{(math.tau * middle / 24.0).to_fixed(3)}"/>
    """
}
