// Draws the small marks that the chart and its keys both show.
import markup
import ./crowding
import ./frame { Point }
import ./layout

pub const ink: Literal = "#22303a"
pub const blank: Literal = "#ffffff"
const leader_red: Literal = "#e0201b"
const target_green: Literal = "#1e8449"
const off_target_red: Literal = "#ff5a1f"

pub fn pixels(length: F64) -> Text { length.to_fixed(1) }

// Rounds as `pixels` does, so that the overlaps that are counted are those on the page.
pub fn as_printed(point: Point) -> Point {
  Point { x: point.x.round_to(1), y: point.y.round_to(1) }
}

// The line from a symbol that was moved aside to a cross at its station's true position.
pub fn draw_leader(name: Str, symbol: Point, site: Point) -> Html {
  (x, y, arm) = (pixels(site.x), pixels(site.y), layout.cross_reach)
  """
    <line x1="{pixels(symbol.x)}" y1="{pixels(symbol.y)}" x2="{x}" y2="{y}" stroke="{leader_red}" stroke-width="0.8"><title>{name} lies at this line's cross</title></line>
    <path d="M{pixels(site.x - arm)} {y} H{pixels(site.x + arm)} M{x} {pixels(site.y - arm)} V{pixels(site.y + arm)}" stroke="{leader_red}" stroke-width="1.4"><title>{name} lies here</title></path>

    """
}

pub fn draw_target(name: Str, at: Point, radius: F64) -> Html {
  """
    <g fill="none" stroke="{target_green}"><title>target for {name}</title><circle cx="{pixels(at.x)}" cy="{pixels(at.y)}" r="{pixels(radius)}"/><path d="M{pixels(at.x - 3.0)} {pixels(at.y - 3.0)} l6 6 m0 -6 l-6 6"/></g>

    """
}

pub fn draw_label(name: Str, at: Point) -> Html {
  """
    <text x="{pixels(at.x)}" y="{pixels(at.y + crowding.baseline)}">{name}</text>

    """
}

pub fn draw_antenna(antenna: Point, landing: Point) -> Html {
  (x, y) = (pixels(antenna.x), pixels(antenna.y))
  """
    <line x1="{x}" y1="{y}" x2="{pixels(landing.x)}" y2="{pixels(landing.y)}" stroke="#8c9ba5"/>
    <rect x="{pixels(antenna.x - 2.0)}" y="{pixels(antenna.y - 2.0)}" width="4" height="4" fill="{blank}" stroke="#5d6d78"/>

    """
}

pub fn draw_landing(name: Str, at: Point) -> Html {
  """
    <circle cx="{pixels(at.x)}" cy="{pixels(at.y)}" r="2" stroke="{blank}" stroke-width="0.6"><title>{name}</title></circle>

    """
}

pub fn draw_off_target(name: Str, at: Point) -> Html {
  (left, right, base) = (pixels(at.x - 4.0), pixels(at.x + 4.0), pixels(at.y + 2.3))
  """
    <polygon points="{pixels(at.x)},{pixels(at.y - 4.6)} {right},{base} {left},{base}" fill="{off_target_red}" stroke="{ink}" stroke-width="0.6"><title>{name}</title></polygon>

    """
}
