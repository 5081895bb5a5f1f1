// Finds what the stations' symbols hide. All lengths are in pixels.
import ./frame { Point }
import ./layout

// The widths of a symbol's outline, and of the band that marks a short station.
pub const outline_width = 0.7
pub const band_width = 2.4

pub data Symbol { center: Point, is_diamond: Bool, has_rim: Bool }

// A disc covers all that's inside its rim, but the chart shows between a diamond and its band.
fn Symbol.covers(self, point: Point, radius: F64) -> Bool {
  outline = outline_width / 2.0
  beyond = @center.distance_to(point) - radius
  if not is_under(beyond, if @has_rim { layout.rim_reach } else { outline }) { return false }
  if not @is_diamond or is_under(layout.rim_reach - band_width, beyond) { return true }

  along_axes = (point.x - @center.x).abs() + (point.y - @center.y).abs()
  is_under((along_axes - radius) / F64(2.0).sqrt(), outline)
}

// A point on the very edge isn't covered, however its distance was rounded.
fn is_under(length: F64, limit: F64) -> Bool { length < limit - 1e-9 }

// Counts the points that a symbol covers. The symbols all have the same radius.
pub fn count_covered(points: [Point], symbols: [Symbol], radius: F64) -> Int {
  if points.is_empty() { return 0 }

  // A symbol reaches no farther than the cells beside its own. Thousands may be on one spot.
  side = radius + layout.rim_reach
  var cells = Map<(Int, Int), List<Symbol>>()
  for symbol in symbols {
    cells.get_or_insert(cell_of(symbol.center, side), []).push_unique(symbol)
  }

  points.count(point => {
    (column, row) = cell_of(point, side)
    for x in [column, column - 1, column + 1] {
      for y in [row, row - 1, row + 1] {
        if cells.get((x, y)) is some(near) and near.any(symbol => symbol.covers(point, radius)) {
          return true
        }
      }
    }

    false
  })
}

fn cell_of(point: Point, side: F64) -> (Int, Int) {
  ((point.x / side).to_int_clamped(), (point.y / side).to_int_clamped())
}
