// Finds what the stations' symbols hide. All lengths are in pixels.
import ./frame { Point }
import ./symbol { Footprint, Symbol, widest_reach }

// Counts the points that a symbol covers. The symbols all have the same radius.
pub fn count_covered(points: [Point], symbols: [Symbol], radius: F64) -> Int {
  if points.is_empty() { return 0 }

  // A symbol reaches no farther than the cells beside its own. Thousands may be on one spot.
  side = widest_reach(radius)
  var cells = Map<(Int, Int), List<Footprint>>()
  for symbol in symbols {
    cells.get_or_insert(symbol.center.cell(side), []).push_unique(symbol.footprint())
  }

  points.count(point => {
    (column, row) = point.cell(side)
    for x in [column, column - 1, column + 1] {
      for y in [row, row - 1, row + 1] {
        if cells.get((x, y)) is some(near) and near.any(each => each.covers(point, radius)) {
          return true
        }
      }
    }

    false
  })
}
