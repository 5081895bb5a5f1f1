// Keeps a map with many stations readable. All lengths are in pixels.
import ./frame { Point }

pub const full_radius = 17.0
const smallest_radius = 4.0

// Returns the largest radius at which no more than a tenth of the symbols overlap another. One
// close pair in a large survey then doesn't shrink all the rest.
pub fn symbol_radius(centers: [Point]) -> F64 {
  for radius in [full_radius, 13.0, 10.0, 8.0, 6.0] {
    overlapping = centers.count(center => has_neighbor(center, centers, 2.0 * radius))
    if overlapping * 10 <= centers.size { return radius }
  }

  smallest_radius
}

// `center` is itself one of `centers`, so it takes two within reach.
fn has_neighbor(center: Point, centers: [Point], reach: F64) -> Bool {
  var found = 0
  for other in centers {
    if (other.x - center.x).abs() < reach and (other.y - center.y).abs() < reach { found += 1 }
    if found == 2 { return true }
  }

  false
}

data Area { center: Point, half_width: F64, half_height: F64 }

fn Area.overlaps(self, other: Area) -> Bool {
  (@center.x - other.center.x).abs() < @half_width + other.half_width
    and (@center.y - other.center.y).abs() < @half_height + other.half_height
}

fn Area.is_in_frame(self) -> Bool { @half_width <= @center.x <= frame.width - @half_width }

// The parts of the frame that symbols and labels have taken.
pub type Space { radius: F64, taken: List<Area> }

pub fn Space.new(centers: [Point], radius: F64) -> Space {
  Space {
    radius,
    taken: centers.map(center => Area { center, half_width: radius, half_height: radius }),
  }
}

// Returns the middle of a free place for a label below, above or beside its symbol, if there's one.
pub fn Space.reserve_label(edit self, symbol: Point, text: Str) -> Point? {
  // The viewer chooses the font, so this is an estimate for bold letters 12 pixels high.
  half_width = 4.0 * F64(text.char_count())
  half_height = 6.0

  across = @radius + half_width + 3.0
  down = @radius + half_height + 3.0
  for (x, y) in [(0.0, down), (0.0, -down), (across, 0.0), (-across, 0.0)] {
    area = Area { center: Point { x: symbol.x + x, y: symbol.y + y }, half_width, half_height }
    if area.is_in_frame() and not @taken.any(other => area.overlaps(other)) {
      @taken.push(area)
      return area.center
    }
  }

  none
}
