// Keeps a map with many stations readable. All lengths are in pixels.
import ./frame { Point }

pub const full_radius = 17.0
const smallest_radius = 4.0

// Returns the largest radius at which no more than a tenth of the symbols overlap another. One
// close pair in a large survey then doesn't shrink all the rest. The centers are all in the frame.
pub fn symbol_radius(centers: [Point]) -> F64 {
  for radius in [full_radius, 13.0, 10.0, 8.0, 6.0] {
    // Comparing every pair takes too long in a huge survey, which can't fit anyway.
    if F64(centers.size) * 0.9 > most_apart(2.0 * radius) { continue }

    overlapping = centers.count(center => has_neighbor(center, centers, 2.0 * radius))
    if overlapping * 10 <= centers.size { return radius }
  }

  smallest_radius
}

// The most symbols of this width that the frame could hold with none overlapping.
fn most_apart(width: F64) -> F64 { (frame.width / width + 1.0) * (frame.height / width + 1.0) }

// `center` is itself one of `centers`, so it takes two within reach.
fn has_neighbor(center: Point, centers: [Point], reach: F64) -> Bool {
  var found = 0
  for other in centers {
    if (other.x - center.x).abs() < reach and (other.y - center.y).abs() < reach { found += 1 }
    if found == 2 { return true }
  }

  false
}

data Area { center: Point, half_width: F64, half_height: F64 }

fn Area.is_in_frame(self) -> Bool { @half_width <= @center.x <= frame.width - @half_width }

const frame_columns = frame.width.to_int_clamped()
const frame_rows = frame.height.to_int_clamped()

// The frame's pixels that an area touches. `right` and `bottom` are just past the last ones.
data Pixels { left: Int, right: Int, top: Int, bottom: Int }

fn Area.pixels(self) -> Pixels {
  Pixels {
    left: (@center.x - @half_width).floor().to_int_clamped(0, frame_columns),
    right: (@center.x + @half_width).ceil().to_int_clamped(0, frame_columns),
    top: (@center.y - @half_height).floor().to_int_clamped(0, frame_rows),
    bottom: (@center.y + @half_height).ceil().to_int_clamped(0, frame_rows),
  }
}

// The pixels that symbols and labels have taken, row by row. Finding room for a label then takes no
// longer in a large survey than in a small one.
pub type Space { radius: F64, taken: List<List<Bool>> }

pub fn Space.new(centers: [Point], radius: F64) -> Space {
  var space = Space { radius, taken: List.filled(frame_rows, List.filled(frame_columns, false)) }
  for center in centers {
    space.occupy(Area { center, half_width: radius, half_height: radius }.pixels())
  }

  space
}

fn Space.occupy(edit self, pixels: Pixels) {
  for y in pixels.top..pixels.bottom { @taken[y][pixels.left..pixels.right].fill(true) }
}

fn Space.is_free(self, pixels: Pixels) -> Bool {
  not @taken[pixels.top..pixels.bottom].any(row => row[pixels.left..pixels.right].has(true))
}

// Returns the middle of a free place for a label below, above or beside its symbol, if there's one.
pub fn Space.reserve_label(edit self, symbol: Point, text: Str) -> Point? {
  // The viewer chooses the font, so this is an estimate for bold letters 12 pixels high.
  half_width = 4.0 * F64(text.char_count())
  half_height = 6.0

  across = @radius + half_width + 3.0
  down = @radius + half_height + 3.0
  for (x, y) in [(0.0, down), (0.0, -down), (across, 0.0), (-across, 0.0)] {
    area = Area { center: Point { x: symbol.x + x, y: symbol.y + y }, half_width, half_height }
    if area.is_in_frame() and @is_free(area.pixels()) {
      @occupy(area.pixels())
      return area.center
    }
  }

  none
}
