// Finds what's in the way of a symbol or a label. All lengths are in pixels.
import ./frame { Point }

// A station's symbol as far out as it's drawn.
pub data Circle { center: Point, reach: F64 }

// Returns, for each circle, whether it overlaps another. They're all of about one size.
pub fn find_overlaps(circles: [Circle]) -> List<Bool> {
  // Any two circles in one cell overlap. So only one that's alone in its cell has to look around,
  // and the time grows no faster than the number of circles.
  side = circles.map(circle => circle.reach).min() else return []
  farthest = circles.map(circle => circle.reach).max() else return []
  span = (2.0 * farthest / side).ceil().to_int() else panic("a circle has a size")

  var cells = Map<(Int, Int), List<Circle>>()
  for circle in circles {
    cells.get_or_insert(circle.center.cell(side), []).push(circle)
  }

  circles.map(circle => {
    (column, row) = circle.center.cell(side)
    if cells.get((column, row)) is some([_, _, ..]) { return true }

    for x in column - span..=column + span {
      for y in row - span..=row + span {
        if (x, y) == (column, row) { continue }
        if cells.get((x, y)) is some(others) and others.any(other => circle.overlaps(other)) {
          return true
        }
      }
    }

    false
  })
}

// Circles that just touch don't overlap, however their distance was rounded.
fn Circle.overlaps(self, other: Circle) -> Bool {
  @center.distance_to(other.center) < @reach + other.reach - 1e-9
}

pub data Area { center: Point, half_width: F64, half_height: F64 }

pub fn Area.square(center: Point, half_side: F64) -> Area {
  Area { center, half_width: half_side, half_height: half_side }
}

// The north arrow and the longest scale bar.
const furniture = [
  Area { center: Point { x: 18.0, y: 27.0 }, half_width: 10.0, half_height: 19.0 },
  Area { center: Point { x: 140.0, y: frame.height - 9.0 }, half_width: 130.0, half_height: 9.0 },
]

// Whether it's inside the border, and off the north arrow and the scale bar.
pub fn Area.is_on_chart(self) -> Bool {
  @half_width < @center.x < frame.width - @half_width
    and @half_height < @center.y < frame.height - @half_height
    and furniture.all(other => @is_apart(other, 0.0))
}

pub fn Area.is_apart(self, other: Area, gap: F64) -> Bool {
  (@center.x - other.center.x).abs() >= @half_width + other.half_width + gap
    or (@center.y - other.center.y).abs() >= @half_height + other.half_height + gap
}

pub fn Area.distance_to(self, point: Point) -> F64 {
  point.distance_to(Point {
    x: max(@center.x - @half_width, min(point.x, @center.x + @half_width)),
    y: max(@center.y - @half_height, min(point.y, @center.y + @half_height)),
  })
}

// The viewer chooses the font, so this is an estimate for bold letters 12 pixels high.
pub fn label_width(text: Str) -> F64 {
  text.char_list().sum(letter => match letter {
    'M' | 'W' | 'm' | 'w' | '@' | '%' => widest_letter
    'A'..='Z' => 9.0
    ' '..='~' => 8.0
    else => widest_letter
  })
}

pub const widest_letter = 12.0

// How far below a label's middle its letters stand.
pub const baseline = 4.0

// In the order that they're tried.
pub table Side | x: F64 | y: F64 {
  below        | 0.0    | 1.0
  above        | 0.0    | -1.0
  right        | 1.0    | 0.0
  left         | -1.0   | 0.0
}

pub fn Side.label(self, symbol: Point, radius: F64, width: F64) -> Area {
  (half_width, half_height) = (width / 2.0, 6.0)
  center = Point {
    x: symbol.x + @x * (radius + half_width + 3.0),
    y: symbol.y + @y * (radius + half_height + 3.0),
  }

  Area { center, half_width, half_height }
}

// Whether a label is nearer its own symbol than the other, whether that's judged from its middle,
// its baseline or its edge.
pub fn Area.is_plainly_nearer(self, own: Point, other: Point) -> Bool {
  foot = Point { x: @center.x, y: @center.y + baseline }
  @center.distance_to(own) + 2.0 < @center.distance_to(other)
    and foot.distance_to(own) + 2.0 < foot.distance_to(other)
    and @distance_to(own) + 2.0 < @distance_to(other)
}

const frame_columns = frame.width.to_int_clamped()
const frame_rows = frame.height.to_int_clamped()

// The frame's pixels that an area touches. `right` and `bottom` are just past the last ones.
data Pixels { left: Int, right: Int, top: Int, bottom: Int }

fn Area.pixels(self) -> Pixels {
  Pixels {
    left: (@center.x - @half_width).floor().to_int_clamped(0, frame_columns),
    right: (@center.x + @half_width).ceil().to_int_clamped(0, frame_columns),
    top: (@center.y - @half_height).floor().to_int_clamped(0, frame_rows),
    bottom: (@center.y + @half_height).ceil().to_int_clamped(0, frame_rows),
  }
}

// The pixels that symbols and labels have taken, row by row. Finding room for a label then takes no
// longer in a large survey than in a small one.
pub type Space { radius: F64, taken: List<List<Bool>> }

pub fn Space.new(centers: [Point], radius: F64) -> Space {
  var space = Space { radius, taken: List.filled(frame_rows, List.filled(frame_columns, false)) }
  for center in centers { space.occupy(Area.square(center, radius)) }

  space
}

pub fn Space.occupy(edit self, area: Area) {
  pixels = area.pixels()
  for y in pixels.top..pixels.bottom { @taken[y][pixels.left..pixels.right].fill(true) }
}

fn Space.is_free(self, pixels: Pixels) -> Bool {
  not @taken[pixels.top..pixels.bottom].any(row => row[pixels.left..pixels.right].has(true))
}

// Returns a free place for a label below, above or beside its symbol, if there's one that `suits`.
pub fn Space.reserve_label(edit self, symbol: Point, text: Str, suits: fn(Area) -> Bool) -> Area? {
  width = label_width(text)
  for side in Side.all {
    area = side.label(symbol, @radius, width)
    if area.is_on_chart() and @is_free(area.pixels()) and suits(area) {
      @occupy(area)
      return area
    }
  }

  none
}
