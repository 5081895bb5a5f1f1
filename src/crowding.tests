// Five rows of five.
fn grid(spacing: F64) -> List<Point> {
  List.filled_by(25, i => Point {
    x: 100.0 + spacing * F64(i % 5),
    y: 100.0 + spacing * F64(i / 5),
  })
}

test "symbols shrink until they're apart" {
  expect symbol_radius(grid(34.0)) == 17.0
  expect symbol_radius(grid(25.0)) == 10.0
  expect symbol_radius(grid(0.0)) == 4.0
  expect symbol_radius(grid(34.0) + [Point { x: 99.0, y: 99.0 }]) == 17.0
}

test "a tenth of the symbols may overlap, and no more" {
  close = [Point { x: 75.0, y: 100.0 }]
  expect symbol_radius(grid(34.0)[..19] + close) == 17.0
  expect symbol_radius(grid(34.0)[..18] + close) == 10.0
}

test "a label takes the first free side, and is left out if there's none" {
  centers = grid(34.0)
  var space = Space.new(centers, 17.0)
  expect space.reserve_label(centers[22], "A") == Point { x: 168.0, y: 262.0 }
  expect space.reserve_label(centers[0], "A") == Point { x: 100.0, y: 74.0 }
  expect space.reserve_label(centers[0], "A") == Point { x: 76.0, y: 100.0 }
  expect space.reserve_label(centers[12], "A") is none
}

test "a long label stays in the frame" {
  center = Point { x: 60.0, y: 100.0 }
  var space = Space.new([center], 17.0)
  expect space.reserve_label(center, "A".repeat(20)) == Point { x: 160.0, y: 100.0 }
}

// In tenths of a pixel, and close enough together to get in each other's way.
data Spot { x: Tenths, y: Tenths }
type Tenths = Int where 560 <= it <= 2000

data Rectangle { center: Point, width: F64, height: F64 }

fn Rectangle.overlaps(self, other: Rectangle) -> Bool {
  2.0 * (@center.x - other.center.x).abs() < @width + other.width - 1e-9
    and 2.0 * (@center.y - other.center.y).abs() < @height + other.height - 1e-9
}

test "no label covers a symbol or another label, and one with room below goes there" (
  spots: List<Spot>,
) {
  centers = spots.map(spot => Point { x: F64(spot.x) / 10.0, y: F64(spot.y) / 10.0 })
  radius = each(4.0, 17.0)
  var space = Space.new(centers, radius)
  var taken = centers.map(center => Rectangle { center, width: 2.0 * radius, height: 2.0 * radius })
  for center in centers {
    found = space.reserve_label(center, "S01")

    // This leaves a pixel to spare on each side.
    below = Point { x: center.x, y: center.y + (radius + 9.0) }
    if not taken.any(other => other.overlaps(Rectangle {
      center: below,
      width: 26.0,
      height: 14.0,
    })) {
      expect found == below
    }

    label = Rectangle { center: found else continue, width: 24.0, height: 12.0 }
    expect not taken.any(other => other.overlaps(label))
    taken.push(label)
  }
}

test "a frame that's filled with symbols that just fit doesn't shrink them further" {
  radius = each(17.0, 6.0)
  (across, down) = (frame.width / radius / 2.0, frame.height / radius / 2.0)
  (columns, rows) = (across.to_int_clamped(), down.to_int_clamped())
  centers = List.filled_by(columns * rows, i => Point {
    x: radius * F64(1 + 2 * (i % columns)),
    y: radius * F64(1 + 2 * (i / columns)),
  })

  expect symbol_radius(centers) == radius
}
