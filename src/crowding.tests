// Five rows of five.
fn grid(spacing: F64) -> List<Point> {
  List.filled_by(25, i => Point {
    x: 100.0 + spacing * F64(i % 5),
    y: 100.0 + spacing * F64(i / 5),
  })
}

test "a label takes the first free side, and is left out if there's none" {
  centers = grid(34.0)
  var space = Space.new(centers, 17.0)
  expect space.reserve_label(centers[22], "a", _ => true)?.center == Point { x: 168.0, y: 262.0 }
  expect space.reserve_label(centers[0], "a", _ => true)?.center == Point { x: 100.0, y: 74.0 }
  expect space.reserve_label(centers[0], "a", _ => true)?.center == Point { x: 76.0, y: 100.0 }
  expect space.reserve_label(centers[12], "a", _ => true)?.center is none
}

test "a long label stays in the frame" {
  center = Point { x: 60.0, y: 100.0 }
  var space = Space.new([center], 17.0)
  expect space.reserve_label(center, "a".repeat(20), _ => true)?.center
    == Point { x: 160.0, y: 100.0 }
}

// In tenths of a pixel, and close enough together to get in each other's way.
data Spot { x: Tenths, y: Tenths }
type Tenths = Int where 560 <= it <= 2000

data Rectangle { center: Point, width: F64, height: F64 }

fn Rectangle.overlaps(self, other: Rectangle) -> Bool {
  2.0 * (@center.x - other.center.x).abs() < @width + other.width - 1e-9
    and 2.0 * (@center.y - other.center.y).abs() < @height + other.height - 1e-9
}

test "no label covers a symbol or another label, and one with room below goes there" (
  spots: List<Spot>,
) {
  centers = spots.map(spot => Point { x: F64(spot.x) / 10.0, y: F64(spot.y) / 10.0 })
  radius = each(4.0, 17.0)
  var space = Space.new(centers, radius)
  var taken = centers.map(center => Rectangle { center, width: 2.0 * radius, height: 2.0 * radius })
  for center in centers {
    found = space.reserve_label(center, "s01", _ => true)?.center

    // This leaves a pixel to spare on each side.
    below = Point { x: center.x, y: center.y + (radius + 9.0) }
    if not taken.any(other => other.overlaps(Rectangle {
      center: below,
      width: 26.0,
      height: 14.0,
    })) {
      expect found == below
    }

    label = Rectangle { center: found else continue, width: 24.0, height: 12.0 }
    expect not taken.any(other => other.overlaps(label))
    taken.push(label)
  }
}

test "the circles that overlap are those that a look at every pair finds" (spots: List<Spot>) {
  radius = each(4.0, 17.0)
  circles = spots.map(spot => Circle {
    center: Point { x: F64(spot.x) / 10.0, y: F64(spot.y) / 10.0 },
    reach: radius + F64(spot.x % 2 * 3),
  })

  expect find_overlaps(circles) == circles.map(a => {
    touched = circles.count(b => {
      (a.center.x - b.center.x).hypot(a.center.y - b.center.y) < a.reach + b.reach - 1e-6
    })

    touched > 1  // One is the circle itself.
  })
}

test "a label keeps off the north arrow and the scale bar" {
  (top_left, bottom_left) = (Point { x: 56.0, y: 56.0 }, Point { x: 56.0, y: 580.0 })
  var space = Space.new([top_left, Point { x: 56.0, y: 90.0 }, bottom_left], 17.0)
  expect space.reserve_label(top_left, "00000000", _ => true)?.center == Point { x: 108.0, y: 56.0 }
  expect space.reserve_label(bottom_left, "a", _ => true)?.center == Point { x: 56.0, y: 554.0 }
}
