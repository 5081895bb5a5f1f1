// Five rows of five.
fn grid(spacing: F64) -> List<Point> {
  List.filled_by(25, i => Point {
    x: 100.0 + spacing * F64(i % 5),
    y: 100.0 + spacing * F64(i / 5),
  })
}

test "symbols shrink until they're apart" {
  expect symbol_radius(grid(34.0)) == 17.0
  expect symbol_radius(grid(25.0)) == 10.0
  expect symbol_radius(grid(0.0)) == 4.0
  expect symbol_radius(grid(34.0) + [Point { x: 99.0, y: 99.0 }]) == 17.0
}

test "a tenth of the symbols may overlap, and no more" {
  close = [Point { x: 75.0, y: 100.0 }]
  expect symbol_radius(grid(34.0)[..19] + close) == 17.0
  expect symbol_radius(grid(34.0)[..18] + close) == 10.0
}

test "a label takes the first free side, and is left out if there's none" {
  centers = grid(34.0)
  var space = Space.new(centers, 17.0)
  expect space.reserve_label(centers[22], "A") == Point { x: 168.0, y: 262.0 }
  expect space.reserve_label(centers[0], "A") == Point { x: 100.0, y: 74.0 }
  expect space.reserve_label(centers[0], "A") == Point { x: 76.0, y: 100.0 }
  expect space.reserve_label(centers[12], "A") is none
}

test "a long label stays in the frame" {
  center = Point { x: 60.0, y: 100.0 }
  var space = Space.new([center], 17.0)
  expect space.reserve_label(center, "A".repeat(20)) == Point { x: 160.0, y: 100.0 }
}
