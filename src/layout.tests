// Five rows of five.
fn grid(spacing: F64) -> List<Point> {
  List.filled_by(25, i => Point {
    x: 100.0 + spacing * F64(i % 5),
    y: 100.0 + spacing * F64(i / 5),
  })
}

fn pins_at(sites: [Point]) -> List<Pin> {
  sites.map(site => Pin { name: "A", site, has_dashes: false })
}

fn symbol_radius(sites: [Point]) -> F64 { arrange(pins_at(sites)).radius }

test "symbols shrink until they're apart" {
  expect symbol_radius(grid(34.0)) == 17.0
  expect symbol_radius(grid(25.0)) == 10.0
  expect symbol_radius(grid(0.0)) == 4.0
  expect symbol_radius(grid(34.0) + [Point { x: 99.0, y: 99.0 }]) == 17.0
}

test "a tenth of the symbols may overlap, and no more" {
  close = [Point { x: 75.0, y: 100.0 }]
  expect symbol_radius(grid(34.0)[..19] + close) == 17.0
  expect symbol_radius(grid(34.0)[..18] + close) == 10.0
}

test "a frame that's filled with symbols that just fit doesn't shrink them further" {
  radius = each(17.0, 6.0)
  (across, down) = (frame.width / radius / 2.0, frame.height / radius / 2.0)
  (columns, rows) = (across.to_int_clamped(), down.to_int_clamped())
  centers = List.filled_by(columns * rows, i => Point {
    x: radius * F64(1 + 2 * (i % columns)),
    y: radius * F64(1 + 2 * (i / columns)),
  })

  expect symbol_radius(centers) == radius
}
