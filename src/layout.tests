// Five rows of five.
fn grid(spacing: F64) -> List<Point> {
  List.filled_by(25, i => Point {
    x: 100.0 + spacing * F64(i % 5),
    y: 100.0 + spacing * F64(i / 5),
  })
}

fn pins_at(sites: [Point]) -> List<Pin> {
  sites.map(site => Pin { name: "A", site, shape: Shape {} })
}

fn symbol_radius(sites: [Point]) -> F64 { leave_in_place(pins_at(sites)).radius }

test "symbols shrink until they're apart" {
  expect symbol_radius(grid(34.0)) == 17.0
  expect symbol_radius(grid(25.0)) == 10.0
  expect symbol_radius(grid(0.0)) == 4.0
  expect symbol_radius(grid(34.0) + [Point { x: 99.0, y: 99.0 }]) == 17.0
}

test "a tenth of the symbols may overlap, and no more" {
  close = [Point { x: 75.0, y: 100.0 }]
  expect symbol_radius(grid(34.0)[..19] + close) == 17.0
  expect symbol_radius(grid(34.0)[..18] + close) == 10.0
}

test "a frame that's filled with symbols that just fit doesn't shrink them further" {
  radius = each(17.0, 6.0)
  (across, down) = (frame.width / radius / 2.0, frame.height / radius / 2.0)
  (columns, rows) = (across.to_int_clamped(), down.to_int_clamped())
  centers = List.filled_by(columns * rows, i => Point {
    x: radius * F64(1 + 2 * (i % columns)),
    y: radius * F64(1 + 2 * (i / columns)),
  })

  expect symbol_radius(centers) == radius
}

test "one close pair is moved aside, and the rest keep their size and their places" {
  sites = grid(70.0) + [Point { x: 101.0, y: 100.0 }]
  layout = arrange(pins_at(sites))
  expect layout.radius == 17.0
  for at, spot in layout.spots {
    expect (spot.center != sites[at]) == (at == 0 or at == 25)
    expect spot.center.distance_to(sites[at]) < 50.0
  }
}

test "a crowd keeps its pattern" {
  spots = arrange(pins_at(grid(1.0))).spots
  for at in 0..5 {
    expect spots[at].center.y < spots[20 + at].center.y
    expect spots[5 * at].center.x < spots[5 * at + 4].center.x
  }
}

// Each site is midway between two spots of the grid, and so rules out both.
test "the last resort has room for 300 stations at their worst" {
  sites = List.filled_by(300, at => Point {
    x: 66.0 + 44.0 * F64(at % 15),
    y: 77.0 + 22.0 * F64(at / 15),
  })

  spots = move_all(pins_at(sites)).spots
  for at, spot in spots {
    expect spots[..at].all(other => other.center.distance_to(spot.center) > 18.0)
    expect sites.all(site => site.distance_to(spot.center) > 13.0)
  }
}

// Each site is on a spot of the grid, or on the edge between two.
test "the last resort has room for 40 of the widest names at their worst" {
  (x, y) = (each(162.0, 108.0, 110.0), each(75.0, 104.0, 106.0))
  pins = List.filled_by(40, at => Pin {
    name: "WWWWWWWW",
    site: Point { x: x + 108.0 * F64(at % 5), y: y + 50.0 * F64(at / 5) },
    shape: Shape { has_rim: true },
  })

  spots = move_all(pins).spots
  for at, spot in spots {
    expect spot.label?.center == Point { x: spot.center.x, y: spot.center.y + 19.0 }
    expect pins.all(pin => pin.site.distance_to(spot.center) > 17.0)
    expect not spots[..at].any(other => {
      other.center.x.is_near(spot.center.x, 96.0) and other.center.y.is_near(spot.center.y, 46.0)
    })
  }
}

test "a name too long to show moves nobody, and one that fits is shown beside a moved symbol" {
  names = ["A".repeat(200), "Station-01", "Station-02"]
  sites = [Point { x: 100.0, y: 100.0 }, Point { x: 300.0, y: 300.0 }, Point { x: 300.0, y: 300.0 }]
  spots = arrange(List.filled_by(3, at => Pin {
    name: names[at],
    site: sites[at],
    shape: Shape {},
  })).spots

  expect spots[0] == Spot { center: sites[0] }
  expect spots[1..].all(spot => spot.label is not none)
}
