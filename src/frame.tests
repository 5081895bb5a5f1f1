fn at(latitude: earth.Latitude, longitude: earth.Longitude) -> Position {
  Position { latitude, longitude }
}

test "north is up, east is right, and the scale bar measures both" {
  corner = at(60.0, each(5.0, 179.999))
  north = corner.moved(500.0, 0.0)
  east = corner.moved(0.0, 200.0)
  frame = Frame.around([corner, north, east])
  bar = frame.scale_bar()
  expect bar.label == "100 m"
  expect (frame.point(corner).y - frame.point(north).y).is_near(5.0 * bar.pixels, 0.1)
  expect (frame.point(east).x - frame.point(corner).x).is_near(2.0 * bar.pixels, 0.1)
}

// On the equator, a degree is 111.3195 km from east to west.
test "a long scale bar is in kilometers" {
  (west, east) = (at(0.0, 0.0), at(0.0, 1.0))
  frame = Frame.around([west, east])
  bar = frame.scale_bar()
  expect bar.label == "20 km"
  expect (frame.point(east).x - frame.point(west).x).is_near(111.3195 / 20.0 * bar.pixels, 0.1)
}

test "the graticule's lines are where their labels say" {
  frame = Frame.around([at(-0.01, 179.99), at(0.01, -179.99)])
  expect frame.parallels().map(line => line.label)
    == ["0.010°S", "0.005°S", "0.000°", "0.005°N", "0.010°N"]
  expect frame.meridians().map(line => line.label)
    == ["179.990°E", "179.995°E", "180.000°", "179.995°W", "179.990°W"]

  point = frame.point(at(-0.01, -179.99))
  expect frame.parallels()[0].at.is_near(point.y, 1e-3)
  expect frame.meridians()[4].at.is_near(point.x, 1e-3)
}

fn expect_inside(positions: [Position]) {
  frame = Frame.around(positions)
  for position in positions {
    point = frame.point(position)
    expect margin - 1.0 < point.x < width - margin + 1.0
    expect margin - 1.0 < point.y < height - margin + 1.0
  }

  expect 2 <= frame.meridians().size <= 8
  expect 2 <= frame.parallels().size <= 8
  expect 70.0 < frame.scale_bar().pixels <= 191.0
}

test "any positions fit in the frame" (first: Position, others: List<Position>) {
  expect_inside(others + [first])
}

test "so do the poles and opposite sides of the Earth" {
  expect_inside([at(each(90.0, -90.0, 0.0), 0.0), at(each(90.0, 0.0), each(0.0, 180.0))])
}
