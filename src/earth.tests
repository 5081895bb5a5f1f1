fn at(latitude: Latitude, longitude: Longitude) -> Position { Position { latitude, longitude } }

fn meters_between(a: Position, b: Position) -> F64 { (a.up() - b.up()).length() * 6.4e6 }

// At 60 degrees, published tables give a degree of 111,412 m north and 55,800 m east.
test "moves by the published lengths of a degree" {
  expect meters_between(at(60.0, 5.0).moved(111.412, 0.0), at(60.001, 5.0)) < 0.001
  expect meters_between(at(-60.0, 5.0).moved(0.0, -55.8), at(-60.0, 4.999)) < 0.001
  expect meters_between(at(0.0, 0.0).moved(-110.574, 111.319), at(-0.001, 0.001)) < 0.001
}

test "measures by the published lengths of a degree, and the Earth's own size" {
  expect at(60.0, 5.0).meters_to(at(60.001, 5.0)).is_near(111.412, 0.001)
  expect at(-60.0, 179.9995).meters_to(at(-60.0, -179.9995)).is_near(55.8, 0.001)
  expect at(0.0, 0.0).meters_to(at(-0.001, 0.0)).is_near(110.574, 0.001)
  expect at(90.0, 0.0).meters_to(at(-90.0, 0.0)).is_near(12_713_504.6, 0.1)
}

test "crosses the 180th meridian and the pole" {
  expect at(0.0, 179.9995).moved(0.0, 111.319).longitude.is_near(-179.9995, 1e-8)
  expect meters_between(at(89.9995, 10.0).moved(111.694, 0.0), at(89.9995, -170.0)) < 0.001
  expect center([at(10.0, 179.999), at(10.0, -179.997)]).longitude.is_near(-179.999, 1e-9)
}

test "not moving stays in place" (position: Position) {
  expect meters_between(position.moved(0.0, 0.0), position) < 1e-6
}
