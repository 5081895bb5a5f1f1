// Whether a symbol with a radius of 10 covers the point that's this far from its center.
fn is_covered(right: F64, down: F64, is_diamond: Bool, has_rim: Bool) -> Bool {
  symbol = Symbol { center: Point { x: 100.1, y: 200.7 }, is_diamond, has_rim }
  count_covered([Point { x: 100.1 + right, y: 200.7 + down }], [symbol], 10.0) == 1
}

test "a disc covers out to its outline, or to its rim if it has one" {
  (has_rim, inside, outside) = each((false, 10.3, 10.4), (true, 12.9, 13.0))
  side = each(-1.0, 1.0)
  expect is_covered(side * inside, 0.0, false, has_rim)
  expect is_covered(0.0, side * inside, false, has_rim)
  expect not is_covered(side * outside, 0.0, false, has_rim)
  expect not is_covered(0.0, side * outside, false, has_rim)
}

test "a diamond and its band cover nothing between them" {
  expect [0.0, 5.2, 5.3, 7.4, 7.5, 9.1, 9.2].map(step => is_covered(step, -step, true, true))
    == [true, true, false, false, true, true, false]
}

test "a point counts once, however many symbols cover it" {
  center = Point { x: 50.0, y: 50.0 }
  symbols = [false, true].map(is_diamond => Symbol { center, is_diamond, has_rim: true })
  expect count_covered([center, center], symbols + symbols, 4.0) == 2
}
