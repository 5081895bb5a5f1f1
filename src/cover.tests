import ./symbol { Shape }

// Whether a symbol with a radius of 10 covers the point that's this far from its center.
fn is_covered(right: F64, down: F64, shape: Shape) -> Bool {
  symbol = Symbol { center: Point { x: 100.1, y: 200.7 }, shape }
  count_covered([Point { x: 100.1 + right, y: 200.7 + down }], [symbol], 10.0) == 1
}

test "a disc covers out to its outline, or to its rim or dashes if it has them" {
  (shape, inside, outside) = each(
    (Shape {}, 10.3, 10.4),
    (Shape { has_rim: true }, 12.9, 13.0),
    (Shape { has_dashes: true }, 12.9, 13.0),
  )

  side = each(-1.0, 1.0)
  expect is_covered(side * inside, 0.0, shape)
  expect is_covered(0.0, side * inside, shape)
  expect not is_covered(side * outside, 0.0, shape)
  expect not is_covered(0.0, side * outside, shape)
}

test "a diamond and its rim cover nothing between them" {
  diamond = Shape { is_diamond: true, has_rim: true }
  expect [0.0, 5.2, 5.3, 7.4, 7.5, 9.1, 9.2].map(step => is_covered(step, -step, diamond))
    == [true, true, false, false, true, true, false]
}

test "a point counts once, however many symbols cover it" {
  center = Point { x: 50.0, y: 50.0 }
  symbols =
    [false, true].map(is_diamond => Symbol { center, shape: Shape { is_diamond, has_rim: true } })
  expect count_covered([center, center], symbols + symbols, 4.0) == 2
}
