// The sieves are at -1, 0, 1, 2, 3 and 4 phi.
fn measure(weights: [sieve.Micrograms]) -> Statistics? {
  Stack.new([2000.0, 1000.0, 500.0, 250.0, 125.0, 62.5]).statistics(Sample.of(weights))
}

// By hand, the five percentiles are -0.5, 0.3, 1.5, 2.7 and 3.5.
expect measure([0, 10, 20, 40, 20, 10, 0])
  == Statistics { mean: 1.5, sorting: 1.206, is_extrapolated: false }

// Here they're 0.1, 0.32, 1, 2.45 and 3, and the pan has just 5%.
expect measure([0, 0, 50, 25, 20, 0, 5])
  == Statistics { mean: 1.257, sorting: 0.972, is_extrapolated: false }

expect measure([0, 0, 50, 24, 20, 0, 6])?.is_extrapolated == true
expect measure([5, 0, 50, 25, 20, 0, 0])?.is_extrapolated == false
expect measure([0, 0, 0, 0, 0, 0, 0]) is none

// The 5% is for each open class, and not for the two together.
expect measure([5, 0, 50, 20, 20, 0, 5])?.is_extrapolated == false
expect measure([51, 0, 500, 249, 200, 0, 0])?.is_extrapolated == true

test "a sample in an open class is spread over the width that's assumed" {
  expect measure([9]) == Statistics { mean: -1.5, sorting: 0.306, is_extrapolated: true }
  expect measure([0, 0, 0, 0, 0, 0, 9])
    == Statistics { mean: 6.983, sorting: 1.828, is_extrapolated: true }
}

test "a percentile that falls on empty classes takes their coarse end" {
  expect measure([0, 50, 0, 0, 0, 50, 0])?.mean == 1.0
}

test "a value on a boundary is in the finer or the less sorted class" {
  on = Statistics { mean: 2.0, sorting: 0.5, is_extrapolated: false }
  expect (on.size_class(), on.sorting_class()) == (:fine_sand, :moderately_well)
  expect on.mean_micrometers() == 250.0

  under = Statistics { mean: -1.001, sorting: 0.349, is_extrapolated: false }
  expect (under.size_class(), under.sorting_class()) == (:gravel, :very_well)
}

fn size_title(mean: F64) -> Str {
  Statistics { mean, sorting: 0.0, is_extrapolated: false }.size_class().title
}

test size_title {
  -1.001 => "gravel"
  -1.0   => "very coarse sand"
  -0.001 => "very coarse sand"
  -0.0   => "coarse sand"
  0.0    => "coarse sand"
  0.999  => "coarse sand"
  1.0    => "medium sand"
  1.999  => "medium sand"
  2.0    => "fine sand"
  2.999  => "fine sand"
  3.0    => "very fine sand"
  3.999  => "very fine sand"
  4.0    => "mud"
}

fn sorting_title(sorting: F64) -> Str {
  Statistics { mean: 0.0, sorting, is_extrapolated: false }.sorting_class().title
}

test sorting_title {
  0.349 => "very well sorted"
  0.35  => "well sorted"
  0.499 => "well sorted"
  0.5   => "moderately well sorted"
  0.699 => "moderately well sorted"
  0.7   => "moderately sorted"
  0.999 => "moderately sorted"
  1.0   => "poorly sorted"
  1.999 => "poorly sorted"
  2.0   => "very poorly sorted"
  3.999 => "very poorly sorted"
  4.0   => "extremely poorly sorted"
}

// The percentiles are 1.1, 1.32, 2, 2.68 and 2.9, but for a share of the extra microgram.
test "a mean that's printed as a boundary is classed as one" {
  measured = measure([0, 0, 0, 1_000_001, 1_000_000, 0, 0]) else panic("it weighs something")
  expect (measured.mean, measured.size_class()) == (2.0, :fine_sand)
}

test "the heaviest sample in the largest stack is measured" {
  stack = Stack.new(List.filled_by(63, i => Opening(F64(63 - i))))
  heaviest: sieve.Micrograms = sieve.max_micrograms
  expect stack.statistics(Sample.of(List.filled(64, heaviest))) is not none
}

test "the mean lies among the classes that hold sediment" (weights: [sieve.Micrograms; 7]) {
  measured = measure(weights) else {
    expect weights.all(weight => weight == 0)
    return
  }

  edges = [-2.0, -1.0, 0.0, 1.0, 2.0, 3.0, 4.0, 9.966]
  first = weights.find_where(weight => weight > 0) else panic("it weighs something")
  last = weights.find_last_where(weight => weight > 0) else panic("it weighs something")
  expect edges[first] < measured.mean < edges[last + 1]
  expect 0.0 < measured.sorting < edges[last + 1] - edges[first]
}

// A slow model of the curve, in which each class's weight is spread evenly from `from` to `to` phi.
data Band { from: F64, to: F64, weight: F64 }

fn weight_coarser_than(size: F64, bands: [Band]) -> F64 {
  bands.sum(band => band.weight * ((size - band.from) / (band.to - band.from)).clamp(0.0, 1.0))
}

fn percentile_by_bisection(percent: F64, bands: [Band]) -> F64 {
  total = bands.sum(band => band.weight)
  var coarse = -20.0, fine = 30.0
  for _ in 0..40 {
    middle = (coarse + fine) / 2.0
    if weight_coarser_than(middle, bands) * 100.0 >= percent * total {
      fine = middle
    } else {
      coarse = middle
    }
  }

  fine
}

// Each of seven sieves is left out of the stack, or holds the given weight.
test "an uneven stack matches a search along its curve" (top: u8, lower: [u8?; 7], pan: u8) {
  var openings: List<Opening> = [8000.0], weights: List<sieve.Micrograms> = [Int(top)]
  for at, opening in [2800.0, 2000.0, 710.0, 180.0, 63.0, 1.5, 0.2] {
    weight = lower[at] else continue
    openings.push(opening)
    weights.push(Int(weight))
  }

  weights.push(Int(pan))
  measured = Stack.new(openings).statistics(Sample.of(weights)) else return

  limits =
    [16_000.0] + openings.map(size => F64(size)) + [min(1.0, openings[openings.size - 1] / 2.0)]
  edges = limits.map(micrometers => -(micrometers / 1000.0).log2())
  bands = List.filled_by(weights.size, i => Band {
    from: edges[i],
    to: edges[i + 1],
    weight: F64(weights[i]),
  })

  [p5, p16, p50, p84, p95] = [5.0, 16.0, 50.0, 84.0, 95.0].map(
    percent => percentile_by_bisection(percent, bands)
  ) else panic("there are five")

  // The measures are rounded to three places.
  expect (measured.mean - (p16 + p50 + p84) / 3.0).abs() < 0.000_501
  expect (measured.sorting - ((p84 - p16) / 4.0 + (p95 - p5) / 6.6)).abs() < 0.000_501
}
