fn first_weights(sample: Sample, count: Size) -> List<Int> {
  List.filled_by(count, class => sample.weight(class))
}

test "replicates add up class by class" {
  combined = combine([Sample.of([1, 0, 30]), Sample.of([2, 0, 0]), Sample.of([4, 0, 500])])
  expect first_weights(combined, 4) == [7, 0, 530, 0]
  expect combined.total() == 537
  expect combined.cumulative()[..4] == [7, 7, 537, 537]
}

test "no replicates weigh nothing" { expect combine([]).total() == 0 }

test "one microgram still counts beside the heaviest class" {
  combined = combine([Sample.of([max_micrograms - 1]), Sample.of([1])])
  expect combined.weight(0) == max_micrograms
  expect combine([combined, Sample.of([1])]) fails TooHeavy {}
}

test "a full stack of the heaviest classes has an exact total" {
  heaviest: Micrograms = max_micrograms
  sample = Sample.of(List.filled(max_classes, heaviest))
  expect sample.total() == 64_000_000_000_000_000
  expect sample.cumulative()[63] == 64_000_000_000_000_000
}
