// The weights that a sample leaves in each size class, and how replicates add up.

// A vector's length is fixed. This holds a full quarter-phi stack, which has about 50 sieves.
pub const max_classes = 64

// A thousand tonnes. Twice this is under 2^53, so an F64 adds any two of them exactly.
pub const max_micrograms = 1_000_000_000_000_000

pub type Micrograms = Int where 0 <= it <= max_micrograms

// A weight as it's read and printed, whose units are micrograms.
pub type Grams = Decimal(6)

// Whole micrograms for each class, coarsest first. Classes that the stack doesn't have are 0.
data Weights { micrograms: [F64; max_classes] }

Weights is vector

spec fn is_whole(weight: F64) -> Bool {
  0 <= weight.to_int_clamped() <= max_micrograms and weight == F64(weight.to_int_clamped())
}

// The sediment of one grab, or of several replicates together.
pub type Sample { weights: Weights }
  claim every class in 0..max_classes { is_whole(@weights.micrograms[class]) }

// Replicates that together have more than `max_micrograms` in one class.
pub type TooHeavy {}

pub fn Sample.of(by_class: [Micrograms]) -> Sample {
  require by_class.size <= max_classes

  claim every class in 0..max_classes {
    result.weight(class) == if class < by_class.size { by_class[class] } else { 0 }
  }

  var micrograms = [0.0; max_classes]
  for class, weight in by_class { micrograms[class] = F64(weight) }
  Sample { weights: Weights { micrograms } }
}

pub fn Sample.weight(self, class: Int) -> Int {
  require 0 <= class < max_classes

  claim 0 <= result <= max_micrograms

  @weights.micrograms[class].to_int() else panic("a weight is a whole number in range")
}

// What the first `count` classes weigh together.
pub spec fn Sample.weight_of_first(self, count: Int) -> Int {
  if 0 < count <= max_classes { @weight_of_first(count - 1) + @weight(count - 1) } else { 0 }
}

pub fn Sample.total(self) -> Int {
  claim result == @weight_of_first(max_classes)
  claim every class in 0..max_classes { @weight(class) <= result }

  var total = 0
  for class in 0..max_classes { total += @weight(class) }

  total
}

// For each class, what it and all the coarser ones weigh.
pub fn Sample.cumulative(self) -> List<Int> {
  claim result.size == max_classes
  claim every class in 0..max_classes { result[class] == @weight_of_first(class + 1) }
  claim every class in 1..max_classes { result[class - 1] <= result[class] }
  claim result[max_classes - 1] == @total()

  var cumulative = List<Int>(), so_far = 0
  for class in 0..max_classes {
    invariant cumulative.size == class and so_far == @weight_of_first(class)

    so_far += @weight(class)
    cumulative.push(so_far)
  }

  cumulative
}

fn Sample.plus(self, other: Sample) -> Sample {
  claim fails
    == any class in 0..max_classes { @weight(class) + other.weight(class) > max_micrograms }
  claim if succeeds {
    every class in 0..max_classes { result.weight(class) == @weight(class) + other.weight(class) }
  }

  claim if succeeds { result.total() == @total() + other.total() }

  for class in 0..max_classes {
    if @weight(class) + other.weight(class) > max_micrograms { fail TooHeavy {} }
  }

  weights = add(@weights, other.weights)
  prove every class in 0..max_classes {
    weights.micrograms[class] == F64(@weight(class) + other.weight(class))
  } by {
    adds_exactly(
      @weights.micrograms[class],
      other.weights.micrograms[class],
      @weight(class),
      other.weight(class),
    )
  }

  sum = Sample { weights }
  proof totals_add(self, other, sum, max_classes)
  sum
}

// Floats add whole micrograms with no rounding.
proof fn adds_exactly(x: F64, y: F64, a: Micrograms, b: Micrograms) {
  require x == F64(a), y == F64(b)
  claim x + y == F64(a + b)
  prove F64(a) + F64(b) == F64(a + b)
}

// This has a function of its own so that proofs know what the vector's + does to each class.
fn add(a: Weights, b: Weights) -> Weights {
  claim every class in 0..max_classes {
    identical(result.micrograms[class], a.micrograms[class] + b.micrograms[class])
  }

  a + b
}

proof fn totals_add(a: Sample, b: Sample, sum: Sample, count: Int) {
  require 0 <= count <= max_classes
  require every class in 0..max_classes { sum.weight(class) == a.weight(class) + b.weight(class) }

  claim sum.weight_of_first(count) == a.weight_of_first(count) + b.weight_of_first(count)

  if count > 0 { totals_add(a, b, sum, count - 1) }
}

// Adds up replicates, class by class.
pub fn combine(replicates: [Sample]) -> Sample {
  claim if succeeds {
    every class in 0..max_classes {
      result.weight(class) == replicates.sum(replicate => replicate.weight(class))
    }
  }

  claim if succeeds {
    result.total() == replicates.sum(replicate => replicate.total())
  }

  claim if fails {
    any class in 0..max_classes {
      replicates.sum(replicate => replicate.weight(class)) > max_micrograms
    }
  }

  var combined = Sample.of([])
  for done, next in replicates {
    // So far, each class holds just what the replicates that are done had in that class.
    invariant every class in 0..max_classes {
      combined.weight(class) == replicates[..done].sum(replicate => replicate.weight(class))
    }

    invariant combined.total() == replicates[..done].sum(replicate => replicate.total())

    combined = combined.plus(next)
  }

  combined
}
