// Mean grain size and sorting, by the graphic measures of Folk and Ward (1957). Sizes are in phi,
// which is 0 for a millimeter and goes up by 1 each time that the size is halved.
import ./sieve { Sample }

// A sieve's opening in micrometers, from a nanometer to ten meters.
pub type Opening = F64 where 0.001 <= it <= 1e7

// Class i lies between edges i and i + 1. The last class is the pan.
pub type Stack { edges: List<F64> }

// The top sieve and the pan are open at one end. The top class is closed at twice its opening, and
// the pan at a micrometer, or at half the finest opening if that's less.
pub fn Stack.new(coarsest_first: [Opening]) -> Stack {
  require 0 < coarsest_first.size < sieve.max_classes
  require every i in 1..coarsest_first.size { coarsest_first[i - 1] > coarsest_first[i] }

  sieves = coarsest_first.map(opening => phi(opening))
  var edges: List<F64> = [sieves[0] - 1.0]
  edges.extend(sieves)
  edges.push(max(phi(1.0), sieves[sieves.size - 1] + 1.0))
  Stack { edges }
}

// The samples by grab, and the stack that they were all sieved through.
pub data Sieving { stack: Stack, samples: Map<Text, Sample> }

fn phi(micrometers: F64) -> F64 { (1000.0 / micrometers).log2() }

// Both measures are rounded to the three places that are printed, so that a class always agrees
// with the number beside it.
pub data Statistics {
  mean: F64,
  sorting: F64,
  is_extrapolated: Bool,  // Over 5% is on the top sieve or in the pan, whose widths are assumed.
}

pub const extrapolated_note = "over 5% on the top sieve or in the pan"

// Returns none for a sample that weighs nothing.
pub fn Stack.statistics(self, sample: Sample) -> Statistics? {
  total = sample.total()
  if total == 0 { return none }

  cumulative = sample.cumulative()
  p5 = @percentile(cumulative, total * 5)
  p16 = @percentile(cumulative, total * 16)
  p50 = @percentile(cumulative, total * 50)
  p84 = @percentile(cumulative, total * 84)
  p95 = @percentile(cumulative, total * 95)

  pan = @edges.size - 2
  Statistics {
    mean: ((p16 + p50 + p84) / 3.0).round_to(3),
    sorting: ((p84 - p16) / 4.0 + (p95 - p5) / 6.6).round_to(3),
    is_extrapolated: max(sample.weight(0), sample.weight(pan)) * 20 > total,
  }
}

// Returns the size at which the cumulative weight first reaches `target`, which is in hundredths of
// a microgram so that the class is chosen exactly.
fn Stack.percentile(self, cumulative: [Int], target: Int) -> F64 {
  class = cumulative.find_where(weight => weight * 100 >= target)
    else panic("the last cumulative weight is the total")
  coarser = if class == 0 { 0 } else { cumulative[class - 1] }
  share = F64(target - coarser * 100) / F64((cumulative[class] - coarser) * 100)
  @edges[class] + share * (@edges[class + 1] - @edges[class])
}

pub fn Statistics.mean_micrometers(self) -> F64 { 1000.0 / @mean.exp2() }

// Wentworth's classes. Each starts at its `from`, and ends where the next one starts.
pub table SizeClass | from: F64? | title: Str {
  gravel            | none       | "gravel"
  very_coarse_sand  | -1.0       | "very coarse sand"
  coarse_sand       | 0.0        | "coarse sand"
  medium_sand       | 1.0        | "medium sand"
  fine_sand         | 2.0        | "fine sand"
  very_fine_sand    | 3.0        | "very fine sand"
  mud               | 4.0        | "mud"
}

// Folk and Ward's classes, laid out in the same way.
pub table SortingClass | from: F64? | title: Str {
  very_well            | none       | "very well sorted"
  well                 | 0.35       | "well sorted"
  moderately_well      | 0.5        | "moderately well sorted"
  moderately           | 0.7        | "moderately sorted"
  poorly               | 1.0        | "poorly sorted"
  very_poorly          | 2.0        | "very poorly sorted"
  extremely_poorly     | 4.0        | "extremely poorly sorted"
}

pub fn Statistics.size_class(self) -> SizeClass {
  // The published scale is written out again, so that a slip in the table can't go unnoticed.
  claim match result {
    :gravel => not (@mean >= -1.0)
    :very_coarse_sand => -1.0 <= @mean < 0.0
    :coarse_sand => 0.0 <= @mean < 1.0
    :medium_sand => 1.0 <= @mean < 2.0
    :fine_sand => 2.0 <= @mean < 3.0
    :very_fine_sand => 3.0 <= @mean < 4.0
    :mud => 4.0 <= @mean
  }

  SizeClass.all.last_where(class => class.from is some(from) and @mean >= from) else :gravel
}

pub fn Statistics.sorting_class(self) -> SortingClass {
  claim match result {
    :very_well => not (@sorting >= 0.35)
    :well => 0.35 <= @sorting < 0.5
    :moderately_well => 0.5 <= @sorting < 0.7
    :moderately => 0.7 <= @sorting < 1.0
    :poorly => 1.0 <= @sorting < 2.0
    :very_poorly => 2.0 <= @sorting < 4.0
    :extremely_poorly => 4.0 <= @sorting
  }

  SortingClass.all.last_where(class => class.from is some(from) and @sorting >= from)
    else :very_well
}
