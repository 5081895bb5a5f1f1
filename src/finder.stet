// Finds the nearest target that a landing is on, without measuring to all of them.
import vectors { Vec3 }
import extra/space { Bounds }
import extra/space/shapes
import ./earth { Position }
import ./plan { Target }

// `order` is the target's place in the plan.
data Entry { order: Int, point: Vec3<F64>, tolerance: F64 }

// Targets that lie together. A few are listed, and any more are split into two halves. They're all
// within `thickness` of the line between the ends, which fits a transect or a ring far more closely
// than a box would.
type Cluster {
  ends: (Vec3<F64>, Vec3<F64>),
  thickness: F64,
  widest: F64,    // The greatest of their tolerances.
  earliest: Int,  // The least of their orders.
  entries: List<Entry> = [],
  halves: List<Cluster> = [],
}

const most_listed = 32

// This is far more than the error in a distance, so rounding can never rule out a target.
const spare_meters = 1e-7

fn Cluster.of(take entries: List<Entry>) -> Cluster {
  require not entries.is_empty()

  axis = Bounds.from_points(entries.map(entry => entry.point)).size().dominant_axis()
  entries.sort_by(entry => entry.point.component(axis))

  var cluster = Cluster {
    ends: (entries[0].point, entries[entries.size - 1].point),
    thickness: 0.0,
    widest: 0.0,
    earliest: entries[0].order,
  }

  for entry in entries {
    cluster.thickness = max(cluster.thickness, cluster.meters_to_line(entry.point) + spare_meters)
    cluster.widest = max(cluster.widest, entry.tolerance)
    cluster.earliest = min(cluster.earliest, entry.order)
  }

  if entries.size <= most_listed {
    cluster.entries = entries
  } else {
    upper = entries.split_off(entries.size / 2)
    cluster.halves = [Cluster.of(entries), Cluster.of(upper)]
  }

  cluster
}

fn Cluster.meters_to_line(self, point: Vec3<F64>) -> F64 {
  (shapes.closest_point_on_segment(point, @ends.0, @ends.1) - point).length()
}

// A target's distance and its order. The lesser of two is the one to name.
type Rank = (F64, Int)

// No target in the cluster has a lesser rank than this.
fn Cluster.least_rank(self, landing: Vec3<F64>) -> Rank {
  (plan.as_printed(@meters_to_line(landing) - @thickness), @earliest)
}

// Lowers `best` to the rank of any of these targets that the landing is on.
fn Cluster.search(self, landing: Vec3<F64>, edit best: Rank) {
  for entry in @entries {
    // Most are plainly too far, and this tells so without the cost of rounding.
    line = entry.point - landing
    if line.length_squared() > (entry.tolerance + 0.01).powi(2) { continue }

    found: Rank = (plan.as_printed(line.length()), entry.order)
    if found.0 <= entry.tolerance and found < best { best = found }
  }

  if @halves.is_empty() { return }

  // The likelier half goes first, since what it finds may rule out the other.
  least = [@halves[0].least_rank(landing), @halves[1].least_rank(landing)]
  for at in if least[0] < least[1] { [0, 1] } else { [1, 0] } {
    if least[at].0 <= @halves[at].widest and least[at] < best {
      @halves[at].search(landing, edit best)
    }
  }
}

pub type Finder { names: List<Text>, all: Cluster? }

pub fn Finder.new(by_station: Map<Text, Target>) -> Finder {
  targets = by_station.values()
  entries = List.filled_by(targets.size, order => Entry {
    order,
    point: targets[order].position.in_space(),
    tolerance: targets[order].tolerance,
  })

  Finder {
    names: by_station.keys(),
    all: if entries.is_empty() { none } else { Cluster.of(entries) },
  }
}

// Returns the nearest station that the landing is on target for. A tie goes to the earlier.
pub fn Finder.station_for(self, landing: Position) -> Text? {
  var best: Rank = (F64.infinity(), 0)
  if @all is some(cluster) { cluster.search(landing.in_space(), edit best) }
  if best.0.is_finite() { @names[best.1] } else { none }
}
