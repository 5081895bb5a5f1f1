import random

// Measures to every target, in the plan's order.
fn slow_station_for(targets: Map<Text, Target>, landing: Position) -> Text? {
  var nearest: Text? = none, least = F64.infinity()
  for name, target in targets {
    meters = landing.meters_to(target.position).round_to(2)
    if meters <= target.tolerance and meters < least {
      nearest = name
      least = meters
    }
  }

  nearest
}

// The targets and landings lie on a grid with this spacing. The finest makes many ties by rounding.
table Spacing | meters: F64 {
  one_spot    | 0.0
  millimeters | 0.002
  close       | 1.0
  wide        | 50.0
}

type Count = Int where 0 <= it <= 1200  // Enough for clusters within clusters.

test "it names the same station as measuring to every target does" (
  middle: Position,
  spacing: Spacing,
  count: Count,
  seed: u8,
) {
  var rng = random.new(seed), targets = Map<Text, Target>()
  spots = List.filled_by(count + 20, _ => {
    middle.moved(spacing.meters * F64(rng.below(20)), spacing.meters * F64(rng.below(20)))
  })

  for at, position in spots[20..] {
    steps = rng.below(if rng.below(10) == 0 { 21 } else { 3 })
    targets["S{at}"] = Target { position, tolerance: spacing.meters * F64(steps), replicates: 1 }
  }

  finder = Finder.new(targets)
  for landing in spots[..20] {
    expect finder.station_for(landing) == slow_station_for(targets, landing)
  }
}

test "a tie to two decimals goes to the earlier, though the later is a little nearer" {
  landing = Position { latitude: 56.46, longitude: 180.0 }
  var targets = Map<Text, Target>()
  for at in 0..each(2, 900) {
    meters = 10.004 - F64(at) * 0.000009
    position = landing.moved(meters * F64(at).cos(), meters * F64(at).sin())
    targets["S{at}"] = Target { position, tolerance: 10.0, replicates: 1 }
  }

  expect Finder.new(targets).station_for(landing) == "S0"
}
