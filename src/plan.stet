// The survey plan: where each station was meant to be sampled, and how many times.
import ./earth { Position }
import ./finder { Finder }

pub const max_tolerance = 1000.0
pub const max_replicates = 1000

// In meters.
pub type Tolerance = F64 where 0.0 <= it <= max_tolerance
pub type Replicates = Int where 1 <= it <= max_replicates

pub data Target { position: Position, tolerance: Tolerance, replicates: Replicates }

pub type Plan {
  pub readonly targets: Map<Text, Target>,  // By station, in the file's order.
  finder: Finder,
}

pub fn Plan.new(take targets: Map<Text, Target>) -> Plan {
  finder = Finder.new(targets)
  Plan { targets, finder }
}

// Distances are rounded before they're compared, so that a verdict agrees with the number beside
// it.
pub fn as_printed(meters: F64) -> F64 { meters.round_to(2) }

pub fn Target.meters_from(self, position: Position) -> F64 {
  as_printed(position.meters_to(@position))
}

pub table Verdict | text: Str {
  on_target       | "on target"
  off_target      | "off target"
  unplanned       | "unplanned"
}

// What the plan makes of a grab that was placed.
pub data Check {
  verdict: Verdict,
  from_target: F64?,     // This is none if the plan lacks its station.
  on_target_for: Text?,  // If it isn't on target, another station for which it would be.
}

// Whether the check is right for a grab of this station that landed there.
pub spec fn Check.is_right(self, plan: Plan, station: Str, landing: Position) -> Bool {
  if plan.targets.get(station) is some(target) {
    @from_target is some(meters)
      and identical(meters, target.meters_from(landing))
      and @verdict == if meters <= target.tolerance { :on_target } else { :off_target }
  } else {
    @verdict == :unplanned and @from_target is none
  }
}

pub fn Plan.check(self, station: Str, landing: Position) -> Check {
  claim result.is_right(self, station, landing)

  target = @targets.get(station) else return Check {
    verdict: :unplanned,
    from_target: none,
    on_target_for: @finder.station_for(landing),
  }

  meters = target.meters_from(landing)
  if meters <= target.tolerance {
    Check { verdict: :on_target, from_target: meters, on_target_for: none }
  } else {
    Check { verdict: :off_target, from_target: meters, on_target_for: @finder.station_for(landing) }
  }
}

// What the plan makes of a station.
pub type Standing = complete | short(Int) | unplanned

pub fn Standing.text(self) -> Text {
  match self {
    :complete => "complete"
    :short(missing) => "short by {missing}"
    :unplanned => "unplanned"
  }
}

// `combined` is how many of the station's grabs landed on target and held sediment.
pub fn Plan.standing(self, station: Str, combined: Size) -> Standing {
  target = @targets.get(station) else return :unplanned
  if combined >= target.replicates { :complete } else { :short(target.replicates - combined) }
}
