// The survey plan: where each station was meant to be sampled, and how many times.
import ./earth { Position }

pub const max_tolerance = 1000.0

// In meters.
pub type Tolerance = F64 where 0.0 <= it <= max_tolerance
pub type Replicates = Int where 1 <= it <= 1000

pub data Target { position: Position, tolerance: Tolerance, replicates: Replicates }

// The targets by station, in the file's order.
pub data Plan { targets: Map<Text, Target> }
