// Carries a lever arm from the ship's axes into the world's.
import vectors { vec3 }
import extra/space
import ./motion { Attitude }

// Meters along the ship's own axes.
pub data Arm { forward: F64, starboard: F64, down: F64 }

pub Arm is vector

// Meters from the antenna, along level axes.
pub data Offset { north: F64, east: F64, down: F64 }

// The ship turns to its heading, then pitches, and then rolls about its own keel.
pub fn tip_offset(arm: Arm, attitude: Attitude) -> Offset {
  rotation = space.Quat<F64>.from_euler(
    :zyx,
    attitude.heading.to_radians(),
    attitude.pitch.to_radians(),
    attitude.roll.to_radians(),
  )

  tip = rotation.rotate(vec3(arm.forward, arm.starboard, arm.down))
  Offset { north: tip.x, east: tip.y, down: tip.z }
}
