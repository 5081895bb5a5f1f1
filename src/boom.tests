fn swung(arm: Arm, heading: F64 = 0.0, pitch: F64 = 0.0, roll: F64 = 0.0) -> [F64; 3] {
  tip = tip_offset(arm, Attitude { heading, pitch, roll })
  [tip.north.round_to(6), tip.east.round_to(6), tip.down.round_to(6)]
}

const bow = Arm { forward: 10.0, starboard: 0.0, down: 0.0 }
const beam = Arm { forward: 0.0, starboard: 10.0, down: 0.0 }
const keel = Arm { forward: 0.0, starboard: 0.0, down: 10.0 }

test "heading east puts the bow east and the starboard side south" {
  expect swung(bow, heading: 90.0) == [0.0, 10.0, 0.0]
  expect swung(beam, heading: 90.0) == [-10.0, 0.0, 0.0]
}

test "pitch lifts the bow, and swings what's below the antenna forward" {
  expect swung(bow, pitch: 30.0) == [8.660254, 0.0, -5.0]
  expect swung(keel, pitch: 30.0) == [5.0, 0.0, 8.660254]
}

test "roll dips the starboard side, and swings what's below the antenna to port" {
  expect swung(beam, roll: 30.0) == [0.0, 8.660254, 5.0]
  expect swung(keel, roll: 30.0) == [0.0, -5.0, 8.660254]
}

fn turned(x: F64, y: F64, degrees: F64) -> (F64, F64) {
  angle = degrees.to_radians()
  (x * angle.cos() - y * angle.sin(), x * angle.sin() + y * angle.cos())
}

test "matches three turns in a plane" (forward: i8, starboard: i8, down: i8, attitude: Attitude) {
  arm = Arm { forward: F64(forward), starboard: F64(starboard), down: F64(down) }
  (level_starboard, rolled_down) = turned(arm.starboard, arm.down, attitude.roll)
  (level_down, level_forward) = turned(rolled_down, arm.forward, attitude.pitch)
  (north, east) = turned(level_forward, level_starboard, attitude.heading)

  tip = tip_offset(arm, attitude)
  expect tip.north.is_near(north, 1e-9)
  expect tip.east.is_near(east, 1e-9)
  expect tip.down.is_near(level_down, 1e-9)
}
