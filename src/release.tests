// At 1 s the ship heads north, rolled 30 degrees to starboard. At 2 s it heads south, level.
fn rolling_log() -> motion.Log {
  motion.Log.new([
    motion.Row { time: Moment.from_ms(1000), heading: 0.0, pitch: 0.0, roll: 30.0 },
    motion.Row { time: Moment.from_ms(2000), heading: 180.0, pitch: 0.0, roll: 0.0 },
  ])
}

fn release_at(ms: Int) -> Release {
  Release {
    station: "A",
    time: Moment.from_ms(ms),
    antenna: Position { latitude: 0.0, longitude: 0.0 },
    depth: 40.0,
    arm: boom.Arm { forward: 0.0, starboard: 10.0, down: 4.0 },
  }
}

fn landing_of(release: Release) -> Landing {
  :placed(landing) = release.place(rolling_log(), 500ms) else panic("it wasn't placed")
  landing
}

// On the equator, a degree is 111,319.5 m from east to west.
test "a grab lands below the boom tip, however deep the water is" {
  depth = each(0.01, 40.0, 5000.0)
  landing = landing_of(Release { ..release_at(1500), depth })
  expect landing.position.longitude.is_near((8.660254 - 2.0) / 111_319.5, 1e-9)
  expect landing.position.latitude.is_near(0.0, 1e-9)
  expect landing.depth == depth
  expect landing.motion_offset == -500ms
}

test "a millisecond later, the next record puts it on the other side" {
  landing = landing_of(release_at(1501))
  expect landing.position.longitude.is_near(-10.0 / 111_319.5, 1e-9)
  expect landing.motion_offset == 499ms
}

test "nothing is guessed" {
  log = rolling_log()
  expect release_at(2501).place(log, 500ms) == :unplaced(:no_motion)
  expect Release { ..release_at(1000), antenna: none }.place(log, 500ms) == :unplaced(:no_fix)
  expect Release { ..release_at(1000), depth: none }.place(log, 500ms) == :unplaced(:no_depth)
}
