fn at(latitude: earth.Latitude, longitude: earth.Longitude) -> Position {
  Position { latitude, longitude }
}

fn plan_with(position: Position, tolerance: Tolerance) -> Plan {
  Plan.new(Map.of_pairs([("A", Target { position, tolerance, replicates: 1 })]))
}

test "the verdict goes by the distance as it's printed" {
  (tolerance, north, printed, verdict) = each(
    (10.0, 10.004, 10.0, Verdict.on_target),
    (10.0, 10.007, 10.01, Verdict.off_target),
    (10.006, 10.0055, 10.01, Verdict.off_target),
    (0.0, 0.004, 0.0, Verdict.on_target),
    (0.0, 0.006, 0.01, Verdict.off_target),
    (1000.0, 1000.004, 1000.0, Verdict.on_target),
  )

  target = at(each(0.0, 56.46, 90.0), 180.0)
  check = plan_with(target, tolerance).check("A", target.moved(north, 0.0))
  expect (check.verdict, check.from_target) == (verdict, some(printed))
}

test "any distance is within a tolerance that's written as it's printed" (centimeters: u16) {
  written = "{Int(centimeters) / 100}.{(Int(centimeters) % 100).zero_pad(2)}"
  tolerance = written.to_float() else panic("it's a number")
  plan = plan_with(at(0.0, 0.0), tolerance)
  expect plan.check("A", at(0.0, 0.0).moved(0.0, tolerance + 0.004)).verdict == :on_target
  expect plan.check("A", at(0.0, 0.0).moved(0.0, tolerance + 0.006)).verdict == :off_target
}

test "a station's name has to match the plan's exactly" {
  check = plan_with(at(0.0, 0.0), 9.0).check("a", at(1.0, 0.0))
  expect check == Check { verdict: :unplanned, from_target: none, on_target_for: none }
}

test "a check names another station only if the grab isn't on its own target" {
  near = Target { position: at(0.0, 0.0), tolerance: 9.0, replicates: 1 }
  far = Target { ..near, position: at(1.0, 0.0) }
  plan = Plan.new(Map.of_pairs([("A", near), ("B", near), ("C", far)]))
  expect plan.check(each("A", "B"), near.position).on_target_for is none
  expect plan.check(each("C", "unplanned"), near.position).on_target_for == "A"
}
