// The formats of the files that the analyst supplies.
import ./boom { Arm }
import ./motion
import ./sheet { Sheet }

// No ship is this long, so a longer leg was given in the wrong unit.
const max_leg_meters = 1000.0

pub fn read_motion(text: Str) -> motion.Log {
  var rows = Sheet.new(text, ["time", "heading", "pitch", "roll"])
  var records = List<motion.Record>()
  while rows.next() {
    time = rows.moment("time")
    attitude = motion.Attitude {
      heading: rows.number("heading", -180.0, 360.0),
      pitch: rows.number("pitch", -90.0, 90.0),
      roll: rows.number("roll", -180.0, 180.0),
    }

    records.push(motion.Record { time, attitude })
  }

  motion.Log.new(records)
}

// Returns each boom's whole arm from the antenna to its tip, which is the sum of its legs.
pub fn read_arms(text: Str) -> Map<Text, Arm> {
  var rows = Sheet.new(text, ["boom", "leg", "forward_m", "starboard_m", "down_m"])
  var arms = Map<Text, Arm>(), legs = Set<(Text, Text)>()
  while rows.next() {
    boom = rows.name("boom")
    leg = rows.name("leg")
    if legs.has((boom, leg)) {
      fail rows.mistake("leg {leg} of boom {boom} is listed twice")
    }

    legs.add((boom, leg))

    arm = Arm {
      forward: rows.number("forward_m", -max_leg_meters, max_leg_meters),
      starboard: rows.number("starboard_m", -max_leg_meters, max_leg_meters),
      down: rows.number("down_m", -max_leg_meters, max_leg_meters),
    }

    arms[boom] = if arms.get(boom) is some(so_far) { so_far + arm } else { arm }
  }

  arms
}
