// The formats of the files that the analyst supplies.
import ./boom { Arm }
import ./earth { Position, max_latitude, max_longitude }
import ./grain { Sieving }
import ./motion { max_heading, max_pitch, max_roll, min_heading }
import ./plan { Plan, Target }
import ./release { Release }
import ./sheet { Sheet }
import ./sieve { Sample }

// No ship is this long, so a longer leg was given in the wrong unit.
const max_leg_meters = 1000.0

pub fn read_motion(text: Str) -> motion.Log {
  var rows = Sheet.new(text, ["time", "heading", "pitch", "roll"])
  var logged = List<motion.Row>()
  while rows.next() {
    logged.push(motion.Row {
      time: rows.moment("time"),
      heading: rows.optional_number("heading", min_heading, max_heading, :blank_or_nan),
      pitch: rows.optional_number("pitch", -max_pitch, max_pitch, :blank_or_nan),
      roll: rows.optional_number("roll", -max_roll, max_roll, :blank_or_nan),
    })
  }

  motion.Log.new(logged)
}

// Returns each boom's whole arm from the antenna to its tip, which is the sum of its legs.
pub fn read_arms(text: Str) -> Map<Text, Arm> {
  var rows = Sheet.new(text, ["boom", "leg", "forward_m", "starboard_m", "down_m"])
  var arms = Map<Text, Arm>(), legs = Set<(Text, Text)>()
  while rows.next() {
    boom = rows.name("boom")
    leg = rows.name("leg")
    if legs.has((boom, leg)) {
      fail rows.mistake("leg {leg} of boom {boom} is listed twice")
    }

    legs.add((boom, leg))

    arm = Arm {
      forward: rows.number("forward_m", -max_leg_meters, max_leg_meters),
      starboard: rows.number("starboard_m", -max_leg_meters, max_leg_meters),
      down: rows.number("down_m", -max_leg_meters, max_leg_meters),
    }

    arms[boom] = if arms.get(boom) is some(so_far) { so_far + arm } else { arm }
  }

  arms
}

// Returns the releases by grab, in the file's order.
pub fn read_releases(text: Str, arms: Map<Text, Arm>) -> Map<Text, Release> {
  var rows =
    Sheet.new(text, ["grab", "station", "time", "latitude", "longitude", "depth_m", "boom"])
  var releases = Map<Text, Release>()
  while rows.next() {
    grab = rows.name("grab")
    if releases.has(grab) { fail rows.mistake("grab {grab} is listed twice") }

    releases[grab] = Release {
      station: rows.name("station"),
      time: rows.moment("time"),
      antenna: read_fix(rows),
      depth: read_depth(rows),
      arm: arms.get(rows.cell("boom"))
        else fail rows.unexpected("boom", "a boom in the lever arms"),
    }
  }

  releases
}

fn read_fix(row: Sheet) -> Position? {
  latitude = row.optional_number("latitude", -max_latitude, max_latitude, :blank)
  longitude = row.optional_number("longitude", -max_longitude, max_longitude, :blank)
  Position { latitude: try latitude, longitude: try longitude }
}

// Returns none for a blank, or for a number within the range that isn't a Depth.
fn read_depth(row: Sheet) -> release.Depth? {
  release.Depth.of(try row.optional_number("depth_m", 0.0, release.max_depth, :blank))
}

pub fn read_plan(text: Str) -> Plan {
  var rows = Sheet.new(text, ["station", "latitude", "longitude", "tolerance_m", "replicates"])
  var targets = Map<Text, Target>()
  while rows.next() {
    station = rows.name("station")
    if targets.has(station) { fail rows.mistake("station {station} is listed twice") }

    targets[station] = Target {
      position: Position {
        latitude: rows.number("latitude", -max_latitude, max_latitude),
        longitude: rows.number("longitude", -max_longitude, max_longitude),
      },
      tolerance: rows.number("tolerance_m", 0.0, plan.max_tolerance),
      replicates: parse_replicates(rows.cell("replicates"))
        else fail rows.unexpected("replicates", "a whole number from 1 to {plan.max_replicates}"),
    }
  }

  Plan.new(targets)
}

fn parse_replicates(cell: Str) -> plan.Replicates? { plan.Replicates.of(try cell.to_int()) }

data SieveColumn { heading: Text, opening: grain.Opening }

// Returns the samples by grab, in the file's order.
pub fn read_sieves(text: Str) -> Sieving {
  var rows = Sheet.new(text, ["grab", "pan"])
  sieves = sieve_columns(rows)
  var samples = Map<Text, Sample>()
  while rows.next() {
    grab = rows.name("grab")
    if samples.has(grab) { fail rows.mistake("grab {grab} is listed twice") }

    var weights = sieves.map(column => read_weight(rows, column.heading))
    weights.push(read_weight(rows, "pan"))
    samples[grab] = Sample.of(weights)
  }

  Sieving { stack: grain.Stack.new(sieves.map(column => column.opening)), samples }
}

// Returns them coarsest first. An unknown column is refused, since it may be a mistyped sieve whose
// weights would otherwise be lost.
fn sieve_columns(header: Sheet) -> List<SieveColumn> {
  var sieves = List<SieveColumn>()
  for heading in header.columns() {
    if heading == "grab" or heading == "pan" { continue }
    if sieves.size == sieve.max_classes - 1 {
      fail header.mistake("there are more than {sieves.size} sieves")
    }

    opening = parse_opening(heading)
      else fail header.mistake("heading \"{heading}\" isn't a sieve's opening in micrometers")
    if sieves.any(other => other.opening == opening) {
      fail header.mistake("sieve {heading} is listed twice")
    }

    sieves.push(SieveColumn { heading, opening })
  }

  if sieves.is_empty() { fail header.mistake("there's no column for a sieve") }

  sieves.sort_by(column => -column.opening)
  if sieves[0].opening < 250.0 and sieves[sieves.size - 1].opening < 1.0 {
    fail header.mistake("the stack of sieves looks like millimeters, not micrometers")
  }

  sieves
}

fn parse_opening(heading: Str) -> grain.Opening? { grain.Opening.of(try heading.to_float()) }

fn read_weight(row: Sheet, column: Str) -> sieve.Micrograms {
  if sieve.Grams.read(row.cell(column)) is some(grams)
      and sieve.Micrograms.of(grams.units) is some(weight) {
    return weight
  }

  fail row.unexpected(column, "grams from 0 to a billion, with at most six decimals")
}
