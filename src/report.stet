// The table of positions: a row for each grab, and then one for each station.
import csv
import ./earth { Position }
import ./grain
import ./release { Landing }
import ./sieve { Sample }
import ./survey { Grab, Station, Survey }

// Any cell that doesn't apply to a row is left blank.
data Row {
  kind: Text,
  grab: Text = "",
  station: Text = "",
  status: Text = "unplaced",
  latitude: Text = "",
  longitude: Text = "",
  depth_m: Text = "",
  tip_north_m: Text = "",
  tip_east_m: Text = "",
  tip_down_m: Text = "",
  motion_offset_ms: Text = "",
  total_g: Text = "",
  mean_phi: Text = "",
  mean_um: Text = "",
  sorting_phi: Text = "",
  size_class: Text = "",
  sorting_class: Text = "",
  from_target_m: Text? = none,  // Without a plan, these two have no column, and have to be none.
  verdict: Text? = none,
  notes: Text = "",
}

Row is csv.Csv

const plan_columns = ["from_target_m", "verdict"]

pub fn render(survey: Survey) -> Text {
  columns = csv.column_names<Row>().filter(name => survey.has_plan or not plan_columns.has(name))

  // The names are the analyst's own, and have to stay exact to join with their other files.
  var writer = csv.Writer.for_programs(',', line_ending: :lf)
  writer.write_row(columns)
  writer.use_header(columns)
  for row in rows(survey.grabs, survey.stations, survey.stack) {
    writer.write_record(row) catch _ { panic("every cell is text, and has a column") }
  }

  writer.take_text()
}

// Whether the row has the grab's names and verdict, and either places it, or gives the reason and
// no position.
spec fn Row.lists(self, name: Str, grab: Grab) -> Bool {
  @kind == "grab"
    and @grab == name
    and @station == (grab.station else "")
    and match grab.check {
      some(check) => @verdict is some(verdict) and verdict == check.verdict.text
      none => @verdict is none and @from_target_m is none
    }
    and match grab.placement {
      :placed(_) => @status == "placed"
      :unplaced(reason) => @status == "unplaced"
        and @latitude == ""
        and @longitude == ""
        and @notes.starts_with(reason.text)
    }
}

// Whether the row names the station, calls it complete just if it is, and either places it, or
// gives no position.
spec fn Row.lists_station(self, station: Station) -> Bool {
  @kind == "station"
    and @station == station.name
    and (@verdict is some(verdict) and verdict == "complete")
      == (station.standing is some(:complete))
    and if station.site is none {
      @status == "unplaced" and @latitude == "" and @longitude == ""
    } else {
      @status == "placed"
    }
}

fn rows(grabs: Map<Text, Grab>, stations: [Station], stack: grain.Stack) -> List<Row> {
  claim result.size == grabs.size + stations.size
  claim every at, entry in grabs.entry_list() { result[at].lists(entry.key, entry.value) }
  claim every at, station in stations { result[grabs.size + at].lists_station(station) }

  grabs.map((name, grab) => grab_row(name, grab, stack))
    + stations.map(station => station_row(station, stack))
}

fn grab_row(name: Str, grab: Grab, stack: grain.Stack) -> Row {
  claim result.lists(name, grab)

  var row = Row { kind: "grab", grab: name, station: grab.station else "" }
  match grab.placement {
    :placed(landing) => row.set_landing(landing)
    :unplaced(reason) => row.add_note(reason.text)
  }

  if grab.sample is some(sample) {
    row.set_sediment(sample, stack)
  } else {
    row.add_note("not sieved")
  }

  if grab.check is some(check) {
    row.verdict = check.verdict.text
    row.from_target_m = check.from_target.map(meters => fixed(meters, 2))
    if check.on_target_for is some(other) { row.add_note("on target for {other}") }
  }

  row
}

fn station_row(station: Station, stack: grain.Stack) -> Row {
  claim result.lists_station(station)

  var row = Row { kind: "station", station: station.name, verdict: station.standing?.text() }
  site = station.site else {
    row.add_note(station.unplaced_note())
    return row
  }

  row.set_position(site.position, site.depth)
  row.from_target_m = station.target.map(target => fixed(target.meters_from(site.position), 2))
  row.add_note("{station.combined} of {station.released.with_noun("grab", "grabs")} combined")
  if station.combined > 0 { row.set_sediment(station.sample, stack) }
  if site.is_scattered { row.add_note(survey.scattered_note) }
  row
}

fn Row.set_position(edit self, position: Position, depth: F64) {
  @status = "placed"
  @latitude = fixed(position.latitude, 7)
  @longitude = fixed(position.longitude, 7)
  @depth_m = fixed(depth, 2)
}

fn Row.set_landing(edit self, landing: Landing) {
  @set_position(landing.position, landing.depth)
  @tip_north_m = fixed(landing.tip.north, 2)
  @tip_east_m = fixed(landing.tip.east, 2)
  @tip_down_m = fixed(landing.tip.down, 2)
  @motion_offset_ms =
    Milliseconds.units(landing.motion_offset.micros()).text().without_trailing_zeros()
}

type Milliseconds = Decimal(3)

fn Row.set_sediment(edit self, sample: Sample, stack: grain.Stack) {
  @total_g = sieve.Grams.units(sample.total()).text().without_trailing_zeros()
  measured = stack.statistics(sample) else return @add_note("no sediment")
  @mean_phi = fixed(measured.mean, 3)
  @mean_um = fixed(measured.mean_micrometers(), 1)
  @sorting_phi = fixed(measured.sorting, 3)
  @size_class = measured.size_class().title
  @sorting_class = measured.sorting_class().title
  if measured.is_extrapolated { @add_note(grain.extrapolated_note) }
}

fn Row.add_note(edit self, note: Str) {
  if not @notes.is_empty() { @notes.add("; ") }
  @notes.add(note)
}

// Adding 0 turns -0 into 0, so that nothing prints as -0.00.
fn fixed(number: F64, places: Int) -> Text { (number.round_to(places) + 0.0).to_fixed(places) }

expect fixed(-0.001, 2) == "0.00"
