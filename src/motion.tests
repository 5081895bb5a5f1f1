fn row_at(ms: Int, heading: Heading?, pitch: Pitch?, roll: Roll?) -> Row {
  Row { time: Moment.from_ms(ms), heading, pitch, roll }
}

fn log_at(times: [Int]) -> Log { Log.new(times.map(ms => row_at(ms, 0.0, 0.0, 0.0))) }

// A record's time, heading, pitch and roll.
type Cells = (Int, F64, F64, F64)

fn Record.cells(self) -> Cells {
  (@time.ms(), @attitude.heading, @attitude.pitch, @attitude.roll)
}

fn nearest_ms(times: [Int], release: Int, max_gap: Duration) -> Int? {
  log = log_at(times)
  at = try log.find_nearest(Moment.from_ms(release), max_gap)
  log.records[at].time.ms()
}

expect nearest_ms([100, 200], 149, 1s) == 100
expect nearest_ms([100, 200], 150, 1s) == 100
expect nearest_ms([200, 100], 150, 1s) == 100
expect nearest_ms([100, 200], 151, 1s) == 200
expect nearest_ms([], 0, 1s) is none

test "the gap itself is allowed on either side, and a millisecond more isn't" {
  expect nearest_ms([1000], each(500, 1500), 500ms) == 1000
  expect nearest_ms([1000], each(499, 1501), 500ms) is none
}

test "the earliest and latest times aren't near each other" {
  expect nearest_ms([-576_460_752_303_423], 576_460_752_303_423, 24h) is none
}

type Tick = Int where 0 <= it <= 12

// Each record's roll is its line in the file, which tells apart those with the same time.
test "matches a scan of the unsorted log" (times: List<Tick>, release: Tick, max_gap: Tick) {
  var rows = List<Row>(), best: (Int, Int, Int)? = none
  for line, time in times {
    rows.push(row_at(time, 0.0, 0.0, F64(line) / F64(times.size)))
    rank = ((time - release).abs(), Int(time), line)
    if rank.0 <= max_gap and (best is not some(so_far) or rank < so_far) { best = rank }
  }

  log = Log.new(rows)
  found = log.find_nearest(Moment.from_ms(release), max_gap * 1ms)
  expect found.map(at => log.records[at].cells())
    == best.map(rank => (rank.1, 0.0, 0.0, F64(rank.2) / F64(times.size)))
}

fn filled(rows: [Row]) -> List<Cells> { Log.new(rows).records.map(record => record.cells()) }

test "each reading is copied on its own from the latest earlier row, even if it's zero" {
  rows = [row_at(30, none, 0.0, none), row_at(40, 9.0, none, none), row_at(10, 1.0, 2.0, 3.0)]
  expect filled(rows) == [(10, 1.0, 2.0, 3.0), (30, 1.0, 0.0, 3.0), (40, 9.0, 0.0, 3.0)]
}

test "a row is filled from the first with its time, and a later time from the last" {
  rows = [
    row_at(5, none, 1.0, 2.0),
    row_at(5, 3.0, none, none),
    row_at(5, 4.0, 5.0, none),
    row_at(5, none, none, 6.0),
    row_at(6, none, none, none),
  ]

  expect filled(rows) == [
    (5, 3.0, 1.0, 2.0),
    (5, 3.0, 1.0, 2.0),
    (5, 4.0, 5.0, 2.0),
    (5, 3.0, 1.0, 6.0),
    (6, 4.0, 5.0, 6.0),
  ]
}

test "a log that never has one kind of reading has no records" {
  row = each(row_at(1, none, 1.0, 1.0), row_at(1, 1.0, none, 1.0), row_at(1, 1.0, 1.0, none))
  expect filled([row, row]).is_empty()
}

data Sketch { time: Tick, has_heading: Bool, has_pitch: Bool, has_roll: Bool }

// No two readings are alike, so each shows which row and column it came from.
fn rows_of(sketches: [Sketch]) -> List<Row> {
  List.filled_by(sketches.size, line => {
    (sketch, mark) = (sketches[line], F64(line) / F64(sketches.size))
    row_at(
      sketch.time,
      if sketch.has_heading { 10.0 + mark } else { none },
      if sketch.has_pitch { 20.0 + mark } else { none },
      if sketch.has_roll { 30.0 + mark } else { none },
    )
  })
}

// The slow way: searches the whole file for the row that gives this line one of its readings.
fn source_of(rows: [Row], line: Int, has_reading: fn(Row) -> Bool) -> Row? {
  if has_reading(rows[line]) { return rows[line] }

  lines = List.filled_by(rows.size, at => at).filter(at => has_reading(rows[at]))
  if lines.first_where(at => rows[at].time == rows[line].time) is some(at) { return rows[at] }

  earlier = lines.filter(at => rows[at].time < rows[line].time)
  rows[try earlier.max_by(at => (rows[at].time, at))]
}

// Returns a line's cells once they're filled, and the times of the three rows that they came from.
fn slowly_filled(rows: [Row], line: Int) -> (Cells, List<Int>)? {
  heading = try source_of(rows, line, row => row.heading is not none)
  pitch = try source_of(rows, line, row => row.pitch is not none)
  roll = try source_of(rows, line, row => row.roll is not none)
  cells: Cells = (rows[line].time.ms(), try heading.heading, try pitch.pitch, try roll.roll)
  (cells, [heading, pitch, roll].map(row => Int(row.time.ms())))
}

test "filling matches a search of the unsorted log" (sketches: List<Sketch>) {
  rows = rows_of(sketches)
  lines = List.filled_by(rows.size, at => at).sorted_by(at => (rows[at].time, at))
  expect filled(rows) == lines.filter_map(line => slowly_filled(rows, line)?.0)
}

fn nearest_cells(rows: [Row], release: Int, max_gap: Duration) -> Cells? {
  log = Log.new(rows)
  log.records[try log.find_nearest(Moment.from_ms(release), max_gap)].cells()
}

test "a filled reading may be the gap away from a release, and not a millisecond more" {
  later =
    each(row_at(400, none, 2.0, 3.0), row_at(400, 1.0, none, 3.0), row_at(400, 1.0, 2.0, none))
  rows = [row_at(0, 1.0, 2.0, 3.0), later]
  expect nearest_cells(rows, 500, 500ms) == (400, 1.0, 2.0, 3.0)
  expect nearest_cells(rows, 501, 500ms) is none
}

test "a record with an old reading doesn't hide a farther one whose readings are fresh" {
  rows = [row_at(0, 1.0, 2.0, 3.0), row_at(9000, none, 4.0, 5.0), row_at(9100, 6.0, none, none)]
  expect nearest_cells(rows, 9000, 500ms) == (9100, 6.0, 4.0, 5.0)
}

test "the choice among filled records matches a scan of the unsorted log" (sketches: List<Sketch>) {
  rows = rows_of(sketches)
  candidates = List.filled_by(rows.size, at => at).filter_map(line => slowly_filled(rows, line))
  for release in 0..=12 {
    for max_gap in [0, 1, 2, 3, 5, 12] {
      expected = candidates
        .filter(
          ((cells, sources)) => (sources + [cells.0]).all(ms => (ms - release).abs() <= max_gap)
        )
        .min_by(((cells, _)) => ((cells.0 - release).abs(), cells.0))
      expect nearest_cells(rows, release, max_gap * 1ms) == expected?.0
    }
  }
}
