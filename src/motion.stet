// The motion log, the filling of its missing readings, and the choice of a record for each release.

// Logs count headings from -180 to 180, or from 0 to 360.
pub const min_heading = -180.0
pub const max_heading = 360.0
pub const max_pitch = 90.0
pub const max_roll = 180.0

// Degrees clockwise from true north.
pub type Heading = F64 where min_heading <= it <= max_heading

// Degrees, positive with the bow up.
pub type Pitch = F64 where -max_pitch <= it <= max_pitch

// Degrees, positive with the starboard side down.
pub type Roll = F64 where -max_roll <= it <= max_roll

pub data Attitude { heading: Heading, pitch: Pitch, roll: Roll }

// A row as it was logged. A reading that's missing is none.
pub data Row { time: Moment, heading: Heading?, pitch: Pitch?, roll: Roll? }

pub spec fn Row.is_complete(self) -> Bool {
  @heading is not none and @pitch is not none and @roll is not none
}

pub data Record {
  time: Moment,
  attitude: Attitude,
  oldest_reading: Moment,  // When that was logged, which is `time` unless the row was filled.
}

pub type Log {
  pub readonly records: List<Record>,
  pub readonly incomplete_rows: Int,  // How many had a missing reading, whether filled or not.
}
  claim every i in 0..@records.size {
    every j in i..@records.size {
      @records[i].time <= @records[j].time
        and @records[i].oldest_reading <= @records[j].oldest_reading
    }
  }

  claim every record in @records { record.oldest_reading <= record.time }

// The rows may come in any order.
pub fn Log.new(take rows: List<Row>) -> Log {
  claim identical(result.records, fill(in_time_order(old rows)))
  claim result.incomplete_rows == (old rows).count(row => not row.is_complete())

  incomplete_rows = rows.count(row => row.heading is none or row.pitch is none or row.roll is none)
  Log { records: fill(in_time_order(rows)), incomplete_rows }
}

spec fn is_in_time_order(rows: [Row]) -> Bool {
  every i in 0..rows.size {
    every j in i..rows.size { rows[i].time <= rows[j].time }
  }
}

// Rows with the same time keep the order that they had.
fn in_time_order(take rows: List<Row>) -> List<Row> {
  claim is_permutation(result, old rows)
  claim keeps_ties(result, old rows, (a, b) => a.time < b.time)
  claim is_in_time_order(result)

  rows.sort_by(row => row.time)
  rows
}

data Reading { time: Moment, degrees: F64 }

// A row's reading in one column: its own, or else the first with its time, or else the last before.
spec fn reading_for(row: Row, rows: [Row], column: fn(Row) -> F64?) -> Reading? {
  if column(row) is some(degrees) { return Reading { time: row.time, degrees } }

  at = try (rows.find_where(other => other.time == row.time and column(other) is not none)
    else rows.find_last_where(other => other.time < row.time and column(other) is not none))
  Reading { time: rows[at].time, degrees: try column(rows[at]) }
}

// Whether each kind of reading has been logged by this time.
spec fn can_fill(time: Moment, rows: [Row]) -> Bool {
  rows.any(row => row.time <= time and row.heading is not none)
    and rows.any(row => row.time <= time and row.pitch is not none)
    and rows.any(row => row.time <= time and row.roll is not none)
}

// Whether the record has the heading, pitch and roll for this row, and the oldest one's time.
spec fn Record.has_readings_for(self, row: Row, rows: [Row]) -> Bool {
  reading_for(row, rows, each => each.heading) is some(heading)
    and reading_for(row, rows, each => each.pitch) is some(pitch)
    and reading_for(row, rows, each => each.roll) is some(roll)
    and identical(heading.degrees, @attitude.heading)
    and identical(pitch.degrees, @attitude.pitch)
    and identical(roll.degrees, @attitude.roll)
    and @oldest_reading == min(heading.time, min(pitch.time, roll.time))
}

// Whether the record has the row's time, and each reading that the row has.
spec fn Record.keeps(self, row: Row) -> Bool {
  @time == row.time
    and (row.heading is none or identical(row.heading, some(@attitude.heading)))
    and (row.pitch is none or identical(row.pitch, some(@attitude.pitch)))
    and (row.roll is none or identical(row.roll, some(@attitude.roll)))
}

// Whether `degrees` was logged at `time`, or else nothing in its column was.
spec fn is_fresh(degrees: F64, time: Moment, rows: [Row], column: fn(Row) -> F64?) -> Bool {
  (every row in rows { row.time != time or column(row) is none })
    or any row in rows { row.time == time and identical(column(row), some(degrees)) }
}

// Whether `reading` is the last in one column of these rows, or none if that column has none.
spec fn is_last(reading: Reading?, rows: [Row], column: fn(Row) -> F64?) -> Bool {
  at = rows.find_last_where(row => column(row) is not none) else return reading is none
  reading is some(last)
    and last.time == rows[at].time
    and identical(column(rows[at]), some(last.degrees))
}

// How far one column has been searched, and the last reading that was passed. It only moves
// forward, so no row is searched again, however many have the same time.
data Search { next: Int = 0, earlier: Reading? = none }

// Whether all the readings that it has passed are from before `time`, and it has the last of them.
spec fn Search.is_ready_for(self, time: Moment, rows: [Row], column: fn(Row) -> F64?) -> Bool {
  0 <= @next <= rows.size
    and is_last(@earlier, rows[..@next], column)
    and every row in rows[..@next] {
      row.time < time or (row.time == time and column(row) is none)
    }
}

// Returns the row's reading in this column. The rows have to be asked about in order of time.
fn Search.reading(edit self, row: Row, rows: [Row], column: fn(Row) -> F64?) -> Reading? {
  proved require is_in_time_order(rows), @is_ready_for(row.time, rows, column)
  claim identical(result, reading_for(row, rows, column))
  claim @is_ready_for(row.time, rows, column)

  if column(row) is some(degrees) { return Reading { time: row.time, degrees } }

  while @next < rows.size and rows[@next].time <= row.time {
    if column(rows[@next]) is some(degrees) {
      reading = Reading { time: rows[@next].time, degrees }
      if reading.time == row.time { return reading }
      @earlier = reading
    }

    @next += 1
  }

  @earlier
}

// Makes a record of each row. A missing reading comes from the first row that has it at the same
// time, or else from the latest earlier one. A row gets no record if there's neither.
fn fill(rows: [Row]) -> List<Record> {
  proved require is_in_time_order(rows)

  // Only rows that can't be filled are passed over, and each of the rest has its record, in order.
  claim result.size <= rows.size
  claim every row in rows[..rows.size - result.size] { not can_fill(row.time, rows) }
  claim every at, record in result {
    record.has_readings_for(rows[rows.size - result.size + at], rows)
  }

  // What was logged is never changed, and a log with nothing missing loses no row and gains no age.
  claim every at, record in result { record.keeps(rows[rows.size - result.size + at]) }
  claim if rows.all(row => row.is_complete()) {
    result.size == rows.size and every record in result { record.oldest_reading == record.time }
  }

  // A record never takes an older reading when one was logged at its own time.
  claim every record in result {
    is_fresh(record.attitude.heading, record.time, rows, row => row.heading)
      and is_fresh(record.attitude.pitch, record.time, rows, row => row.pitch)
      and is_fresh(record.attitude.roll, record.time, rows, row => row.roll)
  }

  var records = List<Record>()
  records.reserve(rows.size)
  var headings = Search {}, pitches = Search {}, rolls = Search {}
  for done, row in rows {
    invariant every later in rows[done..] {
      headings.is_ready_for(later.time, rows, each => each.heading)
        and pitches.is_ready_for(later.time, rows, each => each.pitch)
        and rolls.is_ready_for(later.time, rows, each => each.roll)
    }

    invariant records.size <= done
    invariant every skipped in rows[..done - records.size] { not can_fill(skipped.time, rows) }
    invariant every at, record in records {
      record.has_readings_for(rows[done - records.size + at], rows)
    }

    invariant every at, record in records { record.keeps(rows[done - records.size + at]) }

    (some(heading), some(pitch), some(roll)) = (
      headings.reading(row, rows, each => each.heading),
      pitches.reading(row, rows, each => each.pitch),
      rolls.reading(row, rows, each => each.roll),
    ) else continue

    records.push(Record {
      time: row.time,
      attitude: Attitude { heading: heading.degrees, pitch: pitch.degrees, roll: roll.degrees },
      oldest_reading: min(heading.time, min(pitch.time, roll.time)),
    })
  }

  records
}

pub spec fn apart(a: Moment, b: Moment) -> Int { (a.micros() - b.micros()).abs() }

// Whether the record and all its readings were logged within `max_gap` of `time`.
pub spec fn Record.is_within(self, max_gap: Duration, time: Moment) -> Bool {
  apart(@time, time) <= max_gap.micros() and apart(@oldest_reading, time) <= max_gap.micros()
}

// Returns the position of the record that's nearest to `time`, of those within `max_gap` of it.
pub fn Log.find_nearest(self, time: Moment, max_gap: Duration) -> Int? {
  claim (result is none) == every record in @records { not record.is_within(max_gap, time) }
  claim if result is some(chosen) {
    0 <= chosen < @records.size and @records[chosen].is_within(max_gap, time)
  }

  // No other record within the gap is nearer, and every earlier one is farther.
  claim if result is some(chosen) {
    every at, other in @records {
      if other.is_within(max_gap, time) {
        apart(other.time, time) >= apart(@records[chosen].time, time)
          and if at < chosen { apart(other.time, time) > apart(@records[chosen].time, time) }
      }
    }
  }

  // A sensor that has stopped leaves records that are near in time, but whose readings aren't.
  first_fresh = @records.partition_point(record => time - record.oldest_reading > max_gap)
  if first_fresh == @records.size { return none }

  next = max(@first_from(time), first_fresh)
  is_previous_nearest = next == @records.size
    or (next > first_fresh and time - @records[next - 1].time <= @records[next].time - time)

  // Several records may share the previous time, and the first of them wins.
  nearest = if is_previous_nearest {
    max(@first_from(@records[next - 1].time), first_fresh)
  } else {
    next
  }

  if (@records[nearest].time - time).abs() <= max_gap { nearest } else { none }
}

// Returns the position of the first record at or after `time`, or the log's size if there's none.
fn Log.first_from(self, time: Moment) -> Int {
  claim 0 <= result <= @records.size
  claim every at, record in @records { (at < result) == (record.time < time) }

  @records.partition_point(record => record.time < time)
}
