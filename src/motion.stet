// The motion log, the filling of its missing readings, and the choice of a record for each release.

// Degrees clockwise from true north. Logs count from -180 to 180, or from 0 to 360.
pub type Heading = F64 where -180.0 <= it <= 360.0

// Degrees, positive with the bow up.
pub type Pitch = F64 where -90.0 <= it <= 90.0

// Degrees, positive with the starboard side down.
pub type Roll = F64 where -180.0 <= it <= 180.0

pub data Attitude { heading: Heading, pitch: Pitch, roll: Roll }

// A row as it was logged. A reading that's missing is none.
pub data Row { time: Moment, heading: Heading?, pitch: Pitch?, roll: Roll? }

pub data Record {
  time: Moment,
  attitude: Attitude,
  oldest_reading: Moment,  // When that was logged, which is `time` unless the row was filled.
}

pub type Log {
  pub readonly records: List<Record>,
  pub readonly incomplete_rows: Int,  // How many had a missing reading, whether filled or not.
}
  claim every i in 0..@records.size {
    every j in i..@records.size {
      @records[i].time <= @records[j].time
        and @records[i].oldest_reading <= @records[j].oldest_reading
    }
  }

  claim every record in @records { record.oldest_reading <= record.time }

// The rows may come in any order.
pub fn Log.new(take rows: List<Row>) -> Log {
  incomplete_rows = rows.count(row => row.heading is none or row.pitch is none or row.roll is none)
  Log { records: fill(in_time_order(rows)), incomplete_rows }
}

// Rows with the same time keep the order that they had.
fn in_time_order(take rows: List<Row>) -> List<Row> {
  claim is_permutation(result, old rows)
  claim keeps_ties(result, old rows, (a, b) => a.time < b.time)

  rows.sort_by(row => row.time)
  rows
}

data Reading { time: Moment, degrees: F64 }

// Makes a record of each row, with the latest reading of each kind so far. A row gets no record
// until there's been a heading, a pitch and a roll.
fn fill(rows: [Row]) -> List<Record> {
  var records = List<Record>()
  records.reserve(rows.size)
  var last_heading: Reading? = none, last_pitch: Reading? = none, last_roll: Reading? = none
  for row in rows {
    time = row.time
    if row.heading is some(degrees) { last_heading = Reading { time, degrees } }
    if row.pitch is some(degrees) { last_pitch = Reading { time, degrees } }
    if row.roll is some(degrees) { last_roll = Reading { time, degrees } }

    (some(heading), some(pitch), some(roll)) = (last_heading, last_pitch, last_roll) else continue
    records.push(Record {
      time,
      attitude: Attitude { heading: heading.degrees, pitch: pitch.degrees, roll: roll.degrees },
      oldest_reading: min(heading.time, min(pitch.time, roll.time)),
    })
  }

  records
}

pub spec fn apart(a: Moment, b: Moment) -> Int { (a.micros() - b.micros()).abs() }

// Whether the record and all its readings were logged within `max_gap` of `time`.
pub spec fn Record.is_within(self, max_gap: Duration, time: Moment) -> Bool {
  apart(@time, time) <= max_gap.micros() and apart(@oldest_reading, time) <= max_gap.micros()
}

// Returns the position of the record that's nearest to `time`, of those within `max_gap` of it.
pub fn Log.find_nearest(self, time: Moment, max_gap: Duration) -> Int? {
  claim (result is none) == every record in @records { not record.is_within(max_gap, time) }
  claim if result is some(chosen) {
    0 <= chosen < @records.size and @records[chosen].is_within(max_gap, time)
  }

  // No other record within the gap is nearer, and every earlier one is farther.
  claim if result is some(chosen) {
    every at, other in @records {
      if other.is_within(max_gap, time) {
        apart(other.time, time) >= apart(@records[chosen].time, time)
          and if at < chosen { apart(other.time, time) > apart(@records[chosen].time, time) }
      }
    }
  }

  // A sensor that has stopped leaves records that are near in time, but whose readings aren't.
  first_fresh = @records.partition_point(record => time - record.oldest_reading > max_gap)
  if first_fresh == @records.size { return none }

  next = max(@first_from(time), first_fresh)
  is_previous_nearest = next == @records.size
    or (next > first_fresh and time - @records[next - 1].time <= @records[next].time - time)

  // Several records may share the previous time, and the first of them wins.
  nearest = if is_previous_nearest {
    max(@first_from(@records[next - 1].time), first_fresh)
  } else {
    next
  }

  if (@records[nearest].time - time).abs() <= max_gap { nearest } else { none }
}

// Returns the position of the first record at or after `time`, or the log's size if there's none.
fn Log.first_from(self, time: Moment) -> Int {
  claim 0 <= result <= @records.size
  claim every at, record in @records { (at < result) == (record.time < time) }

  @records.partition_point(record => record.time < time)
}
