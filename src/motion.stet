// The motion log, the filling of its missing readings, and the choice of a record for each release.

// Degrees clockwise from true north. Logs count from -180 to 180, or from 0 to 360.
pub type Heading = F64 where -180.0 <= it <= 360.0

// Degrees, positive with the bow up.
pub type Pitch = F64 where -90.0 <= it <= 90.0

// Degrees, positive with the starboard side down.
pub type Roll = F64 where -180.0 <= it <= 180.0

pub data Attitude { heading: Heading, pitch: Pitch, roll: Roll }

// A row as it was logged. A reading that's missing is none.
pub data Row { time: Moment, heading: Heading?, pitch: Pitch?, roll: Roll? }

pub data Record { time: Moment, attitude: Attitude }

pub type Log { pub readonly records: List<Record> }
  claim every i in 0..@records.size {
    every j in i..@records.size { @records[i].time <= @records[j].time }
  }

// The rows may come in any order.
pub fn Log.new(take rows: List<Row>) -> Log { Log { records: fill(in_time_order(rows)) } }

// Rows with the same time keep the order that they had.
fn in_time_order(take rows: List<Row>) -> List<Row> {
  claim is_permutation(result, old rows)
  claim keeps_ties(result, old rows, (a, b) => a.time < b.time)

  rows.sort_by(row => row.time)
  rows
}

// Makes a record of each row, with the latest reading of each kind so far. The rows before the
// first heading, pitch or roll get no record.
fn fill(rows: [Row]) -> List<Record> {
  var records = List<Record>()
  records.reserve(rows.size)
  var last_heading: Heading? = none, last_pitch: Pitch? = none, last_roll: Roll? = none
  for row in rows {
    last_heading = row.heading else last_heading
    last_pitch = row.pitch else last_pitch
    last_roll = row.roll else last_roll

    if last_heading is some(heading) and last_pitch is some(pitch) and last_roll is some(roll) {
      records.push(Record { time: row.time, attitude: Attitude { heading, pitch, roll } })
    }
  }

  records
}

pub spec fn apart(a: Moment, b: Moment) -> Int { (a.micros() - b.micros()).abs() }

// Returns the position of the record that's nearest to `time`, or none if it's over `max_gap` away.
pub fn Log.find_nearest(self, time: Moment, max_gap: Duration) -> Int? {
  claim (result is none) == every record in @records { apart(record.time, time) > max_gap.micros() }
  claim if result is some(chosen) {
    0 <= chosen < @records.size and apart(@records[chosen].time, time) <= max_gap.micros()
  }

  // No record is nearer, and every earlier one is farther.
  claim if result is some(chosen) {
    every at, other in @records {
      apart(other.time, time) >= apart(@records[chosen].time, time)
        and if at < chosen { apart(other.time, time) > apart(@records[chosen].time, time) }
    }
  }

  if @records.is_empty() { return none }

  next = @first_from(time)
  is_previous_nearest = next == @records.size
    or (next > 0 and time - @records[next - 1].time <= @records[next].time - time)

  // Several records may share the previous time, and the first of them wins.
  nearest = if is_previous_nearest { @first_from(@records[next - 1].time) } else { next }
  if (@records[nearest].time - time).abs() <= max_gap { nearest } else { none }
}

// Returns the position of the first record at or after `time`, or the log's size if there's none.
fn Log.first_from(self, time: Moment) -> Int {
  claim 0 <= result <= @records.size
  claim every at, record in @records { (at < result) == (record.time < time) }

  @records.partition_point(record => record.time < time)
}
