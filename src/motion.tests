fn log_at(times: [Int]) -> Log {
  level = Attitude { heading: 0.0, pitch: 0.0, roll: 0.0 }
  Log.new(times.map(ms => Record { time: Moment.from_ms(ms), attitude: level }))
}

fn nearest_ms(times: [Int], release: Int, max_gap: Duration) -> Int? {
  log = log_at(times)
  at = try log.find_nearest(Moment.from_ms(release), max_gap)
  log.records[at].time.ms()
}

expect nearest_ms([100, 200], 149, 1s) == 100
expect nearest_ms([100, 200], 150, 1s) == 100
expect nearest_ms([200, 100], 150, 1s) == 100
expect nearest_ms([100, 200], 151, 1s) == 200
expect nearest_ms([], 0, 1s) is none

test "the gap itself is allowed on either side, and a millisecond more isn't" {
  expect nearest_ms([1000], each(500, 1500), 500ms) == 1000
  expect nearest_ms([1000], each(499, 1501), 500ms) is none
}

test "the earliest and latest times aren't near each other" {
  expect nearest_ms([-576_460_752_303_423], 576_460_752_303_423, 24h) is none
}

type Tick = Int where 0 <= it <= 12

// Each record's roll is its line in the file, which tells apart those with the same time.
test "matches a scan of the unsorted log" (times: List<Tick>, release: Tick, max_gap: Tick) {
  var records = List<Record>(), best: (Int, Int, Int)? = none
  for line, time in times {
    attitude = Attitude { heading: 0.0, pitch: 0.0, roll: F64(line) / F64(times.size) }
    records.push(Record { time: Moment.from_ms(time), attitude })
    rank = ((time - release).abs(), Int(time), line)
    if rank.0 <= max_gap and (best is not some(so_far) or rank < so_far) { best = rank }
  }

  log = Log.new(records)
  found = log.find_nearest(Moment.from_ms(release), max_gap * 1ms)
  expect found.map(at => log.records[at]) == best.map(rank => records[rank.2])
}
