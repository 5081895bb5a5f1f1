// Carries one release from the antenna to the seabed, or says why it can't.
import ./boom
import ./earth { Position }
import ./motion

// No sea is deeper than this, so a greater depth is a mistake that stops the run.
pub const max_depth = 12_000.0

// Meters of water. A sounder writes 0 or 9999 when it has no reading, so those are read as a blank.
pub type Depth = F64 where 0.0 < it <= max_depth and it != 9999.0

pub data Release { station: Text, time: Moment, antenna: Position?, depth: Depth?, arm: boom.Arm }

pub data Landing {
  antenna: Position,
  tip: boom.Offset,
  position: Position,
  depth: Depth,
  motion_offset: Duration,  // The time of the record that was used, less that of the release.
}

pub table Reason | text: Str {
  no_motion      | "no motion record within the allowed gap"
  no_fix         | "no antenna fix"
  no_depth       | "no depth"
  no_release     | "sieved but not among the releases"
}

pub type Placement = placed(Landing) | unplaced(Reason)

pub spec fn Release.has_motion(self, log: motion.Log, max_gap: Duration) -> Bool {
  any record in log.records { record.is_within(max_gap, @time) }
}

// Whether a record at `offset` from a release is farther than the one that's used, or ties with it
// and isn't earlier.
spec fn is_no_better(offset: Int, used: Int) -> Bool {
  offset.abs() > used.abs() or (offset.abs() == used.abs() and offset >= used)
}

pub fn Release.place(self, log: motion.Log, max_gap: Duration) -> Placement {
  claim (result is :unplaced(:no_motion)) == not @has_motion(log, max_gap)
  claim (result is :placed(_))
    == (@has_motion(log, max_gap) and @antenna is not none and @depth is not none)

  // Any other reason that's given is true of this release.
  claim if result is :unplaced(:no_fix) { @antenna is none }
  claim if result is :unplaced(:no_depth) { @depth is none }
  claim result is not :unplaced(:no_release)

  // The tip and the motion offset both come from the nearest record.
  claim if result is :placed(landing) {
    log.find_nearest(@time, max_gap) is some(nearest)
      and identical(landing.tip, boom.tip_offset(@arm, log.records[nearest].attitude))
      and landing.motion_offset.micros() == log.records[nearest].time.micros() - @time.micros()
  }

  // It lands at this release's depth, and only the tip's offset moves it from this release's fix.
  claim if result is :placed(landing) {
    @antenna is some(fix)
      and @depth is some(sounding)
      and identical(landing.antenna, fix)
      and identical(landing.depth, sounding)
      and identical(landing.position, fix.moved(landing.tip.north, landing.tip.east))
  }

  // An analyst who checks the motion offset against the log never finds it stale, or bettered by a
  // record whose readings are all within the gap.
  claim if result is :placed(landing) {
    landing.motion_offset.micros().abs() <= max_gap.micros() and every record in log.records {
      if record.is_within(max_gap, @time) {
        is_no_better(record.time.micros() - @time.micros(), landing.motion_offset.micros())
      }
    }
  }

  nearest = log.find_nearest(@time, max_gap) else return :unplaced(:no_motion)
  antenna = @antenna else return :unplaced(:no_fix)
  depth = @depth else return :unplaced(:no_depth)

  record = log.records[nearest]
  tip = boom.tip_offset(@arm, record.attitude)

  // The wire hangs plumb however the ship leans, so the drop adds nothing sideways.
  position = antenna.moved(tip.north, tip.east)
  :placed(Landing { antenna, tip, position, depth, motion_offset: record.time - @time })
}
