// Carries one release from the antenna to the seabed, or says why it can't.
import ./boom
import ./earth { Position }
import ./motion

pub data Release {
  station: Text,
  time: Moment,
  antenna: Position?,
  depth: F64?,  // Meters of water.
  arm: boom.Arm,
}

pub data Landing {
  antenna: Position,
  tip: boom.Offset,
  position: Position,
  depth: F64,
  motion_offset: Duration,  // The time of the record that was used, less that of the release.
}

pub table Reason | text: Str {
  no_motion      | "no motion record within the allowed gap"
  no_fix         | "no antenna fix"
  no_depth       | "no depth"
  no_release     | "sieved but not among the releases"
}

pub type Placement = placed(Landing) | unplaced(Reason)

pub spec fn Release.has_motion(self, log: motion.Log, max_gap: Duration) -> Bool {
  any record in log.records { motion.apart(record.time, @time) <= max_gap.micros() }
}

pub fn Release.place(self, log: motion.Log, max_gap: Duration) -> Placement {
  claim (result is :unplaced(:no_motion)) == not @has_motion(log, max_gap)
  claim (result is :placed(_))
    == (@has_motion(log, max_gap) and @antenna is not none and @depth is not none)
  claim if result is :placed(landing) {
    log.find_nearest(@time, max_gap) is some(nearest)
      and identical(landing.tip, boom.tip_offset(@arm, log.records[nearest].attitude))
  }

  nearest = log.find_nearest(@time, max_gap) else return :unplaced(:no_motion)
  antenna = @antenna else return :unplaced(:no_fix)
  depth = @depth else return :unplaced(:no_depth)

  record = log.records[nearest]
  tip = boom.tip_offset(@arm, record.attitude)

  // The wire hangs plumb however the ship leans, so the drop adds nothing sideways.
  position = antenna.moved(tip.north, tip.east)
  :placed(Landing { antenna, tip, position, depth, motion_offset: record.time - @time })
}
