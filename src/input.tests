import ./sheet { Mistake }

const motion_header = "time,heading,pitch,roll\n"
const arms_header = "boom,leg,forward_m,starboard_m,down_m\n"

test "a motion log takes both kinds of time, in any order" {
  log = read_motion("{motion_header}1970-01-01T01:00:02.250+01:00,359.5,1,-2\n1000,10,0,0\n")
  expect log.records.map(record => record.time.ms()) == [1000, 2250]
  expect log.records[1].attitude == motion.Attitude { heading: 359.5, pitch: 1.0, roll: -2.0 }
}

test "a spreadsheet's export is read" {
  log = read_motion("\u{feff}Roll, Heave ,PITCH,Heading,Time\r\n 3 ,x,2,1,5\r\n,,,,\r\n")
  expect log.records.map(record => record.attitude)
    == [motion.Attitude { heading: 1.0, pitch: 2.0, roll: 3.0 }]
}

test "a bad motion log is refused at its line" {
  expect read_motion("") fails Mistake { line: 1, message: "there's no column time" }
  expect read_motion("{motion_header}1,0,0,0\n2,0,91,0\n") fails Mistake {
    line: 3,
    message: `column pitch: expected a number from -90 to 90, but found "91"`,
  }

  row = each("1,NaN,0,0", "1,361,0,0", "1,0,0,", "1.5,0,0,0", "9000000000000000000,0,0,0", "1,0,0")
  expect read_motion("{motion_header}{row}\n") fails Mistake { line: 2, .. }
}

test "a boom's legs add up, apart from other booms'" {
  arms = read_arms("{arms_header}crane,base,-8,2,10\naft,all,-20,0,6\ncrane,jib,1,7,-4\n")
  expect arms.keys() == ["crane", "aft"]
  expect arms.get("crane") == Arm { forward: -7.0, starboard: 9.0, down: 6.0 }
  expect arms.get("aft") == Arm { forward: -20.0, starboard: 0.0, down: 6.0 }
}

test "a repeated leg or one in millimeters is refused" {
  expect read_arms("{arms_header}crane,jib,1,1,1\ncrane,jib,1,1,1\n") fails Mistake {
    line: 3,
    message: "leg jib of boom crane is listed twice",
  }

  expect read_arms("{arms_header}crane,jib,8200,0,0\n") fails Mistake { line: 2, .. }
}

fn releases_in(rows: Str) -> Map<Text, Release> {
  arms = read_arms("{arms_header}crane,all,1,2,3\n")
  read_releases("grab,station,time,latitude,longitude,depth_m,boom\n{rows}", arms)
}

test "a release has its boom's arm, and may lack a fix or a depth" {
  releases = releases_in("A1,A,7,56.5,-5.25,31.5,crane\nA2,A,8,56.5,,,crane\n")
  expect releases.get("A1") == Release {
    station: "A",
    time: Moment.from_ms(7),
    antenna: Position { latitude: 56.5, longitude: -5.25 },
    depth: 31.5,
    arm: Arm { forward: 1.0, starboard: 2.0, down: 3.0 },
  }

  expect releases.get("A2") is some(Release { antenna: none, depth: none, .. })
}

test "a bad release is refused at its line" {
  row = each(
    "A1,A,8,0,0,1,crane",
    "A2,,8,0,0,1,crane",
    "A2,A,,0,0,1,crane",
    "A2,A,8,91,0,1,crane",
    "A2,A,8,,181,1,crane",
    "A2,A,8,0,0,-1,crane",
    "A2,A,8,0,0,99999,crane",
    "A2,A,8,0,0,1,davit",
  )

  expect releases_in("A1,A,7,0,0,1,crane\n{row}\n") fails Mistake { line: 3, .. }
}

test "sieves may come in any order, and their weights are exact" {
  sieving = read_sieves("pan,63,grab,500\n0.000001,0.2,A1,100.1\n")
  expect sieving.samples.get("A1") == Sample.of([100_100_000, 200_000, 1])
  expect sieving.stack == grain.Stack.new([500.0, 63.0])
}

test "a bad stack of sieves is refused" {
  header = each("grab,pan", "grab,63", "grab,25O,pan", "grab,0,pan", "grab,63,63.0,pan")
  expect read_sieves(header) fails Mistake { line: 1, .. }
}

test "a stack may have 63 sieves" {
  header = "grab,pan," + List.filled_by(63, i => "{i + 1}").join(",")
  expect read_sieves("{header}\nA1{",1".repeat(64)}").samples.get("A1")?.total() == 64_000_000
  expect read_sieves("{header},64") fails Mistake {
    line: 1,
    message: "there are more than 63 sieves",
  }
}

test "a bad sample is refused at its line" {
  row = each("A1,1,1", "A2,-1,1", "A2,,1", "A2,1,0.0000001", "A2,1000000000.1,1")
  expect read_sieves("grab,63,pan\nA1,1,1\n{row}\n") fails Mistake { line: 3, .. }
}
