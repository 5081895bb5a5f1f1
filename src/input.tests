import ./sheet { Mistake }

const motion_header = "time,heading,pitch,roll\n"
const arms_header = "boom,leg,forward_m,starboard_m,down_m\n"
const releases_header = "grab,station,time,latitude,longitude,depth_m,boom\n"

test "a motion log takes both kinds of time, in any order" {
  log = read_motion("{motion_header}1970-01-01T01:00:02.250+01:00,359.5,1,-2\n1000,10,0,0\n")
  expect log.records.map(record => record.time.ms()) == [1000, 2250]
  expect log.records[1].attitude == motion.Attitude { heading: 359.5, pitch: 1.0, roll: -2.0 }
}

test "a spreadsheet's export is read" {
  log = read_motion("\u{feff}Roll, Heave ,PITCH,Heading,Time\r\n 3 ,x,2,1,5\r\n,,,,\r\n")
  expect log.records.map(record => record.attitude)
    == [motion.Attitude { heading: 1.0, pitch: 2.0, roll: 3.0 }]
}

test "a row of empty cells hides none of the rows after it, and an empty first cell hides no row" {
  log = read_motion("remark,{motion_header}swell,1,0,0,0\n,,,,\n\n , ,,,\n,2,0,0,0\n")
  expect log.records.map(record => record.time.ms()) == [1, 2]
}

test "a row of empty cells is passed over, even above the header or with too few cells" {
  text = each(",,,\n{motion_header}1,0,0,0\n", "{motion_header}1,0,0,0\n \n")
  expect read_motion(text).records.size == 1
}

test "two columns with one heading are refused, since either might be meant" {
  expect read_motion("time,heading,pitch,roll,{each("roll", " Roll")}\n1,0,0,0,9\n") fails Mistake {
    line: 1,
    message: "two columns have the same name",
  }
}

test "extra columns are ignored, even if they share a heading" {
  log = read_motion("time,heading,flag,pitch,flag,roll\n1,10,ok,2,ok,3\n")
  expect log.records.map(record => record.attitude)
    == [motion.Attitude { heading: 10.0, pitch: 2.0, roll: 3.0 }]
}

test "a bad motion log is refused at its line" {
  expect read_motion("") fails Mistake { line: 1, message: "there's no column time" }
  expect read_motion("{motion_header}1,0,0,0\n2,0,91,0\n") fails Mistake {
    line: 3,
    message: `column pitch: expected a number from -90 to 90, but found "91"`,
  }

  row = each("1,361,0,0", "1.5,0,0,0", "9000000000000000000,0,0,0", "1,0,0")
  expect read_motion("{motion_header}{row}\n") fails Mistake { line: 2, .. }
}

test "a blank or NaN in any case is a missing reading, in any of the three columns" {
  cell = each("", " ", `""`, "NaN", "nan", "NAN", " nAn ")
  log = read_motion("{motion_header}1,1,2,3\n2,{cell},5,6\n3,7,{cell},9\n4,10,11,{cell}\n")
  expect log.records[1..].map(record => record.attitude) == [
    motion.Attitude { heading: 1.0, pitch: 5.0, roll: 6.0 },
    motion.Attitude { heading: 7.0, pitch: 5.0, roll: 9.0 },
    motion.Attitude { heading: 10.0, pitch: 11.0, roll: 9.0 },
  ]
}

test "a log whose only row has a missing reading has no records" {
  expect read_motion("{motion_header}{each("1,NaN,0,0", "1,0,0,", "1,,,")}\n").records.is_empty()
}

test "any other text or a number out of range is refused, even in a row that can't be filled" {
  cell = each("n/a", "null", "-", "-NaN", "+nan", "NaNs", "inf", "-999")
  row = each("1,{cell},,", "1,,{cell},", "1,NaN,NaN,{cell}")
  expect read_motion("{motion_header}{row}\n") fails Mistake { line: 2, .. }
}

test "a time or a whole cell is never filled" {
  row = each(",1,2,3", "NaN,1,2,3", ",NaN,NaN,NaN", "2,,", "2", "2,,,,")
  expect read_motion("{motion_header}1,0,0,0\n{row}\n") fails Mistake { line: 3, .. }
}

test "a boom's legs add up, apart from other booms'" {
  arms = read_arms("{arms_header}crane,base,-8,2,10\naft,all,-20,0,6\ncrane,jib,1,7,-4\n")
  expect arms.keys() == ["crane", "aft"]
  expect arms.get("crane") == Arm { forward: -7.0, starboard: 9.0, down: 6.0 }
  expect arms.get("aft") == Arm { forward: -20.0, starboard: 0.0, down: 6.0 }
}

test "a repeated leg or one in millimeters is refused" {
  expect read_arms("{arms_header}crane,jib,1,1,1\ncrane,jib,1,1,1\n") fails Mistake {
    line: 3,
    message: "leg jib of boom crane is listed twice",
  }

  expect read_arms("{arms_header}crane,jib,8200,0,0\n") fails Mistake { line: 2, .. }
}

fn releases_in(rows: Str) -> Map<Text, Release> {
  arms = read_arms("{arms_header}crane,all,1,2,3\n")
  read_releases("{releases_header}{rows}", arms)
}

test "a release has its boom's arm, and may lack a fix or a depth" {
  releases = releases_in("A1,A,7,56.5,-5.25,31.5,crane\nA2,A,8,56.5,,,crane\n")
  expect releases.get("A1") == Release {
    station: "A",
    time: Moment.from_ms(7),
    antenna: Position { latitude: 56.5, longitude: -5.25 },
    depth: 31.5,
    arm: Arm { forward: 1.0, starboard: 2.0, down: 3.0 },
  }

  expect releases.get("A2") is some(Release { antenna: none, depth: none, .. })
}

test "each release has the arm of the boom that it names" {
  arms = read_arms("{arms_header}crane,jib,1,2,3\naft,jib,-20,0,6\n")
  rows = "A1,A,7,0,0,9,aft\nA2,A,8,0,0,9,crane\nA3,A,9,0,0,9,aft\n"
  releases = read_releases("{releases_header}{rows}", arms)
  expect releases.map((_, release) => release.arm.forward) == [-20.0, 1.0, -20.0]
}

// Returns the time that the releases or the motion log makes of a cell on its line 2.
fn read_time(cell: Str, is_release: Bool) -> Moment {
  if is_release {
    return releases_in("A1,A,{cell},0,0,9,crane").values()[0].time
  }

  read_motion("{motion_header}{cell},0,0,0").records[0].time
}

// From September 2001 to 2286.
type SurveySecond = Int where 1_000_000_000 <= it <= 9_999_999_999

test "a survey's time is read as that time or refused, whatever its unit" (second: SurveySecond) {
  (moment, is_release) = (Moment.from_seconds(second), each(false, true))
  for cell in ["{second}000", "{moment}"] { expect read_time(cell, is_release) == moment }
  for cell in ["{second}", " +0{second} ", "{second}.0", "{second}000000", "{second}000000000"] {
    expect read_time(cell, is_release) fails Mistake { line: 2, .. }
  }
}

test "a time that doesn't look like seconds is read as it's written" {
  moment = Moment.from_ms(each(-1_780_304_657, 0, 999_999_999, 10_000_000_000))
  expect read_time("{moment.ms()}", each(false, true)) == moment
  expect read_time("1970-01-21T14:31:44.657Z", each(false, true)).ms() == 1_780_304_657
}

test "a mistyped fix or depth is refused, and isn't taken as missing" {
  cells = each("56N,0,9", "0,5W,9", "0,0,9m", "NaN,0,9", "0,0,n/a")
  expect releases_in("A1,A,7,{cells},crane\n") fails Mistake { line: 2, .. }
}

test "a depth of 0 or 9999 is read as a blank, however it's written" {
  cell = each("0", "-0", "+0.00", "0e5", " 000 ", "9999", "09999.0", "9.999e3", `"9999"`)
  expect releases_in("A1,A,7,0,0,{cell},crane") == releases_in("A1,A,7,0,0,,crane")
}

test "any other depth in range is read as it's written" {
  depth = each(0.001, 0.01, 99.99, 999.0, 999.9, 9998.99, 9999.01, 9999.9, 12_000.0)
  expect releases_in("A1,A,7,0,0,{depth},crane").get("A1")?.depth == depth
}

test "a bad release is refused at its line" {
  row = each(
    "A1,A,8,0,0,1,crane",
    "A2,,8,0,0,1,crane",
    "A2,A,,0,0,1,crane",
    "A2,A,8,91,0,1,crane",
    "A2,A,8,,181,1,crane",
    "A2,A,8,0,0,-1,crane",
    "A2,A,8,0,0,99999,crane",
    "A2,A,8,0,0,1,davit",
  )

  expect releases_in("A1,A,7,0,0,1,crane\n{row}\n") fails Mistake { line: 3, .. }
}

test "sieves may come in any order, and their weights are exact" {
  sieving = read_sieves("pan,63,grab,500\n0.000001,0.2,A1,100.1\n")
  expect sieving.samples.get("A1") == Sample.of([100_100_000, 200_000, 1])
  expect sieving.stack == grain.Stack.new([500.0, 63.0])
}

test "a bad stack of sieves is refused" {
  header = each("grab,pan", "grab,63", "grab,25O,pan", "grab,0,pan", "grab,63,63.0,pan")
  expect read_sieves(header) fails Mistake { line: 1, .. }
}

// A quarter-phi series, from just under 250 mm down to 0.02 mm.
type QuarterPhi = Int where -31 <= it <= 22
type SandOrFiner = QuarterPhi where it > 0

test "a real stack that reaches below a millimeter is read in micrometers only" (
  fine: SandOrFiner,
  others: List<QuarterPhi>,
) {
  millimeters = Set.of(others + [fine]).map(step => (F64(-step) / 4.0).exp2())
  in_millimeters = millimeters.map(opening => "{opening}").join(",")
  in_micrometers = millimeters.map(opening => "{opening * 1000.0}").join(",")
  expect read_sieves("\ngrab,{in_millimeters},pan") fails Mistake { line: 2, .. }
  expect read_sieves("\ngrab,{in_micrometers},pan") succeeds
}

test "a stack looks like millimeters only if it's under both 250 and 1" {
  expect read_sieves("grab,pan,{each("249.9,0.999", "0.999,249.9", "0.5")}") fails Mistake { .. }
  expect read_sieves("grab,pan,{each("250,0.999", "0.5,250,125", "249.9,1", "1")}") succeeds
}

test "no column of the sieves file may be repeated, since its weights would be lost" {
  expect read_sieves("grab,63,pan,{each("grab", "63", "Pan")}") fails Mistake { line: 1, .. }
}

test "a stack may have 63 sieves" {
  header = "grab,pan," + List.filled_by(63, i => "{i + 1}").join(",")
  expect read_sieves("{header}\nA1{",1".repeat(64)}").samples.get("A1")?.total() == 64_000_000
  expect read_sieves("{header},64") fails Mistake {
    line: 1,
    message: "there are more than 63 sieves",
  }
}

test "a bad sample is refused at its line" {
  row = each("A1,1,1", "A2,-1,1", "A2,,1", "A2,1,0.0000001", "A2,1000000000.1,1")
  expect read_sieves("grab,63,pan\nA1,1,1\n{row}\n") fails Mistake { line: 3, .. }
}

// The ranges that README.md gives.
table Cell  | low: F64 | high: F64 {
  heading   | -180.0   | 360.0
  pitch     | -90.0    | 90.0
  roll      | -180.0   | 180.0
  forward   | -1000.0  | 1000.0
  starboard | -1000.0  | 1000.0
  down      | -1000.0  | 1000.0
  latitude  | -90.0    | 90.0
  longitude | -180.0   | 180.0
  depth     | 0.0      | 12_000.0
  opening   | 0.001    | 1e7
}

fn read_with(cell: Cell, number: F64) {
  match cell {
    :heading => _ = read_motion("{motion_header}1,{number},0,0")
    :pitch => _ = read_motion("{motion_header}1,0,{number},0")
    :roll => _ = read_motion("{motion_header}1,0,0,{number}")
    :forward => _ = read_arms("{arms_header}crane,all,{number},0,0")
    :starboard => _ = read_arms("{arms_header}crane,all,0,{number},0")
    :down => _ = read_arms("{arms_header}crane,all,0,0,{number}")
    :latitude => _ = releases_in("A1,A,7,{number},0,9,crane")
    :longitude => _ = releases_in("A1,A,7,0,{number},9,crane")
    :depth => _ = releases_in("A1,A,7,0,0,{number},crane")
    :opening => _ = read_sieves("grab,{number},250,pan")
  }
}

test "each number may be at either end of its range, and no farther" {
  cell = each(Cell.all)
  expect read_with(cell, each(cell.low, cell.high)) succeeds
  expect read_with(cell, each(cell.low - 0.000_1, cell.high + 0.000_1)) fails Mistake { .. }
}

table GrabName | text: Str {
  plain        | "A1"
  lower        | "a1"
  spaced       | "A 1"
  comma        | "A,1"
  quoted       | "A\"1"
  number       | "01"
}

fn csv_cell(text: Str) -> Text { "\"" + text.replace("\"", "\"\"") + "\"" }

test "every grab in a file is read under its exact name, or a repeat is refused" (
  grabs: List<GrabName>,
) {
  var releases = "", sieves = "grab,63,pan\n"
  for at, grab in grabs {
    releases.add("{csv_cell(grab.text)},A,{at},0,0,9,crane\n,,,,,,\n")
    sieves.add("{csv_cell(grab.text)},{at},0\n,,\n")
  }

  if List.filled_by(grabs.size, at => at).first_where(at => grabs[..at].has(grabs[at]))
      is some(repeat) {
    expect releases_in(releases) fails Mistake { line: 2 + 2 * repeat, .. }
    expect read_sieves(sieves) fails Mistake { line: 2 + 2 * repeat, .. }
    return
  }

  expected = List.filled_by(grabs.size, at => (Text(grabs[at].text), at))
  expect releases_in(releases).map((name, release) => (name, Int(release.time.ms()))) == expected
  expect read_sieves(sieves).samples.map((name, sample) => (name, sample.weight(0) / 1_000_000))
    == expected
}

const plan_header = "station,latitude,longitude,tolerance_m,replicates\n"

test "a plan keeps its order, and is read as the other files are" {
  header = "\u{feff}Replicates, remark ,TOLERANCE_M,longitude,latitude,Station"
  read = read_plan("{header}\r\n1000,x, 0 ,-180,90,b\r\n,,,,,\r\n1,,1000,5.5,-60.25,B\r\n")
  expect read.targets.keys() == ["b", "B"]
  expect read.targets.values() == [
    Target {
      position: Position { latitude: 90.0, longitude: -180.0 },
      tolerance: 0.0,
      replicates: 1000,
    },
    Target {
      position: Position { latitude: -60.25, longitude: 5.5 },
      tolerance: 1000.0,
      replicates: 1,
    },
  ]

  expect read_plan(plan_header).targets.is_empty()
}

test "a blank or bad cell in a plan is refused at its line and column" {
  (row, column) = each(
    (",0,0,9,1", "station"),
    ("B,,0,9,1", "latitude"),
    ("B,90.1,0,9,1", "latitude"),
    ("B,0,,9,1", "longitude"),
    ("B,0,-180.1,9,1", "longitude"),
    ("B,0,0,,1", "tolerance_m"),
    ("B,0,0,-0.01,1", "tolerance_m"),
    ("B,0,0,1000.01,1", "tolerance_m"),
    ("B,0,0,NaN,1", "tolerance_m"),
    ("B,0,0,9,", "replicates"),
    ("B,0,0,9,0", "replicates"),
    ("B,0,0,9,1001", "replicates"),
    ("B,0,0,9,2.5", "replicates"),
  )

  _ = read_plan("{plan_header}A,0,0,9,1\n{row}\n") catch e {
    expect e.line == 3 and e.message.starts_with("column {column}: expected ")
    return
  }

  panic("the row wasn't refused")
}

test "a plan that repeats a station or lacks a column is refused" {
  expect read_plan("{plan_header}A,0,0,9,1\nB,0,0,9,1\n A ,1,1,9,1\n") fails Mistake {
    line: 4,
    message: "station A is listed twice",
  }

  expect read_plan("station,latitude,longitude,replicates\n") fails Mistake {
    line: 1,
    message: "there's no column tolerance_m",
  }
}
