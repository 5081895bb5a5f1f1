// What's read from the files, and what stops the run.
import server/scenarios
import ../helpers/samples {
  full_stack, level_ship, mixed_survey, one_release, plumb_boom, swinging_ship, swinging_survey,
}
import ../helpers/surveys { Files, plan_header }
import ../main { Run, run_survey }

with scenarios

const three_releases = """
  A1,A,1780304657000,56.46,-5.48,20,crane
  A2,A,1780304657000,56.4595,-5.48,21,crane
  A3,A,1780304657000,56.4593,-5.48,22,crane
  """

test "a spreadsheet's export is read, with its own order, case, spaces and empty rows" {
  releases = """
    \u{feff},,,,,,,
    Boom, Depth_m ,Remarks,Longitude,Latitude,TIME,Station,Grab
    crane,20,calm,-5.48,56.09,1780304657000,"Bay, north", G1{" "}
    ,,,,,,,
    crane,23,,-5.4801,56.09,1780304657000,"Bay, north",G2

    """

  sieves = """
    Pan,32,63,125,250,500,1000,2000,4000,Grab
    1,4,10,34,36,12,3,0,0,G2
    1,1,4,12,40,30,10,2,0,G1

    """

  survey = Files {
    ..swinging_survey("", "1780304657000,90,0,10"),
    releases: releases.replace("\n", "\r\n"),
    sieves: sieves.replace("\n", "\r\n"),
  }

  expect run_survey(survey).rows() == [
    `grab,G1,"Bay, north",placed,56.0899617,-5.4801928,20.00,-4.26,-12.00,10.40,0,100,1.167,445.3,1.106,medium sand,poorly sorted,`,
    `grab,G2,"Bay, north",placed,56.0899617,-5.4802928,23.00,-4.26,-12.00,10.40,0,100,1.990,251.7,1.065,medium sand,poorly sorted,`,
    `station,,"Bay, north",placed,56.0899617,-5.4802428,21.50,,,,,200,1.577,335.2,1.220,medium sand,poorly sorted,2 of 2 grabs combined`,
  ]
}

test "a mistake in a file is reported, and nothing is printed or saved" {
  expect run_survey(Files { ..mixed_survey, sieves: "grab,63,pan\nA1,1,1\nA1,2,2\n" })
    == Run.refused("s.csv: line 3: grab A1 is listed twice")

  expect run_survey(Files { ..mixed_survey, sieves: "grab,63,pan\nA1,1000000000,1\nA2,2,2\n" })
    == Run.refused("station A has over a billion grams in one size class")
}

test "replicates that are a microgram over the limit stop the run" {
  sieves = "grab,500,250,pan\nA1,0,1000000000,0\nA2,0,0.000001,0\n"
  expect run_survey(Files { ..swinging_survey(three_releases, swinging_ship), sieves })
    == Run.refused("station A has over a billion grams in one size class")
}

test "a boom's name has to match in case too" {
  release_rows = "{one_release}\nA2,A,1780304657000,56.2,-5.48,20,Crane"
  expect run_survey(swinging_survey(release_rows, swinging_ship)) == Run.refused(
    `r.csv: line 3: column boom: expected a boom in the lever arms, but found "Crane"`
  )
}

test "a mistake in the plan is reported, and nothing is printed or saved" {
  (rows, message) = each(
    ("A,56.46,-5.48,10,1\nA,56.47,-5.48,10,1", "line 3: station A is listed twice"),
    (
      "A,56.46,-5.48,10,2.5",
      `line 2: column replicates: expected a whole number from 1 to 1000, but found "2.5"`,
    ),
  )

  expect run_survey(mixed_survey.with_plan(rows)) == Run.refused("p.csv: {message}")
}

test "a blank time or a motion reading that's out of range stops the run" {
  (row, message) = each(
    (
      ",91,3,4",
      `time: expected whole milliseconds or a time like 2026-06-01T09:30:00.250Z, but found ""`,
    ),
    ("1780304657100,91,-999,4", `pitch: expected a number from -90 to 90, but found "-999"`),
  )

  survey = swinging_survey(one_release, "1780304657000,90,1,2\n1780304657050,,1,2\n{row}")
  expect run_survey(survey) == Run.refused("m.csv: line 4: column {message}")
}

const medium_sand = "grab,1000,500,250,125,pan\nA1,0,10,80,10,0\n"

test "a time in seconds is refused, in either file" {
  in_seconds = "A1,A,1780304657,56.46,-5.48,20,crane"
  expect run_survey(Files.of(in_seconds, "1780305057,0,0,0", plumb_boom, medium_sand))
    == Run.refused("r.csv: line 2: column time: 1780304657 looks like seconds, not milliseconds")

  motion_rows = "{level_ship}\n1000000000,0,0,0"
  expect run_survey(Files.of(one_release, motion_rows, plumb_boom, medium_sand))
    == Run.refused("m.csv: line 3: column time: 1000000000 looks like seconds, not milliseconds")
}

test "sieves in millimeters are refused, in any order" {
  sieve_file = each(
    "grab,2,1,0.5,0.25,0.125,0.063,pan\nA1,0,0,10,80,10,0,0\n",
    "grab,0.5,63,16,2,pan\nA1,60,0,10,25,5\n",
  )

  expect run_survey(Files.of(one_release, level_ship, plumb_boom, sieve_file))
    == Run.refused("s.csv: line 1: the stack of sieves looks like millimeters, not micrometers")
}

test "times and sieves that just miss looking like the wrong unit are read" {
  release_rows = """
    A1,A,999999999,56.46,-5.48,20,crane
    A2,A,10000000000,56.46,-5.48,20,crane
    """

  sieve_file = """
    grab,250,125,0.5,pan
    A1,0,100,0,0
    A2,0,100,0,0
    """

  motion_rows = "999999999,0,0,0\n10000000000,0,0,0"
  result = run_survey(Files.of(release_rows, motion_rows, plumb_boom, sieve_file))
  expect result.rows() == [
    "grab,A1,A,placed,56.4600000,-5.4800000,20.00,0.00,0.00,5.00,0,100,2.500,176.8,0.306,fine sand,very well sorted,",
    "grab,A2,A,placed,56.4600000,-5.4800000,20.00,0.00,0.00,5.00,0,100,2.500,176.8,0.306,fine sand,very well sorted,",
    "station,,A,placed,56.4600000,-5.4800000,20.00,,,,,200,2.500,176.8,0.306,fine sand,very well sorted,2 of 2 grabs combined",
  ]
}

test "a sounder's 0 or 9999 is no depth, and isn't averaged into a station's" {
  release_rows = """
    A1,A,1780304657000,56.46,-5.48,40,crane
    A2,A,1780304657000,56.46,-5.48,0,crane
    A3,A,1780304657000,56.46,-5.48,9999,crane
    B1,B,1780304657000,56.461,-5.48,0.0,crane
    B2,B,1780304657000,56.461,-5.48,9999.00,crane
    C1,C,1780304657000,56.458,-5.48,0.01,crane
    D1,D,1780304657000,56.457,-5.48,9998.9,crane
    """

  sieve_file = """
    {full_stack}
    A1,0,2,10,30,40,12,4,1,1
    A2,0,0,3,12,36,34,10,4,1
    A3,0,0,3,12,36,34,10,4,1
    B1,0,2,10,30,40,12,4,1,1
    B2,0,2,10,30,40,12,4,1,1
    C1,0,2,10,30,40,12,4,1,1
    D1,0,2,10,30,40,12,4,1,1
    """

  result = run_survey(Files { ..swinging_survey(release_rows, swinging_ship), sieves: sieve_file })
  expect result.rows() == [
    "grab,A1,A,placed,56.4599461,-5.4801946,40.00,-6.00,-12.00,9.50,0,100,1.167,445.3,1.106,medium sand,poorly sorted,",
    "grab,A2,A,unplaced,,,,,,,,100,1.990,251.7,1.065,medium sand,poorly sorted,no depth",
    "grab,A3,A,unplaced,,,,,,,,100,1.990,251.7,1.065,medium sand,poorly sorted,no depth",
    "grab,B1,B,unplaced,,,,,,,,100,1.167,445.3,1.106,medium sand,poorly sorted,no depth",
    "grab,B2,B,unplaced,,,,,,,,100,1.167,445.3,1.106,medium sand,poorly sorted,no depth",
    "grab,C1,C,placed,56.4579461,-5.4801946,0.01,-6.00,-12.00,9.50,0,100,1.167,445.3,1.106,medium sand,poorly sorted,",
    "grab,D1,D,placed,56.4569461,-5.4801946,9998.90,-6.00,-12.00,9.50,0,100,1.167,445.3,1.106,medium sand,poorly sorted,",
    "station,,A,placed,56.4599461,-5.4801946,40.00,,,,,100,1.167,445.3,1.106,medium sand,poorly sorted,1 of 3 grabs combined",
    "station,,B,unplaced,,,,,,,,,,,,,,no grab was placed",
    "station,,C,placed,56.4579461,-5.4801946,0.01,,,,,100,1.167,445.3,1.106,medium sand,poorly sorted,1 of 1 grab combined",
    "station,,D,placed,56.4569461,-5.4801946,9998.90,,,,,100,1.167,445.3,1.106,medium sand,poorly sorted,1 of 1 grab combined",
  ]
}

const ditto_message =
  "a quoted cell runs over several lines, and its opening quote looks like a ditto mark"

test "ditto marks among the releases stop the run, at the first of them" {
  release_file = """
    grab,remarks,station,time,latitude,longitude,depth_m,boom
    A1,calm,A,1780304657000,56.46,-5.48,20,crane
    A2,",A,1780304657000,56.4595,-5.48,21,crane
    A3,",A,1780304657000,56.4593,-5.48,22,crane
    """

  survey = Files { ..swinging_survey(three_releases, swinging_ship), releases: release_file }
  expect run_survey(survey) == Run.refused("r.csv: line 3: {ditto_message}")
}

test "ditto marks in the plan's last column stop the run" {
  plan_file = """
    {plan_header},remarks
    A,56.46,-5.48,25,1,shallow
    B,56.461,-5.48,25,1,"
    C,56.462,-5.48,25,1,"

    """

  expect run_survey(Files { ..swinging_survey(one_release, swinging_ship), plan: plan_file })
    == Run.refused("p.csv: line 3: {ditto_message}")
}

test "quoted remarks that aren't ditto marks are read, even over several lines or after a comma" {
  remarks = ["\"shell,\nthen mud\"", `""""`, `", as above"`]
  var release_file = "grab,station,time,latitude,longitude,depth_m,boom,remarks\n"
  for at, row in three_releases.lines() { release_file.add("{row},{remarks[at]}\n") }

  survey = Files { ..swinging_survey(three_releases, swinging_ship), releases: release_file }
  expect run_survey(survey).rows() == [
    "grab,A1,A,placed,56.4599461,-5.4801946,20.00,-6.00,-12.00,9.50,0,100,1.167,445.3,1.106,medium sand,poorly sorted,",
    "grab,A2,A,placed,56.4594461,-5.4801946,21.00,-6.00,-12.00,9.50,0,100,1.990,251.7,1.065,medium sand,poorly sorted,",
    "grab,A3,A,placed,56.4592461,-5.4801946,22.00,-6.00,-12.00,9.50,0,100,1.167,445.3,1.106,medium sand,poorly sorted,",
    "station,,A,placed,56.4595461,-5.4801946,21.00,,,,,300,1.456,364.5,1.220,medium sand,poorly sorted,3 of 3 grabs combined",
  ]
}

type InputFile = release_log | motion_log | lever_arms | sieving | survey_plan

// Changes one byte of a file to another that CSV numbers use, or cuts the file off there.
fn damage(text: Str, position: u16, choice: u8?) -> Text {
  at = Int(position) % text.size
  n = choice else return text[..at]
  replacements = "09-.e,\" \n"
  "{text[..at]}{Char(replacements[Int(n) % replacements.size])}{text[at + 1..]}"
}

test "a damaged file is mapped or refused, and never crashes" (
  file: InputFile,
  position: u16,
  choice: u8?,
  has_plan: Bool,
) {
  var survey = mixed_survey
  var plan = "{plan_header}\nA,0.0,0.0,7.5,2\nB,0,1,100,1\nD,0,2,20,3\n"
  match file {
    :release_log => survey.releases = damage(survey.releases, position, choice)
    :motion_log => survey.motion = damage(survey.motion, position, choice)
    :lever_arms => survey.arms = damage(survey.arms, position, choice)
    :sieving => survey.sieves = damage(survey.sieves, position, choice)
    :survey_plan => plan = damage(plan, position, choice)
  }

  if has_plan or file == :survey_plan { survey.plan = plan }

  result = run_survey(survey)
  if result.exit_code == 0 {
    expect not result.stdout.contains("NaN") and not result.saved_map().contains("NaN")
  } else {
    expect result.exit_code == 1 and result.stdout == "" and result.stderr.contains(".csv: line ")
  }
}
