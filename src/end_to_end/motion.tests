// Which motion record a release gets, and how missing readings are filled.
import server/scenarios
import ../helpers/samples { level_ship, mixed_survey, one_release, swinging_survey }
import ../helpers/surveys { Files, motion_header }
import ../main { run_survey }

with scenarios

test "--max-gap sets the allowed gap" {
  expect run_survey(mixed_survey, "--max-gap 501ms").stderr == "grabmap: placed 4 of 5 grabs\n"
  expect run_survey(mixed_survey, "--max-gap 0s").stderr == "grabmap: placed 2 of 5 grabs\n"
  expect run_survey(mixed_survey, "--max-gap=-1s").exit_code == 2
}

test "with an empty motion log, every grab is listed and the map says so" {
  result = run_survey(Files { ..mixed_survey, motion: "{motion_header}\n" })
  expect result.stdout.count("no motion record") == 4
  expect result.saved_map().contains("No grab could be placed.")
}

test "rows between the gyro's reports take its last heading, and keep their own times" {
  release_rows = """
    A1,A,1780304657060,56.46,-5.48,20,crane
    A2,A,1780304657160,56.46,-5.48,20,crane
    A3,A,1780304657175,56.46,-5.48,20,crane
    A4,A,1780304657240,56.46,-5.48,20,crane
    """

  motion_rows = """
    1780304657000,90,1,2
    1780304657050,,1.5,3
    1780304657100,,2,4
    1780304657150,,2.5,5
    1780304657200,94,3,6
    1780304657250,,3.5,7
    """

  result = run_survey(swinging_survey(release_rows, motion_rows))
  expect result.stderr
    == "grabmap: 4 motion rows had missing readings\ngrabmap: placed 4 of 4 grabs\n"
  expect result.rows() == [
    "grab,A1,A,placed,56.4599507,-5.4801904,20.00,-5.49,-11.74,10.11,-10,100,1.167,445.3,1.106,medium sand,poorly sorted,",
    "grab,A2,A,placed,56.4599538,-5.4801874,20.00,-5.15,-11.55,10.50,-10,100,1.990,251.7,1.065,medium sand,poorly sorted,",
    "grab,A3,A,placed,56.4599538,-5.4801874,20.00,-5.15,-11.55,10.50,-25,100,1.167,445.3,1.106,medium sand,poorly sorted,",
    "grab,A4,A,placed,56.4599641,-5.4801892,20.00,-3.99,-11.66,10.87,10,100,1.990,251.7,1.065,medium sand,poorly sorted,",
    "station,,A,placed,56.4599556,-5.4801886,20.00,,,,,400,1.577,335.2,1.220,medium sand,poorly sorted,4 of 4 grabs combined",
  ]
}

test "heading, pitch and roll are each filled on their own, whether blank or NaN" {
  release_rows = """
    A1,A,1780304657150,56.46,-5.48,20,crane
    B1,B,1780304657260,56.461,-5.48,20,crane
    """

  motion_rows = """
    1780304657000,30,4,-8
    1780304657050,32,5,NaN
    1780304657100,35,nan,NAN
    1780304657150,NaN,,-3
    1780304657200,0,0,0
    1780304657250,,NaN,6
    """

  result = run_survey(swinging_survey(release_rows, motion_rows))
  expect result.stderr
    == "grabmap: 4 motion rows had missing readings\ngrabmap: placed 2 of 2 grabs\n"
  expect result.rows() == [
    "grab,A1,A,placed,56.4598845,-5.4800176,20.00,-12.86,-1.08,10.18,0,100,1.167,445.3,1.106,medium sand,poorly sorted,",
    "grab,B1,B,placed,56.4608922,-5.4799193,20.00,-12.00,4.97,10.08,-10,100,1.990,251.7,1.065,medium sand,poorly sorted,",
    "station,,A,placed,56.4598845,-5.4800176,20.00,,,,,100,1.167,445.3,1.106,medium sand,poorly sorted,1 of 1 grab combined",
    "station,,B,placed,56.4608922,-5.4799193,20.00,,,,,100,1.990,251.7,1.065,medium sand,poorly sorted,1 of 1 grab combined",
  ]
}

test "a reading is filled from earlier in time, wherever that is in the file" {
  release_rows = """
    A1,A,1780304657100,56.46,-5.48,20,crane
    A2,A,1780304657300,56.46,-5.48,20,crane
    """

  motion_rows = """
    1780304657200,200,-2,4
    1780304657100,,1,1
    1780304657000,180,0,0
    1780304657400,220,0,0
    1780304657300,,,-5
    """

  result = run_survey(swinging_survey(release_rows, motion_rows))
  expect result.stderr
    == "grabmap: 2 motion rows had missing readings\ngrabmap: placed 2 of 2 grabs\n"
  expect result.rows() == [
    "grab,A1,A,placed,56.4601062,-5.4800946,20.00,11.83,-5.83,9.81,0,100,1.167,445.3,1.106,medium sand,poorly sorted,",
    "grab,A2,A,placed,56.4601247,-5.4800355,20.00,13.89,-2.19,8.52,0,100,1.990,251.7,1.065,medium sand,poorly sorted,",
    "station,,A,placed,56.4601155,-5.4800650,20.00,,,,,200,1.577,335.2,1.220,medium sand,poorly sorted,2 of 2 grabs combined",
  ]
}

test "of rows with the same time, the first fills that time and the last fills a later one" {
  release_rows = """
    A1,A,1780304657100,56.46,-5.48,20,crane
    A2,A,1780304657150,56.46,-5.48,20,crane
    """

  motion_rows = """
    1780304657000,10,0,0
    1780304657100,,2,3
    1780304657100,20,,
    1780304657100,25,4,
    1780304657150,,,-6
    """

  result = run_survey(swinging_survey(release_rows, motion_rows))
  expect result.stderr
    == "grabmap: 4 motion rows had missing readings\ngrabmap: placed 2 of 2 grabs\n"
  expect result.rows() == [
    "grab,A1,A,placed,56.4598848,-5.4799809,20.00,-12.83,1.18,10.21,0,100,1.167,445.3,1.106,medium sand,poorly sorted,",
    "grab,A2,A,placed,56.4598812,-5.4799755,20.00,-13.23,1.51,9.64,0,100,1.990,251.7,1.065,medium sand,poorly sorted,",
    "station,,A,placed,56.4598830,-5.4799782,20.00,,,,,200,1.577,335.2,1.220,medium sand,poorly sorted,2 of 2 grabs combined",
  ]
}

test "a roll that's logged at the release is used, whichever sensor's row is first" {
  at_release =
    each("1780304657000,90,,\n1780304657000,,0,10", "1780304657000,,0,10\n1780304657000,90,,")

  survey = swinging_survey(one_release, "1780304656600,90,0,0\n{at_release}")
  expect run_survey(survey).stdout.contains(",20.00,-4.26,-12.00,10.40,0,")
}

test "a log may have a row for each sensor, in any order and from its very start" {
  release_rows = """
    A1,A,1780304657000,56.2,-5.48,20,crane
    A2,A,1780304657200,56.2,-5.48,20,crane
    B1,B,1780304656600,56.201,-5.48,20,crane
    """

  motion_rows = """
    1780304656600,90,,
    1780304656600,,0,0
    1780304657000,90,,
    1780304657200,,2,
    1780304657000,,0,10
    1780304657200,95,,
    1780304657200,99,,
    """

  result = run_survey(swinging_survey(release_rows, motion_rows))
  expect result.stderr
    == "grabmap: 7 motion rows had missing readings\ngrabmap: placed 3 of 3 grabs\n"
  expect result.rows() == [
    "grab,A1,A,placed,56.1999617,-5.4801933,20.00,-4.26,-12.00,10.40,0,100,1.167,445.3,1.106,medium sand,poorly sorted,",
    "grab,A2,A,placed,56.1999710,-5.4801926,20.00,-3.23,-11.96,10.81,0,100,1.990,251.7,1.065,medium sand,poorly sorted,",
    "grab,B1,B,placed,56.2009461,-5.4801933,20.00,-6.00,-12.00,9.50,0,100,1.167,445.3,1.106,medium sand,poorly sorted,",
    "station,,A,placed,56.1999664,-5.4801930,20.00,,,,,200,1.577,335.2,1.220,medium sand,poorly sorted,2 of 2 grabs combined",
    "station,,B,placed,56.2009461,-5.4801933,20.00,,,,,100,1.167,445.3,1.106,medium sand,poorly sorted,1 of 1 grab combined",
  ]
}

test "a row that can't be filled is passed over, but its readings fill later rows" {
  release_rows = """
    A1,A,1780304656580,56.46,-5.48,20,crane
    A2,A,1780304657000,56.46,-5.48,20,crane
    A3,A,1780304657160,56.46,-5.48,20,crane
    """

  motion_rows = """
    1780304657000,,1,2
    1780304657050,,3,-4
    1780304657100,270,,
    1780304657150,,2,5
    """

  result = run_survey(swinging_survey(release_rows, motion_rows))
  expect result.stderr
    == "grabmap: 4 motion rows had missing readings\ngrabmap: placed 2 of 3 grabs\n"
  expect result.rows() == [
    "grab,A1,A,unplaced,,,,,,,,100,1.167,445.3,1.106,medium sand,poorly sorted,no motion record within the allowed gap",
    "grab,A2,A,placed,56.4600597,-5.4798133,20.00,6.65,11.51,9.67,100,100,1.990,251.7,1.065,medium sand,poorly sorted,",
    "grab,A3,A,placed,56.4600462,-5.4798111,20.00,5.15,11.64,10.40,-10,100,1.167,445.3,1.106,medium sand,poorly sorted,",
    "station,,A,placed,56.4600530,-5.4798122,20.00,,,,,200,1.577,335.2,1.220,medium sand,poorly sorted,2 of 3 grabs combined",
  ]
}

test "a NaN an hour from any release doesn't stop a survey that has a plan" {
  release_rows = """
    A1,A,1780304657050,56.46,-5.48,20,crane
    A2,A,1780304657250,56.46,-5.48,20,crane
    """

  motion_rows = """
    1780304657000,180,0,0
    1780304657050,,1,2
    1780304657200,182,0,0
    1780304657250,,-1,-2
    1780308257000,10,0,0
    1780308257050,11,NaN,0
    """

  survey = swinging_survey(release_rows, motion_rows)
  result = run_survey(survey.with_plan("A,56.460107,-5.480097,5,2"))
  expect result.stderr
    == "grabmap: 3 motion rows had missing readings\ngrabmap: placed 2 of 2 grabs\ngrabmap: 1 of 1 planned station complete\n"
  expect result.rows_with_plan() == [
    "grab,A1,A,placed,56.4601062,-5.4800919,20.00,11.83,-5.66,9.91,0,100,1.167,445.3,1.106,medium sand,poorly sorted,0.33,on target,",
    "grab,A2,A,placed,56.4601111,-5.4800957,20.00,12.37,-5.90,9.07,0,100,1.990,251.7,1.065,medium sand,poorly sorted,0.47,on target,",
    "station,,A,placed,56.4601087,-5.4800938,20.00,,,,,200,1.577,335.2,1.220,medium sand,poorly sorted,0.27,complete,2 of 2 grabs combined",
  ]
}

test "a grab isn't placed by a gyro that stopped a minute before, unless the gap allows it" {
  survey = swinging_survey(one_release, "1780304597000,90,1,2\n1780304657000,,0,0")
  result = run_survey(survey)
  expect result.rows()[0]
    == "grab,A1,A,unplaced,,,,,,,,100,1.167,445.3,1.106,medium sand,poorly sorted,no motion record within the allowed gap"
  expect result.saved_map().contains("No grab could be placed.")
  expect run_survey(survey, "--max-gap 1m").stdout.contains(",20.00,-6.00,-12.00,9.50,0,")
}

test "a heading that's exactly the allowed gap old fills the row at the release" {
  release = "A1,A,1780304657000,56.2,-5.48,20,crane"
  survey = swinging_survey(release, "1780304655000,90,1,2\n1780304657000,,0,10")

  by_default = run_survey(survey)
  expect by_default.stderr.ends_with("grabmap: placed 0 of 1 grab\n")
  expect by_default.rows() == [
    "grab,A1,A,unplaced,,,,,,,,100,1.167,445.3,1.106,medium sand,poorly sorted,no motion record within the allowed gap",
    "station,,A,unplaced,,,,,,,,,,,,,,no grab was placed",
  ]

  widened = run_survey(survey, "--max-gap 2s")
  expect widened.stderr.ends_with("grabmap: placed 1 of 1 grab\n")
  expect widened.rows() == [
    "grab,A1,A,placed,56.1999617,-5.4801933,20.00,-4.26,-12.00,10.40,0,100,1.167,445.3,1.106,medium sand,poorly sorted,",
    "station,,A,placed,56.1999617,-5.4801933,20.00,,,,,100,1.167,445.3,1.106,medium sand,poorly sorted,1 of 1 grab combined",
  ]
}

test "a row counts once however much it lacks, and a row of empty cells doesn't" {
  survey = swinging_survey(one_release, "{level_ship}\n,,,\n1780304657050,,NaN,")
  expect run_survey(survey).stderr
    == "grabmap: 1 motion row had missing readings\ngrabmap: placed 1 of 1 grab\n"
}
