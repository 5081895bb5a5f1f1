import server/scenarios { CommandResult, check_all_or_nothing, read_file, run_command, write_file }
import ./helpers/samples { full_stack, level_ship, mixed_survey, plumb_boom }
import ./helpers/surveys { Files }

const command = "--releases r.csv --motion m.csv --arms a.csv --sieves s.csv --map map.svg"

// Runs `scene` on a machine whose disk has the survey. `command` names all of it but p.csv.
fn with_survey(survey: Files, scene: fn()) {
  var files: List<(Str, [u8])> = [
    ("r.csv", survey.releases),
    ("m.csv", survey.motion),
    ("a.csv", survey.arms),
    ("s.csv", survey.sieves),
  ]

  if survey.plan is some(text) { files.push(("p.csv", text)) }
  scenarios.run(main, autostart: false, files: files, scene)
}

// All that came of running the command once. `map` is none if it wasn't saved.
pub data Run { exit_code: Int = 0, stdout: Text = "", stderr: Text = "", map: Text? = none }

// A mistake in the data gets one line, and nothing is printed or saved.
pub fn Run.refused(message: Str) -> Run { Run { exit_code: 1, stderr: "grabmap: {message}\n" } }

// Runs the command on the survey, with its plan if it has one.
pub fn run_survey(survey: Files, options: Str = "") -> Run {
  plan_option = if survey.plan is none { "" } else { "--plan p.csv" }
  var outcome = Run {}
  with_survey(survey, () => {
    result = run_command("{command} {plan_option} {options}")
    outcome = Run {
      exit_code: result.exit_code,
      stdout: result.stdout,
      stderr: result.stderr,
      map: read_file("map.svg"),
    }
  })

  outcome
}

pub const table_header = "kind,grab,station,status,latitude,longitude,depth_m,tip_north_m,tip_east_m,tip_down_m,motion_offset_ms,total_g,mean_phi,mean_um,sorting_phi,size_class,sorting_class,notes"

// Returns the table's rows, once the run is found to have succeeded and printed this header.
pub fn Run.rows(self, header: Str = table_header) -> List<Text> {
  expect @exit_code == 0 and @stdout.lines()[0] == header
  @stdout.lines()[1..].map(row => Text(row))
}

pub fn Run.rows_with_plan(self) -> List<Text> {
  @rows(table_header.replace("notes", "from_target_m,verdict,notes"))
}

pub fn Run.saved_map(self) -> Text {
  expect @exit_code == 0
  @map else panic("no map was saved")
}

// On the equator, 6.66 m east is 0.0000598 degrees, and 10 m south is 0.0000904.
const expected_table = """
  {table_header}
  grab,A1,A,placed,0.0000000,0.0000598,30.00,0.00,6.66,8.46,-500,100,1.500,353.6,1.206,medium sand,poorly sorted,
  grab,A2,A,placed,-0.0000904,0.0000000,32.00,-10.00,0.00,4.00,0,1,1.500,353.6,1.206,medium sand,poorly sorted,
  grab,B1,B,unplaced,,,,,,,,9,6.983,7.9,1.828,mud,poorly sorted,no motion record within the allowed gap; over 5% on the top sieve or in the pan
  grab,C1,C,placed,0.0000000,2.0000598,50.00,0.00,6.66,8.46,0,,,,,,,not sieved
  grab,"X,1",,unplaced,,,,,,,,0,,,,,,sieved but not among the releases; no sediment
  station,,A,placed,-0.0000452,0.0000299,31.00,,,,,101,1.500,353.6,1.206,medium sand,poorly sorted,2 of 2 grabs combined
  station,,B,unplaced,,,,,,,,,,,,,,no grab was placed
  station,,C,placed,0.0000000,2.0000598,50.00,,,,,,,,,,,0 of 1 grab combined

  """

test "the table lists every grab and station" with scenarios {
  result = run_survey(mixed_survey)
  expect result.exit_code == 0 and result.stdout == expected_table
  expect result.stderr == "grabmap: placed 3 of 5 grabs\n"
}

// At 60 degrees, a degree is 111,412 m north and 55,800 m east. P1 is all coarse sand and P2, three
// times as heavy, all fine sand, so P's percentiles are 0.2, 0.64, 2.333, 2.787 and 2.933.
test "the table keeps signs and fractions, and a heavier replicate counts for more" with scenarios {
  release_rows = """
    P1,P,1000,-60,-45,10.25,aft
    Q1,Q,1001,-60,-46,7.5,port
    P2,P,1500,-60,-45,20.75,port
    Q2,Q,1501,-60,-47,99,port
    """

  motion_rows = "1970-01-01T00:00:01.000250Z,0,0,0"
  arm_rows = "aft,all,-11.14,0,0\nport,all,0,-5.58,-1.25"
  sieve_file = "grab,1000,500,250,125,pan\nP1,0,0.25,0,0,0\nP2,0,0,0,0.75,0\nQ1,0,0,0.000001,0,0"
  expect run_survey(Files.of(release_rows, motion_rows, arm_rows, sieve_file)).rows() == [
    "grab,P1,P,placed,-60.0001000,-45.0000000,10.25,-11.14,0.00,0.00,0.25,0.25,0.500,707.1,0.306,coarse sand,very well sorted,",
    "grab,Q1,Q,placed,-60.0000000,-46.0001000,7.50,0.00,-5.58,-1.25,-0.75,0.000001,1.500,353.6,0.306,medium sand,very well sorted,",
    "grab,P2,P,placed,-60.0000000,-45.0001000,20.75,0.00,-5.58,-1.25,-499.75,0.75,2.500,176.8,0.306,fine sand,very well sorted,",
    "grab,Q2,Q,unplaced,,,,,,,,,,,,,,no motion record within the allowed gap; not sieved",
    "station,,P,placed,-60.0000500,-45.0000500,15.50,,,,,1,1.920,264.3,0.951,medium sand,moderately sorted,2 of 2 grabs combined",
    "station,,Q,placed,-60.0000000,-46.0001000,7.50,,,,,0.000001,1.500,353.6,0.306,medium sand,very well sorted,1 of 2 grabs combined",
  ]
}

test "an unplaced grab is listed with its own reason, and no position" with scenarios {
  (release, reason) = each(
    ("2501,0,0,30", "no motion record within the allowed gap"),
    ("1000,,0,30", "no antenna fix"),
    ("1000,0,,30", "no antenna fix"),
    ("1000,0,0,", "no depth"),
    ("1000,,,", "no antenna fix"),
    ("2501,,,", "no motion record within the allowed gap"),
  )

  releases = "{mixed_survey.releases}\nD1,D,{release},crane"
  result = run_survey(Files { ..mixed_survey, releases })
  expect result.rows().filter(row => row.contains(",D,")) == [
    "grab,D1,D,unplaced,,,,,,,,,,,,,,{reason}; not sieved",
    "station,,D,unplaced,,,,,,,,,,,,,,no grab was placed",
  ]
}

test "the table has close stations where they lie, though the map keeps them apart" with scenarios {
  release_rows = """
    A1,A,1780304657000,56.46,-5.48,20,crane
    B1,B,1780304657000,56.46027,-5.48,20,crane
    R1,REF,1780304657000,56.73,-5.48,20,crane
    """

  sieve_file = """
    {full_stack}
    A1,0,90,10,0,0,0,0,0,0
    B1,0,0,0,0,0,0,10,90,0
    R1,0,0,0,10,80,10,0,0,0
    """

  result = run_survey(Files.of(release_rows, level_ship, plumb_boom, sieve_file))
  expect result.rows() == [
    "grab,A1,A,placed,56.4600000,-5.4800000,20.00,0.00,0.00,5.00,0,100,-1.444,2720.7,0.408,gravel,well sorted,",
    "grab,B1,B,placed,56.4602700,-5.4800000,20.00,0.00,0.00,5.00,0,100,4.423,46.6,0.399,mud,well sorted,",
    "grab,R1,REF,placed,56.7300000,-5.4800000,20.00,0.00,0.00,5.00,0,100,1.500,353.6,0.516,medium sand,moderately well sorted,",
    "station,,A,placed,56.4600000,-5.4800000,20.00,,,,,100,-1.444,2720.7,0.408,gravel,well sorted,1 of 1 grab combined",
    "station,,B,placed,56.4602700,-5.4800000,20.00,,,,,100,4.423,46.6,0.399,mud,well sorted,1 of 1 grab combined",
    "station,,REF,placed,56.7300000,-5.4800000,20.00,,,,,100,1.500,353.6,0.516,medium sand,moderately well sorted,1 of 1 grab combined",
  ]

  expect not result.saved_map().contains("symbols overlap")
}

test "replicates that lie far apart are combined, and noted" with scenarios {
  release_rows = """
    A1,A,1780304657000,0,0,20,crane
    A2,A,1780304657000,0,0.0017,20,crane
    B1,B,1780304657000,0,0.01,20,crane
    B2,B,1780304657000,0,0.0119,20,crane
    C1,C,1780304657000,0,0.02,20,crane
    C2,C,1780304657000,0,0.12,20,crane
    """

  sieve_file = """
    grab,1000,500,250,125,pan
    A1,0,10,80,10,0
    A2,0,10,80,10,0
    B1,0,10,80,10,0
    B2,0,10,80,10,0
    C1,0,0,50,0,50
    C2,0,0,50,0,50
    """

  result = run_survey(Files.of(release_rows, level_ship, plumb_boom, sieve_file))
  expect result.rows() == [
    "grab,A1,A,placed,0.0000000,0.0000000,20.00,0.00,0.00,5.00,0,100,1.500,353.6,0.516,medium sand,moderately well sorted,",
    "grab,A2,A,placed,0.0000000,0.0017000,20.00,0.00,0.00,5.00,0,100,1.500,353.6,0.516,medium sand,moderately well sorted,",
    "grab,B1,B,placed,0.0000000,0.0100000,20.00,0.00,0.00,5.00,0,100,1.500,353.6,0.516,medium sand,moderately well sorted,",
    "grab,B2,B,placed,0.0000000,0.0119000,20.00,0.00,0.00,5.00,0,100,1.500,353.6,0.516,medium sand,moderately well sorted,",
    "grab,C1,C,placed,0.0000000,0.0200000,20.00,0.00,0.00,5.00,0,100,3.686,77.7,2.842,very fine sand,very poorly sorted,over 5% on the top sieve or in the pan",
    "grab,C2,C,placed,0.0000000,0.1200000,20.00,0.00,0.00,5.00,0,100,3.686,77.7,2.842,very fine sand,very poorly sorted,over 5% on the top sieve or in the pan",
    "station,,A,placed,0.0000000,0.0008500,20.00,,,,,200,1.500,353.6,0.516,medium sand,moderately well sorted,2 of 2 grabs combined",
    "station,,B,placed,0.0000000,0.0109500,20.00,,,,,200,1.500,353.6,0.516,medium sand,moderately well sorted,2 of 2 grabs combined; a grab landed over 100 m away",
    "station,,C,placed,0.0000000,0.0700000,20.00,,,,,200,3.686,77.7,2.842,very fine sand,very poorly sorted,2 of 2 grabs combined; over 5% on the top sieve or in the pan; a grab landed over 100 m away",
  ]

  svg = result.saved_map()
  expect svg.contains(">A: medium sand, moderately well sorted<")
  expect svg.contains(">B: medium sand, moderately well sorted; a grab landed over 100 m away<")
}

test "only a grab that counts toward a station's position can be too far from it" with scenarios {
  release_rows = """
    A1,A,1780304657000,0,0,20,crane
    A2,A,1780304657000,0,0.01,20,crane
    B1,B,1780304657000,0,0.02,20,crane
    B2,B,1780304657000,0,0.03,20,crane
    """

  sieve_file = """
    grab,1000,500,250,125,pan
    A1,0,10,80,10,0
    A2,0,0,0,0,0
    """

  result = run_survey(Files.of(release_rows, level_ship, plumb_boom, sieve_file))
  expect result.rows() == [
    "grab,A1,A,placed,0.0000000,0.0000000,20.00,0.00,0.00,5.00,0,100,1.500,353.6,0.516,medium sand,moderately well sorted,",
    "grab,A2,A,placed,0.0000000,0.0100000,20.00,0.00,0.00,5.00,0,0,,,,,,no sediment",
    "grab,B1,B,placed,0.0000000,0.0200000,20.00,0.00,0.00,5.00,0,,,,,,,not sieved",
    "grab,B2,B,placed,0.0000000,0.0300000,20.00,0.00,0.00,5.00,0,,,,,,,not sieved",
    "station,,A,placed,0.0000000,0.0000000,20.00,,,,,100,1.500,353.6,0.516,medium sand,moderately well sorted,1 of 2 grabs combined",
    "station,,B,placed,0.0000000,0.0250000,20.00,,,,,,,,,,,0 of 2 grabs combined; a grab landed over 100 m away",
  ]

  expect result.saved_map().contains(">B: no usable sample; a grab landed over 100 m away<")
}

test "a missing file is reported" with scenarios {
  with_survey(mixed_survey, () => {
    expect run_command(command.replace("m.csv", "x"))
      == CommandResult { exit_code: 2, stderr: "grabmap: \"x\": no such file or folder\n" }
  })
}

test "the map has just the grabs and stations that were placed" with scenarios {
  svg = run_survey(mixed_survey).saved_map()
  expect svg.contains("3 of 5 grabs placed. The table lists the 2 left off.")
  expect ["A1", "A2", "C1", "C: no usable sample"].all(
    title => svg.contains("<title>{title}</title>")
  )
  expect not [">B1<", ">B<", ">B:", "X,1"].any(name => svg.contains(name))
}

test "a station is colored by both its size and its sorting" with scenarios {
  svg = run_survey(mixed_survey).saved_map()
  (_, some(rest)) =
    svg.cut_text("<title>A: medium sand, poorly sorted</title>") else panic("station A is missing")
  symbol = rest.cut_text("</g>").0
  expect symbol.contains(`r="17.0" fill="#93329a"`) and symbol.contains(`r="11.6" fill="#fadd6e"`)
}

test "a name can't add markup to the map" with scenarios {
  releases = mixed_survey.releases.replace("A1,A,", "<b>&,<script>,")
  svg = run_survey(Files { ..mixed_survey, releases }).saved_map()
  expect svg.contains("&lt;b&gt;&amp;") and not svg.contains("<script")
}

test "the map never replaces an input" with scenarios {
  with_survey(mixed_survey, () => {
    expect run_command(command.replace("map.svg", "./" + each("r", "m", "a", "s") + ".csv"))
      == CommandResult { exit_code: 2, stderr: "grabmap: --map is one of the inputs\n" }
  })
}

test "an option that's given twice is refused by name, and nothing is written" with scenarios {
  (option, value, other) = each(
    ("--releases", "r.csv", "copy-r.csv"),
    ("--motion", "m.csv", "copy-m.csv"),
    ("--arms", "a.csv", "copy-a.csv"),
    ("--sieves", "s.csv", "copy-s.csv"),
    ("--plan", "p.csv", "copy-p.csv"),
    ("--map", "map.svg", "other.svg"),
    ("--max-gap", "1s", "2s"),
  )

  again = "{option}{each(" ", "=")}{each(value, other)}"
  with_survey(mixed_survey.with_plan(""), () => {
    for name in ["r", "m", "a", "s", "p"] {
      write_file("copy-{name}.csv", read_file("{name}.csv") else panic("the survey has that file"))
    }

    result = run_command("{command} --plan p.csv --max-gap 1s {again}")
    expect result.exit_code == 2 and result.stdout == ""
    expect result.stderr.contains("{option} was given twice")
    expect read_file("map.svg") is none and read_file("other.svg") is none
  })
}

test "the map never replaces the first of two motion logs" with scenarios {
  with_survey(mixed_survey, () => {
    log = read_file("m.csv")
    write_file("m2.csv", "time,heading,pitch,roll\n1780391057000,180,0,0\n")
    result = run_command(command.replace("map.svg", "m.csv") + " --motion m2.csv")
    expect read_file("m.csv") == log
    expect result.exit_code == 2
  })
}

test "a map that can't be saved is reported" with scenarios {
  with_survey(mixed_survey, () => {
    expect run_command(command.replace("map.svg", "no/map.svg")).exit_code == 3
  })
}

test "if the table's reader has gone, the map is saved and the run ends quietly" with scenarios {
  with_survey(mixed_survey, () => {
    process = scenarios.start_command(command, has_piped_output: true)
    process.close_output()
    expect process.wait_for_exit(10s) == 141
    expect process.stderr() == "" and read_file("map.svg")?.ends_with("</svg>\n") == true
  })
}

test "whatever fails, the map is the old one or the new one" with scenarios {
  with_survey(mixed_survey, () => {
    write_file("map.svg", "old")
    check_all_or_nothing(command)
  })
}

test "a missing plan is reported" with scenarios {
  with_survey(mixed_survey, () => {
    expect run_command("{command} --plan x")
      == CommandResult { exit_code: 2, stderr: "grabmap: \"x\": no such file or folder\n" }
  })
}

test "the map never replaces the plan" with scenarios {
  survey = mixed_survey.with_plan("A,56.46,-5.48,10,1")
  with_survey(survey, () => {
    expect run_command(command.replace("map.svg", each("p.csv", "./p.csv")) + " --plan p.csv")
      == CommandResult { exit_code: 2, stderr: "grabmap: --map is one of the inputs\n" }
    expect read_file("p.csv") == survey.plan
  })
}
