// Runs the whole command on a simulated machine, and tests its options and what it does to files.
// The tests in end_to_end/ run it by `run_survey`.
import server/scenarios { CommandResult, check_all_or_nothing, read_file, run_command, write_file }
import ./helpers/samples { mixed_survey }
import ./helpers/surveys { Files }

const command = "--releases r.csv --motion m.csv --arms a.csv --sieves s.csv --map map.svg"

// Runs `scene` on a machine whose disk has the survey. `command` names all of it but p.csv.
fn with_survey(survey: Files, scene: fn()) {
  var files: List<(Str, [u8])> = [
    ("r.csv", survey.releases),
    ("m.csv", survey.motion),
    ("a.csv", survey.arms),
    ("s.csv", survey.sieves),
  ]

  if survey.plan is some(text) { files.push(("p.csv", text)) }
  scenarios.run(main, autostart: false, files: files, scene)
}

// All that came of running the command once. `map` is none if it wasn't saved.
pub data Run { exit_code: Int = 0, stdout: Text = "", stderr: Text = "", map: Text? = none }

// A mistake in the data gets one line, and nothing is printed or saved.
pub fn Run.refused(message: Str) -> Run { Run { exit_code: 1, stderr: "grabmap: {message}\n" } }

// Runs the command on the survey, with its plan if it has one.
pub fn run_survey(survey: Files, options: Str = "") -> Run {
  plan_option = if survey.plan is none { "" } else { "--plan p.csv" }
  var outcome = Run {}
  with_survey(survey, () => {
    result = run_command("{command} {plan_option} {options}")
    outcome = Run {
      exit_code: result.exit_code,
      stdout: result.stdout,
      stderr: result.stderr,
      map: read_file("map.svg"),
    }
  })

  outcome
}

pub const table_header = "kind,grab,station,status,latitude,longitude,depth_m,tip_north_m,tip_east_m,tip_down_m,motion_offset_ms,total_g,mean_phi,mean_um,sorting_phi,size_class,sorting_class,notes"

// Returns the table's rows, once the run is found to have succeeded and printed this header.
pub fn Run.rows(self, header: Str = table_header) -> List<Text> {
  expect @exit_code == 0 and @stdout.lines()[0] == header
  @stdout.lines()[1..].map(row => Text(row))
}

pub fn Run.rows_with_plan(self) -> List<Text> {
  @rows(table_header.replace("notes", "from_target_m,verdict,notes"))
}

pub fn Run.saved_map(self) -> Text {
  expect @exit_code == 0
  @map else panic("no map was saved")
}

test "an option that's given twice is refused by name, and nothing is written" with scenarios {
  (option, value, other) = each(
    ("--releases", "r.csv", "copy-r.csv"),
    ("--motion", "m.csv", "copy-m.csv"),
    ("--arms", "a.csv", "copy-a.csv"),
    ("--sieves", "s.csv", "copy-s.csv"),
    ("--plan", "p.csv", "copy-p.csv"),
    ("--map", "map.svg", "other.svg"),
    ("--max-gap", "1s", "2s"),
  )

  again = "{option}{each(" ", "=")}{each(value, other)}"
  with_survey(mixed_survey.with_plan(""), () => {
    for name in ["r", "m", "a", "s", "p"] {
      write_file("copy-{name}.csv", read_file("{name}.csv") else panic("the survey has that file"))
    }

    result = run_command("{command} --plan p.csv --max-gap 1s {again}")
    expect result.exit_code == 2 and result.stdout == ""
    expect result.stderr.contains("{option} was given twice")
    expect read_file("map.svg") is none and read_file("other.svg") is none
  })
}

test "a missing file is reported" with scenarios {
  with_survey(mixed_survey, () => {
    expect run_command(command.replace("m.csv", "x"))
      == CommandResult { exit_code: 2, stderr: "grabmap: \"x\": no such file or folder\n" }
  })
}

test "a missing plan is reported" with scenarios {
  with_survey(mixed_survey, () => {
    expect run_command("{command} --plan x")
      == CommandResult { exit_code: 2, stderr: "grabmap: \"x\": no such file or folder\n" }
  })
}

test "the map never replaces an input" with scenarios {
  with_survey(mixed_survey, () => {
    expect run_command(command.replace("map.svg", "./" + each("r", "m", "a", "s") + ".csv"))
      == CommandResult { exit_code: 2, stderr: "grabmap: --map is one of the inputs\n" }
  })
}

test "the map never replaces the plan" with scenarios {
  survey = mixed_survey.with_plan("A,56.46,-5.48,10,1")
  with_survey(survey, () => {
    expect run_command(command.replace("map.svg", each("p.csv", "./p.csv")) + " --plan p.csv")
      == CommandResult { exit_code: 2, stderr: "grabmap: --map is one of the inputs\n" }
    expect read_file("p.csv") == survey.plan
  })
}

test "the map never replaces the first of two motion logs" with scenarios {
  with_survey(mixed_survey, () => {
    log = read_file("m.csv")
    write_file("m2.csv", "time,heading,pitch,roll\n1780391057000,180,0,0\n")
    result = run_command(command.replace("map.svg", "m.csv") + " --motion m2.csv")
    expect read_file("m.csv") == log
    expect result.exit_code == 2
  })
}

test "a map that can't be saved is reported" with scenarios {
  with_survey(mixed_survey, () => {
    result = run_command(command.replace("map.svg", "missing/map.svg"))
    expect result.exit_code == 3 and result.stdout == ""
    expect result.stderr.starts_with("grabmap: the map wasn't saved: ")
  })
}

test "whatever fails, the map is the old one or the new one" with scenarios {
  with_survey(mixed_survey, () => {
    write_file("map.svg", "old")
    check_all_or_nothing(command)
  })
}

test "if the table's reader has gone, the map is saved and the run ends quietly" with scenarios {
  with_survey(mixed_survey, () => {
    process = scenarios.start_command(command, has_piped_output: true)
    process.close_output()
    expect process.wait_for_exit(10s) == 141
    expect process.stderr() == "" and read_file("map.svg")?.ends_with("</svg>\n") == true
  })
}
