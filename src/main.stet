// grabmap: reads a survey's files, saves a map and prints where each grab landed.
import cli
import io
import system
import ./input
import ./map
import ./report
import ./sheet
import ./survey { Survey }

type Gap = Duration where it >= 0s, "can't be negative"

// Works out where each grab landed, maps mean size and sorting, and prints a table as CSV.
data Options {
  releases: cli.File,    // CSV of grab, station, time, latitude, longitude, depth_m, boom
  motion: cli.File,      // CSV of time, heading, pitch, roll
  arms: cli.File,        // CSV of boom, leg, forward_m, starboard_m, down_m
  sieves: cli.File,      // CSV of grab, the grams on each sieve (headed by its micrometers), pan
  plan: cli.File?,       // CSV of station, latitude, longitude, tolerance_m, replicates
  map: cli.File,         // where to save the SVG map
  max_gap: Gap = 500ms,  // how far a motion record may be from a release
}

Options is cli.Cli

data Failure { exit_code: u8, message: Text }

const bad_data: u8 = 1
const cannot_start: u8 = 2
const cannot_write: u8 = 3

fn load<T: Owned>(file: cli.File, parse: fn(Str) -> T fails sheet.Mistake) -> T {
  text = io.read_text(file.path()) catch e {
    fail Failure { exit_code: cannot_start, message: "{e}" }
  }

  parse(text) catch e {
    fail Failure { exit_code: bad_data, message: "{file.text()}: line {e.line}: {e.message}" }
  }
}

fn check_map_is_no_input(options: Options) {
  var inputs: List<cli.File> = [options.releases, options.motion, options.arms, options.sieves]
  if options.plan is some(file) { inputs.push(file) }

  for file in inputs {
    is_input = io.is_same_file(options.map.path(), file.path()) catch e {
      fail Failure { exit_code: cannot_start, message: "{e}" }
    }

    if is_input {
      fail Failure { exit_code: cannot_start, message: "--map is one of the inputs" }
    }
  }
}

fn run(options: Options) {
  check_map_is_no_input(options)
  arms = load(options.arms, text => input.read_arms(text))
  releases = load(options.releases, text => input.read_releases(text, arms))
  sieving = load(options.sieves, text => input.read_sieves(text))
  plan = if options.plan is some(file) { load(file, text => input.read_plan(text)) } else { none }
  log = load(options.motion, text => input.read_motion(text))

  survey = Survey.new(releases, sieving, log, options.max_gap, plan) catch e {
    message = "station {e.name} has over a billion grams in one size class"
    fail Failure { exit_code: bad_data, message }
  }

  svg = map.render(survey)
  io.save_or_print(options.map.path(), add => add(svg)) catch e {
    fail Failure { exit_code: cannot_write, message: "the map wasn't saved: {e}" }
  }

  rows = report.render(survey)
  io.with_stdout(add => add(rows)) catch e {
    fail Failure { exit_code: cannot_write, message: "the table is incomplete: {e}" }
  }

  if log.incomplete_rows > 0 {
    io.print_error("grabmap: {log.incomplete_rows.with_noun("motion row")} had missing readings")
  }

  placed = survey.count_placed().with_commas()
  io.print_error("grabmap: placed {placed} of {survey.grabs.size.with_noun("grab", "grabs")}")

  if survey.has_plan { io.print_error("grabmap: {survey.progress()}") }
}

fn main() -> u8 {
  options = cli.read<Options>("grabmap", reject_repeats: true) catch e { return cli.report(e) }
  run(options) catch failure {
    return io.report(failure.exit_code, "grabmap: {system.unquoted_line(failure.message)}")
  }

  0
}
