// Builds the surveys that tests start from.
import ../input
import ../survey { Survey }

pub const releases_header = "grab,station,time,latitude,longitude,depth_m,boom"
pub const motion_header = "time,heading,pitch,roll"
pub const arms_header = "boom,leg,forward_m,starboard_m,down_m"
pub const plan_header = "station,latitude,longitude,tolerance_m,replicates"

// The whole text of each file that the analyst supplies.
pub data Files { releases: Text, motion: Text, arms: Text, sieves: Text, plan: Text? = none }

// Puts the usual header above each file's rows. The sieves bring their own, since stacks differ.
pub fn Files.of(releases: Str, motion: Str, arms: Str, sieves: Str, plan: Str? = none) -> Files {
  files = Files {
    releases: "{releases_header}\n{releases}\n",
    motion: "{motion_header}\n{motion}\n",
    arms: "{arms_header}\n{arms}\n",
    sieves,
  }

  if plan is some(rows) { files.with_plan(rows) } else { files }
}

pub fn Files.with_plan(self, rows: Str) -> Files {
  Files { ..self, plan: "{plan_header}\n{rows}\n" }
}

// Works it out as the command does, with the default gap.
pub fn Files.survey(self) -> Survey {
  releases = input.read_releases(@releases, input.read_arms(@arms))
  plan = if @plan is some(text) { input.read_plan(text) } else { none }
  Survey.new(releases, input.read_sieves(@sieves), input.read_motion(@motion), 500ms, plan)
}

const example_releases: Str = embed "../../example/releases.csv"
const example_motion: Str = embed "../../example/motion.csv"
const example_arms: Str = embed "../../example/arms.csv"
const example_sieves: Str = embed "../../example/sieves.csv"

// The survey in example/, without its plan.
pub fn Files.example(more_releases: Str = "") -> Files {
  Files {
    releases: example_releases + more_releases,
    motion: example_motion,
    arms: example_arms,
    sieves: example_sieves,
  }
}

// With only three stations, generated grabs often share one.
pub type Place = bay | reef | shelf

// What became of a generated grab's sample.
pub type Haul = sediment | empty | not_sieved

// The grab's line under `grab,63,pan`, if it has one. Any sediment has a microgram in the pan.
pub fn Haul.sieve_line(self, grab: Int, sand_grams: Int = 0) -> Text {
  match self {
    :sediment => "{grab},{sand_grams},0.000001\n"
    :empty => "{grab},0,0\n"
    :not_sieved => ""
  }
}
