// The surveys, and parts of surveys, that the tests of the whole command share.
import ./surveys { Files, arms_header, motion_header, releases_header }

// It has a grab of each kind: placed, too late for the log, not sieved and only sieved.
pub const mixed_survey = Files {
  releases: """
    {releases_header}
    A1,A,1500,0,0,30,crane
    A2,A,2000,0,0,32,crane
    B1,B,2501,0,1,40,crane
    C1,C,1000,0,2,50,crane
    """,
  motion: "{motion_header}\n1000,0,0,30\n2000,90,0,0\n",
  arms: "{arms_header}\ncrane,base,0,2,9\ncrane,jib,0,8,-5\n",
  sieves: """
    grab,2000,1000,500,250,125,62.5,pan
    A1,0,10,20,40,20,10,0
    A2,0,0.1,0.2,0.4,0.2,0.1,0
    B1,0,0,0,0,0,0,9
    "X,1",0,0,0,0,0,0,0
    """,
}

pub const one_release = "A1,A,1780304657000,56.46,-5.48,20,crane"

// Motion rows at the time of that release.
pub const level_ship = "1780304657000,0,0,0"
pub const swinging_ship = "1780304657000,90,0,0"

// Its tip is straight below the antenna.
pub const plumb_boom = "crane,all,0,0,5"

pub const full_stack = "grab,4000,2000,1000,500,250,125,63,32,pan"

// A survey whose boom reaches out over the side. Its grabs are sieved as two sands by turns.
pub fn swinging_survey(release_rows: Str, motion_rows: Str) -> Files {
  sands = ["0,2,10,30,40,12,4,1,1", "0,0,3,12,36,34,10,4,1"]
  var sieves = "{full_stack}\n"
  for at, row in release_rows.lines() { sieves.add("{row.cut(',').0},{sands[at % 2]}\n") }

  Files.of(release_rows, motion_rows, "crane,all,-12,6,9.5", sieves)
}
