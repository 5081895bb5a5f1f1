import server/scenarios { CommandResult, run_command, write_file }

const releases = """
  grab,station,time,latitude,longitude,depth_m,boom
  A1,A,1500,0,0,30,crane
  A2,A,2000,0,0,32,crane
  B1,B,2501,0,1,40,crane
  C1,C,1000,0,2,50,crane
  """

const sieves = """
  grab,2000,1000,500,250,125,62.5,pan
  A1,0,10,20,40,20,10,0
  A2,0,0.1,0.2,0.4,0.2,0.1,0
  B1,0,0,0,0,0,0,9
  "X,1",0,0,0,0,0,0,0
  """

const command = "--releases r.csv --motion m.csv --arms a.csv --sieves s.csv"

fn with_survey(scene: fn()) {
  files: [(Str, [u8]); 4] = [
    ("r.csv", releases),
    ("m.csv", "time,heading,pitch,roll\n1000,0,0,30\n2000,90,0,0\n"),
    ("a.csv", "boom,leg,forward_m,starboard_m,down_m\ncrane,base,0,2,9\ncrane,jib,0,8,-5\n"),
    ("s.csv", sieves),
  ]

  scenarios.run(main, autostart: false, files: files, scene)
}

// On the equator, 6.66 m east is 0.0000598 degrees, and 10 m south is 0.0000904.
const expected_table = """
  kind,grab,station,status,latitude,longitude,depth_m,tip_north_m,tip_east_m,tip_down_m,motion_offset_ms,total_g,mean_phi,mean_um,sorting_phi,size_class,sorting_class,notes
  grab,A1,A,placed,0.0000000,0.0000598,30.00,0.00,6.66,8.46,-500,100,1.500,353.6,1.206,medium sand,poorly sorted,
  grab,A2,A,placed,-0.0000904,0.0000000,32.00,-10.00,0.00,4.00,0,1,1.500,353.6,1.206,medium sand,poorly sorted,
  grab,B1,B,unplaced,,,,,,,,9,6.983,7.9,1.828,mud,poorly sorted,no motion record within the allowed gap; over 5% on the top sieve or in the pan
  grab,C1,C,placed,0.0000000,2.0000598,50.00,0.00,6.66,8.46,0,,,,,,,not sieved
  grab,"X,1",,unplaced,,,,,,,,0,,,,,,sieved but not among the releases; no sediment
  station,,A,placed,-0.0000452,0.0000299,31.00,,,,,101,1.500,353.6,1.206,medium sand,poorly sorted,2 of 2 grabs combined
  station,,B,unplaced,,,,,,,,,,,,,,no grab was placed
  station,,C,placed,0.0000000,2.0000598,50.00,,,,,,,,,,,0 of 1 grab combined

  """

test "the table lists every grab and station" with scenarios {
  with_survey(() => {
    expect run_command(command)
      == CommandResult { stdout: expected_table, stderr: "grabmap: placed 3 of 5 grabs\n" }
  })
}

test "--max-gap sets the allowed gap" with scenarios {
  with_survey(() => {
    expect run_command("{command} --max-gap 501ms").stderr == "grabmap: placed 4 of 5 grabs\n"
    expect run_command("{command} --max-gap 0s").stderr == "grabmap: placed 2 of 5 grabs\n"
    expect run_command("{command} --max-gap=-1s").exit_code == 2
  })
}

test "a mistake in a file is reported, and nothing is printed" with scenarios {
  with_survey(() => {
    write_file("s.csv", "grab,63,pan\nA1,1,1\nA1,2,2\n")
    expect run_command(command)
      == CommandResult { exit_code: 1, stderr: "grabmap: s.csv: line 3: grab A1 is listed twice\n" }

    write_file("s.csv", "grab,63,pan\nA1,1000000000,1\nA2,2,2\n")
    expect run_command(command) == CommandResult {
      exit_code: 1,
      stderr: "grabmap: station A has over a billion grams in one size class\n",
    }
  })
}

test "a missing file is reported" with scenarios {
  with_survey(() => {
    expect run_command(command.replace("m.csv", "x"))
      == CommandResult { exit_code: 2, stderr: "grabmap: \"x\": no such file or folder\n" }
  })
}
