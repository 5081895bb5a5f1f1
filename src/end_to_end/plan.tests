// What a plan adds to the table and the messages.
import server/scenarios
import ../helpers/samples { full_stack, level_ship, mixed_survey, plumb_boom, swinging_survey }
import ../helpers/surveys { Files, plan_header }
import ../main { run_survey }

with scenarios

test "a plan adds a distance and a verdict to each placed grab" {
  rows = run_survey(mixed_survey.with_plan("A,0,0,7,1\nB,0,1,7,1")).stdout.lines()
  expect rows[..6].map(row => row.split(',').list().last_items(3).join(",")) == [
    "from_target_m,verdict,notes",
    "6.66,on target,",
    "10.00,off target,",
    ",,no motion record within the allowed gap; over 5% on the top sieve or in the pan",
    ",unplanned,not sieved",
    ",,sieved but not among the releases; no sediment",
  ]
}

test "a plan with no rows leaves every station unplanned" {
  result = run_survey(Files { ..mixed_survey, plan: plan_header })
  expect result.stdout.count(",,unplanned,") == 6
  expect result.stderr.ends_with("grabmap: 0 of 0 planned stations complete\n")
}

test "with an empty plan, an unplaced grab has no verdict, though its station does" {
  release_rows = """
    A1,A,1780304657000,56.09,-5.48,20,crane
    A2,A,1780304657501,,,,crane
    B1,B,1780304657000,56.09,,0,crane
    """

  sieves = "{full_stack}\nA1,0,2,10,30,40,12,4,1,1\nA2,0,0,3,12,36,34,10,4,1\n"
  survey = Files { ..swinging_survey(release_rows, "1780304657000,90,0,10"), sieves }
  result = run_survey(survey.with_plan(""))
  expect result.stderr.ends_with("grabmap: 0 of 0 planned stations complete\n")
  expect result.rows_with_plan() == [
    "grab,A1,A,placed,56.0899617,-5.4801928,20.00,-4.26,-12.00,10.40,0,100,1.167,445.3,1.106,medium sand,poorly sorted,,unplanned,",
    "grab,A2,A,unplaced,,,,,,,,100,1.990,251.7,1.065,medium sand,poorly sorted,,,no motion record within the allowed gap",
    "grab,B1,B,unplaced,,,,,,,,,,,,,,,,no antenna fix; not sieved",
    "station,,A,placed,56.0899617,-5.4801928,20.00,,,,,100,1.167,445.3,1.106,medium sand,poorly sorted,,unplanned,1 of 2 grabs combined",
    "station,,B,unplaced,,,,,,,,,,,,,,,unplanned,no grab was placed",
  ]
}

test "it's the landing that has to be on target, and not the antenna" {
  release_rows = """
    A1,A,1780304657000,56.46,-5.48024,20,crane
    A2,A,1780304657000,56.46,-5.48,30,crane
    A3,A,1780304717000,56.46018,-5.48002,21,crane
    """

  sieve_file = """
    {full_stack}
    A1,0,0,0,10,80,10,0,0,0
    A2,0,90,10,0,0,0,0,0,0
    A3,0,0,0,0,10.5,40,10,0,0
    """

  plan_rows = """
    A,56.46,-5.48,10,3
    """

  motion_rows = "1780304657000,0,0,0\n1780304717000,90,0,0"
  arm_rows = "crane,all,0,15,5"
  result = run_survey(Files.of(release_rows, motion_rows, arm_rows, sieve_file, plan_rows))
  expect result.stderr == "grabmap: placed 3 of 3 grabs\ngrabmap: 0 of 1 planned station complete\n"
  expect result.rows_with_plan() == [
    "grab,A1,A,placed,56.4600000,-5.4799967,20.00,0.00,15.00,5.00,0,100,1.500,353.6,0.516,medium sand,moderately well sorted,0.20,on target,",
    "grab,A2,A,placed,56.4600000,-5.4797567,30.00,0.00,15.00,5.00,0,100,-1.444,2720.7,0.408,gravel,well sorted,15.00,off target,",
    "grab,A3,A,placed,56.4600453,-5.4800200,21.00,-15.00,0.00,5.00,0,60.5,2.482,179.0,0.641,fine sand,moderately well sorted,5.19,on target,",
    "station,,A,placed,56.4600226,-5.4800083,20.50,,,,,160.5,1.879,271.9,0.741,medium sand,moderately sorted,2.57,short by 1,2 of 3 grabs combined",
  ]
}

test "a grab is on target if its printed distance is at most the tolerance" {
  release_rows = """
    A1,A,1780304657000,0,0,20,exact
    A2,A,1780304657000,0,0,22,under
    A3,A,1780304657000,0,0,90,over
    B1,B,1780304657000,0.001,0,20,plumb
    B2,B,1780304657000,0.001,0,20,plumb
    """

  sieve_file = """
    {full_stack}
    A1,0,0,0,10,80,10,0,0,0
    A2,0,0,0,0,10.5,40,10,0,0
    A3,0,90,10,0,0,0,0,0,0
    B1,0,0,0,10,80,10,0,0,0
    B2,0,0,0,10,80,10,0,0,0
    """

  plan_rows = """
    A,0,0,10,2
    B,0.001,0,0,1
    """

  arm_rows = "exact,all,10,0,5\nunder,all,10.004,0,5\nover,all,10.007,0,5\nplumb,all,0,0,5"
  result = run_survey(Files.of(release_rows, level_ship, arm_rows, sieve_file, plan_rows))
  expect result.stderr
    == "grabmap: placed 5 of 5 grabs\ngrabmap: 2 of 2 planned stations complete\n"
  expect result.rows_with_plan() == [
    "grab,A1,A,placed,0.0000904,0.0000000,20.00,10.00,0.00,5.00,0,100,1.500,353.6,0.516,medium sand,moderately well sorted,10.00,on target,",
    "grab,A2,A,placed,0.0000905,0.0000000,22.00,10.00,0.00,5.00,0,60.5,2.482,179.0,0.641,fine sand,moderately well sorted,10.00,on target,",
    "grab,A3,A,placed,0.0000905,0.0000000,90.00,10.01,0.00,5.00,0,100,-1.444,2720.7,0.408,gravel,well sorted,10.01,off target,",
    "grab,B1,B,placed,0.0010000,0.0000000,20.00,0.00,0.00,5.00,0,100,1.500,353.6,0.516,medium sand,moderately well sorted,0.00,on target,",
    "grab,B2,B,placed,0.0010000,0.0000000,20.00,0.00,0.00,5.00,0,100,1.500,353.6,0.516,medium sand,moderately well sorted,0.00,on target,",
    "station,,A,placed,0.0000905,0.0000000,21.00,,,,,160.5,1.879,271.9,0.741,medium sand,moderately sorted,10.00,complete,2 of 3 grabs combined",
    "station,,B,placed,0.0010000,0.0000000,20.00,,,,,200,1.500,353.6,0.516,medium sand,moderately well sorted,0.00,complete,2 of 2 grabs combined",
  ]
}

test "a station with no position says why, and those never visited come last" {
  release_rows = """
    D1,D,1780304657000,0,0,20,crane
    D2,D,1780304657501,56.46,-5.48,20,crane
    C1,C,1780304657501,56.461,-5.48,20,crane
    X1,X,1780304657000,56.47,-5.48,20,crane
    Y1,Y,1780304657000,,,20,crane
    """

  sieve_file = """
    {full_stack}
    D1,0,0,0,10,80,10,0,0,0
    D2,0,0,0,10,80,10,0,0,0
    C1,0,0,0,10,80,10,0,0,0
    X1,0,0,0,10,80,10,0,0,0
    Y1,0,0,0,10,80,10,0,0,0
    Z1,0,0,0,10,80,10,0,0,0
    """

  plan_rows = """
    B,56.463,-5.48,20,3
    C,56.461,-5.48,20,1
    A,56.462,-5.48,20,1
    D,56.459,-5.48,20,2
    """

  result = run_survey(Files.of(release_rows, level_ship, plumb_boom, sieve_file, plan_rows))
  expect result.stderr
    == "grabmap: placed 2 of 6 grabs\ngrabmap: 0 of 4 planned stations complete\n"
  expect result.rows_with_plan() == [
    "grab,D1,D,placed,0.0000000,0.0000000,20.00,0.00,0.00,5.00,0,100,1.500,353.6,0.516,medium sand,moderately well sorted,6026497.63,off target,",
    "grab,D2,D,unplaced,,,,,,,,100,1.500,353.6,0.516,medium sand,moderately well sorted,,,no motion record within the allowed gap",
    "grab,C1,C,unplaced,,,,,,,,100,1.500,353.6,0.516,medium sand,moderately well sorted,,,no motion record within the allowed gap",
    "grab,X1,X,placed,56.4700000,-5.4800000,20.00,0.00,0.00,5.00,0,100,1.500,353.6,0.516,medium sand,moderately well sorted,,unplanned,",
    "grab,Y1,Y,unplaced,,,,,,,,100,1.500,353.6,0.516,medium sand,moderately well sorted,,,no antenna fix",
    "grab,Z1,,unplaced,,,,,,,,100,1.500,353.6,0.516,medium sand,moderately well sorted,,,sieved but not among the releases",
    "station,,D,unplaced,,,,,,,,,,,,,,,short by 2,no grab landed on target",
    "station,,C,unplaced,,,,,,,,,,,,,,,short by 1,no grab was placed",
    "station,,X,placed,56.4700000,-5.4800000,20.00,,,,,100,1.500,353.6,0.516,medium sand,moderately well sorted,,unplanned,1 of 1 grab combined",
    "station,,Y,unplaced,,,,,,,,,,,,,,,unplanned,no grab was placed",
    "station,,B,unplaced,,,,,,,,,,,,,,,short by 3,no grab was released",
    "station,,A,unplaced,,,,,,,,,,,,,,,short by 1,no grab was released",
  ]
}

test "empty and unsieved grabs leave a station short, even across the 180th meridian" {
  release_rows = """
    A1,A,1780304657000,-17,179.99995,20,crane
    A2,A,1780304657000,-17,-179.99991,22,crane
    A3,A,1780304657000,-17.01,179.99995,90,crane
    B1,B,1780304657000,-17.101,179.9,30,crane
    B2,B,1780304657000,-17.099,179.9,32,crane
    """

  sieve_file = """
    {full_stack}
    A1,0,0,0,0,0,0,0,0,0
    A3,0,90,10,0,0,0,0,0,0
    B1,0,0,0,10,80,10,0,0,0
    B2,0,0,0,10,80,10,0,0,0
    """

  plan_rows = """
    A,-17,179.99999,25,2
    B,-17.1,179.9,1000,2
    """

  result = run_survey(Files.of(release_rows, level_ship, plumb_boom, sieve_file, plan_rows))
  expect result.stderr
    == "grabmap: placed 5 of 5 grabs\ngrabmap: 1 of 2 planned stations complete\n"
  expect result.rows_with_plan() == [
    "grab,A1,A,placed,-17.0000000,179.9999500,20.00,0.00,0.00,5.00,0,0,,,,,,4.26,on target,no sediment",
    "grab,A2,A,placed,-17.0000000,-179.9999100,22.00,0.00,0.00,5.00,0,,,,,,,10.65,on target,not sieved",
    "grab,A3,A,placed,-17.0100000,179.9999500,90.00,0.00,0.00,5.00,0,100,-1.444,2720.7,0.408,gravel,well sorted,1106.70,off target,",
    "grab,B1,B,placed,-17.1010000,179.9000000,30.00,0.00,0.00,5.00,0,100,1.500,353.6,0.516,medium sand,moderately well sorted,110.67,on target,",
    "grab,B2,B,placed,-17.0990000,179.9000000,32.00,0.00,0.00,5.00,0,100,1.500,353.6,0.516,medium sand,moderately well sorted,110.67,on target,",
    "station,,A,placed,-17.0000000,-179.9999800,21.00,,,,,,,,,,,3.19,short by 2,0 of 3 grabs combined",
    "station,,B,placed,-17.1000000,179.9000000,31.00,,,,,200,1.500,353.6,0.516,medium sand,moderately well sorted,0.00,complete,2 of 2 grabs combined; a grab landed over 100 m away",
  ]
}

test "a stray grab's notes name the nearest station that it's on target for" {
  release_rows = """
    G1,A,1780304657000,0.0011,0,20,crane
    G2,b,1780304657000,0.001,0,20,crane
    G3,A,1780304657000,0.002,0,20,crane
    G4,B,1780304657000,0.0011,0,20,crane
    """

  sieve_file = """
    {full_stack}
    G1,0,0,0,0,0,0,10,70,20
    G3,0,0,0,10,80,10,0,0,0
    G4,0,0,0,10,80,10,0,0,0
    """

  plan_rows = """
    A,0,0,20,1
    WIDE,0.0008,0,50,1
    B,0.001,0,20,1
    TIGHT,0.00112,0,1,1
    W,0.002,-0.0001,20,1
    E,0.002,0.0001,20,1
    """

  result = run_survey(Files.of(release_rows, level_ship, plumb_boom, sieve_file, plan_rows))
  expect result.stderr
    == "grabmap: placed 4 of 4 grabs\ngrabmap: 1 of 6 planned stations complete\n"
  expect result.rows_with_plan() == [
    "grab,G1,A,placed,0.0011000,0.0000000,20.00,0.00,0.00,5.00,0,100,4.862,34.4,1.265,mud,poorly sorted,121.63,off target,over 5% on the top sieve or in the pan; on target for B",
    "grab,G2,b,placed,0.0010000,0.0000000,20.00,0.00,0.00,5.00,0,,,,,,,,unplanned,not sieved; on target for B",
    "grab,G3,A,placed,0.0020000,0.0000000,20.00,0.00,0.00,5.00,0,100,1.500,353.6,0.516,medium sand,moderately well sorted,221.15,off target,on target for W",
    "grab,G4,B,placed,0.0011000,0.0000000,20.00,0.00,0.00,5.00,0,100,1.500,353.6,0.516,medium sand,moderately well sorted,11.06,on target,",
    "station,,A,unplaced,,,,,,,,,,,,,,,short by 1,no grab landed on target",
    "station,,b,placed,0.0010000,0.0000000,20.00,,,,,,,,,,,,unplanned,0 of 1 grab combined",
    "station,,B,placed,0.0011000,0.0000000,20.00,,,,,100,1.500,353.6,0.516,medium sand,moderately well sorted,11.06,complete,1 of 1 grab combined",
    "station,,WIDE,unplaced,,,,,,,,,,,,,,,short by 1,no grab was released",
    "station,,TIGHT,unplaced,,,,,,,,,,,,,,,short by 1,no grab was released",
    "station,,W,unplaced,,,,,,,,,,,,,,,short by 1,no grab was released",
    "station,,E,unplaced,,,,,,,,,,,,,,,short by 1,no grab was released",
  ]
}
