// What the table and the saved map say of grabs and stations.
import server/scenarios
import ../helpers/samples { full_stack, level_ship, mixed_survey, plumb_boom }
import ../helpers/surveys { Files }
import ../main { run_survey, table_header }

with scenarios

// On the equator, 6.66 m east is 0.0000598 degrees, and 10 m south is 0.0000904.
const expected_table = """
  {table_header}
  grab,A1,A,placed,0.0000000,0.0000598,30.00,0.00,6.66,8.46,-500,100,1.500,353.6,1.206,medium sand,poorly sorted,
  grab,A2,A,placed,-0.0000904,0.0000000,32.00,-10.00,0.00,4.00,0,1,1.500,353.6,1.206,medium sand,poorly sorted,
  grab,B1,B,unplaced,,,,,,,,9,6.983,7.9,1.828,mud,poorly sorted,no motion record within the allowed gap; over 5% on the top sieve or in the pan
  grab,C1,C,placed,0.0000000,2.0000598,50.00,0.00,6.66,8.46,0,,,,,,,not sieved
  grab,"X,1",,unplaced,,,,,,,,0,,,,,,sieved but not among the releases; no sediment
  station,,A,placed,-0.0000452,0.0000299,31.00,,,,,101,1.500,353.6,1.206,medium sand,poorly sorted,2 of 2 grabs combined
  station,,B,unplaced,,,,,,,,,,,,,,no grab was placed
  station,,C,placed,0.0000000,2.0000598,50.00,,,,,,,,,,,0 of 1 grab combined

  """

test "the table lists every grab and station" {
  result = run_survey(mixed_survey)
  expect result.exit_code == 0 and result.stdout == expected_table
  expect result.stderr == "grabmap: placed 3 of 5 grabs\n"
}

// At 60 degrees, a degree is 111,412 m north and 55,800 m east. P1 is all coarse sand and P2, three
// times as heavy, all fine sand, so P's percentiles are 0.2, 0.64, 2.333, 2.787 and 2.933.
test "the table keeps signs and fractions, and a heavier replicate counts for more" {
  release_rows = """
    P1,P,1000,-60,-45,10.25,aft
    Q1,Q,1001,-60,-46,7.5,port
    P2,P,1500,-60,-45,20.75,port
    Q2,Q,1501,-60,-47,99,port
    """

  motion_rows = "1970-01-01T00:00:01.000250Z,0,0,0"
  arm_rows = "aft,all,-11.14,0,0\nport,all,0,-5.58,-1.25"
  sieve_file = "grab,1000,500,250,125,pan\nP1,0,0.25,0,0,0\nP2,0,0,0,0.75,0\nQ1,0,0,0.000001,0,0"
  expect run_survey(Files.of(release_rows, motion_rows, arm_rows, sieve_file)).rows() == [
    "grab,P1,P,placed,-60.0001000,-45.0000000,10.25,-11.14,0.00,0.00,0.25,0.25,0.500,707.1,0.306,coarse sand,very well sorted,",
    "grab,Q1,Q,placed,-60.0000000,-46.0001000,7.50,0.00,-5.58,-1.25,-0.75,0.000001,1.500,353.6,0.306,medium sand,very well sorted,",
    "grab,P2,P,placed,-60.0000000,-45.0001000,20.75,0.00,-5.58,-1.25,-499.75,0.75,2.500,176.8,0.306,fine sand,very well sorted,",
    "grab,Q2,Q,unplaced,,,,,,,,,,,,,,no motion record within the allowed gap; not sieved",
    "station,,P,placed,-60.0000500,-45.0000500,15.50,,,,,1,1.920,264.3,0.951,medium sand,moderately sorted,2 of 2 grabs combined",
    "station,,Q,placed,-60.0000000,-46.0001000,7.50,,,,,0.000001,1.500,353.6,0.306,medium sand,very well sorted,1 of 2 grabs combined",
  ]
}

test "each grab is carried by its own boom, however its time is written" {
  release_rows = """
    A1,A,2026-06-01T09:04:17.100Z,56.46,-5.48,20,crane
    B1,B,2026-06-01T10:05:17.000+01:00,56.46,-5.47,31.5,aft
    """

  motion_rows = """
    1780304657000,220,-1,-6
    2026-06-01T09:04:17.200Z,222,2,5
    1780304717250,15,3,2
    """

  arm_rows = """
    crane,antenna to pedestal,-12.5,2.75,9.5
    aft,all,-21,0,7
    crane,pedestal to tip,-1.5,6.25,-4
    """

  sieve_file = "{full_stack}\nA1,0,2,10,30,40,12,4,1,1\nB1,0,0,3,12,36,34,10,4,1\n"
  expect run_survey(Files.of(release_rows, motion_rows, arm_rows, sieve_file)).rows() == [
    "grab,A1,A,placed,56.4601518,-5.4799716,20.00,16.91,1.75,4.28,-100,100,1.167,445.3,1.106,medium sand,poorly sorted,",
    "grab,B1,B,placed,56.4598218,-5.4700903,31.50,-19.84,-5.57,8.09,250,100,1.990,251.7,1.065,medium sand,poorly sorted,",
    "station,,A,placed,56.4601518,-5.4799716,20.00,,,,,100,1.167,445.3,1.106,medium sand,poorly sorted,1 of 1 grab combined",
    "station,,B,placed,56.4598218,-5.4700903,31.50,,,,,100,1.990,251.7,1.065,medium sand,poorly sorted,1 of 1 grab combined",
  ]
}

test "an unplaced grab is listed with its own reason, and no position" {
  (release, reason) = each(
    ("2501,0,0,30", "no motion record within the allowed gap"),
    ("1000,,0,30", "no antenna fix"),
    ("1000,0,,30", "no antenna fix"),
    ("1000,0,0,", "no depth"),
    ("1000,,,", "no antenna fix"),
    ("2501,,,", "no motion record within the allowed gap"),
  )

  releases = "{mixed_survey.releases}\nD1,D,{release},crane"
  result = run_survey(Files { ..mixed_survey, releases })
  expect result.rows().filter(row => row.contains(",D,")) == [
    "grab,D1,D,unplaced,,,,,,,,,,,,,,{reason}; not sieved",
    "station,,D,unplaced,,,,,,,,,,,,,,no grab was placed",
  ]
}

test "replicates that lie far apart are combined, and noted" {
  release_rows = """
    A1,A,1780304657000,0,0,20,crane
    A2,A,1780304657000,0,0.0017,20,crane
    B1,B,1780304657000,0,0.01,20,crane
    B2,B,1780304657000,0,0.0119,20,crane
    C1,C,1780304657000,0,0.02,20,crane
    C2,C,1780304657000,0,0.12,20,crane
    """

  sieve_file = """
    grab,1000,500,250,125,pan
    A1,0,10,80,10,0
    A2,0,10,80,10,0
    B1,0,10,80,10,0
    B2,0,10,80,10,0
    C1,0,0,50,0,50
    C2,0,0,50,0,50
    """

  result = run_survey(Files.of(release_rows, level_ship, plumb_boom, sieve_file))
  expect result.rows() == [
    "grab,A1,A,placed,0.0000000,0.0000000,20.00,0.00,0.00,5.00,0,100,1.500,353.6,0.516,medium sand,moderately well sorted,",
    "grab,A2,A,placed,0.0000000,0.0017000,20.00,0.00,0.00,5.00,0,100,1.500,353.6,0.516,medium sand,moderately well sorted,",
    "grab,B1,B,placed,0.0000000,0.0100000,20.00,0.00,0.00,5.00,0,100,1.500,353.6,0.516,medium sand,moderately well sorted,",
    "grab,B2,B,placed,0.0000000,0.0119000,20.00,0.00,0.00,5.00,0,100,1.500,353.6,0.516,medium sand,moderately well sorted,",
    "grab,C1,C,placed,0.0000000,0.0200000,20.00,0.00,0.00,5.00,0,100,3.686,77.7,2.842,very fine sand,very poorly sorted,over 5% on the top sieve or in the pan",
    "grab,C2,C,placed,0.0000000,0.1200000,20.00,0.00,0.00,5.00,0,100,3.686,77.7,2.842,very fine sand,very poorly sorted,over 5% on the top sieve or in the pan",
    "station,,A,placed,0.0000000,0.0008500,20.00,,,,,200,1.500,353.6,0.516,medium sand,moderately well sorted,2 of 2 grabs combined",
    "station,,B,placed,0.0000000,0.0109500,20.00,,,,,200,1.500,353.6,0.516,medium sand,moderately well sorted,2 of 2 grabs combined; a grab landed over 100 m away",
    "station,,C,placed,0.0000000,0.0700000,20.00,,,,,200,3.686,77.7,2.842,very fine sand,very poorly sorted,2 of 2 grabs combined; over 5% on the top sieve or in the pan; a grab landed over 100 m away",
  ]

  svg = result.saved_map()
  expect svg.contains(">A: medium sand, moderately well sorted<")
  expect svg.contains(">B: medium sand, moderately well sorted; a grab landed over 100 m away<")
}

test "only a grab that counts toward a station's position can be too far from it" {
  release_rows = """
    A1,A,1780304657000,0,0,20,crane
    A2,A,1780304657000,0,0.01,20,crane
    B1,B,1780304657000,0,0.02,20,crane
    B2,B,1780304657000,0,0.03,20,crane
    """

  sieve_file = """
    grab,1000,500,250,125,pan
    A1,0,10,80,10,0
    A2,0,0,0,0,0
    """

  result = run_survey(Files.of(release_rows, level_ship, plumb_boom, sieve_file))
  expect result.rows() == [
    "grab,A1,A,placed,0.0000000,0.0000000,20.00,0.00,0.00,5.00,0,100,1.500,353.6,0.516,medium sand,moderately well sorted,",
    "grab,A2,A,placed,0.0000000,0.0100000,20.00,0.00,0.00,5.00,0,0,,,,,,no sediment",
    "grab,B1,B,placed,0.0000000,0.0200000,20.00,0.00,0.00,5.00,0,,,,,,,not sieved",
    "grab,B2,B,placed,0.0000000,0.0300000,20.00,0.00,0.00,5.00,0,,,,,,,not sieved",
    "station,,A,placed,0.0000000,0.0000000,20.00,,,,,100,1.500,353.6,0.516,medium sand,moderately well sorted,1 of 2 grabs combined",
    "station,,B,placed,0.0000000,0.0250000,20.00,,,,,,,,,,,0 of 2 grabs combined; a grab landed over 100 m away",
  ]

  expect result.saved_map().contains(">B: no usable sample; a grab landed over 100 m away<")
}

test "the table has close stations where they lie, though the map keeps them apart" {
  release_rows = """
    A1,A,1780304657000,56.46,-5.48,20,crane
    B1,B,1780304657000,56.46027,-5.48,20,crane
    R1,REF,1780304657000,56.73,-5.48,20,crane
    """

  sieve_file = """
    {full_stack}
    A1,0,90,10,0,0,0,0,0,0
    B1,0,0,0,0,0,0,10,90,0
    R1,0,0,0,10,80,10,0,0,0
    """

  result = run_survey(Files.of(release_rows, level_ship, plumb_boom, sieve_file))
  expect result.rows() == [
    "grab,A1,A,placed,56.4600000,-5.4800000,20.00,0.00,0.00,5.00,0,100,-1.444,2720.7,0.408,gravel,well sorted,",
    "grab,B1,B,placed,56.4602700,-5.4800000,20.00,0.00,0.00,5.00,0,100,4.423,46.6,0.399,mud,well sorted,",
    "grab,R1,REF,placed,56.7300000,-5.4800000,20.00,0.00,0.00,5.00,0,100,1.500,353.6,0.516,medium sand,moderately well sorted,",
    "station,,A,placed,56.4600000,-5.4800000,20.00,,,,,100,-1.444,2720.7,0.408,gravel,well sorted,1 of 1 grab combined",
    "station,,B,placed,56.4602700,-5.4800000,20.00,,,,,100,4.423,46.6,0.399,mud,well sorted,1 of 1 grab combined",
    "station,,REF,placed,56.7300000,-5.4800000,20.00,,,,,100,1.500,353.6,0.516,medium sand,moderately well sorted,1 of 1 grab combined",
  ]

  expect not result.saved_map().contains("symbols overlap")
}

test "the map has just the grabs and stations that were placed" {
  svg = run_survey(mixed_survey).saved_map()
  expect svg.contains("3 of 5 grabs placed. The table lists the 2 left off.")
  expect ["A1", "A2", "C1", "C: no usable sample"].all(
    title => svg.contains("<title>{title}</title>")
  )
  expect not [">B1<", ">B<", ">B:", "X,1"].any(name => svg.contains(name))
}

test "a station is colored by both its size and its sorting" {
  svg = run_survey(mixed_survey).saved_map()
  (_, some(rest)) =
    svg.cut_text("<title>A: medium sand, poorly sorted</title>") else panic("station A is missing")
  symbol = rest.cut_text("</g>").0
  expect symbol.contains(`r="17.0" fill="#93329a"`) and symbol.contains(`r="11.6" fill="#fadd6e"`)
}

test "a name can't add markup to the map" {
  releases = mixed_survey.releases.replace("A1,A,", "<b>&,<script>,")
  svg = run_survey(Files { ..mixed_survey, releases }).saved_map()
  expect svg.contains("&lt;b&gt;&amp;") and not svg.contains("<script")
}
