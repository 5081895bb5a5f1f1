import ./input

// The ship lies level with its boom tip under the antenna, and the log has one record, at 0 ms.
fn grabs_of(release_rows: Str, sieve_rows: Str) -> Map<Text, Grab> {
  arms = input.read_arms("boom,leg,forward_m,starboard_m,down_m\nb,all,0,0,5")
  header = "grab,station,time,latitude,longitude,depth_m,boom"
  place_grabs(
    input.read_releases("{header}\n{release_rows}", arms),
    input.read_sieves("grab,63,pan\n{sieve_rows}").samples,
    input.read_motion("time,heading,pitch,roll\n0,0,0,0"),
    500ms,
  )
}

test "a grab that's in only one of the files is kept" {
  grabs = grabs_of("A1,A,0,0,0,9,b", "X,1,1")
  expect grabs.keys() == ["A1", "X"]
  expect grabs.get("A1") is some(Grab { placement: :placed(_), sample: none, .. })
  expect grabs.get("X") is some(Grab { placement: :unplaced(:no_release), sample: some(_), .. })
}

test "a station is made of the replicates that were placed and held sediment" {
  releases = "A1,A,0,0,1,10,b\nlate,A,501,0,9,90,b\nempty,A,0,0,9,90,b\nA2,A,0,0,1.002,20,b"
  [station] = stations(grabs_of(releases, "A1,1,2\nA2,10,20\nlate,500,500\nempty,0,0"))
    else panic("there's one station")
  expect (station.released, station.combined) == (4, 2)
  expect station.sample == Sample.of([11_000_000, 22_000_000])
  expect station.site is some(site)
    and site.depth == 15.0
    and site.position.longitude.is_near(1.001, 1e-9)
}

test "a station has a site without sediment, but not without a placed grab" {
  found = stations(grabs_of("A1,A,0,0,1,10,b\nB1,B,501,0,1,10,b", "B1,1,1"))
  expect found.map(station => (station.site is not none, station.sample.total()))
    == [(true, 0), (false, 0)]
}

test "replicates too heavy to add exactly are refused" {
  grabs = grabs_of("A1,A,0,0,0,9,b\nA2,A,0,0,0,9,b", "A1,1000000000,0\nA2,1,0")
  expect stations(grabs) fails StationTooHeavy { name: "A" }
}

data Drop { is_at_a: Bool, is_late: Bool, sand: u8, mud: u8 }

test "each station has just its own placed grabs' sediment" (drops: List<Drop>) {
  var releases = "", sieves = ""
  for at, drop in drops {
    station = if drop.is_at_a { "A" } else { "B" }
    releases.add("{at},{station},{if drop.is_late { 501 } else { 500 }},0,0,9,b\n")
    sieves = "{at},{drop.sand},{drop.mud}\n{sieves}"
  }

  found = stations(grabs_of(releases, sieves))
  expect found.sum(station => station.released) == drops.size
  for station in found {
    own = drops.filter(drop => drop.is_at_a == (station.name == "A") and not drop.is_late)
    expect station.sample.weight(0) == own.sum(drop => Int(drop.sand)) * 1_000_000
    expect station.sample.weight(1) == own.sum(drop => Int(drop.mud)) * 1_000_000
  }
}
