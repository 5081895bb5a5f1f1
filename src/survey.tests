import ./helpers/surveys { Files, Haul, Place }

// The ship lies level with its boom tip under the antenna, and the log has one record, at 0 ms.
fn survey_of(release_rows: Str, sieve_rows: Str, plan_rows: Str? = none) -> Survey {
  Files.of(release_rows, "0,0,0,0", "b,all,0,0,5", "grab,63,pan\n{sieve_rows}", plan_rows).survey()
}

test "a grab that's in only one of the files is kept" {
  grabs = survey_of("A1,A,0,0,0,9,b", "X,1,1").grabs
  expect grabs.keys() == ["A1", "X"]
  expect grabs.get("A1") is some(Grab { placement: :placed(_), sample: none, .. })
  expect grabs.get("X") is some(Grab { placement: :unplaced(:no_release), sample: some(_), .. })
}

test "a station is made of the replicates that were placed and held sediment" {
  releases = "A1,A,0,0,1,10,b\nlate,A,501,0,9,90,b\nempty,A,0,0,9,90,b\nA2,A,0,0,1.002,20,b"
  [station] = survey_of(releases, "A1,1,2\nA2,10,20\nlate,500,500\nempty,0,0").stations
    else panic("there's one station")
  expect (station.released, station.combined) == (4, 2)
  expect station.sample == Sample.of([11_000_000, 22_000_000])
  expect station.site is some(site)
    and site.depth == 15.0
    and site.position.longitude.is_near(1.001, 1e-9)
}

test "a station has a site without sediment, but not without a placed grab" {
  found = survey_of("A1,A,0,0,1,10,b\nB1,B,501,0,1,10,b", "B1,1,1").stations
  expect found.map(station => (station.site is not none, station.sample.total()))
    == [(true, 0), (false, 0)]
}

test "replicates too heavy to add exactly are refused" {
  releases = "A1,A,0,0,0,9,b\nA2,A,0,0,0,9,b"
  expect survey_of(releases, "A1,1000000000,0\nA2,1,0") fails StationTooHeavy { name: "A" }
}

data Drop { is_at_a: Bool, is_late: Bool, sand: u8, mud: u8 }

test "each station has just its own placed grabs' sediment" (drops: List<Drop>) {
  var releases = "", sieves = ""
  for at, drop in drops {
    station = if drop.is_at_a { "A" } else { "B" }
    releases.add("{at},{station},{if drop.is_late { 501 } else { 500 }},0,0,9,b\n")
    sieves = "{at},{drop.sand},{drop.mud}\n{sieves}"
  }

  found = survey_of(releases, sieves).stations
  expect found.sum(station => station.released) == drops.size
  for station in found {
    own = drops.filter(drop => drop.is_at_a == (station.name == "A") and not drop.is_late)
    expect station.sample.weight(0) == own.sum(drop => Int(drop.sand)) * 1_000_000
    expect station.sample.weight(1) == own.sum(drop => Int(drop.mud)) * 1_000_000
  }
}

// Three grabs land together and the fourth lands `meters` away, so it's 3/4 of that from the mean.
test "a station is scattered from 100 m on, in any direction and anywhere" (
  start: Position,
  bearing: u8,
) {
  (meters, is_scattered) = each((133.32, false), (133.35, true))
  far = start.moved(meters * F64(bearing).cos(), meters * F64(bearing).sin())
  var fixes = List.filled(3, start), releases = ""
  fixes.insert(Int(bearing) % 4, far)
  for at, fix in fixes {
    releases.add("{at},A,0,{fix.latitude},{fix.longitude},9,b\n")
  }

  expect survey_of(releases, "").stations[0].site?.is_scattered == is_scattered
}

// `east` is in thousandths of a degree along the equator.
data Cast { station: Place, is_late: Bool, haul: Haul, east: i8, depth: u8 }

fn Cast.is_placed(self) -> Bool { not @is_late and @depth != 0 }

test "a station lies at the mean of its grabs with sediment, or else of all that were placed" (
  casts: List<Cast>,
) {
  var releases = "", sieves = "", names = List<Text>()
  for at, cast in casts {
    time = if cast.is_late { 501 } else { 500 }
    releases.add("{at},{cast.station},{time},0,{F64(cast.east) / 1000.0},{cast.depth},b\n")
    names.push_unique("{cast.station}")
    sieves.add(cast.haul.sieve_line(at))
  }

  found = survey_of(releases, sieves).stations
  expect found.map(station => station.name) == names
  for station in found {
    placed = casts.filter(cast => "{cast.station}" == station.name and cast.is_placed())
    with_sediment = placed.filter(cast => cast.haul == :sediment)
    counted = if with_sediment.is_empty() { placed } else { with_sediment }
    expect (station.site is none) == counted.is_empty()

    site = station.site else continue
    count = F64(counted.size)
    expect site.depth == counted.sum(cast => F64(cast.depth)) / count
    east = counted.sum(cast => F64(cast.east)) / count
    expect site.position.longitude.is_near(east / 1000.0, 1e-6)

    // A thousandth of a degree is 111.3195 m here.
    expect site.is_scattered
      == counted.any(cast => (F64(cast.east) - east).abs() * 111.3195 > 100.0)
  }
}

// The plan lacks the shelf. Its tolerances are 64 ten-thousandths of a degree along the equator.
const two_targets = "reef,0,0.001,712.45,3\nbay,0,0,712.45,2"

// Here `east` is in ten-thousandths of a degree.
fn Cast.is_off_target(self) -> Bool {
  @is_placed() and match @station {
    :bay => Int(@east).abs() > 64
    :reef => (Int(@east) - 10).abs() > 64
    :shelf => false
  }
}

fn survey_from(casts: [Cast], plan_rows: Str?) -> Survey {
  var releases = "", sieves = ""
  for at, cast in casts {
    time = if cast.is_late { 501 } else { 500 }
    releases.add("{at},{cast.station},{time},0,{F64(cast.east) / 1e4},{cast.depth},b\n")
    sieves.add(cast.haul.sieve_line(at, cast.depth))
  }

  survey_of(releases, sieves, plan_rows)
}

test "a station is just what it would be if its off-target grabs had never been released" (
  casts: List<Cast>,
) {
  survey = survey_from(casts, two_targets)
  expect survey.grabs.map((_, grab) => grab.is_off_target())
    == casts.map(cast => cast.is_off_target())

  without = survey_from(casts.filter(cast => not cast.is_off_target()), none).stations
  for station in survey.stations {
    expect station.released == casts.count(cast => cast.station.name == station.name)
    if without.first_where(other => other.name == station.name) is some(other) {
      expect (station.combined, station.sample, station.site)
        == (other.combined, other.sample, other.site)
    } else {
      expect (station.combined, station.sample.total()) == (0, 0) and station.site is none
    }
  }
}

test "an off-target grab can't make its station too heavy" {
  releases = "A1,A,0,0,0,9,b\nA2,A,0,1,0,9,b"
  survey = survey_of(releases, "A1,1000000000,0\nA2,1,0", "A,0,0,9,1")
  expect survey.stations[0].sample.total() == sieve.max_micrograms
}

test "each planned station is listed once, and is complete only with enough good grabs" (
  casts: List<Cast>,
) {
  found = survey_from(casts, two_targets).stations

  var names = List<Place>()
  for place in casts.map(cast => cast.station) + [Place.reef, Place.bay] {
    names.push_unique(place)
  }

  expect found.map(station => station.name) == names.map(place => "{place}")

  for at, place in names {
    good = casts.count(cast => {
      cast.station == place
        and cast.haul == :sediment
        and cast.is_placed()
        and not cast.is_off_target()
    })

    expect found[at].standing?.text() == match (place, good) {
      (:shelf, _) => "unplanned"
      (:reef, 0) => "short by 3"
      (:reef, 1) | (:bay, 0) => "short by 2"
      (:reef, 2) | (:bay, 1) => "short by 1"
      else => "complete"
    }
  }
}
