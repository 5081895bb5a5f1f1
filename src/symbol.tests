import ./earth { Position }
import ./helpers/maps {
  Scatter, UpTo40, assumed, draw_map, draw_planned, expect_each_seen_and_found,
}
import ./helpers/page { Page }
import ./helpers/surveys { Haul, Place }
import ./report

// Sediment that lies between two sieves has its mean midway, and a sorting of 0.3064 of their gap.
test "a station has the colors that the key gives for its size and its sorting" {
  (size_row, sorting_row) = (each(0..7), each(0..7))
  mean = F64(size_row) - 1.5
  half_gap = [0.2, 0.4, 0.6, 0.8, 1.5, 3.0, 4.5][sorting_row] / 0.3064 / 2.0
  header = "grab,{1000.0 / (mean - half_gap).exp2()},{1000.0 / (mean + half_gap).exp2()},pan"
  page = draw_map("A1,A,0,0,0,9,b", "{header}\nA1,0,1,0").page

  rows = page.key_rows()
  (size, sorting) = (rows[size_row], rows[7 + sorting_row])
  [ring, disc] = page.chart.symbols() else panic("there's one station")
  expect (disc.get("fill"), ring.get("fill")) == (size.disc, sorting.ring)
  expect disc.title == "A: {size.title}, {sorting.title} sorted"
  expect disc.length("r") < ring.length("r")
}

test "a station with no sediment is white, as the key says" {
  page = draw_map("A1,A,0,0,0,9,b", each("grab,63,pan", "grab,63,pan\nA1,0,0")).page
  key = page.key_rows()[14]
  expect page.chart.symbols().map(circle => circle.get("fill")) == [key.ring, key.disc]
  expect (key.ring, key.disc) == ("#ffffff", "#ffffff")
}

test "a station whose grab wasn't sieved isn't said to have no sediment" {
  page = draw_map("A1,A,0,0,0,9,b").page
  expect page.chart.symbols()[0].title == "A: no usable sample"
}

data Drop { station: Place, is_late: Bool, haul: Haul }

test "the map calls the seabed bare only where every grab came up empty" (drops: List<Drop>) {
  var releases = "first,first,0,0,0,9,b\n", sieves = "grab,63,pan\n"
  for at, drop in drops {
    releases.add("{at},{drop.station},{if drop.is_late { 4000 } else { 0 }},0,0,9,b\n")
    sieves.add(drop.haul.sieve_line(at))
  }

  page = draw_map(releases, sieves).page
  for place in Place.all {
    own = drops.filter(drop => drop.station == place)
    symbol = page.chart.symbols().first_where(circle => circle.title.starts_with("{place}: "))
    expect (symbol is none) == own.all(drop => drop.is_late)

    ring = symbol else continue
    verdict = ring.title.trim_prefix("{place}: ")
    expect (verdict == "no sediment") == own.all(drop => drop.haul == :empty)

    // On paper there's only the key, so it has to allow for whatever a white symbol may mean.
    is_white = ring.get("fill") == "#ffffff"
    expect is_white == not own.any(drop => drop.haul == :sediment and not drop.is_late)
    if is_white { expect page.key_rows()[14].title.contains(verdict) }
  }
}

test "a planned station with no position is a gray diamond at its target, as the key says" {
  drawn = draw_planned()
  chart = drawn.page.chart
  diamonds = chart.marks.filter(mark => mark.tag == "polygon" and mark.is_station())
  expect diamonds.map(diamond => diamond.title.cut(':').0) == ["sound", "cove"]
  expect chart.shows(Position { latitude: 56.0012, longitude: -4.9985 }, diamonds[0].center())
  expect chart.shows(Position { latitude: 55.9995, longitude: -4.9982 }, diamonds[1].center())
  expect_each_seen_and_found(drawn)

  gray = diamonds[0].get("fill")
  expect not drawn.page.key_rows().any(row => row.ring == gray or row.disc == gray)
  expect drawn.page.key_words(mark => mark.tag == "polygon" and mark.get("fill") == gray)
    == ["planned station with no", "position, shown at its target"]
}

// The grams on the top sieve and in the pan, beside 19 between them. One gram is just 5%.
data Tails { station: Place, top: Gram, pan: Gram, is_far: Bool }

type Gram = Int where 0 <= it <= 2

test "a symbol has dashes around it, and its notes, just where the table has them" (
  grabs: List<Tails>,
) {
  var releases = "first,first,0,0,0,9,b\n", sieves = "grab,500,63,pan\n"
  for at, grab in grabs {
    releases.add(
      "{at},{grab.station},0,{Int(grab.station)},{if grab.is_far { 1 } else { 0 }},9,b\n"
    )
    sieves.add("{at},{grab.top},19,{grab.pan}\n")
  }

  drawn = draw_map(releases, sieves)
  rows = report.render(drawn.survey)
  marks = drawn.page.chart.marks
  for station in drawn.survey.stations {
    row = rows.lines().first_where(line => line.starts_with("station,,{station.name},"))
      else panic("every station has a row")
    circles =
      marks.filter(mark => mark.tag == "circle" and mark.title.starts_with("{station.name}:"))
    ring = circles[0]
    expect ring.title.cut(';').1 == row.cut(';').1
    expect circles.count(circle => circle.is_dashed()) == if row.contains(assumed) { 1 } else { 0 }

    dashes = circles.first_where(circle => circle.is_dashed()) else continue
    expect dashes.center() == ring.center() and dashes.get("fill") == "none"
    expect dashes.length("r") - dashes.length("stroke-width") / 2.0 > ring.length("r")
  }
}

test "just the short stations have a rim, outside their colors and beneath their dashes" (
  scatter: Scatter,
  count: UpTo40,
) {
  set_time_limit(120s)
  chart = scatter.draw(count, has_plan: true).page.chart
  for group in chart.groups() {
    parts = chart.marks.filter(
      mark => mark.title == group.title and mark.tag != "g" and mark.tag != "title"
    )
    expect parts.count(part => part.is_rim())
      == if group.title.contains("; short by ") { 1 } else { 0 }
    expect parts.any(part => part.is_dashed()) == group.title.contains(assumed)

    at = parts.find_where(part => part.is_rim()) else continue
    rim = parts[at]
    expect rim.center() == parts[0].center()
    expect rim.radius() - rim.length("stroke-width") / 2.0 > parts[0].radius() + 0.5
    expect not parts[..at].any(part => part.is_dashed())
  }
}

test "pointing at a symbol shows its verdict" {
  titles = draw_planned().page.chart.groups()
  expect titles.map(group => group.title) == [
    "bay: mud, very poorly sorted; {assumed}; short by 1; 1 grab landed off target",
    "reef: fine sand, moderately sorted; complete",
    "shelf: fine sand, moderately sorted; unplanned",
    "sound: no grab was placed; short by 1",
    "cove: no grab was released; short by 3",
  ]
}

// The grabs of station A land evenly over a circle. The chart is about 4.5 pixels to a meter.
fn draw_replicates(count: Int, radius_meters: F64) -> Page {
  var releases = "N1,N,0,0.0005,0,9,b\nS1,S,0,-0.0005,0,9,b\n"
  for at in 0..count {
    (out, angle) = (radius_meters / 111e3 * (F64(at) / F64(count)).sqrt(), 2.4 * F64(at))
    releases.add("{at},A,0,{out * angle.sin()},{out * angle.cos()},9,b\n")
  }

  draw_map(releases).page
}

test "a station's many replicates don't cover its disc" {
  expect draw_replicates(60, 2.5).chart.share_in_sight(9.0) > 0.5
}

test "both colors can be seen, however many grabs land on a symbol" (count: u8, spread: u8) {
  chart = draw_replicates(1 + Int(count), F64(spread) / 32.0).chart
  expect [3.0, 6.0, 9.0].any(in_disc => chart.share_in_sight(in_disc) > 0.5)
  expect chart.share_in_sight(14.5) > 0.3
}
