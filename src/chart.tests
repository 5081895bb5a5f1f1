import ./helpers/maps {
  Drawn, draw_map, draw_planned, expect_each_seen_and_found, expect_grabs_in_place, small_survey,
}
import ./helpers/page { turn }
import ./helpers/surveys { Place }
import ./helpers/svg { Element }

test "the north arrow points up" {
  arrow = draw_map(small_survey).page.chart.marks.first_where(mark => mark.tag == "path")
  expect arrow?.get("d") == "M18 10 l6 18 l-6 -4 l-6 4 z"  // From its tip, it widens down the page.
}

// The ship heads north, so the grab is 12 m south of the antenna and 9 m east.
test "north is up, and the scale bar measures the boom" {
  chart = draw_map("A1,A,0,60,5,9,b").page.chart
  at = chart.marks.find_where(mark => mark.text == "5 m") else panic("the scale bar is missing")
  meter = chart.marks[at - 1].length("width") / 5.0
  line = chart.marks.first_where(mark => mark.is_antenna_line())
    else panic("the line to the antenna is missing")
  expect (line.length("x2") - line.length("x1")).is_near(9.0 * meter, 0.3)
  expect (line.length("y2") - line.length("y1")).is_near(12.0 * meter, 0.3)
}

fn expect_stations_in_place(drawn: Drawn) {
  chart = drawn.page.chart
  for station in drawn.survey.stations {
    circles =
      drawn.page.chart.symbols().filter(circle => circle.title.starts_with("{station.name}:"))
    labels = chart.marks.filter(mark => mark.tag == "text" and mark.text == station.name)
    site = station.site else {
      expect circles.is_empty() and labels.is_empty()
      continue
    }

    expect circles.size == 2
      and circles.all(circle => chart.shows(site.position, chart.trace(circle.center())))

    // A label with no room is left out. Any other is just clear of its own symbol.
    (center, radius) = (circles[0].center(), circles[0].length("r"))
    for label in labels {
      distance = (label.center().x - center.x).hypot(label.center().y - 4.0 - center.y)
      expect radius + 6.0 < distance < radius + 4.0 * F64(station.name.size) + 6.0
    }
  }
}

test "the graticule finds each mark where the survey put it" {
  drawn = draw_map(small_survey, "grab,63,pan\nA1,1,1\nA2,1,1\nB1,0,0\nD1,1,1\nX,1,1")
  expect_grabs_in_place(drawn)
  expect_stations_in_place(drawn)

  chart = drawn.page.chart
  expect chart.dots().map(dot => dot.title) == ["A1", "A2", "B1", "C1"]
  expect ["bay", "reef", "shelf"].all(name => chart.marks.any(mark => mark.text == name))
}

test "a replicate that wasn't placed leaves no trace on the chart" {
  sieves = "grab,500,63,pan\nA1,9,1,0\nA2,0,0,900"
  release = each("4000,1,1,9", "0,,1,9", "0,1,1,")
  alone = draw_map("A1,A,0,0,0,9,b", sieves).page.chart
  expect draw_map("A1,A,0,0,0,9,b\nA2,A,{release},b", sieves).page.chart == alone
}

test "landing dots go over the symbols, unless the map is crowded" {
  is_crowded = each(false, true)
  neighbor = if is_crowded { "\nE1,cove,2000,56.0009,-5.0005,9,b" } else { "" }
  page = draw_map(small_survey + neighbor).page
  expect page.text.find_bytes("<title>A1<") is some(dot)
    and page.text.find_bytes("<title>bay:") is some(symbol)
    and (dot < symbol) == is_crowded
  expect (page.chart.symbols()[0].length("r") < 17.0) == is_crowded
}

test "a target is marked at its circle's center" {
  marks = draw_planned().page.chart.marks.filter(mark => mark.title == "target for bay")
  [_, _, circle, cross] = marks else panic("a target is a group, its title, a circle and a cross")
  (x, y) = (circle.length("cx") - 3.0, circle.length("cy") - 3.0)
  expect cross.get("d") == "M{pixels(x)} {pixels(y)} l6 6 m0 -6 l-6 6"
}

test "the planned stations are shown even if no grab was placed" {
  drawn =
    draw_map(each("", "A1,A,4000,0,0,9,b"), plan_rows: "A,56,-5,{each(0, 1000)},1\nB,56,-5,0,1")
  expect drawn.page.chart.stations().all(station => station.label is not none)
  expect_each_seen_and_found(drawn)
}

table Ground | latitude: F64 | longitude: F64 {
  scotland   | 56.46         | -5.48
  tasmania   | -43.1         | 147.4
  equator    | 0.0           | 0.0
  date_line  | -16.8         | 180.0
  svalbard   | 79.0          | 11.5
}

// The latitude and longitude cells for a place that's this many degrees away.
fn Ground.fix(self, north: F64, east: F64) -> Text {
  "{@latitude + north},{turn(0.0, @longitude + east)}"
}

type Second = Int where 0 <= it <= 4  // The log ends at 3.

// `north` and `east` are in hundred-thousandths of a degree.
data Cast { station: Place, second: Second, north: i16, east: i16, is_sieved: Bool }

test "the graticule finds each mark of a generated survey" (ground: Ground, casts: List<Cast>) {
  var releases = "first,bay,0,{ground.latitude},{ground.longitude},9,b\n", sieves = "grab,63,pan\n"
  for at, cast in casts {
    fix = ground.fix(F64(cast.north) / 1e5, F64(cast.east) / 1e5)
    releases.add("{at},{cast.station},{cast.second * 1000},{fix},9,b\n")
    if cast.is_sieved { sieves.add("{at},1,1\n") }
  }

  drawn = draw_map(releases, sieves)
  expect_grabs_in_place(drawn)
  expect_stations_in_place(drawn)
}

// Returns each planned station's circle, once it's found to be to scale and inside the border.
fn expect_circles(drawn: Drawn) -> List<(Position, Element)> {
  chart = drawn.page.chart
  circles = chart.marks.filter(mark => mark.tag == "circle" and mark.is_target())
  planned = drawn.survey.stations.filter(station => station.target is not none)
  expect circles.map(circle => circle.title) == planned.map(station => "target for {station.name}")

  // All of them are beneath all the symbols.
  first_symbol = chart.marks.find_where(mark => mark.is_station()) else chart.marks.size
  expect not chart.marks[first_symbol..].any(mark => mark.is_target())

  List.filled_by(planned.size, at => {
    target = planned[at].target else panic("it's planned")
    (center, radius) = (circles[at].center(), circles[at].length("r"))
    expect radius.is_near(target.tolerance * chart.pixels_per_meter(), 0.3)
    for side in [-radius, radius] {
      expect chart.encloses(Point { x: center.x + side, y: center.y + side })
    }

    (target.position, circles[at])
  })
}

// `north` and `east` are in ten-thousandths of a degree, and the tolerance in 255ths of 1,000 m.
data Aim { north: i8, east: i8, tolerance: u8 }

test "each target and its circle are in place, to scale and inside the border" (
  ground: Ground,
  aims: List<Aim>,
) {
  var rows = "bay,{ground.latitude},{ground.longitude},20,1\n"
  for at, aim in aims {
    fix = ground.fix(F64(aim.north) / 1e4, F64(aim.east) / 1e4)
    rows.add("{at},{fix},{F64(aim.tolerance) * 1000.0 / 255.0},1\n")
  }

  drawn = draw_map("A1,bay,0,{ground.latitude},{ground.longitude},9,b", plan_rows: rows)
  chart = drawn.page.chart
  for (position, circle) in expect_circles(drawn) { expect chart.shows(position, circle.center()) }
  expect_grabs_in_place(drawn)
}

// B's replicates are within 100 m of the pole, and far apart in longitude.
test "a station near the pole is inside the border" {
  page = draw_map("A1,A,0,89.99714,-165,9,b\nB1,B,0,89.99955,-45,9,b\nB2,B,0,89.99914,62,9,b").page
  chart = page.chart
  expect page.chart.symbols().all(circle => chart.encloses(circle.center()))
}

// Each region runs north from `south` for `span` degrees.
table Region | south: F64 | span: F64 {
  world      | -90.0      | 180.0
  north_pole | 89.99      | 0.01
  south_pole | -90.0      | 0.01
}

// `north` and `east` are in 255ths of the region.
data Fix { station: Place, north: u8, east: u8 }

fn Fix.cells(self, region: Region) -> Text {
  latitude = min(region.south + region.span * F64(@north) / 255.0, 90.0)
  "{latitude},{360.0 * F64(@east) / 255.0 - 180.0}"
}

test "every mark is inside the border, wherever the grabs are" (region: Region, fixes: List<Fix>) {
  var releases = "first,bay,0,{region.south},0,9,b\n"
  for at, fix in fixes {
    releases.add("{at},{fix.station},0,{fix.cells(region)},9,b\n")
  }

  chart = draw_map(releases).page.chart
  for mark in chart.marks.filter(mark => mark.tag == "circle" or mark.tag == "rect") {
    expect chart.encloses(mark.center())
  }
}

test "every circle is inside the border, wherever the targets are" (
  region: Region,
  fixes: List<Fix>,
) {
  var rows = "first,{region.south},0,1000,1\n"
  for at, fix in fixes {
    rows.add("{at},{fix.cells(region)},{Int(fix.station) * 500},1\n")
  }

  _ = expect_circles(draw_map("", plan_rows: rows))
}
