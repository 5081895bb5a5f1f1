import ./earth { Position }
import ./frame { Point }
import ./helpers/maps {
  Drawn, draw_map, draw_planned, expect_each_seen_and_found, expect_grabs_in_place, small_survey,
}
import ./helpers/page { Page, turn }
import ./helpers/surveys { Place }
import ./helpers/svg { Element }

fn expect_stations_in_place(drawn: Drawn) {
  chart = drawn.page.chart
  for station in drawn.survey.stations {
    circles =
      drawn.page.chart.symbols().filter(circle => circle.title.starts_with("{station.name}:"))
    labels = chart.marks.filter(mark => mark.tag == "text" and mark.text == station.name)
    site = station.site else {
      expect circles.is_empty() and labels.is_empty()
      continue
    }

    expect circles.size == 2
      and circles.all(circle => chart.shows(site.position, chart.trace(circle.center())))

    // A label with no room is left out. Any other is just clear of its own symbol.
    (center, radius) = (circles[0].center(), circles[0].length("r"))
    for label in labels {
      distance = (label.center().x - center.x).hypot(label.center().y - 4.0 - center.y)
      expect radius + 6.0 < distance < radius + 4.0 * F64(station.name.size) + 6.0
    }
  }
}

test "the graticule finds each mark where the survey put it" {
  drawn = draw_map(small_survey, "grab,63,pan\nA1,1,1\nA2,1,1\nB1,0,0\nD1,1,1\nX,1,1")
  expect_grabs_in_place(drawn)
  expect_stations_in_place(drawn)

  chart = drawn.page.chart
  expect chart.dots().map(dot => dot.title) == ["A1", "A2", "B1", "C1"]
  expect ["bay", "reef", "shelf"].all(name => chart.marks.any(mark => mark.text == name))
}

table Ground | latitude: F64 | longitude: F64 {
  scotland   | 56.46         | -5.48
  tasmania   | -43.1         | 147.4
  equator    | 0.0           | 0.0
  date_line  | -16.8         | 180.0
  svalbard   | 79.0          | 11.5
}

// The latitude and longitude cells for a place that's this many degrees away.
fn Ground.fix(self, north: F64, east: F64) -> Text {
  "{@latitude + north},{turn(0.0, @longitude + east)}"
}

type Second = Int where 0 <= it <= 4  // The log ends at 3.

// `north` and `east` are in hundred-thousandths of a degree.
data Cast { station: Place, second: Second, north: i16, east: i16, is_sieved: Bool }

test "the graticule finds each mark of a generated survey" (ground: Ground, casts: List<Cast>) {
  var releases = "first,bay,0,{ground.latitude},{ground.longitude},9,b\n", sieves = "grab,63,pan\n"
  for at, cast in casts {
    fix = ground.fix(F64(cast.north) / 1e5, F64(cast.east) / 1e5)
    releases.add("{at},{cast.station},{cast.second * 1000},{fix},9,b\n")
    if cast.is_sieved { sieves.add("{at},1,1\n") }
  }

  drawn = draw_map(releases, sieves)
  expect_grabs_in_place(drawn)
  expect_stations_in_place(drawn)
}

// B's replicates are within 100 m of the pole, and far apart in longitude.
test "a station near the pole is inside the border" {
  page = draw_map("A1,A,0,89.99714,-165,9,b\nB1,B,0,89.99955,-45,9,b\nB2,B,0,89.99914,62,9,b").page
  chart = page.chart
  expect page.chart.symbols().all(circle => chart.encloses(circle.center()))
}

// Each region runs north from `south` for `span` degrees.
table Region | south: F64 | span: F64 {
  world      | -90.0      | 180.0
  north_pole | 89.99      | 0.01
  south_pole | -90.0      | 0.01
}

// `north` and `east` are in 255ths of the region.
data Fix { station: Place, north: u8, east: u8 }

fn Fix.cells(self, region: Region) -> Text {
  latitude = min(region.south + region.span * F64(@north) / 255.0, 90.0)
  "{latitude},{360.0 * F64(@east) / 255.0 - 180.0}"
}

test "every mark is inside the border, wherever the grabs are" (region: Region, fixes: List<Fix>) {
  var releases = "first,bay,0,{region.south},0,9,b\n"
  for at, fix in fixes {
    releases.add("{at},{fix.station},0,{fix.cells(region)},9,b\n")
  }

  chart = draw_map(releases).page.chart
  for mark in chart.marks.filter(mark => mark.tag == "circle" or mark.tag == "rect") {
    expect chart.encloses(mark.center())
  }
}

// The ship heads north, so the grab is 12 m south of the antenna and 9 m east.
test "north is up, and the scale bar measures the boom" {
  chart = draw_map("A1,A,0,60,5,9,b").page.chart
  at = chart.marks.find_where(mark => mark.text == "5 m") else panic("the scale bar is missing")
  meter = chart.marks[at - 1].length("width") / 5.0
  line = chart.marks.first_where(mark => mark.is_antenna_line())
    else panic("the line to the antenna is missing")
  expect (line.length("x2") - line.length("x1")).is_near(9.0 * meter, 0.3)
  expect (line.length("y2") - line.length("y1")).is_near(12.0 * meter, 0.3)
}

test "the north arrow points up" {
  arrow = draw_map(small_survey).page.chart.marks.first_where(mark => mark.tag == "path")
  expect arrow?.get("d") == "M18 10 l6 18 l-6 -4 l-6 4 z"  // From its tip, it widens down the page.
}

test "the chart and the key are all on the page" {
  drawn = if each(false, true) { draw_planned() } else { draw_map(small_survey) }
  all = drawn.page.elements
  (width, height) = (all[0].length("width"), all[0].length("height"))
  expect all[0].get("viewBox") == "0 0 {width} {height}"
  for element in all.filter(element => ["circle", "rect", "text"].has(element.tag)) {
    expect 0.0 < element.center().x < width and 0.0 < element.center().y < height
  }
}

test "landing dots go over the symbols, unless the map is crowded" {
  is_crowded = each(false, true)
  neighbor = if is_crowded { "\nE1,cove,2000,56.0009,-5.0005,9,b" } else { "" }
  page = draw_map(small_survey + neighbor).page
  expect page.text.find_bytes("<title>A1<") is some(dot)
    and page.text.find_bytes("<title>bay:") is some(symbol)
    and (dot < symbol) == is_crowded
  expect (page.chart.symbols()[0].length("r") < 17.0) == is_crowded
}

test "the heading counts the grabs, and speaks of those left off only if there are any" {
  expect draw_map("A1,A,0,0,0,9,b").page.text.contains(">1 of 1 grab placed. Positions")
  expect draw_map(small_survey).page.text
    .contains(">4 of 5 grabs placed. The table lists the 1 left off. ")
}

test "a replicate that wasn't placed leaves no trace on the chart" {
  sieves = "grab,500,63,pan\nA1,9,1,0\nA2,0,0,900"
  release = each("4000,1,1,9", "0,,1,9", "0,1,1,")
  alone = draw_map("A1,A,0,0,0,9,b", sieves).page.chart
  expect draw_map("A1,A,0,0,0,9,b\nA2,A,{release},b", sieves).page.chart == alone
}

// Returns each planned station's circle, once it's found to be to scale and inside the border.
fn expect_circles(drawn: Drawn) -> List<(Position, Element)> {
  chart = drawn.page.chart
  circles = chart.marks.filter(mark => mark.tag == "circle" and mark.is_target())
  planned = drawn.survey.stations.filter(station => station.target is not none)
  expect circles.map(circle => circle.title) == planned.map(station => "target for {station.name}")

  // All of them are beneath all the symbols.
  first_symbol = chart.marks.find_where(mark => mark.is_station()) else chart.marks.size
  expect not chart.marks[first_symbol..].any(mark => mark.is_target())

  List.filled_by(planned.size, at => {
    target = planned[at].target else panic("it's planned")
    (center, radius) = (circles[at].center(), circles[at].length("r"))
    expect radius.is_near(target.tolerance * chart.pixels_per_meter(), 0.3)
    for side in [-radius, radius] {
      expect chart.encloses(Point { x: center.x + side, y: center.y + side })
    }

    (target.position, circles[at])
  })
}

// `north` and `east` are in ten-thousandths of a degree, and the tolerance in 255ths of 1,000 m.
data Aim { north: i8, east: i8, tolerance: u8 }

test "each target and its circle are in place, to scale and inside the border" (
  ground: Ground,
  aims: List<Aim>,
) {
  var rows = "bay,{ground.latitude},{ground.longitude},20,1\n"
  for at, aim in aims {
    fix = ground.fix(F64(aim.north) / 1e4, F64(aim.east) / 1e4)
    rows.add("{at},{fix},{F64(aim.tolerance) * 1000.0 / 255.0},1\n")
  }

  drawn = draw_map("A1,bay,0,{ground.latitude},{ground.longitude},9,b", plan_rows: rows)
  chart = drawn.page.chart
  for (position, circle) in expect_circles(drawn) { expect chart.shows(position, circle.center()) }
  expect_grabs_in_place(drawn)
}

test "every circle is inside the border, wherever the targets are" (
  region: Region,
  fixes: List<Fix>,
) {
  var rows = "first,{region.south},0,1000,1\n"
  for at, fix in fixes {
    rows.add("{at},{fix.cells(region)},{Int(fix.station) * 500},1\n")
  }

  _ = expect_circles(draw_map("", plan_rows: rows))
}

test "a target is marked at its circle's center" {
  marks = draw_planned().page.chart.marks.filter(mark => mark.title == "target for bay")
  [_, _, circle, cross] = marks else panic("a target is a group, its title, a circle and a cross")
  (x, y) = (circle.length("cx") - 3.0, circle.length("cy") - 3.0)
  expect cross.get("d") == "M{pixels(x)} {pixels(y)} l6 6 m0 -6 l-6 6"
}

test "a line under the title says how many planned stations are complete" {
  expect draw_planned().page.heading()[2..] == ["1 of 4 planned stations complete."]
  expect draw_map(small_survey, plan_rows: "").page.heading()[2..]
    == ["0 of 0 planned stations complete."]
}

test "without a plan, the map has no trace of one" {
  page = draw_map(small_survey).page
  expect not ["plan", "target", "short", "complete"].any(word => page.text.contains(word))
  expect page.heading().size == 2
}

test "the planned stations are shown even if no grab was placed" {
  drawn =
    draw_map(each("", "A1,A,4000,0,0,9,b"), plan_rows: "A,56,-5,{each(0, 1000)},1\nB,56,-5,0,1")
  expect drawn.page.chart.stations().all(station => station.label is not none)
  expect_each_seen_and_found(drawn)
}

test "an off-target grab is a triangle, as the key says" {
  page = draw_planned().page
  dots = page.chart.dots()
  expect dots.map(dot => "{dot.title} {dot.tag}")
    == ["A1 circle", "B1 circle", "C1 circle", "A2 polygon"]
  expect dots[3].corners().size == 3
  expect page.key_words(mark => mark.tag == "polygon" and mark.get("fill") == dots[3].get("fill"))
    == ["grab that landed off target,", "and counts for nothing"]
}

test "a wild fix leaves no mark on the chart, but its symbol and the heading count it" {
  (releases, plan_rows) = ("A1,A,0,56,-5,9,b\n", "A,56,-5,20,1")
  (wild, summary, words) = each(
    ("A2,A,0,0,0,9,b", "2 of 2 grabs placed. Positions", "1 off-target grab is"),
    ("A2,A,0,0,0,9,b\nA3,A,0,56,5,9,b", "3 of 3 grabs placed. Positions", "2 off-target grabs are"),
  )

  page = draw_map(releases + wild, plan_rows: plan_rows).page
  on_pointing = "short by 1; {wild.lines().size.with_noun("grab")} landed off target"
  tame = draw_map(releases, plan_rows: plan_rows).page.text
  counted = Page.read(tame.replace("short by 1", on_pointing))
  expect page.chart == counted.chart
  expect page.heading()[1].starts_with(summary)
  expect page.heading()[2]
    == "0 of 1 planned station complete. {words} over 1,000 m away, and not drawn."
}

// The grab lands 12 m south and 9 m east of the antenna.
test "an off-target grab is drawn up to 1,000 m from its target, and an unplanned one anywhere" {
  (station, meters, is_drawn) =
    each(("A", 1000.004, true), ("A", 1000.006, false), ("X", 9000.0, true))
  target = Position { latitude: 0.0, longitude: 0.0 }.moved(meters - 12.0, 9.0)
  drawn = draw_map("G,{station},0,0,0,9,b", plan_rows: "A,{target.latitude},{target.longitude},5,1")
  expect (drawn.page.chart.dots().size == 1) == is_drawn
  expect drawn.page.text.contains("not drawn") != is_drawn
  expect_grabs_in_place(drawn)
}

test "off-target grabs go beneath a symbol if over six lie on it" {
  count = each(6, 7)
  var releases = ""
  for at in 0..count { releases.add("stray{at},B,0,0.00001,0,9,b\n") }

  marks = draw_map(releases, plan_rows: "A,-0.0001,0.00008,0,1\nB,0.001,0,0,1").page.chart.marks
  expect marks.find_where(mark => mark.title == "stray0") is some(stray)
    and marks.find_where(mark => mark.title.starts_with("A:")) is some(symbol)
    and (stray < symbol) == (count == 7)
}

// The stations are 500 m apart, with two grabs each. At every tenth, one lands 45 m off.
test "a line under the title counts the triangles that a large map's symbols hide" {
  var releases = "", plan_rows = ""
  for at in 0..225 {
    target =
      Position { latitude: 56.0, longitude: -5.0 }.moved(500.0 * F64(at / 15), 500.0 * F64(at % 15))
    plan_rows.add("S{at},{target.latitude},{target.longitude},25,2\n")
    for grab, miss in [0.0, if at % 10 == 0 { 45.0 } else { 0.0 }] {
      antenna = target.moved(12.0, miss - 9.0)
      releases.add("G{at}-{grab},S{at},0,{antenna.latitude},{antenna.longitude},9,b\n")
    }
  }

  expect draw_map(releases, plan_rows: plan_rows).page.heading()[2]
    == "0 of 225 planned stations complete. 23 off-target grabs hidden under symbols."
}

// A2 lands at B, and A3 is too far away to draw.
test "pointing at a symbol says how many of its own grabs landed off target" {
  releases = """
    A1,A,0,0,0,9,b
    A2,A,0,0.001,0,9,b
    A3,A,0,1,0,9,b
    A4,A,4000,1,0,9,b
    B1,B,0,0.001,0,9,b
    C1,C,0,0.003,0,9,b
    """

  page = draw_map(releases, plan_rows: "A,0,0,20,1\nB,0.001,0,20,1\nC,0.002,0,20,1").page
  groups = page.chart.groups()
  expect groups.map(group => group.title) == [
    "A: no usable sample; short by 1; 2 grabs landed off target",
    "B: no usable sample; short by 1",
    "C: no grab landed on target; short by 1; 1 grab landed off target",
  ]
}

// A grab that's logged under one station, and lands near that or the next. `north` and `east` are
// in 128ths of its spread. The survey is 648 m wide, so a meter is about a pixel.
data Stray { station: u8, is_at_next: Bool, north: i8, east: i8, is_close: Bool }

table Crowd | stations: Int | meters_apart: F64 {
  roomy     | 6             | 90.0
  shrunk    | 60            | 24.0
  moved     | 12            | 3.0
  heaped    | 301           | 7.0
}

// By turns, a station is complete, has dashes, is short, or has no grab on target.
fn Crowd.draw(self, strays: [Stray]) -> Drawn {
  origin = Position { latitude: 0.0, longitude: 0.0 }
  var targets = List.filled_by(@stations - 1, at => {
    origin.moved(@meters_apart * F64(at / 5), @meters_apart * F64(at % 5))
  })

  targets.push(origin.moved(508.0, 648.0))

  var landings = List<(Int, Position)>()
  var plan_rows = ""
  var releases = ""
  var sieves = "grab,500,63,pan\n"
  for at, stray in strays {
    station = Int(stray.station) % targets.size
    near = targets[if stray.is_at_next { (station + 1) % targets.size } else { station }]
    step = (if stray.is_close { 10.0 } else { 30.0 }) / 128.0
    landings.push((station, near.moved(step * F64(stray.north), step * F64(stray.east))))
  }

  for at, target in targets {
    plan_rows.add("S{at},{target.latitude},{target.longitude},1,{if at % 4 < 2 { 1 } else { 2 }}\n")
    if at % 4 != 3 { landings.push((at, target)) }
  }

  for at, (station, landing) in landings {
    antenna = landing.moved(12.0, -9.0)
    releases.add("{at},S{station},0,{antenna.latitude},{antenna.longitude},9,b\n")
    sieves.add("{at},0,1,{if station % 4 == 1 { 1 } else { 0 }}\n")
  }

  draw_map(releases, sieves, plan_rows)
}

fn expect_each_stray_seen_or_counted(drawn: Drawn) {
  chart = drawn.page.chart
  expect drawn.page.count_in_heading("hidden under symbols") == chart.count_hidden()
  expect chart.marks.count(mark => mark.is_triangle()) + drawn.page.count_in_heading("not drawn")
    == drawn.survey.grabs.count((_, grab) => grab.is_off_target())

  // No name, dot or line can hide a triangle uncounted, since none is painted after one.
  first = chart.marks.find_where(mark => mark.is_triangle()) else return
  for mark in chart.marks[first..].filter(mark => mark.tag != "title") {
    is_scale_or_arrow = mark.title == "" and ["rect", "path"].has(mark.tag)
      or mark.text == "N"
      or mark.text.ends_with("m")
    expect mark.is_triangle() or mark.is_station() or is_scale_or_arrow
  }
}

test "every off-target grab shows on the map or is counted under its title" (
  crowd: Crowd,
  strays: List<Stray>,
) {
  set_time_limit(120s)
  expect_each_stray_seen_or_counted(crowd.draw(strays))
}

test "each off-target grab in a heap on and around one symbol shows or is counted" {
  set_time_limit(120s)
  (crowd, station, is_close) = (each(Crowd.all), each(0..4), each(false, true))
  strays = List.filled_by(100, at => Stray {
    station: u8(station),
    is_at_next: false,
    north: i8((1.27 * F64(at) * F64(at).sin()).to_int_clamped(-127, 127)),
    east: i8((1.27 * F64(at) * F64(at).cos()).to_int_clamped(-127, 127)),
    is_close,
  })

  expect_each_stray_seen_or_counted(crowd.draw(strays))
}
