// Whole maps with off-target grabs, each of which has to show or be counted under the title.
import ./earth { Position }
import ./helpers/maps { Drawn, draw_map, draw_planned, expect_grabs_in_place }
import ./helpers/page { Page }

test "an off-target grab is a triangle, as the key says" {
  page = draw_planned().page
  dots = page.chart.dots()
  expect dots.map(dot => "{dot.title} {dot.tag}")
    == ["A1 circle", "B1 circle", "C1 circle", "A2 polygon"]
  expect dots[3].corners().size == 3
  expect page.key_words(mark => mark.tag == "polygon" and mark.get("fill") == dots[3].get("fill"))
    == ["grab that landed off target,", "and counts for nothing"]
}

// A2 lands at B, and A3 is too far away to draw.
test "pointing at a symbol says how many of its own grabs landed off target" {
  releases = """
    A1,A,0,0,0,9,b
    A2,A,0,0.001,0,9,b
    A3,A,0,1,0,9,b
    A4,A,4000,1,0,9,b
    B1,B,0,0.001,0,9,b
    C1,C,0,0.003,0,9,b
    """

  page = draw_map(releases, plan_rows: "A,0,0,20,1\nB,0.001,0,20,1\nC,0.002,0,20,1").page
  groups = page.chart.groups()
  expect groups.map(group => group.title) == [
    "A: no usable sample; short by 1; 2 grabs landed off target",
    "B: no usable sample; short by 1",
    "C: no grab landed on target; short by 1; 1 grab landed off target",
  ]
}

// The grab lands 12 m south and 9 m east of the antenna.
test "an off-target grab is drawn up to 1,000 m from its target, and an unplanned one anywhere" {
  (station, meters, is_drawn) =
    each(("A", 1000.004, true), ("A", 1000.006, false), ("X", 9000.0, true))
  target = Position { latitude: 0.0, longitude: 0.0 }.moved(meters - 12.0, 9.0)
  drawn = draw_map("G,{station},0,0,0,9,b", plan_rows: "A,{target.latitude},{target.longitude},5,1")
  expect (drawn.page.chart.dots().size == 1) == is_drawn
  expect drawn.page.text.contains("not drawn") != is_drawn
  expect_grabs_in_place(drawn)
}

test "a wild fix leaves no mark on the chart, but its symbol and the heading count it" {
  (releases, plan_rows) = ("A1,A,0,56,-5,9,b\n", "A,56,-5,20,1")
  (wild, summary, words) = each(
    ("A2,A,0,0,0,9,b", "2 of 2 grabs placed. Positions", "1 off-target grab is"),
    ("A2,A,0,0,0,9,b\nA3,A,0,56,5,9,b", "3 of 3 grabs placed. Positions", "2 off-target grabs are"),
  )

  page = draw_map(releases + wild, plan_rows: plan_rows).page
  on_pointing = "short by 1; {wild.lines().size.with_noun("grab")} landed off target"
  tame = draw_map(releases, plan_rows: plan_rows).page.text
  counted = Page.read(tame.replace("short by 1", on_pointing))
  expect page.chart == counted.chart
  expect page.heading()[1].starts_with(summary)
  expect page.heading()[2]
    == "0 of 1 planned station complete. {words} over 1,000 m away, and not drawn."
}

test "off-target grabs go beneath a symbol if over six lie on it" {
  count = each(6, 7)
  var releases = ""
  for at in 0..count { releases.add("stray{at},B,0,0.00001,0,9,b\n") }

  marks = draw_map(releases, plan_rows: "A,-0.0001,0.00008,0,1\nB,0.001,0,0,1").page.chart.marks
  expect marks.find_where(mark => mark.title == "stray0") is some(stray)
    and marks.find_where(mark => mark.title.starts_with("A:")) is some(symbol)
    and (stray < symbol) == (count == 7)
}

// The stations are 500 m apart, with two grabs each. At every tenth, one lands 45 m off.
test "a line under the title counts the triangles that a large map's symbols hide" {
  var releases = "", plan_rows = ""
  for at in 0..225 {
    target =
      Position { latitude: 56.0, longitude: -5.0 }.moved(500.0 * F64(at / 15), 500.0 * F64(at % 15))
    plan_rows.add("S{at},{target.latitude},{target.longitude},25,2\n")
    for grab, miss in [0.0, if at % 10 == 0 { 45.0 } else { 0.0 }] {
      antenna = target.moved(12.0, miss - 9.0)
      releases.add("G{at}-{grab},S{at},0,{antenna.latitude},{antenna.longitude},9,b\n")
    }
  }

  expect draw_map(releases, plan_rows: plan_rows).page.heading()[2]
    == "0 of 225 planned stations complete. 23 off-target grabs hidden under symbols."
}

// A grab that's logged under one station, and lands near that or the next. `north` and `east` are
// in 128ths of its spread. The survey is 648 m wide, so a meter is about a pixel.
data Stray { station: u8, is_at_next: Bool, north: i8, east: i8, is_close: Bool }

table Crowd | stations: Int | meters_apart: F64 {
  roomy     | 6             | 90.0
  shrunk    | 60            | 24.0
  moved     | 12            | 3.0
  heaped    | 301           | 7.0
}

// By turns, a station is complete, has dashes, is short, or has no grab on target.
fn Crowd.draw(self, strays: [Stray]) -> Drawn {
  origin = Position { latitude: 0.0, longitude: 0.0 }
  var targets = List.filled_by(@stations - 1, at => {
    origin.moved(@meters_apart * F64(at / 5), @meters_apart * F64(at % 5))
  })

  targets.push(origin.moved(508.0, 648.0))

  var landings = List<(Int, Position)>()
  var plan_rows = ""
  var releases = ""
  var sieves = "grab,500,63,pan\n"
  for at, stray in strays {
    station = Int(stray.station) % targets.size
    near = targets[if stray.is_at_next { (station + 1) % targets.size } else { station }]
    step = (if stray.is_close { 10.0 } else { 30.0 }) / 128.0
    landings.push((station, near.moved(step * F64(stray.north), step * F64(stray.east))))
  }

  for at, target in targets {
    plan_rows.add("S{at},{target.latitude},{target.longitude},1,{if at % 4 < 2 { 1 } else { 2 }}\n")
    if at % 4 != 3 { landings.push((at, target)) }
  }

  for at, (station, landing) in landings {
    antenna = landing.moved(12.0, -9.0)
    releases.add("{at},S{station},0,{antenna.latitude},{antenna.longitude},9,b\n")
    sieves.add("{at},0,1,{if station % 4 == 1 { 1 } else { 0 }}\n")
  }

  draw_map(releases, sieves, plan_rows)
}

fn expect_each_stray_seen_or_counted(drawn: Drawn) {
  chart = drawn.page.chart
  expect drawn.page.count_in_heading("hidden under symbols") == chart.count_hidden()
  expect chart.marks.count(mark => mark.is_triangle()) + drawn.page.count_in_heading("not drawn")
    == drawn.survey.grabs.count((_, grab) => grab.is_off_target())

  // No name, dot or line can hide a triangle uncounted, since none is painted after one.
  first = chart.marks.find_where(mark => mark.is_triangle()) else return
  for mark in chart.marks[first..].filter(mark => mark.tag != "title") {
    is_scale_or_arrow = mark.title == "" and ["rect", "path"].has(mark.tag)
      or mark.text == "N"
      or mark.text.ends_with("m")
    expect mark.is_triangle() or mark.is_station() or is_scale_or_arrow
  }
}

test "every off-target grab shows on the map or is counted under its title" (
  crowd: Crowd,
  strays: List<Stray>,
) {
  set_time_limit(120s)
  expect_each_stray_seen_or_counted(crowd.draw(strays))
}

test "each off-target grab in a heap on and around one symbol shows or is counted" {
  set_time_limit(120s)
  (crowd, station, is_close) = (each(Crowd.all), each(0..4), each(false, true))
  strays = List.filled_by(100, at => Stray {
    station: u8(station),
    is_at_next: false,
    north: i8((1.27 * F64(at) * F64(at).sin()).to_int_clamped(-127, 127)),
    east: i8((1.27 * F64(at) * F64(at).cos()).to_int_clamped(-127, 127)),
    is_close,
  })

  expect_each_stray_seen_or_counted(crowd.draw(strays))
}
