// Whole maps of crowded stations: which symbols move or overlap, and which are named.
import ./frame { Point }
import ./helpers/maps {
  Drawn, Outcome, Plot, Scatter, UpTo40, draw_files, draw_map, draw_plots,
  expect_each_seen_and_found,
}
import ./helpers/page { apart }
import ./helpers/surveys { Files }
import ./marks { pixels }

test "the example's stations have room, and stay where they lie" {
  drawn = draw_files(Files.example())
  chart = drawn.page.chart
  for at, seen in chart.stations() {
    expect drawn.survey.stations[at].site is some(site) and chart.shows(site.position, seen.center)
    expect seen.radius == 17.0 and seen.label is not none
    expect (seen.reach > seen.radius) == ["S01", "S05", "S12"].has(seen.name)
  }
}

const reference_10_km_north = "R1,REF,2026-06-01T09:04:17.436Z,56.55,-5.478,30,crane"

const close_pair = """
  A1,A,0,56.46,-5.48,20,b
  B1,B,0,56.46027,-5.48,20,b
  R1,REF,0,56.73,-5.48,20,b
  """

test "a distant reference station costs the others neither their room, names nor size" {
  drawn = if each(false, true) {
    draw_files(Files.example(reference_10_km_north))
  } else {
    draw_map(close_pair)
  }

  seen = drawn.page.chart.stations()
  expect seen.size == drawn.survey.stations.size
  expect not seen.any(station => station.overlaps_any(seen, 0.0))
  expect seen.all(station => station.label is not none and station.radius >= 10.0)
}

test "a moved symbol's line ends in a cross that's named, and the key explains it" {
  page = draw_map(close_pair).page
  chart = page.chart
  end = chart.trace(chart.stations()[0].center)
  (x, y) = (end.x - chart.border.origin.x, end.y - chart.border.origin.y)
  cross = chart.marks.first_where(mark => mark.title == "A lies here") else panic("A has no cross")
  expect cross.get("d")
    == "M{pixels(x - 4.0)} {pixels(y)} H{pixels(x + 4.0)} M{pixels(x)} {pixels(y - 4.0)} V{pixels(y + 4.0)}"

  expect page.key_words(mark => mark.is_leader())
    == ["symbol moved aside, with a line", "to the station's true position"]
}

test "each of up to 40 stations is seen and found, however they lie" (
  scatter: Scatter,
  count: UpTo40,
) {
  set_time_limit(120s)
  expect_each_seen_and_found(scatter.draw(count))
}

test "each of up to 300 stations is seen and found, however they lie" (
  scatter: Scatter,
  is_full: Bool,
) {
  set_time_limit(120s)
  count = if is_full { 300 } else { 41 + Int(scatter.seed) }
  expect_each_seen_and_found(scatter.draw(count, has_plan: each(false, true)))
}

// The chart is about 4 pixels to a meter, so B is just where A's label would go.
test "a label keeps off another station's symbol" {
  page = draw_map("A1,A,0,0.001,0,9,b\nB1,B,0,0.0009,0,9,b\nC1,C,0,0,0,9,b").page
  label = page.chart.marks.first_where(mark => mark.text == "A") else panic("A has no label")
  expect label.center().y < page.chart.symbols()[0].center().y
}

// A name is a prefix and up to two digits. `letter` is how wide its letters are in bold Arial.
table Naming | prefix: Str    | letter: F64 {
  brief      | "S"            | 8.0
  narrow     | "iiiiii"       | 3.3
  ordinary   | "Stn-00"       | 6.7
  round      | "OOOOOO"       | 9.3
  widest     | "WWWWWW"       | 11.3
  chinese    | "海底調査地点" | 12.0
}

// The box that a label's letters fill, which are 9 pixels high.
// `overrun` is how far they may reach into another label's, on each side.
data Letters { middle: Point, half_width: F64, overrun: F64 }

fn Letters.gap_to(self, point: Point) -> F64 {
  max((point.x - @middle.x).abs() - @half_width, 0.0)
    .hypot(max((point.y - @middle.y).abs() - 4.5, 0.0))
}

fn expect_each_named(drawn: Drawn, naming: Naming) {
  chart = drawn.page.chart
  seen = chart.stations()
  var earlier = List<Letters>()
  for station in seen {
    expect station.radius >= 10.0 and station.label is not none

    foot = station.label else continue
    count = station.name.char_count()
    digits = station.name.char_list().count(letter => letter.is_digit())
    letters = Letters {
      middle: Point { x: foot.x, y: foot.y - 4.0 },
      half_width: if station.name == "REF" {
        12.0
      } else {
        (F64(count - digits) * naming.letter + F64(digits) * 6.7) / 2.0
      },
      // Six Os and a digit are half a pixel wider than the layout's estimate. See NOTES.md.
      overrun: if naming == :round and digits == 1 { 0.251 } else { 0.0 },
    }

    for side in [-1.0, 1.0] {
      expect chart.encloses(Point {
        x: foot.x + side * letters.half_width,
        y: letters.middle.y + side * 5.0,
      })
    }

    expect letters.gap_to(station.center) > station.radius
    for other in seen.filter(other => other.name != station.name) {
      expect apart(letters.middle, station.center) < apart(letters.middle, other.center)
      expect apart(foot, station.center) < apart(foot, other.center)
      expect letters.gap_to(station.center) < letters.gap_to(other.center)
    }

    expect not earlier.any(other => {
      room = other.half_width + letters.half_width - other.overrun - letters.overrun
      other.middle.x.is_near(foot.x, room) and other.middle.y.is_near(letters.middle.y, 11.0)
    })

    earlier.push(letters)
  }
}

test "each of up to 40 stations is large, and named nearest its own symbol, however they lie" (
  scatter: Scatter,
  count: UpTo40,
  naming: Naming,
) {
  set_time_limit(120s)
  drawn = scatter.draw(each(count, 40), naming.prefix, has_plan: each(false, true))
  expect_each_named(drawn, naming)
  expect_each_seen_and_found(drawn)
}

table Pattern | columns: Int {
  north_south | 1
  grid        | 6
  east_west   | 39
}

// The spacing is in quarters of a pixel.
fn Pattern.draw(self, naming: Naming, spacing: u8) -> Drawn {
  step = F64(spacing) / 4.0
  plots = List.filled_by(39, at => Plot {
    name: "{naming.prefix}{at}",
    x: step * F64(at % @columns),
    y: step * F64(at / @columns),
  })

  draw_plots(plots + [Plot { name: "REF", x: 648.0, y: 508.0 }])
}

test "each station on a transect or a grid is large, named and found, however close its rows" (
  naming: Naming,
  pattern: Pattern,
  spacing: u8,
) {
  set_time_limit(120s)
  drawn = pattern.draw(naming, spacing)
  expect_each_named(drawn, naming)
  expect_each_seen_and_found(drawn)
}

test "names of round capitals that only just fit run together by no more than half a pixel" {
  drawn = Pattern.grid.draw(:round, each(249, 250))
  expect_each_named(drawn, :round)
  expect_each_seen_and_found(drawn)
}

test "above 40 stations, any label that's shown is nearest its own symbol" (
  scatter: Scatter,
  naming: Naming,
) {
  set_time_limit(120s)
  seen = scatter.draw(41 + 2 * Int(scatter.seed), naming.prefix).page.chart.stations()
  for station in seen {
    foot = station.label else continue
    middle = Point { x: foot.x, y: foot.y - 4.0 }
    expect seen.all(other => apart(middle, station.center) < apart(middle, other.center) + 0.2)
  }
}

// Twenty to a row.
fn in_rows(count: Int) -> List<Plot> {
  List.filled_by(count, at => Plot {
    name: "S{at}",
    x: 30.0 * F64(at % 20),
    y: 36.0 * F64(at / 20),
  })
}

test "above 300 stations, two that overlap get no label, and the heading counts them" {
  page = draw_plots(in_rows(300) + [Plot { name: "twin", x: 1.0, y: 0.0 }]).page
  seen = page.chart.stations()
  expect seen[0].label is none and seen[300].label is none and seen[1].label is not none
  expect page.text.contains(">301 of 301 grabs placed. 2 symbols overlap. Positions")
}

// The rows leave a few pixels between symbols, which two rims take up.
test "symbols that only their rims overlap are counted, and have no label" {
  outcome = each(Outcome.complete, Outcome.short)
  var plots = in_rows(301)
  for edit plot in plots { plot.outcome = :complete }
  for edit plot in plots[..2] { plot.outcome = outcome }

  page = draw_plots(plots).page
  seen = page.chart.stations()
  expect 0.0 < apart(seen[0].center, seen[1].center) - 2.0 * seen[0].radius < 6.0
  expect (seen[0].label is none) == (outcome == :short)
  expect page.text.contains("symbols overlap") == (outcome == :short)
}

test "above 300 stations, no overlapped symbol has a label, and the heading counts them" (
  scatter: Scatter,
) {
  set_time_limit(120s)
  drawn = scatter.draw(301, has_plan: each(false, true))
  seen = drawn.page.chart.stations()
  overlapped = seen.filter(station => station.overlaps_any(seen, -1e-6))
  expect seen.size == 301 and overlapped.all(station => station.label is none)
  expect drawn.page.text.contains("placed. {overlapped.size} symbols overlap. ")
  for station in seen {
    expect drawn.page.chart.shows(drawn.true_position(station.name), station.center)
  }
}
