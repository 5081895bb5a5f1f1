// Draws the maps that several files of tests look at, and checks what they all have to show.
import random
import ../earth { Position }
import ../frame { Point }
import ../map
import ../survey { Survey }
import ./page { Page, apart }
import ./surveys { Files }

pub data Drawn { survey: Survey, page: Page }

pub fn draw_files(files: Files) -> Drawn {
  survey = files.survey()
  Drawn { survey, page: Page.read(map.render(survey)) }
}

// The boom reaches out 15 m. At each of the seconds 0 to 3, the ship has turned 100 degrees more.
pub fn draw_map(release_rows: Str, sieves: Str = "grab,63,pan", plan_rows: Str? = none) -> Drawn {
  motion_rows = "0,0,0,0\n1000,100,2,9\n2000,200,-2,0\n3000,300,0,-9"
  draw_files(Files.of(release_rows, motion_rows, "b,all,-12,9,5", sieves, plan_rows))
}

// Where the survey has a station, which is at its target if it has no position.
pub fn Drawn.true_position(self, name: Str) -> Position {
  station = @survey.stations.first_where(each => each.name == name) else panic("it's a station")
  (station.site?.position else station.target?.position) else panic("it has no place on the map")
}

pub const small_survey = """
  A1,bay,0,56.0000,-5.0000,9,b
  A2,bay,1000,56.0001,-5.0001,9,b
  B1,reef,2000,56.0009,-5.0004,9,b
  C1,shelf,3000,56.0003,-4.9970,9,b
  D1,sound,4000,56.0500,-5.0500,9,b
  """

// A1 is on target and A2 isn't. The reef is complete, and the shelf is unplanned. No grab was
// placed in the sound, and the cove was never visited.
pub fn draw_planned() -> Drawn {
  plan_rows = """
    bay,55.9999,-4.9999,10,2
    reef,56.0009,-5.0004,25,1
    sound,56.0012,-4.9985,20,1
    cove,55.9995,-4.9982,0,3
    """

  draw_map(small_survey, "grab,500,63,pan\nA1,0,1,1\nA2,1,0,0\nB1,0,1,0\nC1,0,1,0", plan_rows)
}

pub const assumed = "over 5% on the top sieve or in the pan"

// A station with one grab. `x` and `y` are about pixels, if the survey is 648 wide or 508 high.
pub data Plot {
  name: Text,
  x: F64,
  y: F64,
  has_dashes: Bool = false,
  outcome: Outcome = :unplanned,
}

// A station that was missed has no grab. There's no plan if all the stations are unplanned.
pub type Outcome = unplanned | complete | short | missed

pub fn draw_plots(plots: [Plot]) -> Drawn {
  var releases = "", sieves = "grab,500,63,pan\n", plan_rows = ""
  for at, plot in plots {
    fix = "{-plot.y / 1e4},{plot.x / 1e4}"
    if plot.outcome != :unplanned {
      plan_rows.add("{plot.name},{fix},20,{if plot.outcome == :complete { 1 } else { 2 }}\n")
    }

    if plot.outcome == :missed { continue }

    releases.add("{at},{plot.name},0,{fix},9,b\n")
    sieves.add("{at},0,1,{if plot.has_dashes { 1 } else { 0 }}\n")
  }

  draw_map(releases, sieves, if plan_rows.is_empty() { none } else { plan_rows[..] })
}

pub table Spread | pixels: F64 {
  one_spot       | 0.0
  blot           | 12.0
  patch          | 90.0
  basin          | 250.0
  everywhere     | 500.0
}

// `x` and `y` are in 255ths of the room that its spread leaves.
pub data Patch { x: u8, y: u8, spread: Spread }

// A reference station in a corner, and the others dealt out among the patches.
pub data Scatter { first: Patch, others: List<Patch>, seed: u8 }

pub fn Scatter.draw(self, count: Int, prefix: Str = "S", has_plan: Bool = false) -> Drawn {
  patches = @others.first_items(3) + [@first]
  var rng = random.new(@seed)
  var plots: List<Plot> = [Plot { name: "REF", x: 648.0, y: 508.0 }]
  for at in 1..count {
    Patch { x, y, spread } = patches[at % patches.size]
    plots.push(Plot {
      name: "{prefix}{at}",
      x: F64(x) / 255.0 * (648.0 - spread.pixels) + rng.float() * spread.pixels,
      y: F64(y) / 255.0 * (508.0 - spread.pixels) + rng.float() * spread.pixels,
      has_dashes: rng.below(3) == 0,
      outcome: if has_plan { Outcome.all[rng.below(4)] } else { :unplanned },
    })
  }

  draw_plots(plots)
}

pub type UpTo40 = Int where 1 <= it <= 40

pub fn expect_grabs_in_place(drawn: Drawn) {
  chart = drawn.page.chart
  dots = Map.of(chart.dots(), dot => (dot.title, dot))
  antennas = chart.marks.filter(mark => mark.tag == "rect" and mark.get("width") == "4")
  lines = chart.marks.filter(mark => mark.is_antenna_line())

  var seen = 0
  for name, grab in drawn.survey.grabs {
    :placed(landing) = grab.placement else continue
    if grab.check?.from_target is some(meters) and meters > 1000.0 { continue }

    dot = dots.get(name) else panic("a grab has no dot")
    expect (dot.tag == "polygon") == (grab.check?.verdict == :off_target)
    expect chart.shows(landing.position, dot.center())
    expect chart.shows(landing.antenna, antennas[seen].center())
    expect chart.shows(landing.antenna, lines[seen].point("x1", "y1"))
    expect chart.shows(landing.position, lines[seen].point("x2", "y2"))
    seen += 1
  }

  expect (chart.dots().size, antennas.size, lines.size) == (seen, seen, seen)
}

pub fn expect_each_seen_and_found(drawn: Drawn) {
  chart = drawn.page.chart
  seen = chart.stations()
  sites = seen.map(station => chart.trace(station.center))
  expect seen.size == drawn.survey.stations.size and not drawn.page.text.contains("symbols overlap")
  for at, station in seen {
    expect not station.overlaps_any(seen, 0.7)  // That's the width of two outlines.
    for side in [-station.reach, station.reach] {
      expect chart.encloses(Point { x: station.center.x + side, y: station.center.y + side })
    }

    expect chart.shows(drawn.true_position(station.name), sites[at])
    if sites[at] == station.center { continue }

    // It was moved, so a neighbor was in the way of its symbol, or of a name that has to be shown.
    for_name = if seen.size <= 40 { 12.0 * F64(station.name.char_count()) } else { 0.0 }
    expect sites.count(other => apart(other, sites[at]) < 2.0 * station.radius + 7.1 + for_name) > 1

    // Nothing covers the end of its line.
    expect seen.all(other => apart(other.center, sites[at]) > other.reach + 2.0)
    expect not seen.any(other => {
      other.label is some(label)
        and label.x.is_near(sites[at].x, 4.0 * F64(other.name.char_count()) + 2.0)
        and (label.y - 4.0).is_near(sites[at].y, 8.0)
    })
  }

  // No line is drawn over a symbol.
  expect chart.marks.find_last_where(mark => mark.tag == "line") is some(line)
    and not chart.marks[..line].any(mark => mark.is_station())
  expect_grabs_in_place(drawn)
}
