// Reads a map from its page alone, with no help from the code that drew it. The geometry here
// repeats the program's on purpose.
import ../earth { Position }
import ../frame { Point }
import ./svg { Element }

pub data Page { text: Text, elements: List<Element>, chart: Chart }

pub fn Page.read(text: Str) -> Page {
  elements = svg.elements(text)
  chart = Chart.read(elements)
  Page { text, elements, chart }
}

// The texts above the chart, from the top down.
pub fn Page.heading(self) -> List<Text> {
  top = @chart.border.origin.y
  texts = @elements
    .filter(text => text.tag == "text" and text.center().y < top)
    .sorted_by(text => text.center().y)
  for at in 1..texts.size {
    expect texts[at].center().y - texts[at - 1].center().y >= 16.0
  }

  texts.map(text => text.text)
}

// The number before these words in the lines under the title, which never say 0.
pub fn Page.count_in_heading(self, words: Str) -> Int {
  lines = @heading().join(" ")
  sentence = lines.split('.').first_where(each => each.contains(words)) else return 0
  count = sentence.trim().cut(' ').0.to_int() else panic("the sentence starts with a number")
  expect count > 0
  count
}

pub data KeyRow { title: Text, limits: Text, ring: Text, disc: Text }

// Returns the rows from top to bottom. Each is two circles, with two texts level with them.
pub fn Page.key_rows(self) -> List<KeyRow> {
  right = @chart.border.origin.x + @chart.border.length("width")

  var rows = List<KeyRow>(), previous_y = 0.0
  for at in 0..@elements.size - 3 {
    [ring, disc, title, limits] = @elements[at..at + 4] else panic("there are four")
    if ring.tag != "circle" or disc.tag != "circle" or ring.origin.x < right { continue }
    if ring.length("r") < 13.0 { continue }  // The dashes and the line have tests of their own.

    y = ring.center().y
    expect disc.center() == ring.center() and disc.length("r") < ring.length("r")
    expect title.center().y.is_near(y, 5.0) and limits.center().y.is_near(y, 5.0)
    expect y > previous_y + 2.0 * ring.length("r")
    previous_y = y
    rows.push(KeyRow {
      title: title.text,
      limits: limits.text,
      ring: ring.get("fill"),
      disc: disc.get("fill"),
    })
  }

  rows
}

// Returns the lines of text beside the first such mark in either key.
pub fn Page.key_words(self, is_mark: fn(Element) -> Bool) -> List<Text> {
  keys = @elements.filter(element => element.origin != @chart.border.origin)
  mark = keys.first_where(is_mark) else panic("the keys lack that mark")
  keys
    .filter(text => text.tag == "text" and text.origin == mark.origin)
    .filter(text => text.center().y.is_near(mark.center().y, 12.0))
    .map(text => text.text)
}

// A line of the graticule: what its label says, and where it is on the page.
pub data Tick { degrees: F64, at: F64 }

// What's inside the map's border. The marks are in the order that they're painted.
pub data Chart {
  border: Element,
  marks: List<Element>,
  meridians: List<Tick>,
  parallels: List<Tick>,
}

fn Chart.read(all: [Element]) -> Chart {
  border = all.first_where(element => element.tag == "rect" and element.get("stroke") != "")
    else panic("the map has a border")
  marks = all.filter(element => element.origin == border.origin)

  var meridians = List<Tick>(), parallels = List<Tick>()
  for at, label in marks {
    if not label.text.contains("°") { continue }

    degrees = degrees_in(label.text)
    (from, to) = (marks[at - 1].point("x1", "y1"), marks[at - 1].point("x2", "y2"))
    if from.x == to.x {
      expect label.center().x == from.x
      meridians.push(Tick { degrees, at: from.x })
    } else {
      expect label.center().y == from.y and to.y == from.y
      parallels.push(Tick { degrees, at: from.y })
    }
  }

  Chart { border, marks, meridians, parallels }
}

fn degrees_in(label: Str) -> F64 {
  (digits, side) = label.cut_text("°")
  size = digits.to_float() else panic("a label starts with a number")
  if side == "S" or side == "W" { -size } else { size }
}

// The short way around, so that a survey may straddle the 180th meridian.
pub fn turn(from: F64, to: F64) -> F64 { to - from - 360.0 * ((to - from) / 360.0).round() }

fn along(ticks: [Tick], degrees: F64) -> F64 {
  (first, last) = (ticks[0], ticks[ticks.size - 1])
  first.at + (last.at - first.at) * turn(first.degrees, degrees) / turn(first.degrees, last.degrees)
}

pub fn apart(a: Point, b: Point) -> F64 { (a.x - b.x).hypot(a.y - b.y) }

// Whether the graticule puts `position` at `point`, to half a pixel, and that's inside the border.
pub fn Chart.shows(self, position: Position, point: Point) -> Bool {
  point.x.is_near(along(@meridians, position.longitude), 0.5)
    and point.y.is_near(along(@parallels, position.latitude), 0.5)
    and @encloses(point)
}

pub fn Chart.encloses(self, point: Point) -> Bool {
  middle = @border.center()
  point.x.is_near(middle.x, @border.length("width") / 2.0)
    and point.y.is_near(middle.y, @border.length("height") / 2.0)
}

// By the scale bar.
pub fn Chart.pixels_per_meter(self) -> F64 {
  at = @marks.find_last_where(mark => mark.text.ends_with(" m") or mark.text.ends_with(" km"))
    else panic("the scale bar is missing")
  (digits, unit) = @marks[at].text.cut(' ')
  length = digits.to_float() else panic("the scale bar has a length")
  @marks[at - 1].length("width") / length / if unit == "km" { 1000.0 } else { 1.0 }
}

// An off-target grab's is a triangle.
pub fn Chart.dots(self) -> List<Element> {
  @marks.filter(mark => {
    ["circle", "polygon"].has(mark.tag) and not mark.is_station() and not mark.is_target()
  })
}

// Returns the rings and discs of the stations, in that order for each.
pub fn Chart.symbols(self) -> List<Element> {
  @marks.filter(mark => mark.tag == "circle" and mark.is_station() and not mark.is_fringe())
}

// Returns the group that holds each station's symbol.
pub fn Chart.groups(self) -> List<Element> {
  @marks.filter(mark => mark.tag == "g" and mark.is_station())
}

// A station as it's seen on the page. `reach` takes in its fringe, and `label` is on the baseline.
pub data Seen { name: Text, center: Point, radius: F64, reach: F64, label: Point? }

pub fn Chart.stations(self) -> List<Seen> {
  labels = Map.of(@marks.filter(mark => mark.tag == "text"), mark => (mark.text, mark.center()))
  var seen = Map<Text, Seen>()
  for mark in @marks {
    if not ["circle", "polygon"].has(mark.tag) or not mark.is_station() { continue }

    (name, radius) = (mark.title.cut(':').0, mark.radius())
    edit station = seen.get_or_insert(name, Seen {
      name,
      center: mark.center(),
      radius,
      reach: radius,
      label: labels.get(name),
    })

    if mark.is_fringe() {
      station.reach = max(station.reach, radius + mark.length("stroke-width") / 2.0)
    }
  }

  seen.values()
}

pub fn Seen.overlaps_any(self, all: [Seen], gap: F64) -> Bool {
  all.any(other => {
    apart(@center, other.center) < @reach + other.reach + gap and other.name != @name
  })
}

// Where a reader finds that the station lies: at the end of its symbol's line, if it has one.
pub fn Chart.trace(self, symbol: Point) -> Point {
  line = @marks.first_where(mark => mark.is_leader() and mark.point("x1", "y1") == symbol)
  line?.point("x2", "y2") else symbol
}

// The share of the circle at this radius around station A that no later dot covers.
pub fn Chart.share_in_sight(self, radius: F64) -> F64 {
  ring = @marks.find_where(mark => mark.tag == "circle" and mark.title.starts_with("A:"))
    else panic("A has no symbol")
  center = @marks[ring].center()
  dots = @marks[ring..].filter(mark => mark.tag == "circle" and mark.get("r") == "2")
  points = List.filled_by(60, at => Point {
    x: center.x + radius * F64(at).cos(),
    y: center.y + radius * F64(at).sin(),
  })

  F64(points.count(point => dots.all(dot => apart(dot.center(), point) > 2.3))) / 60.0
}

// Counts the triangles that have a symbol painted over their centers.
pub fn Chart.count_hidden(self) -> Int {
  shapes = @marks.filter(mark => ["circle", "polygon"].has(mark.tag))
  diamonds = Set.of(shapes.filter(shape => shape.tag == "polygon").map(shape => shape.title))
  var hidden = 0
  for at, shape in shapes {
    if not shape.is_triangle() { continue }

    center = shape.center()
    later_symbols = shapes[at..].filter(later => later.is_station())
    if later_symbols.any(part => hides(part, center, diamonds.has(part.title))) { hidden += 1 }
  }

  hidden
}

// Whether one shape of a symbol hides a point. A disc hides all that's inside its fringe.
fn hides(part: Element, point: Point, is_diamond: Bool) -> Bool {
  (center, half_stroke) = (part.center(), part.length("stroke-width") / 2.0)
  if part.tag == "polygon" {
    along_axes = (point.x - center.x).abs() + (point.y - center.y).abs()
    return along_axes < part.radius() + half_stroke * F64(2.0).sqrt()
  }

  beyond = apart(center, point) - part.radius()
  (if is_diamond { beyond.abs() } else { beyond }) < half_stroke - 1e-6
}
