// Reads back the SVG that map.stet writes, so that tests can look at it as a person would.
import ../frame { Point }

pub data Element {
  tag: Text,
  attributes: Map<Text, Text>,
  text: Text,
  title: Text,    // What pointing at it shows, which is its own title or else its group's.
  origin: Point,  // Where its groups have moved it to on the page.
}

// Returns them in the order that they're painted.
pub fn elements(svg: Str) -> List<Element> {
  var found = List<Element>(), open = List<Int>()
  for piece in svg.split('<') {
    (inside, some(text)) = piece.cut('>') else continue
    if inside.starts_with("/") {
      closed = open.pop() else panic("a tag is closed that wasn't opened")
      if inside != "/{found[closed].tag}" { panic("the wrong tag is closed") }
      continue
    }

    (tag, rest) = inside.cut(' ')
    var element = Element {
      tag,
      attributes: attributes(rest else ""),
      text,
      title: "",
      origin: Point { x: 0.0, y: 0.0 },
    }

    if open.last() is some(parent) {
      if tag == "title" and found[parent].tag != "svg" { found[parent].title = text }
      element.title = found[parent].title
      element.origin = found[parent].inner_origin()
    }

    if not inside.ends_with("/") { open.push(found.size) }
    found.push(element)
  }

  if not open.is_empty() { panic("a tag is left open") }
  found
}

fn attributes(text: Str) -> Map<Text, Text> {
  var found = Map<Text, Text>()
  for pair in text.split('"').list().chunks(2) {
    if pair is [name, value] { found[name.trim().trim_suffix("=")] = value }
  }

  found
}

fn number(text: Str) -> F64 { text.to_float() else panic("a length isn't a number") }

fn Element.inner_origin(self) -> Point {
  transform = @attributes.get("transform") else return @origin
  (x, some(y)) = transform.trim_prefix("translate(").trim_suffix(")").cut(' ')
    else panic("only translations are understood")
  Point { x: @origin.x + number(x), y: @origin.y + number(y) }
}

pub fn Element.get(self, name: Str) -> Text { @attributes.get(name) else "" }

// As in SVG, a length that's left out is 0.
pub fn Element.length(self, name: Str) -> F64 { number(@attributes.get(name) else "0") }

// Returns the place on the page that two of its attributes give.
pub fn Element.point(self, x: Str, y: Str) -> Point {
  Point { x: @origin.x + @length(x), y: @origin.y + @length(y) }
}

// A polygon's corners on the page.
pub fn Element.corners(self) -> List<Point> {
  points = @get("points")
  points.split(' ').map(pair => {
    (x, some(y)) = pair.cut(',') else panic("a corner has two numbers")
    Point { x: @origin.x + number(x), y: @origin.y + number(y) }
  })
}

// How far a circle or a polygon reaches from its center.
pub fn Element.radius(self) -> F64 {
  if @tag == "circle" { return @length("r") }
  @corners().map(corner => corner.distance_to(@center()).round_to(1)).max() else 0.0
}

pub fn Element.center(self) -> Point {
  if @tag == "circle" { return @point("cx", "cy") }
  if @tag == "line" {
    (from, to) = (@point("x1", "y1"), @point("x2", "y2"))
    return Point { x: (from.x + to.x) / 2.0, y: (from.y + to.y) / 2.0 }
  }

  if @tag == "polygon" {
    corners = @corners()
    mean = Point {
      x: corners.sum(at => at.x) / F64(corners.size),
      y: corners.sum(at => at.y) / F64(corners.size),
    }

    return Point { x: mean.x.round_to(1), y: mean.y.round_to(1) }
  }

  corner = @point("x", "y")
  Point { x: corner.x + @length("width") / 2.0, y: corner.y + @length("height") / 2.0 }
}

const leader_color = "#e0201b"
const antenna_color = "#8c9ba5"

// Whether it's a station's symbol, or a part of one.
pub fn Element.is_station(self) -> Bool { @title.contains(":") }

pub fn Element.is_target(self) -> Bool { @title.starts_with("target for ") }

// Whether it's a symbol's dashes or its rim.
pub fn Element.is_fringe(self) -> Bool { @tag == "circle" and @get("fill") == "none" }

pub fn Element.is_dashed(self) -> Bool { @get("stroke-dasharray") != "" }

pub fn Element.is_rim(self) -> Bool { @is_fringe() and @get("stroke") == "#ff9500" }

pub fn Element.is_triangle(self) -> Bool { @tag == "polygon" and not @is_station() }

pub fn Element.is_leader(self) -> Bool { @tag == "line" and @get("stroke") == leader_color }

pub fn Element.is_antenna_line(self) -> Bool { @tag == "line" and @get("stroke") == antenna_color }
