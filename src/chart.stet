// Draws what's inside the map's frame: the stations and the grabs, over a graticule.
import markup
import ./cover
import ./earth { Position }
import ./frame { Frame, Point }
import ./grain { Statistics }
import ./layout { Pin, Spot }
import ./marks { pixels }
import ./release { Landing }
import ./survey { Station }
import ./symbol { Colors, Shape, Symbol, size_color, sorting_color }

pub data DrawnGrab { name: Text, landing: Landing, is_off_target: Bool }

pub data Chart {
  contents: Html,
  overlapping: Int = 0,  // How many symbols overlap another.
  hidden: Int = 0,       // How many triangles have a symbol over their centers.
}

pub fn draw(grabs: [DrawnGrab], stations: [Station], stack: grain.Stack) -> Chart {
  view = fit_frame(grabs, stations) else return Chart {
    contents: `<text x="380" y="310" text-anchor="middle" font-size="16">No grab could be placed.</text>`,
  }

  dots = grabs.map(grab => Dot { grab, center: view.point(grab.landing.position) })
  Arrangement { figures, radius, overlapping } = arrange(stations, stack, view, dots)

  var layers = Layers {}
  for station in stations { layers.add_target(station, view) }
  for figure in figures { layers.add_figure(figure, radius) }
  for dot in dots { layers.add_dot(dot, view) }

  contents: Html = """
    {draw_graticule(view)}
    {layers.paint(radius)}
    {draw_scale(view.scale_bar())}
    """

  Chart { contents, overlapping, hidden: count_hidden(dots, figures, radius) }
}

// Returns none if there's nothing to draw.
fn fit_frame(grabs: [DrawnGrab], stations: [Station]) -> Frame? {
  targets = stations.filter_map(station => station.target)
  if grabs.is_empty() and targets.is_empty() { return none }

  // A site is a mean on the globe, so it may lie outside the latitudes and longitudes of its grabs.
  var positions = stations.filter_map(station => symbol_position(station))
  for target in targets { positions.push(target.position) }
  for grab in grabs {
    positions.extend([grab.landing.antenna, grab.landing.position])
  }

  var view = Frame.around(positions)
  for target in targets { view.make_room(target.position, target.tolerance) }
  view
}

// A planned station that has no position is shown at its target.
fn symbol_position(station: Station) -> Position? {
  station.site?.position else station.target?.position
}

// A grab on the chart. It's drawn as a triangle if it's off target.
data Dot { grab: read DrawnGrab, center: Point }

// A station on the chart.
data Figure {
  station: read Station,
  statistics: Statistics?,
  pin: Pin,
  spot: Spot,
  is_over_dots: Bool = false,
}

// The figure stands at its true position. Returns none for a station that has no symbol.
fn Figure.of(station: Station, stack: grain.Stack, view: Frame) -> Figure? {
  site = marks.as_printed(view.point(try symbol_position(station)))
  statistics = stack.statistics(station.sample)
  shape = Shape {
    is_diamond: station.site is none,
    has_rim: station.standing is some(:short(_)),
    has_dashes: statistics?.is_extrapolated == true,
  }

  Figure {
    station,
    statistics,
    pin: Pin { name: station.name, site, shape },
    spot: Spot { center: site },
  }
}

fn Figure.symbol(self) -> Symbol { Symbol { center: @spot.center, shape: @pin.shape } }

data Arrangement { figures: List<Figure>, radius: F64, overlapping: Int }

// Sizes the symbols, moves the crowded ones aside, and lifts over the dots those that need it.
fn arrange(stations: [Station], stack: grain.Stack, view: Frame, dots: [Dot]) -> Arrangement {
  var figures = stations.filter_map(station => Figure.of(station, stack, view))
  layout.Layout { radius, spots, overlapping } = layout.arrange(figures.map(figure => figure.pin))
  for at, spot in spots {
    figures[at].spot = spot
    figures[at].is_over_dots = would_dots_hide(spot.center, radius, dots)
  }

  Arrangement { figures, radius, overlapping }
}

// This many dots cover at most about half of a full-sized symbol's disc.
const most_dots = 12

// Whether the dots could hide the colors of a symbol that's here. A triangle covers as much as two.
fn would_dots_hide(center: Point, radius: F64, dots: [Dot]) -> Bool {
  if radius < layout.full_radius { return true }

  var count = 0
  for dot in dots {
    if dot.center.distance_to(center) >= layout.full_radius { continue }

    count += if dot.grab.is_off_target { 2 } else { 1 }
    if count > most_dots { return true }
  }

  false
}

// Counts the triangles that a symbol is painted over.
fn count_hidden(dots: [Dot], figures: [Figure], radius: F64) -> Int {
  triangles =
    dots.filter_map(dot => if dot.grab.is_off_target { marks.as_printed(dot.center) } else { none })
  covers = figures.filter_map(figure => if figure.is_over_dots { figure.symbol() } else { none })
  cover.count_covered(triangles, covers, radius)
}

// The chart's marks, sorted by kind so that `paint` can put them in order.
data Layers {
  targets: List<Html> = [],
  antennas: List<Html> = [],
  leaders: List<Html> = [],
  under_dots: List<Html> = [],  // Symbols. There are none here once they've shrunk.
  dots: List<Html> = [],
  triangles: List<Html> = [],
  over_dots: List<Html> = [],  // The rest of the symbols.
  labels: List<Html> = [],
}

// This is the whole order of painting, from the bottom up. Two rules depend on it:
// - A station's colors can be seen, since no line crosses a symbol, and one that dots or triangles
//   would hide goes over them.
// - An off-target grab shows or is counted, since only those symbols go over the triangles, and
//   `count_hidden` counts what they cover. So the names are on top only if there's no triangle.
fn Layers.paint(self, radius: F64) -> Html {
  names: Html = """

    <g text-anchor="middle" font-weight="bold" stroke="#f1f6f9" stroke-width="3" paint-order="stroke">
    {@labels}</g>
    """

  is_full_size = radius == layout.full_radius
  has_triangles = not @triangles.is_empty()
  above_antennas: Html = match (is_full_size, has_triangles) {
    (true, true) => "{@leaders}{@under_dots}{@dots}{names}{@triangles}{@over_dots}"
    (true, false) => "{@leaders}{@under_dots}{@dots}{@over_dots}{names}"
    (false, true) => "{@dots}{@leaders}{names}{@triangles}{@over_dots}"
    (false, false) => "{@dots}{@leaders}{@over_dots}{names}"
  }

  "{@targets}{@antennas}\n{above_antennas}"
}

fn Layers.add_target(edit self, station: Station, view: Frame) {
  target = station.target else return
  @targets.push(
    marks.draw_target(station.name, view.point(target.position), view.pixels(target.tolerance))
  )
}

fn Layers.add_figure(edit self, figure: Figure, radius: F64) {
  edit symbols = if figure.is_over_dots { @over_dots } else { @under_dots }
  symbols.push(figure.draw(radius))

  Figure { pin, spot, .. } = figure
  if spot.center != pin.site {
    @leaders.push(marks.draw_leader(pin.name, spot.center, pin.site))
  }

  if spot.label is some(label) { @labels.push(marks.draw_label(pin.name, label.center)) }
}

fn Layers.add_dot(edit self, dot: Dot, view: Frame) {
  Dot { grab, center } = dot
  @antennas.push(marks.draw_antenna(view.point(grab.landing.antenna), center))
  if grab.is_off_target {
    @triangles.push(marks.draw_off_target(grab.name, marks.as_printed(center)))
  } else {
    @dots.push(marks.draw_landing(grab.name, center))
  }
}

fn Figure.draw(self, radius: F64) -> Html {
  colors = if @statistics is some(measured) {
    Colors {
      disc: size_color(measured.size_class()),
      ring: sorting_color(measured.sorting_class()),
    }
  } else {
    Colors {}
  }

  words = describe(@station, @statistics)
  "<g><title>{@station.name}: {words}</title>{@symbol().draw(radius, colors)}</g>\n"
}

// What pointing at a station's symbol shows after its name.
fn describe(station: Station, statistics: Statistics?) -> Text {
  var words: Text = match statistics {
    some(measured) => "{measured.size_class().title}, {measured.sorting_class().title}"
    none if station.site is none => station.unplaced_note()
    none => if station.is_bare { "no sediment" } else { "no usable sample" }
  }

  if statistics?.is_extrapolated == true { words.add("; {grain.extrapolated_note}") }
  if station.site?.is_scattered == true { words.add("; {survey.scattered_note}") }
  if station.standing is some(standing) { words.add("; {standing.text()}") }
  if station.off_target > 0 {
    words.add("; {station.off_target.with_noun("grab")} landed off target")
  }

  words
}

fn draw_graticule(view: Frame) -> Html {
  var lines = List<Html>()
  for meridian in view.meridians() {
    x = pixels(meridian.at)
    lines.push("""
      <line x1="{x}" x2="{x}" y2="{pixels(frame.height)}" stroke="#cfdce4"/>
      <text x="{x}" y="{pixels(frame.height + 18.0)}" text-anchor="middle">{meridian.label}</text>

      """)
  }

  for parallel in view.parallels() {
    y = pixels(parallel.at)
    lines.push("""
      <line y1="{y}" y2="{y}" x2="{pixels(frame.width)}" stroke="#cfdce4"/>
      <text x="-7" y="{y}" dy="4" text-anchor="end">{parallel.label}</text>

      """)
  }

  "{lines}"
}

fn draw_scale(bar: frame.ScaleBar) -> Html {
  """
    <rect x="14" y="{pixels(frame.height - 14.0)}" width="{pixels(bar.pixels)}" height="4"/>
    <text x="{pixels(bar.pixels + 20.0)}" y="{pixels(frame.height - 8.0)}">{bar.label}</text>
    <path d="M18 10 l6 18 l-6 -4 l-6 4 z"/><text x="18" y="42" text-anchor="middle">N</text>
    """
}
