// Draws the map. A station is a disc colored by its mean size, in a ring colored by its sorting.
import markup
import ./cover
import ./earth { Position }
import ./frame { Frame, Point }
import ./grain
import ./key
import ./layout { Pin }
import ./marks { blank, ink, pixels }
import ./release { Landing }
import ./survey { Grab, Station, Survey }
import ./symbol { Colors, Shape, Symbol, size_color, sorting_color }

// This many landing dots cover at most about half of a full-sized symbol's disc.
const most_dots = 12

pub fn render(survey: Survey) -> Text {
  drawn = grabs_to_draw(survey.grabs)
  Picture { chart, overlapping, hidden } = draw_survey(drawn, survey.stations, survey.stack)
  overlaps = if overlapping == 0 { "" } else { " {overlapping.with_commas()} symbols overlap." }

  placed = survey.count_placed()
  unplaced = survey.grabs.size - placed
  left_off = if unplaced == 0 {
    ""
  } else {
    " The table lists the {unplaced.with_commas()} left off."
  }

  // A plan needs a second line under the title, and more of the key below the chart.
  (height, title_y, summary_y) = if survey.has_plan { (800, 28, 48) } else { (740, 38, 60) }
  about_plan: Html = if survey.has_plan {
    "{draw_plan_summary(survey, placed - drawn.size, hidden)}{key.draw_for_plan()}"
  } else {
    ""
  }

  svg: Html = """
    <svg xmlns="http://www.w3.org/2000/svg" width="1140" height="{height}" viewBox="0 0 1140 {height}" font-family="sans-serif" font-size="12" fill="{ink}">
    <title>Mean grain size and sorting</title>
    <rect width="1140" height="{height}" fill="{blank}"/>
    <text x="90" y="{title_y}" font-size="21" font-weight="bold">Mean grain size and sorting</text>
    <text x="90" y="{summary_y}" font-size="13">{placed.with_commas()} of {survey.grabs.size.with_noun("grab", "grabs")} placed.{left_off}{overlaps} Positions on WGS 84; statistics after Folk and Ward.</text>
    <g transform="translate(90 76)">
    <rect width="{pixels(frame.width)}" height="{pixels(frame.height)}" fill="#f1f6f9" stroke="{ink}"/>
    {chart}
    </g>
    <g transform="translate(876 76)">
    {key.draw()}
    </g>{about_plan}
    </svg>

    """

  svg.xml()
}

fn draw_plan_summary(survey: Survey, too_far: Int, hidden: Int) -> Html {
  not_drawn = if too_far == 0 {
    ""
  } else {
    " {too_far.with_noun("off-target grab is", "off-target grabs are")} over {max_miss_meters.with_commas()} m away, and not drawn."
  }

  not_seen = if hidden == 0 {
    ""
  } else {
    " {hidden.with_noun("off-target grab")} hidden under symbols."
  }

  """

    <text x="90" y="66" font-size="13">{survey.progress()}.{not_drawn}{not_seen}</text>
    """
}

data Placed { name: Text, landing: Landing, is_off_target: Bool }

// A grab that missed its target by more than this isn't drawn, since a wild fix such as 0,0 would
// shrink the survey to a blot.
const max_miss_meters = 1000

fn is_too_far(grab: Grab) -> Bool {
  grab.is_off_target() and grab.check?.from_target is some(meters) and meters > F64(max_miss_meters)
}

// The rule is written out again for the claims, so that a slip in the code can't go unnoticed.
spec fn is_wild(grab: Grab) -> Bool {
  grab.check is some(check)
    and check.verdict == :off_target
    and check.from_target is some(meters)
    and meters > 1000.0
}

fn grabs_to_draw(grabs: Map<Text, Grab>) -> List<Placed> {
  // Nothing is drawn for a grab that wasn't placed, and none that was placed is left off, unless
  // it's off target by over 1,000 m.
  claim every drawn in result {
    grabs.get(drawn.name) is some(grab)
      and grab.placement is :placed(landing)
      and identical(drawn.landing, landing)
      and drawn.is_off_target == not grab.is_counted()
      and not is_wild(grab)
  }

  claim every name, grab in grabs {
    if grab.placement is :placed(_) and not is_wild(grab) {
      any drawn in result { drawn.name == name }
    }
  }

  grabs.filter_map((name, grab) => {
    :placed(landing) = grab.placement else return none
    if is_too_far(grab) {
      none
    } else {
      Placed { name, landing, is_off_target: grab.is_off_target() }
    }
  })
}

// A planned station that has no position is shown at its target.
fn symbol_position(station: Station) -> Position? {
  station.site?.position else station.target?.position
}

fn shape_of(station: Station, statistics: grain.Statistics?) -> Shape {
  Shape {
    is_diamond: station.site is none,
    has_rim: station.standing is some(:short(_)),
    has_dashes: statistics?.is_extrapolated == true,
  }
}

data Picture {
  chart: Html,
  overlapping: Int = 0,  // How many symbols overlap another.
  hidden: Int = 0,       // How many triangles have a symbol over their centers.
}

fn draw_survey(placed: [Placed], stations: [Station], stack: grain.Stack) -> Picture {
  targets = stations.filter_map(station => station.target)
  if placed.is_empty() and targets.is_empty() {
    return Picture {
      chart: `<text x="380" y="310" text-anchor="middle" font-size="16">No grab could be placed.</text>`,
    }
  }

  // A site is a mean on the globe, so it may lie outside the latitudes and longitudes of its grabs.
  sites = stations.filter_map(station => symbol_position(station))
  var positions = sites + targets.map(target => target.position)
  for grab in placed {
    positions.extend([grab.landing.antenna, grab.landing.position])
  }

  var view = Frame.around(positions)
  for target in targets { view.make_room(target.position, target.tolerance) }

  mapped = stations.filter(station => symbol_position(station) is not none)
  statistics = mapped.map(station => stack.statistics(station.sample))
  pins = List.filled_by(mapped.size, at => Pin {
    name: mapped[at].name,
    site: marks.as_printed(view.point(sites[at])),
    shape: shape_of(mapped[at], statistics[at]),
  })

  arranged = layout.arrange(pins)
  is_full_size = arranged.radius == layout.full_radius
  dots = placed.map(grab => view.point(grab.landing.position))

  // Landing dots go over the symbols, except where they would hide the colors.
  var under_dots = List<Html>(), over_dots = List<Html>(), covers = List<Symbol>()
  var leaders = List<Html>(), labels = List<Html>()
  for at, spot in arranged.spots {
    Pin { name, site, shape } = pins[at]
    symbol = Symbol { center: spot.center, shape }
    group = draw_station(mapped[at], statistics[at], symbol, arranged.radius)
    if is_full_size and dots_on(spot.center, placed, dots) <= most_dots {
      under_dots.push(group)
    } else {
      over_dots.push(group)
      covers.push(symbol)
    }

    if spot.center != site { leaders.push(marks.draw_leader(name, spot.center, site)) }
    if spot.label is some(label) { labels.push(marks.draw_label(name, label.center)) }
  }

  circles = stations.filter_map(station => {
    target = try station.target
    marks.draw_target(station.name, view.point(target.position), view.pixels(target.tolerance))
  })

  antennas = placed.map(grab => {
    marks.draw_antenna(view.point(grab.landing.antenna), view.point(grab.landing.position))
  })

  var landings = List<Html>(), triangles = List<Html>(), strays = List<Point>()
  for at, grab in placed {
    if grab.is_off_target {
      stray = marks.as_printed(dots[at])
      strays.push(stray)
      triangles.push(marks.draw_off_target(grab.name, stray))
    } else {
      landings.push(marks.draw_landing(grab.name, dots[at]))
    }
  }

  names: Html = """

    <g text-anchor="middle" font-weight="bold" stroke="#f1f6f9" stroke-width="3" paint-order="stroke">
    {labels}</g>
    """

  // Only symbols may go over the triangles, since only what they hide is counted.
  top: Html = if strays.is_empty() { "{over_dots}{names}" } else { "{names}{triangles}{over_dots}" }
  lower = if is_full_size { leaders + under_dots + landings } else { landings + leaders }
  chart: Html = """
    {draw_graticule(view)}
    {circles}{antennas}
    {lower}{top}
    {draw_scale(view.scale_bar())}
    """

  hidden = cover.count_covered(strays, covers, arranged.radius)
  Picture { chart, overlapping: arranged.overlapping, hidden }
}

// Counts the dots on a full-sized symbol. An off-target grab's triangle covers as much as two.
fn dots_on(symbol: Point, placed: [Placed], dots: [Point]) -> Int {
  var count = 0
  for at, dot in dots {
    if dot.distance_to(symbol) < layout.full_radius {
      count += if placed[at].is_off_target { 2 } else { 1 }
    }
  }

  count
}

fn draw_graticule(view: Frame) -> Html {
  var lines = List<Html>()
  for meridian in view.meridians() {
    x = pixels(meridian.at)
    lines.push("""
      <line x1="{x}" x2="{x}" y2="{pixels(frame.height)}" stroke="#cfdce4"/>
      <text x="{x}" y="{pixels(frame.height + 18.0)}" text-anchor="middle">{meridian.label}</text>

      """)
  }

  for parallel in view.parallels() {
    y = pixels(parallel.at)
    lines.push("""
      <line y1="{y}" y2="{y}" x2="{pixels(frame.width)}" stroke="#cfdce4"/>
      <text x="-7" y="{y}" dy="4" text-anchor="end">{parallel.label}</text>

      """)
  }

  "{lines}"
}

fn draw_scale(bar: frame.ScaleBar) -> Html {
  """
    <rect x="14" y="{pixels(frame.height - 14.0)}" width="{pixels(bar.pixels)}" height="4"/>
    <text x="{pixels(bar.pixels + 20.0)}" y="{pixels(frame.height - 8.0)}">{bar.label}</text>
    <path d="M18 10 l6 18 l-6 -4 l-6 4 z"/><text x="18" y="42" text-anchor="middle">N</text>
    """
}

fn draw_station(
  station: Station,
  statistics: grain.Statistics?,
  symbol: Symbol,
  radius: F64,
) -> Html {
  colors = if statistics is some(measured) {
    Colors {
      disc: size_color(measured.size_class()),
      ring: sorting_color(measured.sorting_class()),
    }
  } else {
    Colors {}
  }

  "<g><title>{station.name}: {describe(station, statistics)}</title>{symbol.draw(radius, colors)}</g>\n"
}

// What pointing at a station's symbol shows after its name.
fn describe(station: Station, statistics: grain.Statistics?) -> Text {
  var words: Text = match statistics {
    some(measured) => "{measured.size_class().title}, {measured.sorting_class().title}"
    none if station.site is none => station.unplaced_note()
    none => if station.is_bare { "no sediment" } else { "no usable sample" }
  }

  if statistics?.is_extrapolated == true { words.add("; {grain.extrapolated_note}") }
  if station.site?.is_scattered == true { words.add("; {survey.scattered_note}") }
  if station.standing is some(standing) { words.add("; {standing.text()}") }
  if station.off_target > 0 {
    words.add("; {station.off_target.with_noun("grab")} landed off target")
  }

  words
}
