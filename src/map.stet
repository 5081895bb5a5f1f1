// Draws the map's page: the title and the lines under it, the chart and the keys.
import markup
import ./chart { Chart, DrawnGrab }
import ./frame
import ./key
import ./marks { blank, ink, pixels }
import ./survey { Grab, Survey }

pub fn render(survey: Survey) -> Text {
  drawn = grabs_to_draw(survey.grabs)
  Chart { contents, overlapping, hidden } = chart.draw(drawn, survey.stations, survey.stack)
  overlaps = if overlapping == 0 { "" } else { " {overlapping.with_commas()} symbols overlap." }

  placed = survey.count_placed()
  unplaced = survey.grabs.size - placed
  left_off = if unplaced == 0 {
    ""
  } else {
    " The table lists the {unplaced.with_commas()} left off."
  }

  // A plan needs a second line under the title, and more of the key below the chart.
  (height, title_y, summary_y) = if survey.has_plan { (800, 28, 48) } else { (740, 38, 60) }
  about_plan: Html = if survey.has_plan {
    "{draw_plan_summary(survey, placed - drawn.size, hidden)}{key.draw_for_plan()}"
  } else {
    ""
  }

  svg: Html = """
    <svg xmlns="http://www.w3.org/2000/svg" width="1140" height="{height}" viewBox="0 0 1140 {height}" font-family="sans-serif" font-size="12" fill="{ink}">
    <title>Mean grain size and sorting</title>
    <rect width="1140" height="{height}" fill="{blank}"/>
    <text x="90" y="{title_y}" font-size="21" font-weight="bold">Mean grain size and sorting</text>
    <text x="90" y="{summary_y}" font-size="13">{placed.with_commas()} of {survey.grabs.size.with_noun("grab", "grabs")} placed.{left_off}{overlaps} Positions on WGS 84; statistics after Folk and Ward.</text>
    <g transform="translate(90 76)">
    <rect width="{pixels(frame.width)}" height="{pixels(frame.height)}" fill="#f1f6f9" stroke="{ink}"/>
    {contents}
    </g>
    <g transform="translate(876 76)">
    {key.draw()}
    </g>{about_plan}
    </svg>

    """

  svg.xml()
}

fn draw_plan_summary(survey: Survey, too_far: Int, hidden: Int) -> Html {
  not_drawn = if too_far == 0 {
    ""
  } else {
    " {too_far.with_noun("off-target grab is", "off-target grabs are")} over {max_miss_meters.with_commas()} m away, and not drawn."
  }

  not_seen = if hidden == 0 {
    ""
  } else {
    " {hidden.with_noun("off-target grab")} hidden under symbols."
  }

  """

    <text x="90" y="66" font-size="13">{survey.progress()}.{not_drawn}{not_seen}</text>
    """
}

// A grab that missed its target by more than this isn't drawn, since a wild fix such as 0,0 would
// shrink the survey to a blot.
const max_miss_meters = 1000

fn is_too_far(grab: Grab) -> Bool {
  grab.is_off_target() and grab.check?.from_target is some(meters) and meters > F64(max_miss_meters)
}

// The rule is written out again for the claims, so that a slip in the code can't go unnoticed.
spec fn is_wild(grab: Grab) -> Bool {
  grab.check is some(check)
    and check.verdict == :off_target
    and check.from_target is some(meters)
    and meters > 1000.0
}

fn grabs_to_draw(grabs: Map<Text, Grab>) -> List<DrawnGrab> {
  // Nothing is drawn for a grab that wasn't placed, and none that was placed is left off, unless
  // it's off target by over 1,000 m.
  claim every drawn in result {
    grabs.get(drawn.name) is some(grab)
      and grab.placement is :placed(landing)
      and identical(drawn.landing, landing)
      and drawn.is_off_target == not grab.is_counted()
      and not is_wild(grab)
  }

  claim every name, grab in grabs {
    if grab.placement is :placed(_) and not is_wild(grab) {
      any drawn in result { drawn.name == name }
    }
  }

  grabs.filter_map((name, grab) => {
    :placed(landing) = grab.placement else return none
    if is_too_far(grab) {
      none
    } else {
      DrawnGrab { name, landing, is_off_target: grab.is_off_target() }
    }
  })
}
