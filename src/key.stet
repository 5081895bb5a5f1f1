// Draws the map's keys.
import markup
import ./frame { Point }
import ./grain { SizeClass, SortingClass }
import ./marks { pixels }
import ./symbol { Colors, Shape, Symbol, size_color, sorting_color }

// The key beside the chart.
pub fn draw() -> Html {
  var sizes = List<Html>(), sortings = List<Html>()
  for row, class in SizeClass.all {
    limits = range(class.from, SizeClass.all.get(row + 1)?.from)
    sizes.push(draw_row(row, Colors { disc: size_color(class) }, class.title, limits))
  }

  for row, class in SortingClass.all {
    limits = range(class.from, SortingClass.all.get(row + 1)?.from)
    title = class.title.trim_suffix(" sorted")
    sortings.push(draw_row(row, Colors { ring: sorting_color(class) }, title, limits))
  }

  dashed = Symbol { center: Point { x: 13.0, y: 72.0 }, shape: Shape { has_dashes: true } }
  moved = Symbol { center: Point { x: 22.0, y: 156.0 } }
  """
    <text y="12" font-size="14" font-weight="bold">Disc: mean size (φ)</text>
    {sizes}
    <g transform="translate(0 250)">
    <text y="12" font-size="14" font-weight="bold">Ring: sorting (φ)</text>
    {sortings}
    </g>
    <g transform="translate(0 462)">
    {draw_row(0, Colors {}, "no sediment, or no usable sample", "")}
    {dashed.draw(10.0)}
    <text x="36" y="69">statistics partly assumed:</text><text x="36" y="83" font-size="11">{grain.extrapolated_note}</text>
    {marks.draw_landing("a grab", Point { x: 13.0, y: 104.0 })}<text x="36" y="108">where a grab landed</text>
    {marks.draw_antenna(Point { x: 4.0, y: 128.0 }, Point { x: 26.0, y: 128.0 })}<text x="36" y="132">antenna at its release</text>
    {marks.draw_leader("a station", moved.center, Point { x: 2.0, y: 156.0 })}{moved.draw(6.0)}
    <text x="36" y="153">symbol moved aside, with a line</text><text x="36" y="167">to the station's true position</text>
    </g>
    """
}

// The key below the chart, which only a map with a plan has.
pub fn draw_for_plan() -> Html {
  center = Point { x: 13.0, y: 20.0 }
  diamond = Symbol { center, shape: Shape { is_diamond: true } }
  short = Symbol { center, shape: Shape { has_rim: true } }
  """

    <g transform="translate(90 740)">
    {marks.draw_target("a station", center, 12.0)}
    <text x="36" y="17">planned target, with its</text><text x="36" y="31">tolerance circle to scale</text>
    </g>
    <g transform="translate(295 740)">
    {diamond.draw(12.0)}
    <text x="36" y="17">planned station with no</text><text x="36" y="31">position, shown at its target</text>
    </g>
    <g transform="translate(510 740)">
    {short.draw(10.0)}
    <text x="36" y="17">orange rim: station is short</text><text x="36" y="31">of the grabs planned</text>
    </g>
    <g transform="translate(720 740)">
    {marks.draw_off_target("a grab", Point { x: 20.0, y: 20.0 })}
    <text x="36" y="17">grab that landed off target,</text><text x="36" y="31">and counts for nothing</text>
    </g>
    """
}

fn draw_row(row: Int, colors: Colors, title: Str, limits: Str) -> Html {
  y = 38.0 + 29.0 * F64(row)
  symbol = Symbol { center: Point { x: 13.0, y } }
  """
    {symbol.draw(13.0, colors)}
    <text x="36" y="{pixels(y + 4.0)}">{title}</text>
    <text x="236" y="{pixels(y + 4.0)}" text-anchor="end" fill="#5d6d78">{limits}</text>

    """
}

fn range(from: F64?, to: F64?) -> Text {
  match (from, to) {
    (some(low), some(high)) => "{low} to {high}"
    (some(low), none) => "{low} or more"
    (none, some(high)) => "under {high}"
    (none, none) => "any"
  }
}
