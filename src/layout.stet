// Chooses the symbols' size, and where each symbol and label goes. All lengths are in pixels.
import ./crowding { Area, Circle, Side, Space }
import ./frame { Point }
import ./symbol { Shape, widest_reach }

pub const full_radius = 17.0
const radii = [full_radius, 13.0, 10.0, 8.0, 6.0]

// How far the cross at a station's true position reaches from its middle.
pub const cross_reach = 4.0

// Up to this many stations, no symbol overlaps another.
const most_kept_apart = 300

// Up to this many stations, every short name is shown.
const most_named = 40
const short_name_chars = 8

// A station, at its true position.
pub data Pin { name: Text, site: Point, shape: Shape }

// Where a station's symbol and its label are drawn.
pub data Spot { center: Point, label: Area? = none }

// `spots` has one for each pin. `overlapping` counts the symbols that overlap another.
pub data Layout { radius: F64, spots: List<Spot>, overlapping: Int = 0 }

pub fn arrange(pins: [Pin]) -> Layout {
  if pins.size > most_kept_apart { return leave_in_place(pins) }

  smallest = if pins.size <= most_named { 10.0 } else { 6.0 }
  for radius in radii.filter(size => size >= smallest) {
    kept = keep_those_with_room(pins, radius)
    if radius > smallest and not is_few(kept.map(spot => spot is none)) { continue }
    if move_aside(pins, kept, radius, fine_grid) is some(layout) { return layout }
  }

  move_all(pins)
}

fn leave_in_place(pins: [Pin]) -> Layout {
  radius = radii.first_where(size => is_few(find_overlaps(pins, size))) else 4.0
  overlaps = find_overlaps(pins, radius)
  var spots = pins.map(pin => Spot { center: pin.site })
  add_labels(edit spots, pins, radius, at => not overlaps[at])
  Layout { radius, spots, overlapping: overlaps.count(is_overlapped => is_overlapped) }
}

// The symbols shrink until no more than a tenth are crowded. One close pair in a large survey then
// doesn't shrink all the rest.
fn is_few(crowded: [Bool]) -> Bool { crowded.count(is_crowded => is_crowded) * 10 <= crowded.size }

fn find_overlaps(pins: [Pin], radius: F64) -> List<Bool> {
  crowding.find_overlaps(pins.map(pin => Circle {
    center: pin.site,
    reach: pin.shape.reach(radius),
  }))
}

// Returns none for each station that has no room where it lies, either for its symbol or for a name
// that has to be shown.
fn keep_those_with_room(pins: [Pin], radius: F64) -> List<Spot?> {
  overlaps = find_overlaps(pins, radius + 0.5)  // The half pixel keeps the outlines apart too.
  sites = pins.map(pin => pin.site)
  var space = Space.new(sites, radius)
  List.filled_by(pins.size, at => {
    Pin { name, site, .. } = pins[at]
    if overlaps[at] { return none }
    if pins.size > most_named or name.char_count() > short_name_chars {
      return Spot { center: site }
    }

    label = try space.reserve_label(site, name, area => {
      sites.all(other => other == site or area.is_plainly_nearer(site, other))
    })

    Spot { center: site, label }
  })
}

// The spots that a symbol may be moved to, and the sides that its label may then take.
data Grid { across: F64, down: F64, sides: List<Side> }

const fine_grid = Grid { across: 5.0, down: 5.0, sides: [:below, :above] }

// The spots have no labels if there's no `label_width`.
fn Grid.spots(self, radius: F64, label_width: F64?) -> List<Spot> {
  var spots = List<Spot>()
  for row in 0..(frame.height / @down).to_int_clamped() {
    for column in 0..(frame.width / @across).to_int_clamped() {
      center = Point { x: @across * (F64(column) + 0.5), y: @down * (F64(row) + 0.5) }
      if label_width is some(width) {
        for side in @sides {
          spots.push(Spot { center, label: side.label(center, radius, width) })
        }
      } else {
        spots.push(Spot { center })
      }
    }
  }

  spots
}

// The last resort, if the stations that could stay leave no room for the rest. On these grids, all
// the spots clear each other. The first has 83 on the chart, and a cross rules out at most one. The
// second has over 900, and a cross rules out at most two.
fn move_all(pins: [Pin]) -> Layout {
  (radius, grid) = if pins.size <= most_named {
    (10.0, Grid { across: 108.0, down: 50.0, sides: [:below] })
  } else {
    (6.0, Grid { across: 22.0, down: 22.0, sides: [] })
  }

  move_aside(pins, List.filled(pins.size, none), radius, grid)
    else panic("the grid has room for every station")
}

// Gives each station that wasn't kept a free spot near it. Returns none if the spots run out.
fn move_aside(pins: [Pin], kept: [Spot?], radius: F64, grid: Grid) -> Layout? {
  movers = List.filled_by(pins.size, at => at).filter(at => kept[at] is none)
  sites = movers.map(at => pins[at].site)

  // Each spot has room for the widest of their names, up to the widest that a short name can be, so
  // that any two of them can trade.
  widest = movers.map(at => crowding.label_width(pins[at].name)).max() else 0.0
  width = min(widest, F64(short_name_chars) * crowding.widest_letter)
  label_width: F64? = if pins.size <= most_named { width } else { none }

  var free = if movers.is_empty() { List<Spot>() } else { grid.spots(radius, label_width) }
  free.retain(spot => spot.is_on_chart(radius) and sites.all(site => spot.shows(site, radius)))
  for stayer in kept.filter_map(spot => spot) { free.retain(spot => spot.clears(stayer, radius)) }

  var chosen = List<Spot>()
  for site in sites {
    nearest = copy try free.min_by(spot => spot.cost(site))
    free.retain(spot => spot.clears(nearest, radius))
    chosen.push(nearest)
  }

  untangle(edit chosen, sites)

  var spots = List.filled_by(pins.size, at => kept[at] else Spot { center: pins[at].site })
  for turn, at in movers {
    spots[at] = chosen[turn]
    if crowding.label_width(pins[at].name) > width { spots[at].label = none }
  }

  add_labels(edit spots, pins, radius, _ => true)
  Layout { radius, spots }
}

fn Spot.is_on_chart(self, radius: F64) -> Bool {
  Area.square(@center, widest_reach(radius)).is_on_chart() and @label?.is_on_chart() != false
}

// Whether the spot leaves the cross at `site` in sight, with a bit of its line.
fn Spot.shows(self, site: Point, radius: F64) -> Bool {
  @center.distance_to(site) >= widest_reach(radius) + cross_reach + 2.0
    and not (@label is some(label) and label.distance_to(site) < cross_reach + 1.0)
}

// Whether two spots can both be used, with room for a line to be seen between their symbols.
fn Spot.clears(self, other: Spot, radius: F64) -> Bool {
  if @center.distance_to(other.center) < 2.0 * widest_reach(radius) + 3.0 { return false }
  if @label is some(ours) and other.label is some(theirs) and not ours.is_apart(theirs, 4.0) {
    return false
  }

  @label?.is_plainly_nearer(@center, other.center) != false
    and other.label?.is_plainly_nearer(other.center, @center) != false
}

// The squared distance from `site`. It's measured to the symbol's edge that's opposite its label,
// which favors a spot whose label is out of the line's way.
fn Spot.cost(self, site: Point) -> F64 {
  y = if @label is some(label) { @center.y + (@center.y - label.center.y) / 2.0 } else { @center.y }
  (@center.x - site.x).powi(2) + (y - site.y).powi(2)
}

// Trades spots while that lowers their cost. A crowd then keeps its pattern, with its northern
// stations to the north.
fn untangle(edit spots: [Spot], sites: [Point]) {
  loop {
    var has_traded = false
    for a in 0..spots.size {
      for b in 0..a {
        before = spots[a].cost(sites[a]) + spots[b].cost(sites[b])
        if spots[b].cost(sites[a]) + spots[a].cost(sites[b]) < before - 1e-6 {
          spots.swap(a, b)
          has_traded = true
        }
      }
    }

    if not has_traded { return }
  }
}

// Labels each station that lacks a label and `wants` one, if there's room nearest its own symbol.
fn add_labels(edit spots: [Spot], pins: [Pin], radius: F64, wants: fn(Int) -> Bool) {
  centers = spots.map(spot => spot.center)
  var space = Space.new(centers, radius)
  for at, spot in spots {
    if spot.label is some(label) { space.occupy(label) }
    if spot.center != pins[at].site { space.occupy(Area.square(pins[at].site, cross_reach)) }
  }

  for at, own in centers {
    if spots[at].label is not none or not wants(at) { continue }

    spots[at].label = space.reserve_label(own, pins[at].name, area => {
      distance = area.center.distance_to(own)
      centers.all(other => other == own or area.center.distance_to(other) > distance)
    })
  }
}
