// Fits positions into the map's frame, with north up and a meter the same length both ways at the
// middle latitude. Pixels count right and down from the frame's top left corner.
import ./earth { Position }

pub const width = 760.0
pub const height = 620.0

// Room for a symbol and its label beside the outermost positions.
const margin = 56.0

// A survey that's smaller than this, such as a single grab, isn't magnified any further.
const min_span_meters = 20.0

pub data Point { x: F64, y: F64 }

pub fn Point.distance_to(self, other: Point) -> F64 {
  ((other.x - @x).powi(2) + (other.y - @y).powi(2)).sqrt()
}

// The column and the row of the square that it's in, on a grid of squares with this side.
pub fn Point.cell(self, side: F64) -> (Int, Int) {
  ((@x / side).to_int_clamped(), (@y / side).to_int_clamped())
}

pub type Frame {
  latitude: F64,  // At the frame's middle.
  longitude: F64,
  pixels_per_meter: F64,
}

pub fn Frame.around(positions: [Position]) -> Frame {
  require not positions.is_empty()

  // Longitudes are measured from the survey's own center, so it may straddle the 180th meridian.
  center = earth.center(positions).longitude
  (west, east) = extremes(positions.map(position => wrapped(position.longitude - center)))
  (south, north) = extremes(positions.map(position => F64(position.latitude)))

  latitude = (south + north) / 2.0
  across = max((east - west) * meters_per_degree_east(latitude), min_span_meters)
  up = max((north - south) * meters_per_degree_north(latitude), min_span_meters)
  Frame {
    latitude,
    longitude: center + (west + east) / 2.0,
    pixels_per_meter: min((width - 2.0 * margin) / across, (height - 2.0 * margin) / up),
  }
}

// Zooms out, if that's needed to take in a circle of this radius. Its center is already in the
// frame.
pub fn Frame.make_room(edit self, center: Position, meters: F64) {
  at = @point(center)
  across = (at.x - width / 2.0).abs() + @pixels(meters)
  up = (at.y - height / 2.0).abs() + @pixels(meters)
  @pixels_per_meter /= max(1.0, max(across / (width / 2.0 - margin), up / (height / 2.0 - margin)))
}

pub fn Frame.pixels(self, meters: F64) -> F64 { meters * @pixels_per_meter }

fn extremes(numbers: [F64]) -> (F64, F64) {
  var low = numbers[0], high = numbers[0]
  for number in numbers {
    low = min(low, number)
    high = max(high, number)
  }

  (low, high)
}

fn wrapped(degrees: F64) -> F64 { (degrees + 180.0).floor_mod(360.0) - 180.0 }

fn meters_per_degree_north(latitude: F64) -> F64 { earth.north_radius(latitude).to_radians() }

fn meters_per_degree_east(latitude: F64) -> F64 {
  (earth.east_radius(latitude) * latitude.to_radians().cos()).to_radians()
}

fn Frame.pixels_per_degree(self) -> Point {
  Point {
    x: meters_per_degree_east(@latitude) * @pixels_per_meter,
    y: meters_per_degree_north(@latitude) * @pixels_per_meter,
  }
}

pub fn Frame.point(self, position: Position) -> Point {
  scale = @pixels_per_degree()
  Point {
    x: width / 2.0 + wrapped(position.longitude - @longitude) * scale.x,
    y: height / 2.0 - (position.latitude - @latitude) * scale.y,
  }
}

// A line of the graticule. `at` is its x for a meridian, and its y for a parallel.
pub data GridLine { at: F64, label: Text }

pub fn Frame.meridians(self) -> List<GridLine> {
  scale = @pixels_per_degree().x
  reach = min(width / 2.0 / scale, 180.0)  // Near a pole, the frame is wider than the whole circle.
  (values, places) = round_values(@longitude - reach, @longitude + reach)
  values.map(longitude => GridLine {
    at: width / 2.0 + (longitude - @longitude) * scale,
    label: label(wrapped(longitude), places, "E", "W"),
  })
}

pub fn Frame.parallels(self) -> List<GridLine> {
  scale = @pixels_per_degree().y
  reach = height / 2.0 / scale
  (values, places) = round_values(max(@latitude - reach, -90.0), min(@latitude + reach, 90.0))
  values.map(latitude => GridLine {
    at: height / 2.0 - (latitude - @latitude) * scale,
    label: label(latitude, places, "N", "S"),
  })
}

fn label(degrees: F64, places: Int, positive: Str, negative: Str) -> Text {
  size = degrees.abs().round_to(places)
  side = if size == 0.0 or size == 180.0 { "" } else if degrees > 0.0 { positive } else { negative }
  "{size.to_fixed(places)}°{side}"
}

// Returns a few evenly spaced round numbers from `low` to `high`, and the decimals that they need.
fn round_values(low: F64, high: F64) -> (List<F64>, Int) {
  step = round_down((high - low) / 3.0)
  first = (low / step).ceil()
  count = ((high / step).floor() - first + 1.0).to_int() else panic("a range is finite")
  places = (-(step * 1.1).log10().floor()).to_int() else panic("a step is above zero")
  (List.filled_by(count, i => (first + F64(i)) * step), max(places, 0))
}

// Rounds down to 1, 2 or 5 times a power of ten.
fn round_down(number: F64) -> F64 {
  power = F64(10.0).pow(number.log10().floor())
  leading = number / power
  power * if leading >= 5.0 { 5.0 } else if leading >= 2.0 { 2.0 } else { 1.0 }
}

pub data ScaleBar { pixels: F64, label: Text }

pub fn Frame.scale_bar(self) -> ScaleBar {
  meters = round_down(width / 4.0 / @pixels_per_meter)
  ScaleBar {
    pixels: meters * @pixels_per_meter,
    label: if meters < 1000.0 {
      "{meters.to_fixed(0)} m"
    } else {
      "{(meters / 1000.0).to_fixed(0)} km"
    },
  }
}
