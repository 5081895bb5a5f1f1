// Positions on the WGS 84 ellipsoid. Each is worked on as the unit vector that points straight up
// from it, so the poles and the 180th meridian need no special cases.
import vectors { Vec3, vec3 }

const equator_radius = 6_378_137.0
const eccentricity_squared = 0.006_694_379_990_14

pub const max_latitude = 90.0
pub const max_longitude = 180.0

pub type Latitude = F64 where -max_latitude <= it <= max_latitude
pub type Longitude = F64 where -max_longitude <= it <= max_longitude

// In degrees, positive to the north and the east.
pub data Position { latitude: Latitude, longitude: Longitude }

// The radius of the ellipsoid's curve from north to south, in meters.
pub fn north_radius(latitude: F64) -> F64 {
  east_radius(latitude).powi(3) * (1.0 - eccentricity_squared) / equator_radius.powi(2)
}

// The radius of the ellipsoid's curve from east to west, in meters.
pub fn east_radius(latitude: F64) -> F64 {
  equator_radius / (1.0 - eccentricity_squared * latitude.to_radians().sin().powi(2)).sqrt()
}

fn Position.up(self) -> Vec3<F64> {
  latitude = @latitude.to_radians()
  longitude = @longitude.to_radians()
  vec3(latitude.cos() * longitude.cos(), latitude.cos() * longitude.sin(), latitude.sin())
}

fn Position.east(self) -> Vec3<F64> {
  longitude = @longitude.to_radians()
  vec3(-longitude.sin(), longitude.cos(), 0.0)
}

// `up` may have any length.
fn Position.below(up: Vec3<F64>) -> Position {
  Position {
    latitude: up.z.atan2(up.xy().length()).to_degrees(),
    longitude: up.y.atan2(up.x).to_degrees(),
  }
}

// Moves by distances in meters that are small beside the Earth, as a ship's length is.
pub fn Position.moved(self, north: F64, east: F64) -> Position {
  northward = @up().cross(@east()) * (north / north_radius(@latitude))
  eastward = @east() * (east / east_radius(@latitude))
  Position.below(@up() + northward + eastward)
}

// In meters from the Earth's center.
pub fn Position.in_space(self) -> Vec3<F64> {
  up = @up()
  vec3(up.x, up.y, up.z * (1.0 - eccentricity_squared)) * east_radius(@latitude)
}

// The straight line's length, which up to 5 km is within a millimeter of the way over the surface.
pub fn Position.meters_to(self, other: Position) -> F64 {
  (other.in_space() - @in_space()).length()
}

pub fn center(positions: [Position]) -> Position {
  require not positions.is_empty()

  var sum = Vec3<F64>.zero()
  for position in positions { sum += position.up() }
  Position.below(sum)
}
