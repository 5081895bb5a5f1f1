// Chooses the symbols' size, and where each symbol and label goes. All lengths are in pixels.
import ./crowding { Circle, Space }
import ./frame { Point }

pub const full_radius = 17.0
const radii = [full_radius, 13.0, 10.0, 8.0, 6.0]

// How far a symbol's dashes reach beyond its radius.
pub const dashes_reach = 3.0

// A station, at its true position.
pub data Pin { name: Text, site: Point, has_dashes: Bool }

// Where a station's symbol and its label are drawn.
pub data Spot { center: Point, label: Point? = none }

// `spots` has one for each pin. `overlapping` counts the symbols that overlap another.
pub data Layout { radius: F64, spots: List<Spot>, overlapping: Int = 0 }

pub fn arrange(pins: [Pin]) -> Layout {
  radius = radii.first_where(size => is_few(find_overlaps(pins, size))) else 4.0
  overlaps = find_overlaps(pins, radius)
  var spots = pins.map(pin => Spot { center: pin.site })
  add_labels(edit spots, pins, radius, at => not overlaps[at])
  Layout { radius, spots, overlapping: overlaps.count(is_overlapped => is_overlapped) }
}

// The symbols shrink until no more than a tenth are crowded. One close pair in a large survey then
// doesn't shrink all the rest.
fn is_few(crowded: [Bool]) -> Bool { crowded.count(is_crowded => is_crowded) * 10 <= crowded.size }

fn find_overlaps(pins: [Pin], radius: F64) -> List<Bool> {
  crowding.find_overlaps(pins.map(pin => Circle {
    center: pin.site,
    reach: if pin.has_dashes { radius + dashes_reach } else { radius },
  }))
}

// Labels each station that `wants` it, if there's room.
fn add_labels(edit spots: [Spot], pins: [Pin], radius: F64, wants: fn(Int) -> Bool) {
  var space = Space.new(spots.map(spot => spot.center), radius)
  for at, pin in pins {
    if wants(at) {
      spots[at].label = space.reserve_label(spots[at].center, pin.name)
    }
  }
}
