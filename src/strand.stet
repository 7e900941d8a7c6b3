// A strand is bought with its bulbs a fixed distance apart, whatever it's hung on.
import ./route { Route }

pub data Strand {
  lead: F64,
  pitch: F64,
  set: Size?,  // The bulbs in each set, if it's bought in sets.
}

// Returns how far along the route a bulb is, where the strand's first is number 0.
pub fn Strand.along(self, bulb: i128) -> F64 { @lead + F64(bulb) * @pitch }

// Returns how many bulbs would fit on a route, which can be more than an Int holds. This searches
// among the very distances that bulbs are hung at, since a division could round the other way.
pub fn Strand.room_on(self, route: Route) -> i128 {
  require @pitch > 0, route.reaches(@along(0))

  var inside: i128 = 0, outside: i128 = 1
  while route.reaches(@along(outside)) { outside *= 2 }
  while outside - inside > 1 {
    middle = (inside + outside) / 2
    if route.reaches(@along(middle)) { inside = middle } else { outside = middle }
  }

  outside
}
