// A strand is bought with its bulbs a fixed distance apart, whatever it's hung on.
import ./route { Route }
import ./show { Count }

pub data Strand {
  lead: F64,
  pitch: F64,
  set: Count?,  // The bulbs in each set, if it's bought in sets.
}

// Returns how far along the route a bulb is, where the strand's first is number 0.
pub fn Strand.along(self, bulb: i128) -> F64 { @lead + F64(bulb) * @pitch }

// Returns how many bulbs would fit on a route, which can be more than an Int holds. This searches
// among the very distances that bulbs are hung at, since a division could round the other way.
pub fn Strand.room_on(self, route: Route) -> i128 {
  require @pitch > 0, route.reaches(@along(0))
  claim result >= 1 and route.reaches(@along(result - 1)) and not route.reaches(@along(result))

  var inside: i128 = 0, outside: i128 = 1
  while route.reaches(@along(outside)) { outside *= 2 }
  while outside - inside > 1 {
    middle = (inside + outside) / 2
    if route.reaches(@along(middle)) { inside = middle } else { outside = middle }
  }

  outside
}

// The rest is for claims. This holds of every strand that's read.
pub spec fn is_in_range(strand: Strand, bulbs: Int) -> Bool {
  0 <= strand.lead <= 1e6 and 0.001 <= strand.pitch <= 1e6 and bulbs <= 1_000_000
}

// If a strand is bought in sets, they fill its route, and one set fewer wouldn't.
pub spec fn is_fewest_sets(strand: Strand, route: Route, bulbs: Size) -> Bool {
  opaque

  set = strand.set else return true
  bulbs % set == 0
    and not route.reaches(strand.along(bulbs))
    and route.reaches(strand.along(bulbs - set))
}

pub proof fn later_bulbs_are_further(strand: Strand, early: Size, late: Size) {
  require is_in_range(strand, late), early <= late
  claim strand.along(early) <= strand.along(late)
}

// Rounding never stretches a gap or doubles a bulb, even a million bulbs along.
pub proof fn bulbs_are_a_pitch_apart(strand: Strand, bulbs: Size, at: Size) {
  require is_in_range(strand, bulbs), at + 1 < bulbs
  claim (strand.along(at + 1) - strand.along(at) - strand.pitch).abs() <= 1e-6 * strand.pitch
}
