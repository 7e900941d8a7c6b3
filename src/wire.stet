// The shapes that a wire takes, and where its bulbs fall. Lengths are in meters. x runs to the
// right as seen from the street, y is up, and z comes toward the street.
import math { tau }
import vectors { vec3 }

pub type Point = vectors.Vec3<F64>

// A wire is a chain of runs, and each starts where the one before it ends.
pub type Wire { runs: List<Run> } where runs.size > 0

data Run { start: Point, end: Point, length: F64, curve: Curve }

type Curve =
  | straight
  | doubled_back  // The hooks are one above the other, so spare wire hangs down in a loop.
  | catenary(bend: F64)
  | helix(radius: F64, turns: F64)

// The wire is shorter than the straight lines between its hooks, which come to `needed`.
pub data TooShort { needed: F64 }

// A catenary's bend is half its width over its radius at the lowest point. Its formulas divide by
// both the bend and the width, so the limiting shapes take over below these.
const least_bend = 1e-6
const least_width = 1e-4

// This is enough for a wire that's 1e25 times as long as the gap that it crosses.
const greatest_bend = 64.0

// Hangs a wire so that the middle of each span is `sag` below the line between its hooks.
pub fn Wire.with_sag(hooks: [Point], sag: F64) -> Wire {
  require hooks.size >= 2

  Wire { runs: List.filled_by(hooks.size - 1, at => span_with_sag(hooks[at], hooks[at + 1], sag)) }
}

// Hangs a wire of this length. The spans share the slack in proportion to their lengths.
pub fn Wire.with_length(hooks: [Point], length: F64) -> Wire {
  require hooks.size >= 2

  gaps = List.filled_by(hooks.size - 1, at => (hooks[at + 1] - hooks[at]).length())
  needed = math.sum(gaps)
  if length < needed - 1e-9 { fail TooShort { needed } }  // An exact fit survives rounding.
  Wire {
    runs: List.filled_by(gaps.size, at => {
      span_with_length(hooks[at], hooks[at + 1], gaps[at] * length / needed)
    }),
  }
}

pub fn Wire.straight(start: Point, end: Point) -> Wire {
  Wire { runs: [Run { start, end, length: (end - start).length(), curve: :straight }] }
}

// Winds a wire around an upright axis, starting on the side that faces the street. Positive turns
// go counterclockwise as seen from above.
pub fn Wire.spiral(axis_start: Point, rise: F64, radius: F64, turns: F64) -> Wire {
  run = Run {
    start: axis_start,
    end: axis_start + vec3(0, rise, 0),
    length: rise.hypot(tau * radius * turns),
    curve: :helix(radius, turns),
  }

  Wire { runs: [run] }
}

pub fn Wire.length(self) -> F64 { math.sum_of(@runs, run => run.length) }

// Returns the point that's this far along the wire.
pub fn Wire.point_at(self, distance: F64) -> Point {
  var left = distance
  for run in @runs[..@runs.size - 1] {
    if left <= run.length { return run.point_at(left) }
    left -= run.length
  }

  @runs[@runs.size - 1].point_at(left)
}

// Returns `count` evenly spaced distances, from one end to the other. A single one is in the
// middle.
pub fn Wire.even_distances(self, count: Size) -> List<F64> {
  claim result.size == count
  claim every at, distance in result { is_even_distance(distance, @length(), at, count) }

  length = @length()
  if count == 1 { return [length / 2] }
  List.filled_by(count, at => length * F64(at) / F64(count - 1))
}

// For claims: whether a distance is that of one of `count` points, to a trillionth of the length.
// No wire that the reader makes is as long as 1e30 m.
pub spec fn is_even_distance(distance: F64, length: F64, at: Size, count: Size) -> Bool {
  opaque

  share = if count == 1 { 0.5 } else { F64(at) / F64(count - 1) }
  if 1e-6 <= length <= 1e30 { (distance - share * length).abs() <= 1e-12 * length }
}

fn span_with_sag(start: Point, end: Point, sag: F64) -> Run {
  gap = end - start
  if width_of(gap) < least_width {
    return Run { start, end, length: max(gap.length(), 2 * sag), curve: :doubled_back }
  }

  hanging(start, end, solve_bend(sag, bend => catenary_length(gap, bend) / 2 * (bend / 2).tanh()))
}

fn span_with_length(start: Point, end: Point, length: F64) -> Run {
  gap = end - start
  if width_of(gap) < least_width { return Run { start, end, length, curve: :doubled_back } }
  hanging(start, end, solve_bend(length, bend => catenary_length(gap, bend)))
}

fn hanging(start: Point, end: Point, bend: F64) -> Run {
  gap = end - start
  if bend < least_bend {
    return Run { start, end, length: gap.length(), curve: :straight }
  }

  Run { start, end, length: catenary_length(gap, bend), curve: :catenary(bend) }
}

fn width_of(gap: Point) -> F64 { gap.xz().length() }

fn catenary_length(gap: Point, bend: F64) -> F64 { gap.y.hypot(width_of(gap) * bend.sinh() / bend) }

// Finds the bend at which `measure`, which grows with the bend, reaches `goal`.
fn solve_bend(goal: F64, measure: fn(F64) -> F64) -> F64 {
  var low = 0.0, high = greatest_bend
  for _ in 0..80 {
    middle = (low + high) / 2
    if measure(middle) < goal { low = middle } else { high = middle }
  }

  low
}

fn Run.point_at(self, distance: F64) -> Point {
  share = distance / @length
  on_chord = @start.mix(@end, share)
  match @curve {
    :straight => on_chord
    :doubled_back => {
      height = max(@start.y - distance, @end.y - (@length - distance))
      vec3(on_chord.x, height, on_chord.z)
    }
    :catenary(bend) => @start + catenary_offset(@end - @start, bend, distance)
    :helix(radius, turns) => {
      angle = tau * turns * share
      on_chord + vec3(angle.sin(), 0, angle.cos()) * radius
    }
  }
}

// The curve is y = radius * cosh(u) over x = radius * u, and its arc length is radius * sinh(u).
fn catenary_offset(gap: Point, bend: F64, distance: F64) -> Point {
  radius = width_of(gap) / (2 * bend)
  first = (gap.y / (2 * radius * bend.sinh())).asinh() - bend
  here = (first.sinh() + distance / radius).asinh()
  across = (here - first) / (2 * bend)

  // This is cosh(here) - cosh(first), in a form that keeps its digits when the wire is nearly taut.
  rise = 2 * ((here + first) / 2).sinh() * ((here - first) / 2).sinh()
  vec3(gap.x * across, radius * rise, gap.z * across)
}
