// The way that lights run: along one stretch after another, with a straight link over each gap.
// `along` is always in meters from the route's start.
import ./wire { Point, Wire }

// Round numbers often put a bulb right on an end, and rounding mustn't push it off.
const micron = 1e-6

// What a string's or a spiral's line says of its wire. A spiral has no hooks.
pub data Shape { name: Text, wire: Wire, hooks: List<Point> }

// A wire that begins `start` meters along a route.
pub data Leg { wire: Wire, start: F64, length: F64 }

pub data Stretch { name: Text, hooks: List<Point>, leg: Leg }

pub type Route { pub readonly stretches: List<Stretch>, pub readonly links: List<Leg> }
  where stretches.size > 0

pub fn Route.new(shapes: [Shape]) -> Route {
  require shapes.size > 0
  claim result.stretches.size == shapes.size
  claim every at, shape in shapes { is_laid(result.stretches, at, shape) }

  var stretches = List<Stretch>(), links = List<Leg>()
  for shape in shapes {
    var start = 0.0
    if stretches.last() is some(before) {
      gap = Wire.straight(before.leg.last_point(), shape.wire.point_at(0))
      start = before.leg.end()
      if gap.length() > micron {
        links.push(Leg(gap, start))
        start += gap.length()
      }
    }

    stretches.push(Stretch { name: shape.name, hooks: shape.hooks, leg: Leg(shape.wire, start) })
  }

  Route { stretches, links }
}

pub fn Route.length(self) -> F64 { @last_leg().end() }

pub fn Route.reaches(self, along: F64) -> Bool { along <= @length() + micron }

// Returns the first stretch that this is on, or none if it's on a link or past the route's end.
pub fn Route.stretch_at(self, along: F64) -> Size? {
  claim if result is some(at) { is_on(@stretches[at].leg, along) }
  claim every at in 0..(result else @stretches.size) { not is_on(@stretches[at].leg, along) }

  @stretches.find_where(each => each.leg.start - micron <= along <= each.leg.end() + micron)
}

// Whatever is past the route's end is bundled at that end.
pub fn Route.point_at(self, along: F64) -> Point {
  if @stretch_at(along) is some(at) { return @stretches[at].leg.point_at(along) }
  link = @links.first_where(each => along <= each.end()) else return @last_leg().last_point()
  link.point_at(along)
}

fn Route.last_leg(self) -> read Leg { @stretches[@stretches.size - 1].leg }

fn Leg.new(take wire: Wire, start: F64) -> Leg { Leg { length: wire.length(), wire, start } }

pub fn Leg.end(self) -> F64 { @start + @length }

// Whatever is outside the leg is at its nearer end.
pub fn Leg.point_at(self, along: F64) -> Point {
  @wire.point_at((along - @start).clamp(0, @length))
}

fn Leg.last_point(self) -> Point { @wire.point_at(@length) }

// The rest is for claims.
spec fn is_on(leg: Leg, along: F64) -> Bool {
  leg.start - 1e-6 <= along <= leg.start + leg.length + 1e-6
}

// Whether a stretch has this shape, and starts where the one before it ends, or as much further on
// as the gap between them.
spec fn is_laid(stretches: [Stretch], at: Int, shape: Shape) -> Bool {
  stretch = stretches.get(at) else return false
  start = if stretches.get(at - 1) is some(before) {
    gap = Wire.straight(before.leg.last_point(), shape.wire.point_at(0)).length()
    if gap > 1e-6 { before.leg.end() + gap } else { before.leg.end() }
  } else {
    0.0
  }

  stretch.name == shape.name
    and identical(stretch.leg, Leg { wire: shape.wire, start, length: shape.wire.length() })
}
