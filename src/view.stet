// Where things fall in the picture. The view is from the street, a little above and to the right.
// It's oblique, so the front of the house stays square and to scale.
import vectors { vec2, vec3 }
import ./show { Trunk }
import ./wire { Point }

// Pixels from the top left.
pub type Spot = vectors.Vec2<F64>

pub data View { origin: Spot, scale: F64, height: F64 }

pub const width = 1200.0

const margin = 50.0
const tallest = 760.0

// How far a meter toward the street moves a point left, and down.
const slant = 0.3
const tilt = 0.16

// Returns the view that fits all these points into the picture.
pub fn View.around(points: [Point]) -> View {
  require points.size > 0

  var low = flatten(points[0]), high = flatten(points[0])
  for point in points {
    low = low.min(flatten(point))
    high = high.max(flatten(point))
  }

  // A single bulb or a level wire gets a meter of room.
  size = (high - low).max(vec2(1, 1))
  scale = min((width - 2 * margin) / size.x, (tallest - 2 * margin) / size.y)
  height = (size.y * scale + 2 * margin).round()
  View { origin: vec2(width, height) / 2 - (low + high) / 2 * scale, scale, height }
}

fn flatten(point: Point) -> Spot { vec2(point.x - slant * point.z, tilt * point.z - point.y) }

pub fn View.spot(self, point: Point) -> Spot { @origin + flatten(point) * @scale }

// Returns the corners of a trunk's outline, starting at the bottom left.
pub fn outline(trunk: Trunk) -> List<Point> {
  side = vec3(half_width(trunk), 0, 0)
  top = trunk.base + vec3(0, trunk.height, 0)
  [trunk.base - side, trunk.base + side, top + side, top - side]
}

fn half_width(trunk: Trunk) -> F64 { trunk.radius * slant.hypot(1) }

pub fn is_hidden(point: Point, trunks: [Trunk]) -> Bool {
  trunks.any(trunk => {
    offset = point - trunk.base
    flat = flatten(offset)
    is_behind = offset.z + slant * offset.x < 0
    is_behind and flat.x.abs() <= half_width(trunk) and 0 <= -flat.y <= trunk.height
  })
}

test "the view fits the points, with up at the top" {
  view = View.around([vec3(0, 0, 0), vec3(11, 2, 0)])
  expect view.height == 300
  expect view.spot(vec3(0, 0, 0)) == vec2(50.0, 250)
  expect view.spot(vec3(11, 2, 0)) == vec2(1150.0, 50)
  expect View.around([vec3(7, 7, 7)]).spot(vec3(7, 7, 7)).map(F64.round) == vec2(600.0, 380)
}

test "a trunk hides only what's behind it" {
  trunks = [Trunk { base: vec3(0, 0, 0), radius: 0.5, height: 2 }]
  expect is_hidden(vec3(0, 1, -0.5), trunks)
  expect not is_hidden(vec3(0, 1, 0.5), trunks)
  expect not is_hidden(vec3(1, 1, -0.5), trunks)
  expect not is_hidden(vec3(0, 3, -0.5), trunks)
}
