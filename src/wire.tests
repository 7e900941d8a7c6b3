fn is_near(a: Point, b: Point) -> Bool { (a - b).length() < 1e-4 }

test "a level span follows y = cosh(x)" {
  wire = Wire.with_sag([vec3(-1, 1.0.cosh(), 0), vec3(1, 1.0.cosh(), 0)], 1.0.cosh() - 1)
  expect wire.length().is_near(2 * 1.0.sinh(), 1e-9)
  for distance in wire.even_distances(9) {
    point = wire.point_at(distance)
    expect point.y.is_near(point.x.cosh(), 1e-9)
  }
}

test "a sloping span sags below the middle of the line between its hooks" {
  wire = Wire.with_sag([vec3(0, 2, 0), vec3(4, 5, 2)], 0.5)
  points = wire.even_distances(20_001).map(distance => wire.point_at(distance))
  expect points.any(point => (point - vec3(2.0, 3, 1)).length() < 1e-3)
}

test "a wire with no slack is straight" {
  hooks: List<Point> = [vec3(0, 0, 0), vec3(3, 4, 0)]
  expect is_near(Wire.with_sag(hooks, 0).point_at(2.5), vec3(1.5, 2, 0))
  expect is_near(Wire.with_length(hooks, 5).point_at(2.5), vec3(1.5, 2, 0))
  expect Wire.with_length(hooks, 4.99) fails TooShort { .. }
}

test "a wire down a post stays straight, and spare wire hangs below it" {
  hooks: List<Point> = [vec3(1, 3, 0), vec3(1, 1, 0)]
  expect Wire.with_sag(hooks, 0.3).length() == 2
  expect is_near(Wire.with_length(hooks, 3).point_at(2.5), vec3(1, 0.5, 0))
}

test "a spiral starts at the front, and goes counterclockwise" {
  wire = Wire.spiral(vec3(5, 1, 0), 2, 0.5, 1)
  points = wire.even_distances(5).map(distance => wire.point_at(distance))
  expect is_near(points[0], vec3(5, 1, 0.5))
  expect is_near(points[1], vec3(5.5, 1.5, 0))
  expect is_near(points[4], vec3(5, 3, 0.5))
  expect wire.length().is_near(2.0.hypot(math.pi), 1e-9)
}

expect Wire.with_sag([vec3(0, 0, 0), vec3(4, 0, 0)], 0).even_distances(1) == [2.0]

table Step | meters: F64 {
  zero     | 0
  hair     | 0.001
  short    | 0.4
  long     | 7
  back     | -3
}

test "a wire meets each hook, and is as long as its points say" (
  steps: [(Step, Step, Step); 2],
  slack: Step,
  is_by_length: Bool,
) {
  var hooks: List<Point> = [vec3(1, 2, 3)], needed = 0.0
  for (x, y, z) in steps {
    // The reader refuses two hooks in a row at one place.
    gap = if x is :zero and y is :zero and z is :zero {
      vec3(1.0, 0, 0)
    } else {
      vec3(x.meters, y.meters, z.meters)
    }

    hooks.push(hooks[hooks.size - 1] + gap)
    needed += gap.length()
  }

  spare = slack.meters.abs()
  wire = if is_by_length {
    Wire.with_length(hooks, needed + spare)
  } else {
    Wire.with_sag(hooks, spare)
  }

  if is_by_length { expect wire.length().is_near(needed + spare, 1e-6) }
  expect is_near(wire.point_at(0), hooks[0])
  expect is_near(wire.point_at(wire.runs[0].length), hooks[1])
  expect is_near(wire.point_at(wire.length()), hooks[2])

  // No step is longer than the wire that it uses. Only a sharp turn makes one much shorter, and
  // there's at most one of those in each span and one at the hook.
  points = wire.even_distances(501).map(distance => wire.point_at(distance))
  shares = List.filled_by(500, at => (points[at + 1] - points[at]).length() * 500 / wire.length())
  expect shares.all(share => share < 1.001)
  expect math.sum(shares) > 496.9
}

// This asks what physics does, and uses none of the catenary's formulas. The sideways pull is the
// same all along a hanging wire, so each equal piece's weight adds the same amount to its slope.
test "a span hangs in balance, straight below the line between its hooks" {
  gap: Point = vec3(each(0.4, 7, -3), each(0.0, 0.4, 7, -3), each(0.0, -3))
  hooks: List<Point> = [vec3(1, 2, 3), vec3(1.0, 2, 3) + gap]
  spare = each(0.001, 0.4, 3)
  wire = if each(true, false) {
    Wire.with_length(hooks, gap.length() + spare)
  } else {
    Wire.with_sag(hooks, spare)
  }

  distances = wire.even_distances(101)
  points = distances.map(distance => wire.point_at(distance) - hooks[0])
  expect points.all(point => (point.x * gap.z - point.z * gap.x).abs() < 1e-9)

  // These are short enough to be straight, even at the bottom of a tight loop.
  pieces =
    distances.map(distance => wire.point_at(distance + 5e-6) - wire.point_at(distance - 5e-6))
  expect pieces.all(piece => (piece.length() / 1e-5).is_near(1, 1e-6))

  slopes = pieces.map(piece => piece.y / piece.xz().length())
  turn = slopes[100] - slopes[0]
  expect turn > 0
  for at, slope in slopes {
    expect ((slope - slopes[0]) / turn).is_near(F64(at) / 100, 1e-5)
  }
}

// The spans are 5 m, 10 m and 1 m from hook to hook, and the last is straight down.
fn unlike_spans() -> List<Point> {
  [vec3(0, 2, 0), vec3(4, 5, 0), vec3(4, 5, 10), vec3(4, 4, 10)]
}

test "every span has the whole sag" {
  wire = Wire.with_sag(unlike_spans(), 0.75)
  points = wire.even_distances(20_001).map(distance => wire.point_at(distance))
  middle: Point = each(vec3(2.0, 2.75, 0), vec3(4.0, 4.25, 5), vec3(4.0, 3.75, 10))
  expect points.any(point => (point - middle).length() < 1e-3)
}

test "spans share the slack in proportion to their lengths" {
  wire = Wire.with_length(unlike_spans(), 24)
  for at, distance in [0.0, 7.5, 22.5, 24] {
    expect is_near(wire.point_at(distance), unlike_spans()[at])
  }
}
