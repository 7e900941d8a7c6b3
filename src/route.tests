import vectors { vec3 }

fn route_of(wires: [Wire]) -> Route {
  Route(wires.map(wire => Shape { name: "", wire, hooks: [] }))
}

fn is_near(a: Point, b: Point) -> Bool { (a - b).length() < 1e-9 }

// This goes 2 m to the right, down a link of 1 m, 1 m to the right, and 1 m toward the street.
fn steps() -> Route {
  route_of([
    Wire.straight(vec3(0, 2, 0), vec3(2, 2, 0)),
    Wire.straight(vec3(2, 1, 0), vec3(3, 1, 0)),
    Wire.straight(vec3(3, 1, 0), vec3(3, 1, 1)),
  ])
}

test "a link joins only the stretches that don't meet" {
  expect steps().links.map(link => (link.start, link.length)) == [(2, 1)]
  expect steps().stretches.map(stretch => stretch.leg.start) == [0.0, 3, 4]
  expect steps().length() == 5
}

test "a point is on the first stretch that comes within a micron of it" {
  (along, stretch, point): (F64, Size?, Point) = each(
    (0, 0, vec3(0, 2, 0)),
    (2.0000009, 0, vec3(2, 2, 0)),
    (2.0000011, none, vec3(2, 1.9999989, 0)),
    (2.9999989, none, vec3(2, 1.0000011, 0)),
    (2.9999991, 1, vec3(2, 1, 0)),
    (4, 1, vec3(3, 1, 0)),
    (4.0000009, 1, vec3(3, 1, 0)),
    (4.0000011, 2, vec3(3, 1, 0.0000011)),
    (5.0000009, 2, vec3(3, 1, 1)),
    (5.0000011, none, vec3(3, 1, 1)),
    (99, none, vec3(3, 1, 1)),
  )
  expect steps().stretch_at(along) == stretch
  expect is_near(steps().point_at(along), point)
}

expect steps().reaches(5.0000009) and not steps().reaches(5.0000011)

// Half a turn ends behind the trunk.
test "links meet a spiral on the bark, and not at the trunk's middle" {
  route = route_of([
    Wire.with_sag([vec3(0, 2, 0.5), vec3(3, 2, 0.5)], 0.4),
    Wire.spiral(vec3(5, 2, 0), -1, 0.5, 0.5),
    Wire.straight(vec3(5, 1, -3.5), vec3(9, 1, -3.5)),
  ])
  [to_trunk, from_trunk] = route.links else panic("there are two gaps")
  expect to_trunk.length.is_near(2, 1e-9) and from_trunk.length.is_near(3, 1e-9)
  expect is_near(route.point_at(to_trunk.start + 1), vec3(4, 2, 0.5))
  expect is_near(route.point_at(from_trunk.start + 1), vec3(5, 1, -1.5))
}
