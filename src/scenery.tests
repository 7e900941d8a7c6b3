import ./reader { read_show }

// The route goes 5 m to the right, down a link of 2 m, and 6 m to the right. The scene is 11 m wide
// and 3 m high, so it's drawn at 100 pixels to the meter, and the first hook is at 50,50.
fn drawing_of(settings: Str) -> Text {
  show = read_show("""
    supply plug watts=9
    hook a at=0,3,0
    hook b at=5,3,0
    hook c at=5,1,0
    hook d at=11,1,0
    string eaves hooks=a,b
    string rail hooks=c,d
    strand main along=eaves,rail supply=plug watts=1 {settings}
    """)
  draw(show, view_of(show)).xml()
}

const wire_color = "#34423f"
const hook_color = "#59606e"
const dark_bulb_color = "#272c36"

fn path_in(drawing: Str, color: Str) -> Text {
  line = drawing.lines().first_where(each => each.contains(color)) else panic("it isn't drawn")
  line.split('"').list()[1]
}

fn parse_spot(text: Str) -> Spot {
  numbers = text.split(',').map(number => number.to_float() else panic("it isn't a number"))
  vec2(numbers[0], numbers[1])
}

fn is_on_route(spot: Spot) -> Bool {
  if spot.x == 550 {
    50 <= spot.y <= 250
  } else {
    spot.y == if spot.x < 550 { 50 } else { 250 }
  }
}

test "a strand's wire is drawn from the route's start, over its links, to its last bulb" {
  (settings, pixels, end): (Str, F64, Spot) = each(
    ("bulbs=1", 0, vec2(50, 50)),
    ("bulbs=1 lead=2.5", 250, vec2(300, 50)),
    ("bulbs=6", 500, vec2(550, 50)),
    ("bulbs=7", 600, vec2(550, 150)),
    ("bulbs=8", 700, vec2(550, 250)),
    ("bulbs=9 lead=0.25", 825, vec2(675, 250)),
    ("set=50", 1300, vec2(1150, 250)),
  )
  var length = 0.0, drawn = List<Spot>()
  for stroke in path_in(drawing_of("pitch=1 {settings}"), wire_color)[1..].split('M') {
    spots = stroke.split('L').map(text => parse_spot(text))
    for at in 1..spots.size { length += (spots[at] - spots[at - 1]).length() }
    drawn.extend(spots)
  }

  expect length.is_near(pixels, 1e-6) and drawn.has(vec2(50, 50)) and drawn.has(end)
  expect drawn.all(spot => is_on_route(spot) and spot.x <= end.x and spot.y <= end.y)
}

test "spare bulbs are drawn on their link, or at the route's end" {
  expect path_in(drawing_of("bulbs=5 pitch=6"), dark_bulb_color)
    == "M50,50h0M550,150h0M1050,250h0M1150,250h0M1150,250h0"
}

test "hooks that a strand doesn't reach are still drawn" {
  expect path_in(drawing_of("bulbs=1 pitch=1"), hook_color)
    == "M50,50h0M550,50h0M550,250h0M1150,250h0"
}

// Checks that the ground straight below each place is in the picture, and below the horizon.
// Returns how high the ground is, in pixels.
fn expect_grounded(text: Str, places: [Point]) -> F64 {
  show = read_show(text)
  scene = view_of(show)
  drawing = draw(show, scene).xml()
  ground =
    drawing.lines().first_where(line => line.contains("url(#ground)")) else panic("no ground")
  horizon = ground.split('"').list()[1].to_float() else panic("it isn't a number")
  for place in places {
    spot = scene.spot(vec3(place.x, 0, place.z))
    expect 0 < spot.x < view.width and 0 <= horizon and horizon + 1 < spot.y < scene.height - 1
  }

  scene.height - horizon
}

fn patio(hooks: Str) -> Text {
  """
    supply plug watts=9
    hook a at=0,2.5,-6
    hook b at=0,2.5,6
    hook c at=5,2.5,6
    hook d at=5,2.5,-6
    string round hooks={hooks} supply=plug bulbs=100 watts=1
    """
}

test "a deep patio has the same ground under it, whichever hook comes first" {
  corners: List<Point> = [vec3(0, 0, -6), vec3(0, 0, 6), vec3(5, 0, 6), vec3(5, 0, -6)]
  expect expect_grounded(patio("a,b,c,d,a"), corners)
    == expect_grounded(patio("b,c,d,a,b"), corners)
}

test "a trunk at the back stands on the ground" {
  _ = expect_grounded("{patio("b,c")}\ntrunk oak at=3,0,-6 radius=0.2 height=2", [vec3(3, 0, -6)])
}

type Step = Int where -9 <= it <= 9
type Zoom = Int where -1 <= it <= 5

// Each hook is a step to the right of the one before, so that no two are in the same place.
test "there's ground below every trunk and used hook, in either order" (
  hooks: [(Step, Step); 4],
  trunks: [(Step, Step, Step)?; 2],
  zoom: Zoom,
) {
  meters = 10.0.powi(zoom)
  var lines: List<Text> = ["supply plug watts=9"], places = List<Point>()
  for at, (y, z) in hooks {
    place = vec3(F64(at), F64(y), F64(z)) * meters
    lines.push("hook h{at} at={place.x},{place.y},{place.z}")
    places.push(place)
  }

  for at, (x, y, z) in trunks.filter_map(each => each) {
    place = vec3(F64(x), F64(y), F64(z)) * meters
    lines.push("trunk t{at} at={place.x},{place.y},{place.z} radius=0.2 height=2")
    lines.push("spiral wrap{at} trunk=t{at} turns=2 supply=plug bulbs=2 watts=1")
    places.push(place)
  }

  // The strand's one bulb leaves its other hooks bare.
  lines.push("string eaves hooks=h0,h1 supply=plug bulbs=2 watts=1")
  lines.push("string rail hooks=h2,h3")
  lines.push("strand main along=rail supply=plug bulbs=1 pitch=1 watts=1")
  expect expect_grounded(lines.join("\n"), places)
    == expect_grounded(lines.reversed().join("\n"), places)
}
