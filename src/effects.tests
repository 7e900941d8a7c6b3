import ./reader { read_show }

const red = Color { red: 200, green: 0, blue: 0 }
const blue = Color { red: 0, green: 0, blue: 200 }

// An effect from 1 s to 9 s, on bulbs that are a meter apart.
fn effect_of(pattern: Pattern, bulbs: Size = 5) -> Effect {
  Effect {
    name: "test",
    pattern,
    targets: List.filled_by(bulbs, bulb => Target { bulb, distance: F64(bulb) }),
    palette: [red, blue],
    brightness: 1,
    start: 1,
    end: 9,
    fade: 0,
    priority: 0,
    floor: 0,
  }
}

fn Effect.colors_at(self, seconds: F64) -> List<Color> {
  var colors = List.filled(@targets.size, color.black)
  @paint(seconds, edit colors)
  colors
}

// Red is positive, and blue is negative.
fn Effect.values_at(self, seconds: F64) -> List<Int> {
  @colors_at(seconds).map(each => Int(each.red) - Int(each.blue))
}

test "a glow takes its colors in turn, from its start until just before its end" {
  glow = effect_of(:glow)
  expect glow.values_at(each(1.0, 8.99)) == [200, -200, 200, -200, 200]
  expect glow.values_at(each(0.99, 9.0)) == [0, 0, 0, 0, 0]
}

test "an effect fades in and out, up to its brightness" {
  glow = Effect { ..effect_of(:glow), fade: 2, brightness: 0.5 }
  expect [1.0, 2, 3, 7, 8.5].map(seconds => glow.values_at(seconds)[0]) == [0, 50, 100, 100, 25]
}

test "overlapping light adds up, and stops at 255" {
  var colors = List.filled(5, red)
  effect_of(:glow).paint(2, edit colors)
  expect colors[0] == Color { red: 255, green: 0, blue: 0 }
  expect colors[1] == Color { red: 200, green: 0, blue: 200 }
}

test "a chase's comets keep their colors, and trail their tails" {
  forward = effect_of(:chase(Chase { speed: 2, spacing: 4, tail: 2 }))
  expect forward.values_at(1) == [200, 0, 0, -50, -200]
  expect forward.values_at(1.5) == [50, 200, 0, 0, -50]

  backward = effect_of(:chase(Chase { speed: -2, spacing: 4, tail: 2 }))
  expect backward.values_at(1) == [200, 50, 0, 0, -200]
  expect backward.values_at(1.5) == [50, 0, 0, -200, -50]
}

// The bulbs are 10 cm apart, and the comets move 10 cm in each frame.
test "a marquee lights every fourth bulb in every frame" {
  show = read_show("""
    supply plug watts=100
    hook left at=0,2,0
    hook right at=4,2,0
    string eaves hooks=left,right supply=plug bulbs=41 watts=1
    chase marquee color=#c80000 spacing=0.4 tail=0.1
    """)
  for frame in 0..show.timing.frames {
    expect show.effects[0].values_at(show.timing.seconds_at(frame))
      == List.filled_by(41, bulb => if bulb % 4 == frame % 4 { 200 } else { 0 })
  }
}

// Lengths are in tenths of a meter, and times in tenths of a second. Few of those are exact as
// floats, and they often put a comet's head right on a bulb.
type Tenths = Int where 1 <= it <= 12
type Speed = Int where -5 <= it <= 5

fn decimal(tenths: Int) -> F64 { F64(tenths) / 10 }

test "a chase gives the colors that exact arithmetic does" (
  gaps: [Tenths; 2],
  speed: Speed,
  tail: Tenths,
  unlit: Tenths?,
  start: Tenths,
) {
  spacing = tail + (unlit else 0)
  shape = "spacing={decimal(spacing)} tail={decimal(tail)}"
  show = read_show("""
    show length=600 fps=10
    supply plug watts=100
    hook left at=0.1,2,0
    hook right at=0.8,2,0
    string a hooks=left,right length={decimal(7 * gaps[0])} supply=plug bulbs=8 watts=1
    string b hooks=right,left length={decimal(7 * gaps[1])} supply=plug bulbs=8 watts=1
    chase c color=#c80000,#0000c8 start={decimal(start)} speed={speed} {shape}
    """)
  for frame in [start, start + 1, start + 2, 33, 34, 5998, 5999] {
    for bulb, value in show.effects[0].values_at(show.timing.seconds_at(frame)) {
      along = min(bulb, 7) * gaps[0] + max(bulb - 8, 0) * gaps[1]
      passed = speed.abs() * (frame - start) - if speed < 0 { -along } else { along }
      left = max(tail - passed.floor_mod(spacing), 0)
      full = if passed.floor_div(spacing).floor_mod(2) == 0 { 200 } else { -200 }

      // The value is the nearest whole number to full * (left / tail)^2.
      expect 2 * (value * tail * tail - full * left * left).abs() <= tail * tail
    }
  }
}

test "a sweep enters from outside, crosses, and comes again in the next color" {
  sweep = effect_of(:sweep(Sweep { period: 4, width: 4, extent: 4 }))
  expect sweep.values_at(1) == [0, 0, 0, 0, 0]
  expect sweep.values_at(2) == [200, 100, 0, 0, 0]
  expect sweep.values_at(3) == [0, 100, 200, 100, 0]
  expect sweep.values_at(8) == [0, 0, 0, -100, -200]
}

test "a twinkle lights about its share of the bulbs, smoothly, as its seed says" {
  twinkle = effect_of(:twinkle(Twinkle { period: 1, chance: 0.3, seed: 1 }), 2000)
  values = twinkle.values_at(2)
  expect 230 < values.count(value => value > 0) < 350
  expect 230 < values.count(value => value < 0) < 350
  for at, next in twinkle.values_at(2.01) { expect (next - values[at]).abs() <= 7 }

  other = effect_of(:twinkle(Twinkle { period: 1, chance: 0.3, seed: 2 }), 2000)
  expect other.values_at(2) != values
}
