// What each effect asks of its bulbs at a given time, before any dimming. It depends only on the
// time, so a frame can be worked out again, or out of order.
import math { pi }
import splitmix
import ./color { Color, Led, value_of }

pub data Effect {
  name: Text,
  pattern: Pattern,
  targets: List<Target>,
  palette: Palette,
  brightness: F64,  // From 0 to 1.
  start: F64,       // These three are in seconds.
  end: F64,
  fade: F64,
  priority: Int,
  floor: Percent,  // The lowest level that it may be dimmed to.
}

pub type Percent = Int where 0 <= it <= 100

pub type Palette = List<Color> where it.size > 0

// `distance` is how far the bulb is along the effect's way, in meters. That's through space for a
// sweep, and along the wire for the others.
pub data Target { bulb: Size, distance: F64 }

pub type Pattern = glow | chase(Chase) | twinkle(Twinkle) | sweep(Sweep)

// Comets that are `spacing` apart run along the wire.
pub data Chase { speed: F64, spacing: F64, tail: F64 }

// In each period, each bulb swells and fades with this chance.
pub data Twinkle { period: F64, chance: F64, seed: Int }

// In each period, a band crosses the bulbs, whose distances are from 0 to `extent`.
pub data Sweep { period: F64, width: F64, extent: F64 }

// How brightly a pattern lights a bulb, from 0 to 1, and how far round the palette its color is.
data Shade { level: F64, turn: Int }

pub fn Effect.is_playing(self, seconds: F64) -> Bool { @start <= seconds < @end }

// Adds this effect's light to `colors`, which has one for each bulb of the show.
pub fn Effect.paint(self, seconds: F64, edit colors: List<Color>) {
  claim colors.size == (old colors).size
  claim every bulb in 0..colors.size, led: Led {
    value_of(colors[bulb], led)
      == min(value_of((old colors)[bulb], led) + light_from(self, seconds, bulb, led), 255)
  }

  if not @is_playing(seconds) { return }
  for at, target in @targets {
    invariant every bulb in 0..colors.size, led: Led {
      value_of(colors[bulb], led) == min(
        value_of((old colors)[bulb], led) + light_of_targets(self, seconds, bulb, led, at),
        255,
      )
    }

    if @light(at, seconds) is some(light) { colors[target.bulb] = colors[target.bulb].plus(light) }
  }
}

// Returns the light for one of the targets, or none if the effect isn't playing.
fn Effect.light(self, at: Size, seconds: F64) -> Color? {
  claim (result is not none) == (@start <= seconds < @end)

  if not @is_playing(seconds) { return none }
  target = @targets[at]
  shade = match @pattern {
    :glow => Shade { level: 1, turn: at }
    :chase(chase) => chase.shade(target.distance, seconds - @start)
    :twinkle(twinkle) => twinkle.shade(target.bulb, seconds - @start)
    :sweep(sweep) => sweep.shade(target.distance, seconds - @start)
  }

  strength = @brightness * @fade_level(seconds)
  @palette[shade.turn.floor_mod(@palette.size)].at_level(shade.level * strength)
}

fn Effect.fade_level(self, seconds: F64) -> F64 {
  from_edge = min(seconds - @start, @end - seconds)
  if from_edge >= @fade { 1 } else { from_edge / @fade }
}

// A bulb goes from dark to its brightest as a comet's head reaches it, and round numbers often put
// a head right on a bulb. So that rounding can't leave it short, one within a micron has arrived.
fn Chase.shade(self, distance: F64, elapsed: F64) -> Shade {
  forward = if @speed < 0 { -distance } else { distance }
  comets = (@speed.abs() * elapsed - forward) / @spacing
  is_on_head = (comets - comets.round()).abs() * @spacing < 1e-6
  (comet, past) = whole_and_fraction(if is_on_head { comets.round() } else { comets })
  left = max(1 - past * @spacing / @tail, 0)
  Shade { level: left * left, turn: comet }
}

fn Twinkle.shade(self, bulb: Size, elapsed: F64) -> Shade {
  own = splitmix.mix(splitmix.mix(u64.wrap(@seed)) +% u64(bulb))
  (cycle, phase) = whole_and_fraction(elapsed / @period + unit_float(own))
  luck = splitmix.mix(own +% u64.wrap(cycle))
  Shade {
    level: if unit_float(luck) < @chance { swell(phase) } else { 0 },
    turn: Int(luck & 0xffff),
  }
}

fn Sweep.shade(self, distance: F64, elapsed: F64) -> Shade {
  (pass, progress) = whole_and_fraction(elapsed / @period)
  depth = (progress * (@extent + @width) - distance) / @width
  Shade { level: if 0 < depth < 1 { swell(depth) } else { 0 }, turn: pass }
}

// Rises smoothly from 0 to 1 and back, as `phase` goes from 0 to 1.
fn swell(phase: F64) -> F64 { (pi * phase).sin().powi(2) }

fn unit_float(bits: u64) -> F64 { F64(bits >> 11) / F64(1 << 53) }

// The whole part only picks a color or seeds a hash, so it does no harm that a huge one is clamped.
fn whole_and_fraction(number: F64) -> (Int, F64) {
  whole = number.floor()
  (whole.to_int_clamped(), number - whole)
}

// For claims: what an effect asks of one of a bulb's LEDs.
pub spec fn light_from(effect: Effect, seconds: F64, bulb: Int, led: Led) -> Int {
  opaque

  claim result >= 0

  if not (effect.start <= seconds < effect.end) { return 0 }
  light_of_targets(effect, seconds, bulb, led, effect.targets.size)
}

// The same, from its first few targets.
spec fn light_of_targets(effect: Effect, seconds: F64, bulb: Int, led: Led, targets: Int) -> Int {
  claim result >= 0
  claim result == 0 or any target in effect.targets { target.bulb == bulb }

  if not (0 < targets <= effect.targets.size) { return 0 }
  before = light_of_targets(effect, seconds, bulb, led, targets - 1)
  if effect.targets[targets - 1].bulb == bulb
      and effect.light(targets - 1, seconds) is some(light) {
    before + value_of(light, led)
  } else {
    before
  }
}
