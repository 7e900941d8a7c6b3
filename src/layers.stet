// A frame's light, kept apart by priority so that each priority can be dimmed by itself. A tier is
// a priority's rank among those that the show uses, and tier 0 is the least important.
import ./color { Color, Led, black, value_of }
import ./effects { Effect, light_from }
import ./show { Show }

part layers_proofs

// How much of a tier's light is let through.
pub type Gain = Int where 0 <= it <= full_gain

pub const full_gain = 10_000

// Has a color for each bulb of the show.
pub type Layer = List<Color>

// Returns each tier's priority.
pub fn priorities(show: Show) -> List<Int> {
  claim every tier in 0..result.size, lower in 0..tier { result[lower] < result[tier] }
  claim every effect in show.effects { result.has(effect.priority) }
  claim every priority in result {
    any effect in show.effects { effect.priority == priority }
  }

  Set.of(show.effects.map(effect => effect.priority)).keys().sorted()
}

// Returns the lowest gain that each tier may have, which is the highest floor among its effects.
pub fn floors_of(show: Show) -> List<Gain> {
  claim result.size == priorities(show).size
  claim every tier, priority in priorities(show) {
    is_highest_floor(result[tier], show.effects, priority)
  }

  priorities(show).map(priority => highest_floor(show.effects, priority))
}

fn highest_floor(effects: [Effect], priority: Int) -> Gain {
  claim is_highest_floor(result, effects, priority)

  var highest: Gain = 0
  for effect in effects {
    if effect.priority == priority { highest = max(highest, effect.floor * full_gain / 100) }
  }

  highest
}

// Returns a layer for each tier.
pub fn layers_at(show: Show, frame: Size) -> List<Layer> {
  claim result.size == priorities(show).size
  claim every tier, priority in priorities(show) { is_layer(result[tier], show, frame, priority) }

  // No effect is lost or counted twice.
  spec seconds = F64(frame) / F64(show.timing.fps)
  claim every bulb in 0..show.bulbs.size, led: Led {
    asked(result, bulb, led) == min(light_of_all(show.effects, seconds, bulb, led), 255)
  }

  var layers = List<Layer>()
  for tier, priority in priorities(show) {
    invariant layers.size == tier
    invariant every done in 0..tier { is_layer(layers[done], show, frame, priorities(show)[done]) }

    var layer = List.filled(show.bulbs.size, black)
    for at, effect in show.effects {
      invariant every bulb in 0..layer.size, led: Led {
        value_of(layer[bulb], led)
          == min(light_at_priority(show.effects[..at], seconds, priority, bulb, led), 255)
      }

      if effect.priority == priority { effect.paint(show.timing.seconds_at(frame), edit layer) }
    }

    layers.push(layer)
  }

  prove every bulb in 0..show.bulbs.size, led: Led {
    asked(layers, bulb, led) == min(light_of_all(show.effects, seconds, bulb, led), 255)
  } by {
    tiers_add_up(show, frame, layers, priorities(show), bulb, led, layers.size)
  }

  layers
}

// Returns the color that the effects ask of a bulb.
pub fn undimmed(layers: [Layer], bulb: Size) -> Color {
  claim is_as_asked(result, layers, bulb)

  var sum = black
  for layer in layers { sum = sum.plus(layer[bulb]) }

  sum
}

// Returns a bulb's color, when each layer is let through by its gain.
pub fn blend(layers: [Layer], gains: [Gain], bulb: Size) -> Color {
  claim is_blend(result, layers, gains, bulb)

  var red = 0, green = 0, blue = 0
  for tier, layer in layers {
    // Each sum has the light of the tiers so far.
    invariant red == weighted(layers, gains, bulb, :red, tier)
    invariant green == weighted(layers, gains, bulb, :green, tier)
    invariant blue == weighted(layers, gains, bulb, :blue, tier)

    red += gains[tier] * layer[bulb].red
    green += gains[tier] * layer[bulb].green
    blue += gains[tier] * layer[bulb].blue
  }

  Color { red: channel(red), green: channel(green), blue: channel(blue) }
}

fn channel(light: Int) -> u8 { u8(min(light / full_gain, 255)) }

// The rest is for claims. This is what the effects ask of an LED.
spec fn light_of_all(effects: [Effect], seconds: F64, bulb: Int, led: Led) -> Int {
  effects.sum(effect => light_from(effect, seconds, bulb, led))
}

// The same, for just the effects of one priority.
spec fn light_at_priority(
  effects: [Effect],
  seconds: F64,
  priority: Int,
  bulb: Int,
  led: Led,
) -> Int {
  claim result >= 0

  effects.sum(effect => if effect.priority == priority {
    light_from(effect, seconds, bulb, led)
  } else {
    0
  })
}

// Whether a gain is the highest floor among the effects of one priority. A percent is 100 levels.
spec fn is_highest_floor(gain: Gain, effects: [Effect], priority: Int) -> Bool {
  every effect in effects {
    if effect.priority == priority { gain >= 100 * effect.floor }
  }
    and (gain == 0
      or any effect in effects { effect.priority == priority and gain == 100 * effect.floor })
}

// Whether a layer has the light of all the effects of one priority, and of no others.
spec fn is_layer(layer: Layer, show: Show, frame: Size, priority: Int) -> Bool {
  opaque

  seconds = F64(frame) / F64(show.timing.fps)
  layer.size == show.bulbs.size and every bulb in 0..layer.size, led: Led {
    value_of(layer[bulb], led)
      == min(light_at_priority(show.effects, seconds, priority, bulb, led), 255)
  }
}

pub spec fn painted(layers: [Layer], tier: Int, bulb: Int, led: Led) -> Int {
  claim result >= 0

  if 0 <= tier < layers.size and 0 <= bulb < layers[tier].size {
    value_of(layers[tier][bulb], led)
  } else {
    0
  }
}

// The light in the first few tiers.
pub spec fn total(layers: [Layer], bulb: Int, led: Led, tiers: Int) -> Int {
  claim result >= 0

  if tiers <= 0 { return 0 }
  total(layers, bulb, led, tiers - 1) + painted(layers, tiers - 1, bulb, led)
}

// The same, with each tier's light multiplied by its gain.
pub spec fn weighted(layers: [Layer], gains: [Gain], bulb: Int, led: Led, tiers: Int) -> Int {
  claim result >= 0

  if tiers <= 0 { return 0 }
  last = (gains.get(tiers - 1) else 0) * painted(layers, tiers - 1, bulb, led)
  weighted(layers, gains, bulb, led, tiers - 1) + last
}

pub spec fn asked(layers: [Layer], bulb: Int, led: Led) -> Int {
  min(total(layers, bulb, led, layers.size), 255)
}

pub spec fn is_as_asked(color: Color, layers: [Layer], bulb: Int) -> Bool {
  color.red == asked(layers, bulb, :red)
    and color.green == asked(layers, bulb, :green)
    and color.blue == asked(layers, bulb, :blue)
}

pub spec fn blended(layers: [Layer], gains: [Gain], bulb: Int, led: Led) -> Int {
  min(weighted(layers, gains, bulb, led, layers.size) / full_gain, 255)
}

pub spec fn is_blend(color: Color, layers: [Layer], gains: [Gain], bulb: Int) -> Bool {
  color.red == blended(layers, gains, bulb, :red)
    and color.green == blended(layers, gains, bulb, :green)
    and color.blue == blended(layers, gains, bulb, :blue)
}

pub spec fn is_full(gains: [Gain], tiers: Int) -> Bool {
  gains.size == tiers and every gain in gains { gain == full_gain }
}

pub spec fn is_under(gains: [Gain], ceilings: [Gain]) -> Bool {
  gains.size == ceilings.size and every tier in 0..gains.size { gains[tier] <= ceilings[tier] }
}

pub spec fn is_near(gains: [Gain], others: [Gain], step: Int) -> Bool {
  gains.size == others.size
    and every tier in 0..gains.size { (gains[tier] - others[tier]).abs() <= step }
}

test "at full gain, a blend is the undimmed color" (colors: List<Color>) {
  layers: List<Layer> = colors.map(each => [each])
  expect blend(layers, List.filled(colors.size, full_gain), 0) == undimmed(layers, 0)
}

test "each layer has its own gain" {
  layers: List<Layer> = [
    [Color { red: 200, green: 101, blue: 0 }],
    [Color { red: 200, green: 0, blue: 7 }],
  ]
  expect blend(layers, [5000, 10_000], 0) == Color { red: 255, green: 50, blue: 7 }
}
