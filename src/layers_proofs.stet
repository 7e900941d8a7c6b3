// The lemmas about layers. The first two show how the layers add up to all the effects.
part of layers

// What the effects whose priorities are listed ask of an LED.
spec fn light_of_listed(
  effects: [Effect],
  seconds: F64,
  listed: [Int],
  bulb: Int,
  led: Led,
) -> Int {
  claim result >= 0

  effects.sum(effect => if listed.has(effect.priority) {
    light_from(effect, seconds, bulb, led)
  } else {
    0
  })
}

proof fn tiers_add_up(
  show: Show,
  frame: Size,
  layers: [Layer],
  ranked: [Int],
  bulb: Size,
  led: Led,
  tiers: Int,
) {
  require bulb < show.bulbs.size, 0 <= tiers <= layers.size, layers.size == ranked.size
  require every tier in 0..ranked.size, lower in 0..tier { ranked[lower] < ranked[tier] }
  require every tier, priority in ranked { is_layer(layers[tier], show, frame, priority) }

  spec seconds = F64(frame) / F64(show.timing.fps)
  claim min(total(layers, bulb, led, tiers), 255)
    == min(light_of_listed(show.effects, seconds, ranked[..tiers], bulb, led), 255)

  if tiers > 0 {
    tiers_add_up(show, frame, layers, ranked, bulb, led, tiers - 1)
    last = light_at_priority(show.effects, seconds, ranked[tiers - 1], bulb, led)
    prove painted(layers, tiers - 1, bulb, led) == min(last, 255)
    prove not ranked[..tiers - 1].has(ranked[tiers - 1])
    prove light_of_listed(show.effects, seconds, ranked[..tiers], bulb, led)
      == light_of_listed(show.effects, seconds, ranked[..tiers - 1], bulb, led) + last
  }
}

// A layer has at least the light of each one of its effects.
pub proof fn layer_has_effect(
  show: Show,
  frame: Size,
  layer: Layer,
  at: Size,
  bulb: Size,
  led: Led,
) {
  require at < show.effects.size, bulb < show.bulbs.size
  require is_layer(layer, show, frame, show.effects[at].priority)

  spec seconds = F64(frame) / F64(show.timing.fps)
  claim value_of(layer[bulb], led) >= min(light_from(show.effects[at], seconds, bulb, led), 255)
}

// The rest are about how gains change the light in the first few tiers.
pub proof fn lower_gains_give_less(
  layers: [Layer],
  low: [Gain],
  high: [Gain],
  bulb: Int,
  led: Led,
  tiers: Int,
) {
  require tiers <= low.size, tiers <= high.size
  require every tier in 0..tiers {
    low[tier] <= high[tier] or painted(layers, tier, bulb, led) == 0
  }

  claim weighted(layers, low, bulb, led, tiers) <= weighted(layers, high, bulb, led, tiers)

  if tiers > 0 {
    lower_gains_give_less(layers, low, high, bulb, led, tiers - 1)
  }
}

pub proof fn full_gains_give_all(layers: [Layer], gains: [Gain], bulb: Int, led: Led, tiers: Int) {
  require is_full(gains, layers.size), tiers <= layers.size
  claim weighted(layers, gains, bulb, led, tiers) == full_gain * total(layers, bulb, led, tiers)

  if tiers > 0 { full_gains_give_all(layers, gains, bulb, led, tiers - 1) }
}

pub proof fn dark_gains_give_nothing(
  layers: [Layer],
  gains: [Gain],
  bulb: Int,
  led: Led,
  tiers: Int,
) {
  require tiers <= gains.size
  require every tier in 0..tiers { gains[tier] == 0 or painted(layers, tier, bulb, led) == 0 }
  claim weighted(layers, gains, bulb, led, tiers) == 0

  if tiers > 0 { dark_gains_give_nothing(layers, gains, bulb, led, tiers - 1) }
}

pub proof fn one_tier_gives_less(
  layers: [Layer],
  gains: [Gain],
  bulb: Int,
  led: Led,
  tier: Int,
  tiers: Int,
) {
  require 0 <= tier < tiers <= gains.size
  claim gains[tier] * painted(layers, tier, bulb, led) <= weighted(layers, gains, bulb, led, tiers)

  if tier < tiers - 1 {
    one_tier_gives_less(layers, gains, bulb, led, tier, tiers - 1)
  }
}

pub proof fn near_gains_give_near(
  layers: [Layer],
  gains: [Gain],
  others: [Gain],
  step: Int,
  bulb: Int,
  led: Led,
  tiers: Int,
) {
  require is_near(gains, others, step), tiers <= gains.size
  claim weighted(layers, gains, bulb, led, tiers)
    <= weighted(layers, others, bulb, led, tiers) + step * total(layers, bulb, led, tiers)

  if tiers > 0 {
    near_gains_give_near(layers, gains, others, step, bulb, led, tiers - 1)
  }
}
