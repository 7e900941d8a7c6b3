// The lemmas behind the claims on `find_ceilings`, and those that `play` needs about them.
part of ceilings

proof fn full_gains_draw_all(show: Show, supply: Int, layers: [Layer], gains: [Gain]) {
  require is_full(gains, layers.size)
  claim blended_load(show, supply, layers, gains) == asked_load(show, supply, layers)

  prove every at in 0..show.bulbs.size {
    blended_share(show, supply, layers, gains, at) == asked_share(show, supply, layers, at)
  } by {
    full_gains_give_all(layers, gains, at, :red, layers.size)
    full_gains_give_all(layers, gains, at, :green, layers.size)  // The same goes for green,
    full_gains_give_all(layers, gains, at, :blue, layers.size)   // and for blue.
  }
}

pub proof fn dark_gains_draw_idle(show: Show, supply: Int, layers: [Layer], gains: [Gain]) {
  require gains.size == layers.size
  require every tier in 0..gains.size {
    gains[tier] == 0 or not gives_light(show, supply, layers, tier)
  }

  claim blended_load(show, supply, layers, gains) == dark_load(show, supply)

  prove every at in 0..show.bulbs.size {
    blended_share(show, supply, layers, gains, at) == power.share(show, supply, at, 0)
  } by {
    if show.bulbs[at].supply == supply {
      dark_gains_give_nothing(layers, gains, at, :red, layers.size)    // Red gets no light.
      dark_gains_give_nothing(layers, gains, at, :green, layers.size)  // The same goes for green,
      dark_gains_give_nothing(layers, gains, at, :blue, layers.size)   // and for blue.
    }
  }
}

// This is why easing, which only lowers gains, can't overload a supply. The gain of a tier that
// gives no light doesn't matter.
pub proof fn lower_gains_draw_less(
  show: Show,
  supply: Int,
  layers: [Layer],
  low: [Gain],
  high: [Gain],
) {
  require low.size == layers.size, high.size == layers.size
  require every tier in 0..layers.size {
    low[tier] <= high[tier] or not gives_light(show, supply, layers, tier)
  }

  claim blended_load(show, supply, layers, low) <= blended_load(show, supply, layers, high)

  prove every at in 0..show.bulbs.size {
    blended_share(show, supply, layers, low, at) <= blended_share(show, supply, layers, high, at)
  } by {
    if show.bulbs[at].supply == supply {
      lower_gains_give_less(layers, low, high, at, :red, layers.size)
      lower_gains_give_less(layers, low, high, at, :green, layers.size)
      lower_gains_give_less(layers, low, high, at, :blue, layers.size)
    }
  }
}

proof fn overload_forces(
  show: Show,
  supply: Int,
  layers: [Layer],
  floors: [Gain],
  gains: [Gain],
  tier: Int,
  gain: Gain,
) {
  require gains.size == layers.size, floors.size == layers.size, 0 <= tier < layers.size
  require floors[tier] <= gain, gains[tier] <= gain + 1
  require gives_light(show, supply, layers, tier), not is_safe(show, supply, layers, gains)
  require every lower in 0..tier {
    gains[lower] == floors[lower] or not gives_light(show, supply, layers, lower)
  }

  claim gain == full_gain or is_forced(show, supply, layers, floors, tier, gain)

  if gain < full_gain {
    lower_gains_draw_less(show, supply, layers, gains, giving_way(floors, tier, gain + 1))
  }
}

// Gains that fit, and give way in order and only where they're forced to, are the allowances.
proof fn best_is_allowance(
  show: Show,
  supply: Int,
  layers: [Layer],
  floors: [Gain],
  gains: [Gain],
) {
  require gains.size == layers.size,
    floors.size == layers.size,
    is_safe(show, supply, layers, gains)
  require every tier in 0..gains.size {
    gains[tier] == full_gain or is_forced(show, supply, layers, floors, tier, gains[tier])
  }

  require every tier in 0..gains.size, lower in 0..tier {
    if gains[tier] < full_gain and gives_light(show, supply, layers, lower) {
      gains[lower] == floors[lower]
    }
  }

  claim every tier in 0..gains.size { gains[tier] == allowance(show, supply, layers, floors, tier) }

  prove every tier in 0..gains.size {
    gains[tier] == allowance(show, supply, layers, floors, tier)
  } by {
    if gains[tier] < full_gain {
      forced_is_over_allowance(show, supply, layers, floors, tier, gains[tier])
    }

    if gains[tier] > floors[tier] and gives_light(show, supply, layers, tier) {
      lower_gains_draw_less(show, supply, layers, giving_way(floors, tier, gains[tier]), gains)
    }
  }
}

pub proof fn forced_is_over_allowance(
  show: Show,
  supply: Int,
  layers: [Layer],
  floors: [Gain],
  tier: Int,
  gain: Gain,
) {
  require floors.size == layers.size, is_forced(show, supply, layers, floors, tier, gain)
  claim allowance(show, supply, layers, floors, tier) <= gain

  most = allowance(show, supply, layers, floors, tier)
  if most > gain {
    lower_gains_draw_less(
      show,
      supply,
      layers,
      giving_way(floors, tier, gain + 1),
      giving_way(floors, tier, most),
    )
  }
}

pub proof fn allowance_is_forced(
  show: Show,
  supply: Int,
  layers: [Layer],
  floors: [Gain],
  tier: Int,
  gain: Gain,
) {
  require 0 <= tier < floors.size, allowance(show, supply, layers, floors, tier) <= gain < full_gain
  claim is_forced(show, supply, layers, floors, tier, gain)
}

// If a tier has to give way at all, a less important one has no room above its floor.
pub proof fn lower_tiers_reach_floors(
  show: Show,
  supply: Int,
  layers: [Layer],
  floors: [Gain],
  tier: Int,
  lower: Int,
) {
  require floors.size == layers.size, 0 <= lower < tier < layers.size
  require allowance(show, supply, layers, floors, tier) < full_gain
  require gives_light(show, supply, layers, lower)
  claim allowance(show, supply, layers, floors, lower) == floors[lower]

  overload_forces(
    show,
    supply,
    layers,
    floors,
    giving_way(floors, tier, full_gain),
    lower,
    floors[lower],
  )
  if floors[lower] < full_gain {
    forced_is_over_allowance(show, supply, layers, floors, lower, floors[lower])
  }
}
