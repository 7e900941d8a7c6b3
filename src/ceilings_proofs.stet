// The lemmas behind the claims on `find_ceilings`, and those that `play` needs about them.
part of ceilings

proof fn full_gains_draw_all(demand: Demand, gains: [Gain]) {
  require is_full(gains, demand.layers.size)
  claim demand.blended_load(gains) == demand.asked_load()

  layers = demand.layers
  prove every at in 0..demand.show.bulbs.size, led: Led {
    blended(layers, gains, at, led) == asked(layers, at, led)
  } by {
    // At full gain, no LED loses anything to rounding.
    full_gains_give_all(layers, gains, at, led, layers.size)
  }
}

pub proof fn dark_gains_draw_idle(demand: Demand, gains: [Gain]) {
  require gains.size == demand.layers.size
  require every tier in 0..gains.size { gains[tier] == 0 or not demand.gives_light(tier) }
  claim demand.blended_load(gains) == dark_load(demand.show, demand.supply)

  layers = demand.layers
  prove every at, bulb in demand.show.bulbs, led: Led {
    if bulb.supply == demand.supply { blended(layers, gains, at, led) == 0 }
  } by {
    // Each tier is either turned off, or has no light for this bulb.
    dark_gains_give_nothing(layers, gains, at, led, layers.size)
  }
}

// This is why easing, which only lowers gains, can't overload a supply. The gain of a tier that
// gives no light doesn't matter.
pub proof fn lower_gains_draw_less(demand: Demand, low: [Gain], high: [Gain]) {
  require low.size == demand.layers.size, high.size == demand.layers.size
  require every tier in 0..demand.layers.size {
    low[tier] <= high[tier] or not demand.gives_light(tier)
  }

  claim demand.blended_load(low) <= demand.blended_load(high)

  layers = demand.layers
  prove every at, bulb in demand.show.bulbs, led: Led {
    if bulb.supply == demand.supply {
      blended(layers, low, at, led) <= blended(layers, high, at, led)
    }
  } by {
    lower_gains_give_less(layers, low, high, at, led, layers.size)
  }
}

proof fn overload_forces(demand: Demand, gains: [Gain], tier: Int, gain: Gain) {
  require gains.size == demand.layers.size,
    demand.floors.size == demand.layers.size,
    0 <= tier < demand.layers.size
  require demand.floors[tier] <= gain, gains[tier] <= gain + 1
  require demand.gives_light(tier), not demand.is_safe(gains)
  require every lower in 0..tier {
    gains[lower] == demand.floors[lower] or not demand.gives_light(lower)
  }

  claim gain == full_gain or demand.is_forced(tier, gain)

  if gain < full_gain {
    lower_gains_draw_less(demand, gains, giving_way(demand.floors, tier, gain + 1))
  }
}

// Gains that fit, and give way in order and only where they're forced to, are the allowances.
proof fn best_is_allowance(demand: Demand, gains: [Gain]) {
  require gains.size == demand.layers.size,
    demand.floors.size == demand.layers.size,
    demand.is_safe(gains)
  require every tier in 0..gains.size {
    gains[tier] == full_gain or demand.is_forced(tier, gains[tier])
  }

  require every tier in 0..gains.size, lower in 0..tier {
    if gains[tier] < full_gain and demand.gives_light(lower) {
      gains[lower] == demand.floors[lower]
    }
  }

  claim every tier in 0..gains.size { gains[tier] == demand.allowance(tier) }

  prove every tier in 0..gains.size { gains[tier] == demand.allowance(tier) } by {
    if gains[tier] < full_gain { forced_is_over_allowance(demand, tier, gains[tier]) }

    if gains[tier] > demand.floors[tier] and demand.gives_light(tier) {
      lower_gains_draw_less(demand, giving_way(demand.floors, tier, gains[tier]), gains)
    }
  }
}

pub proof fn forced_is_over_allowance(demand: Demand, tier: Int, gain: Gain) {
  require demand.floors.size == demand.layers.size, demand.is_forced(tier, gain)
  claim demand.allowance(tier) <= gain

  most = demand.allowance(tier)
  if most > gain {
    lower_gains_draw_less(
      demand,
      giving_way(demand.floors, tier, gain + 1),
      giving_way(demand.floors, tier, most),
    )
  }
}

pub proof fn allowance_is_forced(demand: Demand, tier: Int, gain: Gain) {
  require 0 <= tier < demand.floors.size, demand.allowance(tier) <= gain < full_gain
  claim demand.is_forced(tier, gain)
}

// If a tier has to give way at all, a less important one has no room above its floor.
pub proof fn lower_tiers_reach_floors(demand: Demand, tier: Int, lower: Int) {
  require demand.floors.size == demand.layers.size, 0 <= lower < tier < demand.layers.size
  require demand.allowance(tier) < full_gain
  require demand.gives_light(lower)
  claim demand.allowance(lower) == demand.floors[lower]

  overload_forces(demand, giving_way(demand.floors, tier, full_gain), lower, demand.floors[lower])
  if demand.floors[lower] < full_gain {
    forced_is_over_allowance(demand, lower, demand.floors[lower])
  }
}
