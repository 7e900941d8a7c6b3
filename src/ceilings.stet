// How far each tier has to be dimmed for one frame to fit one supply.
import ./color { black }
import ./layers {
  Gain, Layer, asked, blend, blended, full_gain, is_full, is_under, full_gains_give_all,
  lower_gains_give_less, painted, dark_gains_give_nothing,
}
import ./power { dark_load }
import ./show { Show }

// Returns the highest gains that fit, where a tier gives way only if all below it are dark. A tier
// that gives this supply no light stays at full gain: lowering it would save nothing here, and
// easing would spread that to the frames in which it does shine.
pub fn find_ceilings(show: Show, supply: Size, layers: [Layer]) -> List<Gain> {
  proved require is_within(show, supply, dark_load(show, supply))
  claim result.size == layers.size
  claim is_safe(show, supply, layers, result)
  claim if is_within(show, supply, asked_load(show, supply, layers)) {
    is_full(result, layers.size)
  }

  claim every tier in 0..result.size {
    if result[tier] < full_gain { gives_light(show, supply, layers, tier) }
  }

  claim every tier in 0..result.size, lower in 0..tier {
    if result[tier] < full_gain and gives_light(show, supply, layers, lower) { result[lower] == 0 }
  }

  var gains: List<Gain> = List.filled(layers.size, full_gain)
  proof full_gains_draw_all(show, supply, layers, gains)
  if fits(show, supply, layers, gains) { return gains }
  for tier in 0..layers.size {
    invariant gains.size == layers.size and not is_safe(show, supply, layers, gains)
    invariant every done in 0..tier {
      gains[done] == 0 or not gives_light(show, supply, layers, done)
    }

    if not is_lit(show, supply, layers, tier) { continue }
    gains[tier] = 0
    if fits(show, supply, layers, gains) {
      raise(show, supply, layers, edit gains, tier)
      return gains
    }
  }

  // With all that gives light switched off, only the idle draw is left. So this is never reached.
  prove false by { dark_gains_draw_idle(show, supply, layers, gains) }
  panic("the reader refuses a supply that can't feed its bulbs when they're dark")
}

fn is_lit(show: Show, supply: Size, layers: [Layer], tier: Size) -> Bool {
  claim result == gives_light(show, supply, layers, tier)

  for at, bulb in show.bulbs {
    if bulb.supply == supply and layers[tier][at] != black { return true }
  }

  false
}

// Raises a tier's gain as far as fits, given that it fits at 0 and doesn't at full gain. This has
// to search, because light that's past 255 costs nothing.
fn raise(show: Show, supply: Size, layers: [Layer], edit gains: List<Gain>, tier: Size) {
  proved require tier < gains.size and gains[tier] == 0 and is_safe(show, supply, layers, gains)
  claim gains == (old gains).with_item_at(tier, gains[tier])
  claim is_safe(show, supply, layers, gains)

  var fitting: Gain = 0, too_high: Gain = full_gain
  while too_high - fitting > 1 {
    invariant gains == (old gains).with_item_at(tier, gains[tier])
    invariant is_safe(show, supply, layers, (old gains).with_item_at(tier, fitting))

    gains[tier] = (fitting + too_high) / 2
    if fits(show, supply, layers, gains) { fitting = gains[tier] } else { too_high = gains[tier] }
  }

  gains[tier] = fitting
}

fn fits(show: Show, supply: Size, layers: [Layer], gains: [Gain]) -> Bool {
  claim result == is_safe(show, supply, layers, gains)

  var total = 0
  for at, bulb in show.bulbs {
    invariant total
      == range_list(0, at).sum(each => blended_share(show, supply, layers, gains, each))

    if bulb.supply == supply { total += power.bulb_draw(bulb, blend(layers, gains, at)) }
  }

  total <= power.budget(show.supplies[supply])
}

// The rest is for claims.
pub spec fn is_within(show: Show, supply: Int, load: Int) -> Bool {
  0 <= supply < show.supplies.size and load <= 765 * show.supplies[supply].limit
}

// Whether a tier, before dimming, turns on any LED of a supply's bulbs.
pub spec fn gives_light(show: Show, supply: Int, layers: [Layer], tier: Int) -> Bool {
  any at in 0..show.bulbs.size {
    show.bulbs[at].supply == supply
      and (painted(layers, tier, at, :red) > 0
        or painted(layers, tier, at, :green) > 0
        or painted(layers, tier, at, :blue) > 0)
  }
}

// What a supply would draw with no dimming.
pub spec fn asked_load(show: Show, supply: Int, layers: [Layer]) -> Int {
  range_list(0, show.bulbs.size).sum(at => asked_share(show, supply, layers, at))
}

pub spec fn blended_load(show: Show, supply: Int, layers: [Layer], gains: [Gain]) -> Int {
  range_list(0, show.bulbs.size).sum(at => blended_share(show, supply, layers, gains, at))
}

pub spec fn is_safe(show: Show, supply: Int, layers: [Layer], gains: [Gain]) -> Bool {
  is_within(show, supply, blended_load(show, supply, layers, gains))
}

pub spec fn asked_share(show: Show, supply: Int, layers: [Layer], at: Int) -> Int {
  channels = asked(layers, at, :red) + asked(layers, at, :green) + asked(layers, at, :blue)
  power.share(show, supply, at, channels)
}

pub spec fn blended_share(show: Show, supply: Int, layers: [Layer], gains: [Gain], at: Int) -> Int {
  red = blended(layers, gains, at, :red)
  green = blended(layers, gains, at, :green)
  blue = blended(layers, gains, at, :blue)
  power.share(show, supply, at, red + green + blue)
}

proof fn full_gains_draw_all(show: Show, supply: Int, layers: [Layer], gains: [Gain]) {
  require is_full(gains, layers.size)
  claim blended_load(show, supply, layers, gains) == asked_load(show, supply, layers)

  prove every at in 0..show.bulbs.size {
    blended_share(show, supply, layers, gains, at) == asked_share(show, supply, layers, at)
  } by {
    full_gains_give_all(layers, gains, at, :red, layers.size)
    full_gains_give_all(layers, gains, at, :green, layers.size)  // The same goes for green,
    full_gains_give_all(layers, gains, at, :blue, layers.size)   // and for blue.
  }
}

proof fn dark_gains_draw_idle(show: Show, supply: Int, layers: [Layer], gains: [Gain]) {
  require gains.size == layers.size
  require every tier in 0..gains.size {
    gains[tier] == 0 or not gives_light(show, supply, layers, tier)
  }

  claim blended_load(show, supply, layers, gains) == dark_load(show, supply)

  prove every at in 0..show.bulbs.size {
    blended_share(show, supply, layers, gains, at) == power.share(show, supply, at, 0)
  } by {
    if show.bulbs[at].supply == supply {
      dark_gains_give_nothing(layers, gains, at, :red, layers.size)
      dark_gains_give_nothing(layers, gains, at, :green, layers.size)
      dark_gains_give_nothing(layers, gains, at, :blue, layers.size)
    }
  }
}

// This is why easing, which only lowers gains, can't overload a supply.
pub proof fn lower_gains_draw_less(
  show: Show,
  supply: Int,
  layers: [Layer],
  low: [Gain],
  high: [Gain],
) {
  require is_under(low, high)
  claim blended_load(show, supply, layers, low) <= blended_load(show, supply, layers, high)

  prove every at in 0..show.bulbs.size {
    blended_share(show, supply, layers, low, at) <= blended_share(show, supply, layers, high, at)
  } by {
    lower_gains_give_less(layers, low, high, at, :red, layers.size)
    lower_gains_give_less(layers, low, high, at, :green, layers.size)
    lower_gains_give_less(layers, low, high, at, :blue, layers.size)
  }
}
