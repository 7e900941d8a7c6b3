// How far each tier has to be dimmed for one frame to fit one supply.
import ./layers { Gain, Layer, blend, full_gain }
import ./power
import ./show { Show }

// Returns the highest gains that fit, where a tier gives way only if all below it are dark.
pub fn find_ceilings(show: Show, supply: Size, layers: [Layer]) -> List<Gain> {
  var gains: List<Gain> = List.filled(layers.size, full_gain)
  if fits(show, supply, layers, gains) { return gains }
  for tier in 0..layers.size {
    gains[tier] = 0
    if fits(show, supply, layers, gains) {
      raise(show, supply, layers, edit gains, tier)
      return gains
    }
  }

  panic("the reader refuses a supply that can't feed its bulbs when they're dark")
}

// Raises a tier's gain as far as fits, given that it fits at 0 and doesn't at full gain. This has
// to search, because light that's past 255 costs nothing.
fn raise(show: Show, supply: Size, layers: [Layer], edit gains: List<Gain>, tier: Size) {
  var fitting: Gain = 0, too_high: Gain = full_gain
  while too_high - fitting > 1 {
    gains[tier] = (fitting + too_high) / 2
    if fits(show, supply, layers, gains) { fitting = gains[tier] } else { too_high = gains[tier] }
  }

  gains[tier] = fitting
}

fn fits(show: Show, supply: Size, layers: [Layer], gains: [Gain]) -> Bool {
  var total = 0
  for at, bulb in show.bulbs {
    if bulb.supply == supply { total += power.bulb_draw(bulb, blend(layers, gains, at)) }
  }

  total <= power.budget(show.supplies[supply])
}
