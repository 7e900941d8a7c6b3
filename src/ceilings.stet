// How far each tier has to be dimmed for one frame to fit one supply.
import ./color { Led, black }
import ./layers {
  Gain, Layer, asked, blend, blended, full_gain, is_full, full_gains_give_all,
  lower_gains_give_less, painted, dark_gains_give_nothing,
}
import ./power { dark_load }
import ./show { Show }

part ceilings_proofs

// What one frame asks of one supply. There's a layer of light for each tier, and a floor.
pub data Demand { show: read Show, supply: Size, layers: [Layer], floors: [Gain] }

// A frame is over this supply's limit even with every tier down to its floor.
pub data FloorsTooHigh { supply: Size }

// Returns the highest gains that fit, where a tier gives way only if all below it are at their
// floors. A tier that gives this supply no light stays at full gain: lowering it would save nothing
// here, and easing would spread that to the frames in which it does shine.
pub fn Demand.find_ceilings(self) -> List<Gain> {
  proved require @floors.size == @layers.size
  claim succeeds == @is_safe(@floors)
  claim if succeeds { result.size == @layers.size }
  claim if succeeds { @is_safe(result) }
  claim if succeeds { @is_overloaded() or is_full(result, @layers.size) }

  claim if succeeds {
    every tier in 0..result.size {
      if result[tier] < full_gain { @gives_light(tier) }
    }
  }

  claim if succeeds {
    every tier in 0..result.size, lower in 0..tier {
      if result[tier] < full_gain and @gives_light(lower) { result[lower] == @floors[lower] }
    }
  }

  claim if succeeds {
    every tier in 0..result.size { result[tier] == @allowance(tier) }
  }

  var gains: List<Gain> = List.filled(@layers.size, full_gain)
  proof full_gains_draw_all(self, gains)
  if @fits(gains) {
    proof best_is_allowance(self, gains)
    proof lower_gains_draw_less(self, @floors, gains)
    return gains
  }

  for tier in 0..@layers.size {
    // A tier is only reached while the frame is still over.
    invariant gains.size == @layers.size and not @is_safe(gains)
    invariant every each in 0..@layers.size {
      gains[each] == full_gain or (each < tier and @is_forced(each, gains[each]))
    }

    // The less important tiers have given all that they can.
    invariant every each in 0..tier { gains[each] == @floors[each] or not @gives_light(each) }

    if not @is_lit(tier) { continue }
    gains[tier] = @floors[tier]
    if @fits(gains) {
      @raise(edit gains, tier)
      proof overload_forces(self, gains.with_item_at(tier, gains[tier] + 1), tier, gains[tier])
      proof best_is_allowance(self, gains)
      proof lower_gains_draw_less(self, @floors, gains)
      return gains
    }

    proof overload_forces(self, gains, tier, @floors[tier])
  }

  proof lower_gains_draw_less(self, gains, @floors)
  fail FloorsTooHigh { supply: @supply }
}

fn Demand.is_lit(self, tier: Size) -> Bool {
  claim result == @gives_light(tier)

  for at, bulb in @show.bulbs {
    if bulb.supply == @supply and @layers[tier][at] != black { return true }
  }

  false
}

// Raises a tier's gain as far as fits, given that it fits as it is and doesn't at full gain. This
// has to search, because light that's past 255 costs nothing.
fn Demand.raise(self, edit gains: List<Gain>, tier: Size) {
  proved require tier < gains.size and @is_safe(gains)
  proved require not @is_safe(gains.with_item_at(tier, full_gain))
  claim gains == (old gains).with_item_at(tier, gains[tier])
  claim @is_safe(gains)
  claim (old gains)[tier] <= gains[tier] < full_gain
    and not @is_safe(gains.with_item_at(tier, gains[tier] + 1))

  var fitting: Gain = gains[tier], too_high: Gain = full_gain
  while too_high - fitting > 1 {
    // The low end of the search always fits.
    invariant @is_safe((old gains).with_item_at(tier, fitting))

    // The search ends with these two side by side, so no higher gain fits.
    invariant (old gains)[tier] <= fitting < too_high
      and not @is_safe((old gains).with_item_at(tier, too_high))

    gains[tier] = (fitting + too_high) / 2
    if @fits(gains) { fitting = gains[tier] } else { too_high = gains[tier] }
  }

  gains[tier] = fitting
}

fn Demand.fits(self, gains: [Gain]) -> Bool {
  claim result == @is_safe(gains)

  var total = 0
  for at, bulb in @show.bulbs {
    invariant total == range_list(0, at).sum(each => @blended_share(gains, each))

    if bulb.supply == @supply { total += power.bulb_draw(bulb, blend(@layers, gains, at)) }
  }

  total <= power.budget(@show.supplies[@supply])
}

// The rest is for claims.
pub spec fn Demand.is_within(self, load: Int) -> Bool {
  @supply < @show.supplies.size and load <= 765 * @show.supplies[@supply].limit
}

pub spec fn Demand.is_overloaded(self) -> Bool { not @is_within(@asked_load()) }

// Whether a tier, before dimming, turns on any LED of a supply's bulbs.
pub spec fn Demand.gives_light(self, tier: Int) -> Bool {
  any at in 0..@show.bulbs.size {
    @show.bulbs[at].supply == @supply
      and (painted(@layers, tier, at, :red) > 0
        or painted(@layers, tier, at, :green) > 0
        or painted(@layers, tier, at, :blue) > 0)
  }
}

// What a supply would draw with no dimming.
pub spec fn Demand.asked_load(self) -> Int {
  range_list(0, @show.bulbs.size).sum(at => @asked_share(at))
}

pub spec fn Demand.blended_load(self, gains: [Gain]) -> Int {
  range_list(0, @show.bulbs.size).sum(at => @blended_share(gains, at))
}

pub spec fn Demand.is_safe(self, gains: [Gain]) -> Bool { @is_within(@blended_load(gains)) }

// Whether a frame would fit with one tier at this gain, every less important one at its floor, and
// every more important one at full.
pub spec fn Demand.has_room(self, tier: Int, gain: Gain) -> Bool {
  @is_safe(giving_way(@floors, tier, gain))
}

spec fn giving_way(floors: [Gain], tier: Int, gain: Gain) -> List<Gain> {
  claim result.size == floors.size
  claim every each, floor in floors {
    result[each] == if each < tier { floor } else if each == tier { gain } else { full_gain }
  }

  floor = floors.last() else return []
  top = floors.size - 1
  last: Gain = if top < tier { floor } else if top == tier { gain } else { full_gain }
  giving_way(floors[..top], tier, gain) + [last]
}

// What one frame lets a tier have: the highest gain that there's room for, but at least its floor.
// It asks nothing of a tier that gives no light.
pub spec fn Demand.allowance(self, tier: Int) -> Gain {
  opaque

  claim if 0 <= tier < @floors.size { result >= @floors[tier] }

  if not @gives_light(tier) { return full_gain }
  max(@highest_with_room(tier, full_gain), @floors.get(tier) else 0)
}

spec fn Demand.highest_with_room(self, tier: Int, most: Gain) -> Gain {
  claim result <= most
  claim result == 0 or @has_room(tier, result)
  claim every gain: Gain {
    if result < gain <= most { not @has_room(tier, gain) }
  }

  if most == 0 or @has_room(tier, most) { return most }
  @highest_with_room(tier, most - 1)
}

// Whether a tier gives light, may have this gain, and has no room to be one level above it.
pub spec fn Demand.is_forced(self, tier: Int, gain: Int) -> Bool {
  opaque

  0 <= tier < @floors.size
    and @floors[tier] <= gain < full_gain
    and @gives_light(tier)
    and not @has_room(tier, gain + 1)
}

pub spec fn Demand.asked_share(self, at: Int) -> Int {
  channels = asked(@layers, at, :red) + asked(@layers, at, :green) + asked(@layers, at, :blue)
  power.share(@show, @supply, at, channels)
}

pub spec fn Demand.blended_share(self, gains: [Gain], at: Int) -> Int {
  red = blended(@layers, gains, at, :red)
  green = blended(@layers, gains, at, :green)
  blue = blended(@layers, gains, at, :blue)
  power.share(@show, @supply, at, red + green + blue)
}
