// What follows from the claims on `play`, in terms of what a viewer sees.
part of playback

// Dimming never makes a color jump. An LED is within a step's share of its light, and rounding, of
// what it would show if the gains had stayed as they were in the frame before.
pub proof fn colors_never_jump(show: Show, frame: Size, bulb: Size, led: color.Led) {
  require frame < show.timing.frames, bulb < show.bulbs.size
  claim if play(show) returns frames and layers_at(show, frame) returns layers {
    before = frames[frame_before(frame, frames.size)]
    unchanged = blended(layers, before.gains[show.bulbs[bulb].supply], bulb, led)
    change = color.value_of(frames[frame].colors[bulb], led) - unchanged
    step = ramp_step(show.timing.ease_frames)
    (change.abs() - 1) * full_gain < step * total(layers, bulb, led, layers.size)
  }

  if play(show) returns frames and layers_at(show, frame) returns layers {
    supply = show.bulbs[bulb].supply
    now = frames[frame].gains[supply]
    before = frames[frame_before(frame, frames.size)].gains[supply]
    step = ramp_step(show.timing.ease_frames)
    near_gains_give_near(layers, now, before, step, bulb, led, layers.size)
    near_gains_give_near(layers, before, now, step, bulb, led, layers.size)
  }
}

// Rule 8: a spare bulb is dark in every frame.
pub proof fn spare_bulbs_stay_dark(show: Show, frame: Size, bulb: Size) {
  require skips_spares(show.effects, show.bulbs), frame < show.timing.frames
  require bulb < show.bulbs.size, show.bulbs[bulb].stretch is none
  claim if play(show) returns frames and layers_at(show, frame) returns _ {
    frames[frame].colors[bulb] == color.black
  }

  if play(show) returns frames and layers_at(show, frame) returns layers {
    gains = frames[frame].gains[show.bulbs[bulb].supply]
    seconds = F64(frame) / F64(show.timing.fps)
    prove every led: color.Led { blended(layers, gains, bulb, led) == 0 } by {
      prove every effect in show.effects { light_from(effect, seconds, bulb, led) == 0 }
      no_light_gives_nothing(layers, gains, bulb, led, layers.size)
    }
  }
}

// Rule 6: no effect's level is ever below its floor, on any supply.
pub proof fn floors_are_kept(show: Show, at: Size, frame: Size, supply: Size, tier: Size) {
  require at < show.effects.size, frame < show.timing.frames, supply < show.supplies.size
  claim if play(show) returns frames and priorities(show).get(tier) == show.effects[at].priority {
    frames[frame].gains[supply][tier] >= 100 * show.effects[at].floor
  }
}

// Nobody is left in the dark: whatever else plays, an LED keeps at least the floor's share of what
// one effect asks of it, rounded down.
pub proof fn floors_keep_bulbs_lit(show: Show, at: Size, frame: Size, bulb: Size, led: color.Led) {
  require at < show.effects.size, frame < show.timing.frames, bulb < show.bulbs.size
  claim if play(show) returns frames
      and layers_at(show, frame) returns _
      and priorities(show) returns _ {
    effect = show.effects[at]
    asked = min(light_from(effect, F64(frame) / F64(show.timing.fps), bulb, led), 255)
    color.value_of(frames[frame].colors[bulb], led) >= asked * effect.floor / 100
  }

  if play(show) returns frames
      and layers_at(show, frame) returns layers
      and priorities(show) returns ranked {
    (effect, supply) = (show.effects[at], show.bulbs[bulb].supply)
    tier = ranked.find(effect.priority) else 0
    floors_are_kept(show, at, frame, supply, tier)
    layer_has_effect(show, frame, layers[tier], at, bulb, led)
    one_tier_gives_less(layers, frames[frame].gains[supply], bulb, led, tier, layers.size)
  }
}

// Once a show is read, only a floor can make `play` refuse it.
pub proof fn no_floors_always_fit(show: Show, frame: Size) {
  require can_idle(show), every effect in show.effects { effect.floor == 0 }
  claim if layers_at(show, frame) returns layers and floors_of(show) returns floors {
    floors_fit(show, layers, floors)
  }

  if layers_at(show, frame) returns _ and floors_of(show) returns floors {
    prove every supply in 0..show.supplies.size {
      demand_at(show, supply, frame).is_safe(floors)
    } by {
      dark_gains_draw_idle(demand_at(show, supply, frame), floors)
    }
  }
}

// Rule 4: whenever a priority is dimmed, some frame is the cause of it.
pub proof fn less_important_give_way_first(show: Show, supply: Size, tier: Size, frame: Size) {
  require supply < show.supplies.size, frame < show.timing.frames
  require every each in 0..show.timing.frames { layers_at(show, each) returns _ }
  claim if play(show) returns frames and tier < priorities(show).size {
    gains = frames[frame].gains[supply]
    gains[tier] == full_gain or any other in 0..frames.size {
      (demand, there) = (demand_at(show, supply, other), frames[other].gains[supply])
      is_cause(demand, tier, gains, ramp(show, frame, other), there)
    }
  }

  if play(show) returns frames and tier < priorities(show).size {
    gains = frames[frame].gains[supply]
    prove every other in 0..frames.size {
      (demand, rise) = (demand_at(show, supply, other), ramp(show, frame, other))
      if demand.allowance(tier) + rise <= gains[tier] < full_gain {
        is_cause(demand, tier, gains, rise, frames[other].gains[supply])
      }
    } by {
      (demand, rise) = (demand_at(show, supply, other), ramp(show, frame, other))
      if demand.allowance(tier) + rise <= gains[tier] < full_gain {
        // What's left of the gain, without the ramp, is at least what that frame allows.
        allowance_is_forced(demand, tier, gains[tier] - rise)
        prove every lower in 0..tier {
          if demand.gives_light(lower) {
            frames[other].gains[supply][lower] == demand.floors[lower]
              and gains[lower] <= demand.floors[lower] + rise
          }
        } by {
          lower_tiers_reach_floors(demand, tier, lower)
          stays_on_ramp(show, frames, supply, lower, frame, other)
        }
      }
    }
  }
}

// Whether one frame's demand is a good reason for a tier's gain `here`, where a ramp from that
// frame has risen by `rise`. The tier lights that frame, and one level more would overload it even
// with all less important tiers at their floors. Those that light it are at their floors `there`,
// and no higher `here` than the ramp from that.
spec fn is_cause(demand: Demand, tier: Size, here: [Gain], rise: Int, there: [Gain]) -> Bool {
  floors = demand.floors
  tier < here.size
    and tier < there.size
    and tier < floors.size
    and demand.is_forced(tier, here[tier] - rise)
    and every lower in 0..tier {
      if demand.gives_light(lower) {
        there[lower] == floors[lower]
          and here[lower] <= floors[lower] + rise
          and (floors[lower] > 0 or here[lower] <= here[tier])
      }
    }
}

proof fn stays_on_ramp(show: Show, frames: [Frame], supply: Size, tier: Size, at: Int, other: Int) {
  require frames.size == show.timing.frames, 0 <= at < frames.size, 0 <= other < frames.size
  require every frame in frames {
    supply < frame.gains.size and tier < frame.gains[supply].size
  }

  require every frame in 0..frames.size {
    before = frames[frame_before(frame, frames.size)]
    step = ramp_step(show.timing.ease_frames)
    is_near(frames[frame].gains[supply], before.gains[supply], step)
  }

  claim frames[at].gains[supply][tier] <= frames[other].gains[supply][tier] + ramp(show, at, other)

  step = ramp_step(show.timing.ease_frames)
  ramps_are_gradual(frames.map(frame => frame.gains[supply][tier]), step, at, other)
}
