// The rules that are proved of `play`, in terms of what a viewer sees. Each holds for every show
// that it plays. The numbers are those in NOTES.md.
part of playback

// A bulb's color is the frame's light, let through by the gains of the bulb's own supply.
pub proof fn colors_follow_gains(show: Show, frame: Size) {
  require frame < show.timing.frames
  claim if play(show) returns frames {
    frames[frame].gains.size == show.supplies.size
      and every gains in frames[frame].gains { gains.size == priorities(show).size }
  }

  claim if play(show) returns frames { is_rendered(show, layers_at(show, frame), frames[frame]) }
}

// Rule 2: no supply exceeds its limit on any frame.
pub proof fn limits_are_kept(show: Show, supply: Size, frame: Size) {
  require supply < show.supplies.size, frame < show.timing.frames
  claim if play(show) returns frames {
    load(show, supply, frames[frame].colors) <= 765 * show.supplies[supply].limit
  }

  if play(show) returns frames and look_ahead(show) returns ceilings {
    (demand, gains) = (demand_at(show, supply, frame), frames[frame].gains[supply])
    prove load(show, supply, frames[frame].colors) == demand.blended_load(gains)
    lower_gains_draw_less(demand, gains, ceilings[frame][supply])
  }
}

// Rule 3: the bulbs on a supply that stays within its limit throughout are never dimmed.
pub proof fn supplies_within_limits_stay_full(show: Show, supply: Size, frame: Size, bulb: Size) {
  require supply < show.supplies.size, frame < show.timing.frames
  require bulb < show.bulbs.size, show.bulbs[bulb].supply == supply
  claim if play(show) returns frames {
    if every other in 0..frames.size {
      demand_at(show, supply, other).asked_load() <= 765 * show.supplies[supply].limit
    } {
      is_as_asked(frames[frame].colors[bulb], layers_at(show, frame), bulb)
    }
  }

  if play(show) returns frames
      and every other in 0..frames.size { not demand_at(show, supply, other).is_overloaded() } {
    (layers, gains) = (layers_at(show, frame), frames[frame].gains[supply])
    prove every tier in 0..gains.size { gains[tier] == full_gain } by {
      dimming_is_near_overload(show, supply, tier, frame)
    }

    prove every led: color.Led {
      blended(layers, gains, bulb, led) == asked(layers, bulb, led)
    } by {
      full_gains_give_all(layers, gains, bulb, led, layers.size)
    }
  }
}

// Rule 4: a priority is dimmed only near an overloaded frame in which it lights that supply's
// bulbs.
pub proof fn dimming_is_near_overload(show: Show, supply: Size, tier: Size, frame: Size) {
  require supply < show.supplies.size, frame < show.timing.frames
  claim if play(show) returns frames and tier < priorities(show).size {
    frames[frame].gains[supply][tier] == full_gain or any other in 0..frames.size {
      frames_apart(frame, other, frames.size) < show.timing.ease_frames
        and lights_overload(demand_at(show, supply, other), tier)
    }
  }

  if play(show) returns frames
      and look_ahead(show) returns ceilings
      and tier < priorities(show).size {
    track = track_of(ceilings, supply, tier)
    ramps_are_short(track, show.timing.ease_frames, frame, frames[frame].gains[supply][tier])
  }
}

// Rule 4: a priority is dimmed as far as its own frame calls for, and no further than some frame's
// overload does, along with the ramp to it.
pub proof fn dimming_is_called_for(show: Show, supply: Size, tier: Size, frame: Size) {
  require supply < show.supplies.size, frame < show.timing.frames
  claim if play(show) returns frames and tier < priorities(show).size {
    frames[frame].gains[supply][tier] <= demand_at(show, supply, frame).allowance(tier)
  }

  claim if play(show) returns frames and tier < priorities(show).size {
    any other in 0..frames.size {
      frames[frame].gains[supply][tier]
        >= demand_at(show, supply, other).allowance(tier) + ramp(show, frame, other)
    }
  }

  if play(show) returns frames
      and look_ahead(show) returns ceilings
      and tier < priorities(show).size {
    track = track_of(ceilings, supply, tier)
    called_for_by_ramp(show, track, frame, frames[frame].gains[supply][tier])
  }
}

// Rule 4: whenever a priority is dimmed, some frame is the cause of it.
pub proof fn less_important_give_way_first(show: Show, supply: Size, tier: Size, frame: Size) {
  require supply < show.supplies.size, frame < show.timing.frames
  require every each in 0..show.timing.frames { layers_at(show, each) returns _ }
  claim if play(show) returns frames and tier < priorities(show).size {
    gains = frames[frame].gains[supply]
    gains[tier] == full_gain or any other in 0..frames.size {
      (demand, there) = (demand_at(show, supply, other), frames[other].gains[supply])
      is_cause(demand, tier, gains, ramp(show, frame, other), there)
    }
  }

  if play(show) returns frames and tier < priorities(show).size {
    gains = frames[frame].gains[supply]
    dimming_is_called_for(show, supply, tier, frame)
    prove every other in 0..frames.size {
      (demand, rise) = (demand_at(show, supply, other), ramp(show, frame, other))
      if demand.allowance(tier) + rise <= gains[tier] < full_gain {
        is_cause(demand, tier, gains, rise, frames[other].gains[supply])
      }
    } by {
      (demand, rise) = (demand_at(show, supply, other), ramp(show, frame, other))
      if demand.allowance(tier) + rise <= gains[tier] < full_gain {
        // What's left of the gain, without the ramp, is at least what that frame allows.
        allowance_is_forced(demand, tier, gains[tier] - rise)
        prove every lower in 0..tier {
          if demand.gives_light(lower) {
            frames[other].gains[supply][lower] == demand.floors[lower]
              and gains[lower] <= demand.floors[lower] + rise
          }
        } by {
          lower_tiers_reach_floors(demand, tier, lower)
          dimming_is_called_for(show, supply, lower, other)
          gains_keep_floors(show, supply, lower, other)
          stays_on_ramp(show, supply, lower, frame, other)
        }
      }
    }
  }
}

// Whether one frame's demand is a good reason for a tier's gain `here`, where a ramp from that
// frame has risen by `rise`. The tier lights that frame, and one level more would overload it even
// with all less important tiers at their floors. Those that light it are at their floors `there`,
// and no higher `here` than the ramp from that.
spec fn is_cause(demand: Demand, tier: Size, here: [Gain], rise: Int, there: [Gain]) -> Bool {
  floors = demand.floors
  tier < here.size
    and tier < there.size
    and tier < floors.size
    and demand.is_forced(tier, here[tier] - rise)
    and every lower in 0..tier {
      if demand.gives_light(lower) {
        there[lower] == floors[lower]
          and here[lower] <= floors[lower] + rise
          and (floors[lower] > 0 or here[lower] <= here[tier])
      }
    }
}

// Rule 5: no gain jumps, even from the last frame to the first.
pub proof fn gains_never_jump(show: Show, supply: Size, frame: Size) {
  require supply < show.supplies.size, frame < show.timing.frames
  claim if play(show) returns frames {
    before = frames[frame_before(frame, frames.size)]
    is_near(frames[frame].gains[supply], before.gains[supply], ramp_step(show.timing.ease_frames))
  }
}

// So dimming never makes a color jump. An LED is within a step's share of its light, and rounding,
// of what it would show if the gains had stayed as they were in the frame before.
pub proof fn colors_never_jump(show: Show, frame: Size, bulb: Size, led: color.Led) {
  require frame < show.timing.frames, bulb < show.bulbs.size
  claim if play(show) returns frames and layers_at(show, frame) returns layers {
    before = frames[frame_before(frame, frames.size)]
    unchanged = blended(layers, before.gains[show.bulbs[bulb].supply], bulb, led)
    change = color.value_of(frames[frame].colors[bulb], led) - unchanged
    step = ramp_step(show.timing.ease_frames)
    (change.abs() - 1) * full_gain < step * total(layers, bulb, led, layers.size)
  }

  if play(show) returns frames and layers_at(show, frame) returns layers {
    supply = show.bulbs[bulb].supply
    now = frames[frame].gains[supply]
    before = frames[frame_before(frame, frames.size)].gains[supply]
    step = ramp_step(show.timing.ease_frames)
    near_gains_give_near(layers, now, before, step, bulb, led, layers.size)
    near_gains_give_near(layers, before, now, step, bulb, led, layers.size)
  }
}

// Rule 6: no gain is ever below its floor.
pub proof fn gains_keep_floors(show: Show, supply: Size, tier: Size, frame: Size) {
  require supply < show.supplies.size, frame < show.timing.frames
  claim if play(show) returns frames and tier < priorities(show).size {
    frames[frame].gains[supply][tier] >= floors_of(show)[tier]
  }

  dimming_is_called_for(show, supply, tier, frame)
}

// So no effect's level is ever below its floor, on any supply.
pub proof fn floors_are_kept(show: Show, at: Size, frame: Size, supply: Size, tier: Size) {
  require at < show.effects.size, frame < show.timing.frames, supply < show.supplies.size
  claim if play(show) returns frames and priorities(show).get(tier) == show.effects[at].priority {
    frames[frame].gains[supply][tier] >= 100 * show.effects[at].floor
  }

  gains_keep_floors(show, supply, tier, frame)
}

// Nobody is left in the dark: whatever else plays, an LED keeps at least the floor's share of what
// one effect asks of it, rounded down.
pub proof fn floors_keep_bulbs_lit(show: Show, at: Size, frame: Size, bulb: Size, led: color.Led) {
  require at < show.effects.size, frame < show.timing.frames, bulb < show.bulbs.size
  claim if play(show) returns frames
      and layers_at(show, frame) returns _
      and priorities(show) returns _ {
    effect = show.effects[at]
    asked = min(light_from(effect, F64(frame) / F64(show.timing.fps), bulb, led), 255)
    color.value_of(frames[frame].colors[bulb], led) >= asked * effect.floor / 100
  }

  if play(show) returns frames
      and layers_at(show, frame) returns layers
      and priorities(show) returns ranked {
    (effect, supply) = (show.effects[at], show.bulbs[bulb].supply)
    tier = ranked.find(effect.priority) else 0
    colors_follow_gains(show, frame)
    floors_are_kept(show, at, frame, supply, tier)
    layer_has_effect(show, frame, layers[tier], at, bulb, led)
    one_tier_gives_less(layers, frames[frame].gains[supply], bulb, led, tier, layers.size)
  }
}

// Once a show is read, only a floor can make `play` refuse it.
pub proof fn no_floors_always_fit(show: Show, frame: Size) {
  require can_idle(show), every effect in show.effects { effect.floor == 0 }
  claim if layers_at(show, frame) returns layers and floors_of(show) returns floors {
    floors_fit(show, layers, floors)
  }

  if layers_at(show, frame) returns _ and floors_of(show) returns floors {
    prove every supply in 0..show.supplies.size {
      demand_at(show, supply, frame).is_safe(floors)
    } by {
      dark_gains_draw_idle(demand_at(show, supply, frame), floors)
    }
  }
}

// Rule 8: a spare bulb is dark in every frame.
pub proof fn spare_bulbs_stay_dark(show: Show, frame: Size, bulb: Size) {
  require skips_spares(show.effects, show.bulbs), frame < show.timing.frames
  require bulb < show.bulbs.size, show.bulbs[bulb].stretch is none
  claim if play(show) returns frames and layers_at(show, frame) returns _ {
    frames[frame].colors[bulb] == color.black
  }

  if play(show) returns frames and layers_at(show, frame) returns layers {
    gains = frames[frame].gains[show.bulbs[bulb].supply]
    seconds = F64(frame) / F64(show.timing.fps)
    prove every led: color.Led { blended(layers, gains, bulb, led) == 0 } by {
      prove every effect in show.effects { light_from(effect, seconds, bulb, led) == 0 }
      dark_gains_give_nothing(layers, gains, bulb, led, layers.size)
    }
  }
}
