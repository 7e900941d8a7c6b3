// Plays a whole show, dimmed to fit its supplies.
import ./ceilings {
  Demand, allowance_is_forced, dark_gains_draw_idle, lower_gains_draw_less,
  lower_tiers_reach_floors,
}
import ./color { Color }
import ./easing {
  ease, frame_before, frames_apart, is_called_for, ramps_are_short, ramps_are_gradual, ramp_step,
  step_for,
}
import ./effects { light_from }
import ./layers {
  Gain, Layer, blend, floors_of, full_gain, full_gains_give_all, is_as_asked, is_blend, is_full,
  is_near, is_under, layers_at, priorities, blended, total, near_gains_give_near,
  no_light_gives_nothing, layer_has_effect, one_tier_gives_less,
}
import ./power { can_idle, load }
import ./show { Show, skips_spares }

part playback_rules

// Has a gain for each supply, and within that for each tier.
pub type Gains = List<List<Gain>>

pub data Frame {
  colors: List<Color>,  // In wiring order.
  gains: Gains,
}

// The layers are painted twice, once to look ahead and once to play, since keeping them for every
// frame would take several times the memory of the result. This fails if a frame doesn't fit a
// supply even with every effect down to its floor.
pub fn play(show: Show) -> List<Frame> {
  // A show is refused just when its floors don't fit.
  claim succeeds == every frame in 0..show.timing.frames {
    floors_fit(show, layers_at(show, frame), floors_of(show))
  }

  // Every bulb has exactly one color in every frame.
  claim if succeeds { result.size == show.timing.frames }
  claim if succeeds {
    every frame in result { frame.colors.size == show.bulbs.size }
  }

  // That color is the frame's light, let through by the gains of the bulb's own supply.
  claim if succeeds {
    every frame in result {
      frame.gains.size == show.supplies.size
        and every gains in frame.gains { gains.size == priorities(show).size }
    }
  }

  claim if succeeds {
    every frame in 0..result.size, bulb in 0..show.bulbs.size {
      (played, supply) = (result[frame], show.bulbs[bulb].supply)
      supply < show.supplies.size
        and is_blend(played.colors[bulb], layers_at(show, frame), played.gains[supply], bulb)
    }
  }

  // No supply exceeds its limit on any frame.
  claim if succeeds {
    every frame in result, supply in 0..show.supplies.size {
      load(show, supply, frame.colors) <= 765 * show.supplies[supply].limit
    }
  }

  // The bulbs on a supply that stays within its limit throughout are never dimmed.
  claim if succeeds {
    every supply in 0..show.supplies.size {
      if every frame in 0..show.timing.frames {
        demand_at(show, supply, frame).asked_load() <= 765 * show.supplies[supply].limit
      } {
        every frame in 0..show.timing.frames, bulb in 0..show.bulbs.size {
          if show.bulbs[bulb].supply == supply {
            is_as_asked(result[frame].colors[bulb], layers_at(show, frame), bulb)
          }
        }
      }
    }
  }

  // A priority is dimmed only near an overloaded frame in which it lights that supply's bulbs.
  claim if succeeds {
    every supply in 0..show.supplies.size, tier in 0..priorities(show).size {
      every frame in 0..result.size {
        result[frame].gains[supply][tier] == full_gain or any other in 0..result.size {
          frames_apart(frame, other, result.size) < show.timing.ease_frames
            and lights_overload(demand_at(show, supply, other), tier)
        }
      }
    }
  }

  // A priority is dimmed no further than some frame's overload calls for, along with the ramp to
  // it. From this and the next claim, playback_rules.stet shows that the less important give way
  // first.
  claim if succeeds {
    every supply in 0..show.supplies.size, tier in 0..priorities(show).size {
      every frame in 0..result.size {
        any other in 0..result.size {
          result[frame].gains[supply][tier]
            >= demand_at(show, supply, other).allowance(tier) + ramp(show, frame, other)
        }
      }
    }
  }

  // In a frame, it gets no more than that frame allows it.
  claim if succeeds {
    every supply in 0..show.supplies.size, tier in 0..priorities(show).size {
      every frame in 0..result.size {
        result[frame].gains[supply][tier] <= demand_at(show, supply, frame).allowance(tier)
      }
    }
  }

  // No gain is ever below its floor.
  claim if succeeds {
    every supply in 0..show.supplies.size, tier in 0..priorities(show).size {
      every frame in 0..result.size { result[frame].gains[supply][tier] >= floors_of(show)[tier] }
    }
  }

  // No gain jumps, even from the last frame to the first.
  claim if succeeds {
    every frame in 0..result.size, supply in 0..show.supplies.size {
      before = result[frame_before(frame, result.size)]
      step = ramp_step(show.timing.ease_frames)
      is_near(result[frame].gains[supply], before.gains[supply], step)
    }
  }

  floors = floors_of(show)
  var limits = List<Gains>()
  for frame in 0..show.timing.frames {
    invariant every done in 0..frame {
      are_ceilings(show, layers_at(show, done), floors, limits[done])
    }

    limits.push(ceilings_of(show, layers_at(show, frame), floors))
  }

  plan =
    ease_all(limits, show.supplies.size, priorities(show).size, step_for(show.timing.ease_frames))
  spec tiers = priorities(show).size
  prove every supply in 0..show.supplies.size, tier in 0..tiers, frame in 0..plan.size {
    plan[frame][supply][tier] == full_gain or any other in 0..plan.size {
      frames_apart(frame, other, plan.size) < show.timing.ease_frames
        and limits[other][supply][tier] < full_gain
    }
  } by {
    ramps_are_short(
      limits.map(gains => gains[supply][tier]),
      show.timing.ease_frames,
      frame,
      plan[frame][supply][tier],
    )
  }

  var frames = List<Frame>()
  for frame, gains in plan {
    invariant frames.size == frame
    invariant every done in 0..frame { frames[done].gains == plan[done] }
    invariant every done in 0..frame {
      is_rendered(show, layers_at(show, done), plan[done], frames[done].colors)
    }

    layers = layers_at(show, frame)
    frames.push(Frame { colors: render(show, layers, gains), gains })
  }

  // Without this step, the claim on overloads needs the prover's longer search.
  prove every supply in 0..show.supplies.size, tier in 0..tiers, frame in 0..frames.size {
    limits[frame][supply][tier] == full_gain
      or lights_overload(demand_at(show, supply, frame), tier)
  }

  // A gain is on the ramp from some frame's ceiling, which is that frame's allowance.
  prove every supply in 0..show.supplies.size, tier in 0..tiers {
    every frame in 0..frames.size {
      any other in 0..frames.size {
        frames[frame].gains[supply][tier]
          >= demand_at(show, supply, other).allowance(tier) + ramp(show, frame, other)
      }
    }
  } by {
    ceilings = limits.map(gains => gains[supply][tier])

    called_for_by_ramp(show, ceilings, frame, frames[frame].gains[supply][tier])
  }

  prove every frame in 0..frames.size, supply in 0..show.supplies.size {
    load(show, supply, frames[frame].colors) <= 765 * show.supplies[supply].limit
  } by {
    lower_gains_draw_less(
      demand_at(show, supply, frame),
      plan[frame][supply],
      limits[frame][supply],
    )
  }

  frames
}

fn ceilings_of(show: Show, layers: [Layer], floors: [Gain]) -> Gains {
  proved require floors.size == layers.size
  claim succeeds == floors_fit(show, layers, floors)
  claim if succeeds { are_ceilings(show, layers, floors, result) }

  List.filled_by(
    show.supplies.size,
    supply => Demand { show, supply, layers, floors }.find_ceilings(),
  )
}

// Eases each tier of each supply by itself.
fn ease_all(limits: [Gains], supplies: Size, tiers: Size, step: easing.Step) -> List<Gains> {
  proved require every gains in limits {
    gains.size == supplies and every each in gains { each.size == tiers }
  }

  claim result.size == limits.size
  claim every gains in result { gains.size == supplies }
  claim every frame in 0..limits.size, supply in 0..supplies {
    is_under(result[frame][supply], limits[frame][supply])
  }

  claim every supply in 0..supplies {
    if every gains in limits { is_full(gains[supply], tiers) } {
      every gains in result { is_full(gains[supply], tiers) }
    }
  }

  claim every supply in 0..supplies, tier in 0..tiers, frame in 0..result.size {
    ceilings = limits.map(gains => gains[supply][tier])
    is_called_for(ceilings, step, frame, result[frame][supply][tier])
  }

  claim every frame in 0..result.size, supply in 0..supplies {
    is_near(result[frame][supply], result[frame_before(frame, result.size)][supply], step)
  }

  tracks = List.filled_by(supplies, supply => {
    List.filled_by(tiers, tier => ease(limits.map(gains => gains[supply][tier]), step))
  })

  List.filled_by(limits.size, frame => tracks.map(by_tier => by_tier.map(track => track[frame])))
}

fn render(show: Show, layers: [Layer], gains: Gains) -> List<Color> {
  claim is_rendered(show, layers, gains, result)

  colors = List.filled_by(show.bulbs.size, at => blend(layers, gains[show.bulbs[at].supply], at))
  prove every supply in 0..gains.size, bulb in 0..colors.size {
    if show.bulbs[bulb].supply == supply and is_full(gains[supply], layers.size) {
      is_as_asked(colors[bulb], layers, bulb)
    }
  } by {
    // At full gain, no LED loses anything to rounding.
    full_gains_give_all(layers, gains[supply], bulb, :red, layers.size)
    full_gains_give_all(layers, gains[supply], bulb, :green, layers.size)
    full_gains_give_all(layers, gains[supply], bulb, :blue, layers.size)
  }

  colors
}

// How far a gain can move between two frames.
spec fn ramp(show: Show, frame: Int, other: Int) -> Int {
  opaque

  claim if 0 <= frame < show.timing.frames and 0 <= other < show.timing.frames { result >= 0 }

  ramp_step(show.timing.ease_frames) * frames_apart(frame, other, show.timing.frames)
}

proof fn called_for_by_ramp(show: Show, ceilings: [Gain], frame: Int, gain: Gain) {
  require ceilings.size == show.timing.frames
  require is_called_for(ceilings, ramp_step(show.timing.ease_frames), frame, gain)
  claim any other in 0..ceilings.size { gain >= ceilings[other] + ramp(show, frame, other) }
}

spec fn demand_at(show: Show, supply: Size, frame: Size) -> Demand {
  Demand { show, supply, layers: layers_at(show, frame), floors: floors_of(show) }
}

spec fn lights_overload(demand: Demand, tier: Int) -> Bool {
  opaque

  demand.is_overloaded() and demand.gives_light(tier)
}

spec fn floors_fit(show: Show, layers: [Layer], floors: [Gain]) -> Bool {
  every supply in 0..show.supplies.size { Demand { show, supply, layers, floors }.is_safe(floors) }
}

spec fn are_ceilings(show: Show, layers: [Layer], floors: [Gain], gains: Gains) -> Bool {
  gains.size == show.supplies.size and every supply in 0..gains.size {
    demand = Demand { show, supply, layers, floors }
    gains[supply].size == layers.size
      and demand.is_safe(gains[supply])
      and every tier in 0..layers.size {
        gains[supply][tier] == demand.allowance(tier)
          and if gains[supply][tier] < full_gain { lights_overload(demand, tier) }
      }
      and (demand.is_overloaded() or is_full(gains[supply], layers.size))
  }
}

spec fn is_rendered(show: Show, layers: [Layer], gains: Gains, colors: [Color]) -> Bool {
  colors.size == show.bulbs.size
    and every bulb in 0..colors.size {
      supply = show.bulbs[bulb].supply
      supply < gains.size and is_blend(colors[bulb], layers, gains[supply], bulb)
    }
    and every supply in 0..gains.size {
      load(show, supply, colors)
          == Demand { show, supply, layers, floors: floors_of(show) }.blended_load(gains[supply])
        and every bulb in 0..colors.size {
          if show.bulbs[bulb].supply == supply and is_full(gains[supply], layers.size) {
            is_as_asked(colors[bulb], layers, bulb)
          }
        }
    }
}
