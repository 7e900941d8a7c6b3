// Plays a whole show, dimmed to fit its supplies.
import ./ceilings {
  Demand, allowance_is_forced, dark_gains_draw_idle, lower_gains_draw_less,
  lower_tiers_reach_floors,
}
import ./color { Color }
import ./easing {
  Step, ease, frame_before, frames_apart, is_called_for, ramp_step, ramps_are_gradual,
  ramps_are_short, step_for,
}
import ./effects { light_from }
import ./layers {
  Gain, Layer, blend, floors_of, full_gain, full_gains_give_all, is_as_asked, is_blend, asked,
  is_near, is_under, layers_at, priorities, blended, total, near_gains_give_near,
  dark_gains_give_nothing, layer_has_effect, one_tier_gives_less,
}
import ./power { can_idle, load }
import ./show { Show, skips_spares }

part playback_rules, playback_proofs

// Has a gain for each supply, and within that for each tier.
pub type Gains = List<List<Gain>>

pub data Frame {
  colors: List<Color>,  // In wiring order.
  gains: Gains,
}

// The layers are painted twice, once to look ahead and once to render, since keeping them for every
// frame would take several times the memory of the result. The other rules that are proved of this
// are in playback_rules.stet.
pub fn play(show: Show) -> List<Frame> {
  // A show is refused just when its floors don't fit.
  claim succeeds == every frame in 0..show.timing.frames {
    floors_fit(show, layers_at(show, frame), floors_of(show))
  }

  // Rule 1: every bulb has exactly one color in every frame.
  claim if succeeds { result.size == show.timing.frames }
  claim if succeeds {
    every frame in result { frame.colors.size == show.bulbs.size }
  }

  ceilings = look_ahead(show)
  step = step_for(show.timing.ease_frames)
  plan = ease_all(ceilings, show.supplies.size, priorities(show).size, step)
  render(show, plan)
}

// Returns the highest gains that each frame allows, taken by itself.
fn look_ahead(show: Show) -> List<Gains> {
  claim succeeds == every frame in 0..show.timing.frames {
    floors_fit(show, layers_at(show, frame), floors_of(show))
  }

  claim if succeeds { result.size == show.timing.frames }
  claim if succeeds {
    has_all_gains(result, show.supplies.size, priorities(show).size)
  }

  claim if succeeds {
    every frame in 0..result.size, supply in 0..show.supplies.size {
      are_ceilings(demand_at(show, supply, frame), result[frame][supply])
    }
  }

  floors = floors_of(show)
  List.filled_by(show.timing.frames, frame => {
    layers = layers_at(show, frame)
    List.filled_by(show.supplies.size, supply => {
      Demand { show, supply, layers, floors }.find_ceilings()
    })
  })
}

// Returns each frame's gains, having eased each tier of each supply by itself.
fn ease_all(ceilings: [Gains], supplies: Size, tiers: Size, step: Step) -> List<Gains> {
  proved require has_all_gains(ceilings, supplies, tiers)
  claim result.size == ceilings.size and has_all_gains(result, supplies, tiers)
  claim every frame in 0..result.size, supply in 0..supplies {
    is_under(result[frame][supply], ceilings[frame][supply])
  }

  claim every supply in 0..supplies, tier in 0..tiers, frame in 0..result.size {
    is_called_for(track_of(ceilings, supply, tier), step, frame, result[frame][supply][tier])
  }

  claim every frame in 0..result.size, supply in 0..supplies {
    is_near(result[frame][supply], result[frame_before(frame, result.size)][supply], step)
  }

  tracks = List.filled_by(supplies, supply => {
    List.filled_by(tiers, tier => ease(track_of(ceilings, supply, tier), step))
  })

  List.filled_by(ceilings.size, frame => tracks.map(by_tier => by_tier.map(track => track[frame])))
}

// Returns one tier's gain on one supply, frame by frame.
fn track_of(by_frame: [Gains], supply: Size, tier: Size) -> List<Gain> {
  claim result.size == by_frame.size
  claim every frame, gains in by_frame { result[frame] == gains[supply][tier] }

  by_frame.map(gains => gains[supply][tier])
}

// Lets each frame's light through by that frame's gains.
fn render(show: Show, take plan: List<Gains>) -> List<Frame> {
  claim result.size == (old plan).size
  claim every frame, gains in old plan {
    result[frame].gains == gains and is_rendered(show, layers_at(show, frame), result[frame])
  }

  var frames = List<Frame>()
  for frame, gains in take plan {
    invariant frames.size == frame

    layers = layers_at(show, frame)
    colors = List.filled_by(show.bulbs.size, at => blend(layers, gains[show.bulbs[at].supply], at))
    frames.push(Frame { colors, gains })
  }

  frames
}

// The rest is for claims.
spec fn demand_at(show: Show, supply: Size, frame: Size) -> Demand {
  Demand { show, supply, layers: layers_at(show, frame), floors: floors_of(show) }
}

spec fn floors_fit(show: Show, layers: [Layer], floors: [Gain]) -> Bool {
  every supply in 0..show.supplies.size { Demand { show, supply, layers, floors }.is_safe(floors) }
}

// Whether each of these frames has a gain for every tier of every supply.
spec fn has_all_gains(by_frame: [Gains], supplies: Int, tiers: Int) -> Bool {
  every gains in by_frame {
    gains.size == supplies and every each in gains { each.size == tiers }
  }
}

spec fn are_ceilings(demand: Demand, gains: [Gain]) -> Bool {
  gains.size == demand.layers.size
    and gains.size == demand.floors.size
    and demand.is_safe(gains)
    and every tier in 0..gains.size {
      gains[tier] == demand.allowance(tier)
        and if gains[tier] < full_gain { lights_overload(demand, tier) }
    }
}

spec fn lights_overload(demand: Demand, tier: Int) -> Bool {
  demand.is_overloaded() and demand.gives_light(tier)
}

// Whether each bulb's color is the frame's light, let through by the gains of its own supply.
spec fn is_rendered(show: Show, layers: [Layer], frame: Frame) -> Bool {
  frame.colors.size == show.bulbs.size and every bulb in 0..frame.colors.size {
    supply = show.bulbs[bulb].supply
    supply < frame.gains.size and is_blend(frame.colors[bulb], layers, frame.gains[supply], bulb)
  }
}
