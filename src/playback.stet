// Plays a whole show, dimmed to fit its supplies.
import ./ceilings { find_ceilings }
import ./color { Color }
import ./easing { ease }
import ./layers { Gain, blend, full_gain, layers_at }
import ./show { Show }

// Has a gain for each supply, and within that for each tier.
pub type Gains = List<List<Gain>>

pub data Frame {
  colors: List<Color>,  // In wiring order.
  gains: Gains,
}

// The layers are painted twice, once to look ahead and once to play, since keeping them for every
// frame would take several times the memory of the result.
pub fn play(show: Show) -> List<Frame> {
  var plan = List<Gains>()
  for frame in 0..show.timing.frames { plan.push(ceilings_at(show, frame)) }
  for supply in 0..show.supplies.size {
    for tier in 0..plan[0][supply].size {
      ease_tier(edit plan, supply, tier, full_gain.ceil_div(show.timing.ease_frames))
    }
  }

  var frames = List<Frame>()
  for frame, gains in plan {
    frames.push(Frame { colors: colors_at(show, frame, gains), gains })
  }

  frames
}

fn ceilings_at(show: Show, frame: Size) -> Gains {
  layers = layers_at(show, frame)
  List.filled_by(show.supplies.size, supply => find_ceilings(show, supply, layers))
}

fn ease_tier(edit plan: List<Gains>, supply: Size, tier: Size, step: easing.Step) {
  eased = ease(plan.map(gains => gains[supply][tier]), step)
  for frame, gain in eased { plan[frame][supply][tier] = gain }
}

fn colors_at(show: Show, frame: Size, gains: Gains) -> List<Color> {
  layers = layers_at(show, frame)
  List.filled_by(show.bulbs.size, at => blend(layers, gains[show.bulbs[at].supply], at))
}
