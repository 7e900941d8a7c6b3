// What follows from the claims on `play`, in terms of what a viewer sees.
part of playback

// Dimming never makes a color jump. An LED is within a step's share of its light, and rounding, of
// what it would show if the gains had stayed as they were in the frame before.
pub proof fn colors_never_jump(show: Show, frame: Size, bulb: Size, led: Led) {
  require can_idle(show), frame < show.timing.frames, bulb < show.bulbs.size
  claim if play(show) returns frames and layers_at(show, frame) returns layers {
    before = frames[frame_before(frame, frames.size)]
    unchanged = blended(layers, before.gains[show.bulbs[bulb].supply], bulb, led)
    change = value_of(frames[frame].colors[bulb], led) - unchanged
    step = full_gain.ceil_div(show.timing.ease_frames)
    (change.abs() - 1) * full_gain < step * total(layers, bulb, led, layers.size)
  }

  if play(show) returns frames and layers_at(show, frame) returns layers {
    supply = show.bulbs[bulb].supply
    now = frames[frame].gains[supply]
    before = frames[frame_before(frame, frames.size)].gains[supply]
    step = full_gain.ceil_div(show.timing.ease_frames)
    near_gains_give_near(layers, now, before, step, bulb, led, layers.size)
    near_gains_give_near(layers, before, now, step, bulb, led, layers.size)
  }
}
