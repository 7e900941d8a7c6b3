// The lemmas on ramps that the rules in playback_rules.stet need.
part of playback

// How far a gain can move between two frames.
spec fn ramp(show: Show, frame: Int, other: Int) -> Int {
  opaque

  claim if 0 <= frame < show.timing.frames and 0 <= other < show.timing.frames { result >= 0 }

  ramp_step(show.timing.ease_frames) * frames_apart(frame, other, show.timing.frames)
}

proof fn called_for_by_ramp(show: Show, ceilings: [Gain], frame: Int, gain: Gain) {
  require ceilings.size == show.timing.frames
  require is_called_for(ceilings, ramp_step(show.timing.ease_frames), frame, gain)
  claim any other in 0..ceilings.size { gain >= ceilings[other] + ramp(show, frame, other) }
}

proof fn stays_on_ramp(show: Show, supply: Size, tier: Size, at: Size, other: Size) {
  require supply < show.supplies.size, at < show.timing.frames, other < show.timing.frames
  claim if play(show) returns frames and tier < priorities(show).size {
    frames[at].gains[supply][tier] <= frames[other].gains[supply][tier] + ramp(show, at, other)
  }

  if play(show) returns frames and tier < priorities(show).size {
    step = ramp_step(show.timing.ease_frames)
    ramps_are_gradual(frames.map(frame => frame.gains[supply][tier]), step, at, other)
  }
}
