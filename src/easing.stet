// Turns the ceilings of single frames into gains that change gradually.
import ./layers { Gain, full_gain }
import ./show { Count }

pub type Step = Gain where it >= 1

// Returns the step that goes from full to dark in this many frames, or a little sooner.
pub fn step_for(ease_frames: Count) -> Step {
  claim result == ramp_step(ease_frames)

  full_gain.ceil_div(ease_frames)
}

// Returns the highest gains that stay under the ceilings and change by at most `step` from one
// frame to the next. A show plays in a loop, so its first frame follows its last.
pub fn ease(ceilings: [Gain], step: Step) -> List<Gain> {
  require ceilings.size > 0
  claim result.size == ceilings.size
  claim every at in 0..ceilings.size { result[at] <= ceilings[at] }
  claim every at in 0..ceilings.size { is_called_for(ceilings, step, at, result[at]) }
  claim if every ceiling in ceilings { ceiling == full_gain } {
    every gain in result { gain == full_gain }
  }

  claim every at in 1..result.size { (result[at] - result[at - 1]).abs() <= step }
  claim (result[0] - result[result.size - 1]).abs() <= step

  var gains = copy ceilings
  last = gains.size - 1
  prove every at in 0..=last { is_called_for(ceilings, step, at, gains[at]) } by {
    prove gains[at] >= ceilings[at] + step * frames_apart(at, at, ceilings.size)
  }

  // Let go after each overload, and look ahead to the next one.
  for at in 0..last {
    invariant every done in 1..=at { gains[done] <= gains[done - 1] + step }
    invariant every each in 0..=last { is_called_for(ceilings, step, each, gains[each]) }

    proof ramp_goes_on(ceilings, step, at, gains[at], at + 1, 1)
    gains[at + 1] = min(gains[at + 1], gains[at] + step)
  }

  for at in reverse 0..last {
    invariant every each in 1..=last { gains[each] <= gains[each - 1] + step }
    invariant every each in 0..=last { is_called_for(ceilings, step, each, gains[each]) }

    proof ramp_goes_on(ceilings, step, at + 1, gains[at + 1], at, 1)
    gains[at] = min(gains[at], gains[at + 1] + step)
  }

  prove every at in 0..=last {
    is_called_for(ceilings, step, at, gains[last] + step * (at + 1))
      and is_called_for(ceilings, step, at, gains[0] + step * (gains.size - at))
  } by {
    ramp_goes_on(ceilings, step, last, gains[last], at, at + 1)
    ramp_goes_on(ceilings, step, 0, gains[0], at, gains.size - at)
  }

  // Carry both over the loop's seam.
  List.filled_by(gains.size, at => {
    min(gains[at], min(gains[last] + step * (at + 1), gains[0] + step * (gains.size - at)))
  })
}

// The rest is for claims. This is one frame's share of `ease`, rounded up to a whole level.
pub spec fn ramp_step(ease_frames: Count) -> Int { full_gain.ceil_div(ease_frames) }

// This counts the shorter way round the loop.
pub spec fn frames_apart(frame: Int, other: Int, frames: Int) -> Int {
  min((frame - other).abs(), frames - (frame - other).abs())
}

pub spec fn frame_before(frame: Int, frames: Int) -> Int {
  if frame == 0 { frames - 1 } else { frame - 1 }
}

// Whether the ramp from some frame's ceiling comes down as far as this gain, at frame `at`.
pub spec fn is_called_for(ceilings: [Gain], step: Int, at: Int, gain: Int) -> Bool {
  opaque

  any other in 0..ceilings.size {
    ceilings[other] + step * frames_apart(at, other, ceilings.size) <= gain
  }
}

pub proof fn ramps_are_short(ceilings: [Gain], ease_frames: Count, at: Int, gain: Gain) {
  require 0 <= at < ceilings.size
  require is_called_for(ceilings, ramp_step(ease_frames), at, gain)
  claim gain == full_gain or any other in 0..ceilings.size {
    frames_apart(at, other, ceilings.size) < ease_frames and ceilings[other] < full_gain
  }
}

// Gains that never jump can't get far from one another in a few frames.
pub proof fn ramps_are_gradual(gains: [Gain], step: Int, at: Int, other: Int) {
  require 0 <= at < gains.size, 0 <= other < gains.size
  require every each in 0..gains.size {
    (gains[each] - gains[frame_before(each, gains.size)]).abs() <= step
  }

  claim gains[at] <= gains[other] + step * frames_apart(at, other, gains.size)

  (early, late) = (min(at, other), max(at, other))
  last = gains.size - 1
  steps_add_up(gains, step, early, late)

  // The other way round goes over the seam.
  steps_add_up(gains, step, late, last)
  steps_add_up(gains, step, 0, early)
}

proof fn steps_add_up(gains: [Gain], step: Int, from: Int, to: Int) {
  require 0 <= from <= to < gains.size
  require every each in 0..gains.size {
    (gains[each] - gains[frame_before(each, gains.size)]).abs() <= step
  }

  claim (gains[to] - gains[from]).abs() <= step * (to - from)

  if from < to { steps_add_up(gains, step, from, to - 1) }
}

proof fn ramp_goes_on(ceilings: [Gain], step: Step, from: Int, gain: Int, to: Int, frames: Int) {
  require 0 <= from < ceilings.size, 0 <= to < ceilings.size
  require is_called_for(ceilings, step, from, gain), frames_apart(from, to, ceilings.size) <= frames
  claim is_called_for(ceilings, step, to, gain + step * frames)
}

test "dimming starts before an overload, and ends after it" {
  expect ease([90, 90, 90, 90, 10, 90, 90, 90], 30) == [90, 90, 70, 40, 10, 40, 70, 90]
}

test "the end of the show looks ahead to its start" {
  expect ease([10, 90, 90, 90, 90, 90, 90], 30) == [10, 40, 70, 90, 90, 70, 40]
}

test "a gain is the lowest that any frame's ceiling ramps up to" (
  ceilings: List<Gain>,
  step: Step,
) {
  if ceilings.is_empty() { return }
  for frame, gain in ease(ceilings, step) {
    var lowest = Int.max_value()
    for other, ceiling in ceilings {
      apart = (frame - other).abs()
      lowest = min(lowest, ceiling + step * min(apart, ceilings.size - apart))
    }

    expect gain == lowest
  }
}
