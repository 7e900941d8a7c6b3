// Turns the ceilings of single frames into gains that change gradually.
import ./layers { Gain, full_gain }

pub type Step = Gain where it >= 1

// Returns the highest gains that stay under the ceilings and change by at most `step` from one
// frame to the next. A show plays in a loop, so its first frame follows its last.
pub fn ease(ceilings: [Gain], step: Step) -> List<Gain> {
  require ceilings.size > 0
  claim result.size == ceilings.size
  claim every at in 0..ceilings.size { result[at] <= ceilings[at] }
  claim if every ceiling in ceilings { ceiling == full_gain } {
    every gain in result { gain == full_gain }
  }

  claim every at in 1..result.size { (result[at] - result[at - 1]).abs() <= step }
  claim (result[0] - result[result.size - 1]).abs() <= step

  var gains = copy ceilings
  last = gains.size - 1

  // Let go after each overload, and look ahead to the next one.
  for at in 0..last {
    invariant every done in 1..=at { gains[done] <= gains[done - 1] + step }

    gains[at + 1] = min(gains[at + 1], gains[at] + step)
  }

  for at in reverse 0..last {
    invariant every each in 1..=last { gains[each] <= gains[each - 1] + step }

    gains[at] = min(gains[at], gains[at + 1] + step)
  }

  // Carry both over the loop's seam.
  List.filled_by(gains.size, at => {
    min(gains[at], min(gains[last] + step * (at + 1), gains[0] + step * (gains.size - at)))
  })
}

test "dimming starts before an overload, and ends after it" {
  expect ease([90, 90, 90, 90, 10, 90, 90, 90], 30) == [90, 90, 70, 40, 10, 40, 70, 90]
}

test "the end of the show looks ahead to its start" {
  expect ease([10, 90, 90, 90, 90, 90, 90], 30) == [10, 40, 70, 90, 90, 70, 40]
}

test "a gain is the lowest that any frame's ceiling ramps up to" (
  ceilings: List<Gain>,
  step: Step,
) {
  if ceilings.is_empty() { return }
  for frame, gain in ease(ceilings, step) {
    var lowest = Int.max_value()
    for other, ceiling in ceilings {
      apart = (frame - other).abs()
      lowest = min(lowest, ceiling + step * min(apart, ceilings.size - apart))
    }

    expect gain == lowest
  }
}
