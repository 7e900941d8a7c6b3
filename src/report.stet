// Says in words what each supply feeds, what it draws, and which effects are dimmed for it.
import ./color { black }
import ./effects { Effect, light_from }
import ./layers { Gain, full_gain, priorities }
import ./meter { Readings, peak_frame }
import ./playback { Frame }
import ./power { watts_text }
import ./route { Stretch }
import ./show { LightString, Show }
import ./statement { Mistake }
import ./strand { Strand }

pub fn describe(show: Show, frames: [Frame]) -> Text {
  var text = "{show.bulbs.size.with_noun("bulb", "bulbs")}, "
  text += "{frames.size.with_noun("frame", "frames")} at {show.timing.fps} fps\n"
  for index, readings in meter.measure(show, frames) {
    supply = show.supplies[index]
    text += "\nSupply {supply.name}, limit {watts_text(power.budget(supply))}\n"
    for string in show.strings {
      if show.bulbs[string.first_bulb].supply == index { text += describe_string(show, string) }
    }

    text += describe_power(show, frames, index, readings)
  }

  text
}

fn describe_string(show: Show, string: LightString) -> Text {
  if string.strand is some(strand) { return describe_strand(show, string, strand) }
  "  {describe_stretch(show, string.route.stretches[0], show.bulbs_on(string, 0))}\n"
}

fn describe_strand(show: Show, string: LightString, strand: Strand) -> Text {
  count = string.bulb_count
  spare = show.bulbs_of(string).count(bulb => bulb.stretch is none)
  missing = "{max(strand.room_on(string.route) - count, 0)}".with_commas()

  var text = "  {string.name} has {count.with_noun("bulb", "bulbs")}"
  if strand.set is some(set) { text += " ({(count / set).with_noun("set", "sets")})" }
  text += " on a route of {string.route.length().to_fixed(2)} m: "
  text += "{(count - spare).with_commas()} hung, {spare.with_commas()} spare, {missing} missing.\n"
  for at, stretch in string.route.stretches {
    bulbs = show.bulbs_on(string, at)
    text += "    {describe_stretch(show, stretch, bulbs)}"
    if bulbs.first() is some(first) { text += " The first is bulb {first}." }
    text += "\n"
  }

  text
}

fn describe_stretch(show: Show, stretch: Stretch, bulbs: [Size]) -> Text {
  wire = "{stretch.leg.length.to_fixed(2)} m of wire"
  lowest = bulbs.min_by(bulb => show.bulbs[bulb].position.y)
    else return "{stretch.name} has no bulbs on {wire}."

  height = show.bulbs[lowest].position.y.round_to(2)
  place = "{height.abs().to_fixed(2)} m {if height < 0 { "below the ground" } else { "up" }}"
  count = bulbs.size.with_noun("bulb", "bulbs")
  "{stretch.name} has {count} on {wire}, and its lowest is {place}."
}

fn describe_power(show: Show, frames: [Frame], supply: Size, readings: Readings) -> Text {
  worst = peak_frame(readings.asked)
  peak = "{watts_text(readings.asked[worst])}, at {show.timing.seconds_at(worst).to_fixed(2)} s"
  over = readings.asked.count(asked => asked > power.budget(show.supplies[supply]))
  if over == 0 {
    return "  The show draws up to {peak}, so nothing is dimmed.\n"
  }

  var text = "  The show asks for up to {peak}, "
  text += "and is over the limit on {over.with_noun("frame", "frames")}.\n"
  text += "  After dimming it draws up to {watts_text(readings.drawn[peak_frame(readings.drawn)])}.\n"
  for effect in show.effects {
    if not effect.targets.any(target => show.bulbs[target.bulb].supply == supply) { continue }
    gain = lowest_gain(show, frames, supply, effect)
    text += if gain == full_gain {
      "  {effect.name} isn't dimmed.\n"
    } else {
      "  {effect.name} dims to {gain * 100 / full_gain}%.\n"
    }
  }

  text
}

// Says why a supply can't keep the effects at their floors. It gives the worst frame, so that
// raising the limit to that figure is enough.
pub fn explain_floors(show: Show, supply: Size) -> Mistake {
  least = meter.measure_floors(show, supply)
  worst = peak_frame(least)
  var message = "the bulbs on {show.supplies[supply].name} draw {watts_text(least[worst])} "
  message += "at {show.timing.seconds_at(worst).to_fixed(2)} s, even with every effect down to its "
  message += "floor. Lower a floor, or use a larger supply"
  Mistake { line: show.supplies[supply].line, message }
}

// Only the frames in which the effect lights this supply's bulbs count. In the others, its priority
// may be dimmed for the sake of another effect.
fn lowest_gain(show: Show, frames: [Frame], supply: Size, effect: Effect) -> Gain {
  // The effect's light on this supply is dimmed this far in some frame, and never further.
  claim every number in 0..frames.size {
    if shines(show, supply, effect, number) {
      gain_of(show, frames[number], supply, effect) is some(gain) and result <= gain
    }
  }

  claim result == full_gain or any number in 0..frames.size {
    shines(show, supply, effect, number) and result == gain_of(show, frames[number], supply, effect)
  }

  tier = priorities(show).find(effect.priority) else panic("every priority has a tier")
  var lowest: Gain = full_gain
  for number, frame in frames {
    gain = frame.gains[supply][tier]
    if gain < lowest and is_shining(show, supply, effect, number) { lowest = gain }
  }

  lowest
}

fn is_shining(show: Show, supply: Size, effect: Effect, frame: Size) -> Bool {
  claim result == shines(show, supply, effect, frame)

  seconds = show.timing.seconds_at(frame)
  if not effect.is_playing(seconds) { return false }
  var colors = List.filled(show.bulbs.size, black)
  effect.paint(seconds, edit colors)
  for at, bulb in show.bulbs {
    if bulb.supply == supply and colors[at] != black { return true }
  }

  false
}

// The rest is for claims. This says whether an effect, before dimming, lights a supply's bulbs.
spec fn shines(show: Show, supply: Size, effect: Effect, frame: Int) -> Bool {
  seconds = F64(frame) / F64(show.timing.fps)
  any at in 0..show.bulbs.size {
    show.bulbs[at].supply == supply
      and (light_from(effect, seconds, at, :red) > 0
        or light_from(effect, seconds, at, :green) > 0
        or light_from(effect, seconds, at, :blue) > 0)
  }
}

spec fn gain_of(show: Show, frame: Frame, supply: Size, effect: Effect) -> Gain? {
  frame.gains.get(supply)?.get(try priorities(show).find(effect.priority))
}
