// What bulbs draw from their supplies. A channel at 1 draws a 765th of a bulb's full power, so
// power is counted in 765ths of a milliwatt, and no sum is ever rounded.
import ./color { Color, black }
import ./show { Bulb, Show, Supply }

const per_milliwatt = 3 * 255

pub fn bulb_draw(bulb: Bulb, color: Color) -> Int {
  bulb.idle * per_milliwatt + bulb.full * (Int(color.red) + color.green + color.blue)
}

pub fn budget(supply: Supply) -> Int { supply.limit * per_milliwatt }

// What a supply draws when the show's bulbs have these colors.
pub fn draw(show: Show, supply: Size, colors: [Color]) -> Int {
  claim result == load(show, supply, colors)

  var total = 0
  for at, bulb in show.bulbs {
    if bulb.supply == supply { total += bulb_draw(bulb, colors[at]) }
  }

  total
}

// For claims: what a supply draws, straight from the model in README.md.
pub spec fn load(show: Show, supply: Int, colors: [Color]) -> Int {
  range_list(0, show.bulbs.size).sum(at => {
    color = colors.get(at) else black
    share(show, supply, at, color.red + color.green + color.blue)
  })
}

// For claims: what one bulb takes from a supply, when its channels add up to `channels`.
pub spec fn share(show: Show, supply: Int, at: Int, channels: Int) -> Int {
  bulb = show.bulbs.get(at) else return 0
  if bulb.supply == supply { 765 * bulb.idle + channels * bulb.full } else { 0 }
}

// For claims: what a supply draws with every channel at 0.
pub spec fn dark_load(show: Show, supply: Int) -> Int {
  range_list(0, show.bulbs.size).sum(at => share(show, supply, at, 0))
}

// For claims: whether dimming can bring every supply within its limit.
pub spec fn can_idle(show: Show) -> Bool {
  every supply in 0..show.supplies.size {
    dark_load(show, supply) <= 765 * show.supplies[supply].limit
  }
}

// What a supply draws when every bulb is dark. No dimming can get below this.
pub fn idle_draw(show: Show, supply: Size) -> Int {
  claim result == dark_load(show, supply)

  show.bulbs.sum(bulb => if bulb.supply == supply { bulb.idle * per_milliwatt } else { 0 })
}

// This rounds up to a milliwatt, so that a draw that's over its limit never reads as equal to it.
pub fn watts_text(power: Int) -> Text { "{F64(power.ceil_div(per_milliwatt)) / 1000} W" }

expect watts_text(765 * 1500) == "1.5 W"
expect watts_text(765 * 1500 + 1) == "1.501 W"
