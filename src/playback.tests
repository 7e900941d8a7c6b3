import ./reader { read_show }

const hooks = "hook left at=0,2,0\nhook right at=4,2,0"

test "a background makes way for a flash, and the other supply plays on" {
  frames = play(read_show("""
    {hooks}
    show length=10 fps=1 ease=4
    supply small watts=0.2
    supply large watts=0.4
    string a hooks=left,right supply=small bulbs=1 watts=0.765
    string b hooks=left,right supply=large bulbs=1 watts=0.765
    glow background color=#0000c8
    glow flash color=#c80000 start=5 end=6 priority=1
    """))
  expect frames.map(frame => frame.colors[0].blue) == [200, 200, 150, 100, 50, 0, 50, 100, 150, 200]
  expect frames.map(frame => frame.colors[0].red) == [0, 0, 0, 0, 0, 200, 0, 0, 0, 0]
  expect frames.all(frame => frame.colors[1].blue == 200)
}

// A step of a channel costs 2 mW on the first string, and 3 mW on the second. So the three glows
// ask for 500, 200 and 300 mW.
test "unlike bulbs give up only what the overload calls for, from the least important up" {
  (watts, low, middle, high) = each(
    ("1", 100, 100, 100),
    ("0.999", 99, 100, 100),
    ("0.75", 50, 100, 100),
    ("0.5", 0, 100, 100),
    ("0.498", 0, 99, 100),
    ("0.3", 0, 0, 100),
    ("0.297", 0, 0, 99),
  )
  frames = play(read_show("""
    {hooks}
    show length=1 fps=1
    supply plug watts={watts}
    string a hooks=left,right supply=plug bulbs=2 watts=0.765
    string b hooks=left,right supply=plug bulbs=1 watts=2.295
    glow high color=#000064 priority=7 on=b
    glow low color=#640000 priority=-2
    glow middle color=#006400 on=a
    """))
  expect frames[0].colors.map(each => (Int(each.red), Int(each.green), Int(each.blue)))
    == [(low, middle, 0), (low, middle, 0), (low, 0, high)]
}

test "a show with no effects is dark" {
  frames =
    play(read_show("{hooks}\nsupply s watts=0\nstring a hooks=left,right supply=s bulbs=2 watts=1"))
  expect frames.size == 200 and frames.all(frame => frame.colors == [color.black, color.black])
}

// These are small, so that generated effects often share a string, a moment and a priority.
type Few = Int where 0 <= it <= 2
type Second = Int where 0 <= it <= 5
type Kind = glow | chase | twinkle | sweep

data Cue {
  kind: Kind,
  string: Few?,
  color: color.Named,
  start: Second,
  lasts: Second,
  priority: Few,
}

// The supplies' strings alternate. Supply 0 idles at 40 mW, and supply 1 at 30.
fn show_of(cues: [Cue], spare_milliwatts: [Int], ease_seconds: Int, floors: [Int] = []) -> Show {
  var text = """
    {hooks}
    show length=6 fps=2 ease={ease_seconds}
    supply p0 watts={F64(40 + spare_milliwatts[0]) / 1000}
    supply p1 watts={F64(30 + spare_milliwatts[1]) / 1000}
    string s0 hooks=left,right supply=p0 bulbs=2 watts=0.3 idle=0.02
    string s1 hooks=right,left supply=p1 bulbs=3 watts=0.5 idle=0.01 sag=1
    string s2 hooks=left,right supply=p0 bulbs=2 watts=0.7
    """
  for at, cue in cues {
    text += "\n{cue.kind.name} e{at} color={cue.color.name} priority={cue.priority}"
    text += " start={cue.start} end={cue.start + cue.lasts + 1}"
    if cue.string is some(string) { text += " on=s{string}" }
    if floors.get(at) is some(floor) { text += " floor={floor}" }
  }

  read_show(text)
}

// The colors that the effects at or above a priority ask for, with no layers or gains.
fn asked_for(show: Show, frame: Int, least_priority: Int) -> List<Color> {
  var colors = List.filled(show.bulbs.size, color.black)
  for effect in show.effects {
    if effect.priority >= least_priority { effect.paint(F64(frame) / 2, edit colors) }
  }

  colors
}

fn is_over(show: Show, supply: Int, colors: [Color]) -> Bool {
  var milliwatts = 0.0
  for at, bulb in show.bulbs {
    if bulb.supply != supply { continue }
    milliwatts += F64(bulb.idle)
    for value in [colors[at].red, colors[at].green, colors[at].blue] {
      milliwatts += F64(bulb.full) / 3 * F64(value) / 255
    }
  }

  milliwatts > F64(show.supplies[supply].limit) + 1e-6
}

test "any show keeps the rules" (cues: List<Cue>, spare: [u8; 2], ease_seconds: Few) {
  show = show_of(cues, spare.map(each => Int(each) * 7), ease_seconds)
  frames = play(show)
  expect frames.size == 12 and frames.all(frame => frame.colors.size == 7)

  for supply in 0..2 {
    is_ever_over = List.filled_by(12, at => is_over(show, supply, asked_for(show, at, 0))).has(true)
    for at, frame in frames {
      expect not is_over(show, supply, frame.colors)
      check_gains(show, frames, at, supply, max(ease_seconds * 2, 1))
      for bulb, asked in asked_for(show, at, 0) {
        if show.bulbs[bulb].supply != supply { continue }
        got = frame.colors[bulb]
        expect got.red <= asked.red and got.green <= asked.green and got.blue <= asked.blue
        if not is_ever_over { expect got == asked }
      }
    }
  }
}

// Whether the effects of one priority give any of a supply's bulbs some light.
fn shines(show: Show, frame: Int, supply: Int, priority: Int) -> Bool {
  var colors = List.filled(show.bulbs.size, color.black)
  for effect in show.effects {
    if effect.priority == priority { effect.paint(F64(frame) / 2, edit colors) }
  }

  for at, bulb in show.bulbs {
    if bulb.supply == supply and colors[at] != color.black { return true }
  }

  false
}

// Whether a priority shines in a frame that's over even with all below it switched off.
fn must_give_way(show: Show, frame: Int, supply: Int, priority: Int) -> Bool {
  shines(show, frame, supply, priority) and is_over(show, supply, asked_for(show, frame, priority))
}

fn check_gains(show: Show, frames: [Frame], at: Int, supply: Int, ease_frames: Int) {
  gains = frames[at].gains[supply]
  ranked = layers.priorities(show)
  near = List.filled_by(2 * ease_frames - 1, step => (at + 13 - ease_frames + step) % 12)
  for tier, priority in ranked {
    next = frames[(at + 1) % 12].gains[supply][tier]
    expect (next - gains[tier]).abs() * ease_frames <= 10_000

    // A tier is dimmed only near a frame in which it has to give way.
    causes = near.filter(other => must_give_way(show, other, supply, priority))
    if gains[tier] < 10_000 { expect not causes.is_empty() }

    // What's less important goes dark first, and is dimmed at least as much, unless it gives no
    // light in one of those frames.
    for lower in 0..tier {
      if causes.has(at) and shines(show, at, supply, ranked[lower]) { expect gains[lower] == 0 }
      if causes.all(other => shines(show, other, supply, ranked[lower])) {
        expect gains[lower] <= gains[tier]
      }
    }
  }
}

// The rest is a slow model of floors, as "How it dims" in README.md describes them. It has one of
// these for each of the priorities 0, 1 and 2.
data Rank { light: List<Color>, level: Int = 10_000 }

fn mixed(ranks: [Rank]) -> List<Color> {
  List.filled_by(7, bulb => Color {
    red: u8(min(ranks.sum(rank => rank.level * rank.light[bulb].red) / 10_000, 255)),
    green: u8(min(ranks.sum(rank => rank.level * rank.light[bulb].green) / 10_000, 255)),
    blue: u8(min(ranks.sum(rank => rank.level * rank.light[bulb].blue) / 10_000, 255)),
  })
}

// Turns each priority down in turn until the frame fits, or returns none if it never does.
fn turned_down(show: Show, frame: Int, supply: Int, floors: [Int]) -> List<Rank>? {
  var ranks = List.filled(3, Rank { light: List.filled(7, color.black) })
  for effect in show.effects {
    effect.paint(F64(frame) / 2, edit ranks[effect.priority].light)
  }

  for priority, floor in floors {
    if not shines(show, frame, supply, priority) { continue }
    while ranks[priority].level > floor * 100 and is_over(show, supply, mixed(ranks)) {
      // Try a whole percent, which only saves time.
      ranks[priority].level -= 100
      if not is_over(show, supply, mixed(ranks)) {
        ranks[priority].level += 100
        while is_over(show, supply, mixed(ranks)) { ranks[priority].level -= 1 }
      }
    }
  }

  if is_over(show, supply, mixed(ranks)) { none } else { ranks }
}

// Returns a frame's colors, with each priority on the lowest ramp from any frame.
fn ramped(alone: [List<Rank>], frame: Int, step: Int) -> List<Color> {
  var ranks = copy alone[frame]
  for priority, edit rank in ranks {
    for other in 0..12 {
      apart = min((frame - other).abs(), 12 - (frame - other).abs())
      rank.level = min(rank.level, alone[other][priority].level + step * apart)
    }
  }

  mixed(ranks)
}

test "a show with floors plays, or is refused, as a slow model says" (
  cues: List<(Cue, effects.Percent?)>,
  spare: [u8; 2],
  ease_seconds: Few,
) {
  set_time_limit(120s)
  asked = cues.map(((_, floor)) => floor else 0)
  show = show_of(cues.map(((cue, _)) => cue), spare.map(each => Int(each) * 7), ease_seconds, asked)
  var floors = [0, 0, 0]
  for at, (cue, _) in cues { floors[cue.priority] = max(floors[cue.priority], asked[at]) }

  // Each supply has the frames that fit it.
  alone = List.filled_by(2, supply => {
    List.filled_by(12, frame => turned_down(show, frame, supply, floors)).filter_map(each => each)
  })

  frames = play(show) catch e {
    expect alone[e.supply].size < 12
    return
  }

  expect alone.all(fitting => fitting.size == 12)
  for at, frame in frames {
    expected = alone.map(fitting => ramped(fitting, at, 10_000 / max(ease_seconds * 2, 1)))
    expect frame.colors == List.filled_by(7, bulb => expected[show.bulbs[bulb].supply][bulb])
  }
}

const example: [u8] = embed "../examples/porch.show"

test "the example's candle keeps every hung bulb lit, at 30% or more" {
  show = read_show(example.utf8_lossy())
  frames = play(show)
  for frame in frames {
    for at, bulb in show.bulbs {
      expect (frame.colors[at] == color.black) == (bulb.stretch is none)
    }
  }

  expect frames.map(frame => frame.gains[0][0]).min() == 3000
}
