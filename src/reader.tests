const yard = """
  supply plug watts=10
  hook left at=0,2,0
  hook right at=4,2,0
  trunk oak at=6,0,1 radius=0.25 height=2
  """

const lights = "supply=plug bulbs=3 watts=0.3"

// Returns what's wrong with these lines, when they follow the yard's.
fn mistake_in(lines: Str) -> Text {
  _ = read_show("{yard}\n{lines}") catch e { return e.message }
  "nothing"
}

test "bulbs are in the order of their strings' lines, whatever comes between" {
  show = read_show("""
    spiral wrap trunk=oak turns=1 supply=spare bulbs=2 watts=1 idle=0.005
    {yard}
    string eaves hooks=right,left {lights}
    supply spare watts=2.5
    """)
  expect show.strings.map(string => string.name) == ["wrap", "eaves"]
  expect show.bulbs.map(bulb => bulb.position.x.round()) == [6.0, 6, 4, 2, 0]
  expect show.bulbs.map(bulb => show.supplies[bulb.supply].limit)
    == [2500, 2500, 10_000, 10_000, 10_000]
  expect show.bulbs[0].idle == 5 and show.bulbs[0].full == 1000
}

test "a layout that can't be built is refused" {
  expect mistake_in("") == "there are no lights. Add a string or a spiral"
  expect mistake_in("rope a").starts_with("a line can't start with 'rope'. Use one of ")
  expect mistake_in("hook left at=1,1,1") == "there's already one hook named 'left'"
  expect mistake_in("string a hooks=left,top {lights}") == "there's no hook named 'top'"
  expect mistake_in("string a hooks=left {lights}") == "a string needs at least two hooks"
  expect mistake_in("string a hooks=left,right,right {lights}")
    == "hooks 2 and 3 of this string are in the same place"
  expect mistake_in("string a hooks=left,right length=3 {lights}")
    == "the string is too short. These hooks need 4 m"
  expect mistake_in("string a hooks=left,right length=5 sag=1 {lights}")
    == "give sag= or length=, but not both"
  expect mistake_in("spiral a trunk=oak to=3 turns=2 {lights}") == "to must be a number from 0 to 2"
  expect mistake_in("spiral a trunk=oak turns=0 {lights}") == "a spiral needs some turns"
  expect mistake_in("string a hooks=left,right {lights}\nspiral a trunk=oak turns=1 {lights}")
    == "there's already one string named 'a'"
}

const two_strings = """
  string a hooks=left,right supply=plug bulbs=3 watts=0.3
  string b hooks=right,left supply=plug bulbs=2 watts=0.3
  """

fn read_effect(line: Str) -> Effect { read_show("{line}\n{yard}\n{two_strings}").effects[0] }

fn Effect.path(self) -> List<(Int, F64)> { @targets.map(target => (target.bulb, target.distance)) }

test "a chase follows the wire, through its strings in the order given" {
  expect read_effect("chase c").path() == [(0, 0), (1, 2), (2, 4), (3, 4), (4, 8)]
  expect read_effect("chase c on=b,a").path() == [(3, 0), (4, 4), (0, 4), (1, 6), (2, 8)]
}

test "a sweep goes by place, whatever the wiring" {
  sweep = read_effect("sweep s toward=-3,0,0 width=1")
  expect sweep.path() == [(0, 4), (1, 2), (2, 0), (3, 0), (4, 4)]
  expect sweep.pattern == :sweep(Sweep { period: 3, width: 1, extent: 4 })
}

test "an effect's settings are read" {
  effect = read_effect("twinkle t color=white,#000001 brightness=50 start=1 fade=2 priority=-3")
  expect effect.palette.map(each => each.blue) == [255, 1]
  expect (effect.brightness, effect.start, effect.end, effect.fade) == (0.5, 1, 10, 2)
  expect effect.priority == -3
}

test "a word that starts with # begins a comment, even if it looks like a color" {
  effect = read_effect("glow g color=red #00ff00 priority=3")
  expect effect.palette == [color.Named.red.color()] and effect.priority == 0
}

test "every kind of effect has a floor, which is 0 unless it's given" {
  kind = each("glow", "chase", "twinkle", "sweep")
  (setting, floor) = each(("", 0), ("floor=0", 0), ("floor=30", 30), ("floor=100", 100))
  expect read_effect("{kind} e {setting}").floor == floor
}

test "a floor that isn't a whole percentage is refused at its line" {
  floor = each("-1", "101", "12.5", "30.0", "1e1", "30%", "10,20", "half", "99999999999999999999")
  expect read_effect("\nglow g floor={floor}") fails Mistake {
    line: some(2),
    message: "floor must be a whole number from 0 to 100",
  }
}

test "a pattern's settings are read, or have the defaults that README.md gives" {
  (line, pattern): (Str, Pattern) = each(
    ("chase c", :chase(Chase { speed: 2, spacing: 2, tail: 1 })),
    ("chase c speed=-3 spacing=5 tail=4", :chase(Chase { speed: -3, spacing: 5, tail: 4 })),
    ("twinkle t", :twinkle(Twinkle { period: 1, chance: 0.3, seed: 0 })),
    ("twinkle t period=2 density=100 seed=7", :twinkle(Twinkle { period: 2, chance: 1, seed: 7 })),
    ("sweep s", :sweep(Sweep { period: 3, width: 2, extent: 4 })),
    ("sweep s period=5 width=6", :sweep(Sweep { period: 5, width: 6, extent: 4 })),
  )
  expect read_effect(line).pattern == pattern
}

test "two twinkles differ unless they're given one seed" {
  effects = read_show("{yard}\n{two_strings}\ntwinkle t\ntwinkle u").effects
  expect effects[1].pattern == :twinkle(Twinkle { period: 1, chance: 0.3, seed: 1 })
}

test "a sweep can go up, or toward the street" {
  (toward, distance) = each(("0,2,0", 3.0), ("0,0,1", 4.0), ("0,3,4", 5.0))
  show = read_show("""
    {yard}
    hook far at=0,5,4
    string a hooks=left,far supply=plug bulbs=2 watts=1
    sweep s toward={toward}
    """)
  expect show.effects[0].targets[1].distance.is_near(distance, 1e-9)
}

test "ease is rounded up to whole frames" {
  (ease, frames) = each(("0.001", 1), ("0.05", 1), ("0.051", 2), ("0.999", 20), ("1.001", 21))
  expect read_show("{yard}\n{two_strings}\nshow ease={ease}").timing.ease_frames == frames
}

test "a show has the timing that README.md gives, with an empty show line or none" {
  expect read_show("{yard}\n{two_strings}\n{each("show", "")}").timing
    == Timing { frames: 200, fps: 20, ease_frames: 20 }
}

test "a show's length is rounded up to whole frames" {
  expect read_show("{yard}\n{two_strings}\nshow length=0.1 fps=30 ease=0").timing
    == Timing { frames: 3, fps: 30, ease_frames: 1 }
  expect read_show("{yard}\n{two_strings}\nshow length=0.101 fps=30 ease=0.5").timing
    == Timing { frames: 4, fps: 30, ease_frames: 15 }
}

test "an effect that can't be played is refused" {
  (line, message) = each(
    ("glow g on=c", "there's no string named 'c'"),
    ("glow g on=a,a", "on= lists 'a' twice"),
    ("glow g start=5 end=5", "an effect has to start before it ends"),
    ("glow g start=10", "an effect has to start before the show ends, at 10 s"),
    ("sweep s start=10 end=12", "an effect has to start before the show ends, at 10 s"),
    ("glow g start=11 end=12", "start must be a number from 0 to 10"),
    ("glow g color=red,", "'' isn't a color"),
    ("glow g speed=1", "glow has no setting 'speed'"),
    ("glow g\nchase g", "there's already one effect named 'g'"),
    ("chase c spacing=1 tail=2", "tail must be a number from 0.001 to 1"),
    ("sweep s toward=0,0,0", "toward can't be 0,0,0"),
    ("show length=0", "length must be more than 0"),
    ("show\nshow", "there's already a show line"),
  )
  expect mistake_in("{two_strings}\n{line}").starts_with(message)
}

type Milliseconds = Int where 1 <= it <= 3000
type Rate = Int where 1 <= it <= 1000

// This is in whole numbers, so it shows that rounding never moves the end.
test "the latest start is the last millisecond before the show's last frame ends" (
  length: Milliseconds,
  fps: Rate,
  has_end: Bool,
) {
  frames = (length * fps + 999) / 1000
  too_late = (frames * 1000 + fps - 1) / fps
  for start in [too_late - 1, too_late] {
    glow = "glow g start={F64(start) / 1000} {if has_end { "end=9" } else { "" }}"
    mistake = mistake_in("{two_strings}\n{glow}\nshow length={F64(length) / 1000} fps={fps}")
    expect (mistake == "nothing") == (start < too_late)
  }
}

test "a supply has to be able to feed its bulbs when they're dark" {
  expect mistake_in("string a hooks=left,right supply=plug bulbs=10 watts=1 idle=1") == "nothing"
  expect mistake_in("string a hooks=left,right supply=plug bulbs=10 watts=1 idle=1.001")
    == "this supply's bulbs draw 10.01 W even when they're dark"
}

test "the supply that can't feed its bulbs is the one that's named" {
  text = """
    string a hooks=left,right supply=weak bulbs=2 watts=1 idle=0.5
    supply strong watts=5
    supply weak watts=0.999
    {yard}
    """
  expect read_show(text) fails Mistake { line: some(3), .. }
}

test "a box is three panels, whichever corners are given" {
  corners = each("from=0,0,0 to=1,2,3", "from=1,0,3 to=0,2,0")
  panels = read_show("{yard}\n{two_strings}\nbox {corners} color=#646464").panels
  expect panels.map(panel => panel.color.red) == [60, 120, 100]
  expect panels[2].corners == [vec3(1, 2, 3), vec3(0, 2, 3), vec3(0, 0, 3), vec3(1, 0, 3)]
  expect mistake_in("panel corners=0,0,0;1,1,1 color=red") == "a panel needs at least three corners"
}

// The route along both is 12 m, with a link from 4 m to 8 m. These are lines 5 and 6.
const two_stretches = "string a hooks=left,right\nstring b hooks=left,right"
const strand_start = "strand s supply=plug watts=0.3"
const strand_line = "{strand_start} along=a,b"

fn strand_show(lines: Str) -> Show { read_show("{yard}\n{two_stretches}\n{lines}") }

test "a strand that can't be hung is refused, at the line that's at fault" {
  sized = "bulbs=3 pitch=1"
  good = "{strand_line} {sized}"
  (lines, line, message): (Text, Int, Str) = each(
    ("{strand_start} {sized}", 7, "strand needs along="),
    ("{strand_start} {sized} along=a,bb", 7, "there's no string or spiral named 'bb'"),
    ("{strand_start} {sized} along=a,b,", 7, "there's no string or spiral named ''"),
    ("{strand_start} {sized} along=a,b,s", 7, "'s' is a strand, but a stretch has to be"),
    ("{strand_start} {sized} along=a,t\nstrand t along=b", 7, "'t' is a strand"),
    ("{strand_start} {sized} along=a,b,a", 7, "'a' is used twice"),
    ("{good}\nstrand t along=b", 8, "'b' is used twice. It's already in the strand on line 7"),
    ("{good}\nstrand s along=b", 8, "there's already one strand named 's'"),
    (
      "{good}\nstring s hooks=left,right {lights}",
      7,
      "there's already a string or a spiral named 's'",
    ),
    (
      "spiral s trunk=oak turns=1 {lights}\n{good}",
      8,
      "there's already a string or a spiral named 's'",
    ),
    ("strand a along=a,b", 7, "there's already a string or a spiral named 'a'"),
    ("{good}\nspiral a trunk=oak turns=1", 8, "there's already one string named 'a'"),
    ("{good}\nstring c hooks=left,right", 8, "string needs supply="),
    ("{strand_line},c {sized}\nstring c hooks=left", 8, "a string needs at least two hooks"),
    ("{good} sag=1", 7, "strand has no setting 'sag'"),
    ("{good} set=3", 7, "a strand needs bulbs= or set=, but not both"),
    ("{strand_line} pitch=1", 7, "a strand needs bulbs= or set=, but not both"),
    ("{strand_line} pitch=1 bulbs=0", 7, "bulbs must be a whole number from 1 to 1000000"),
    ("{strand_line} pitch=1 bulbs=1000001", 7, "bulbs must be a whole number from 1 to 1000000"),
    ("{strand_line} pitch=1 set=0", 7, "set must be a whole number from 1 to 1000000"),
    ("{strand_line} pitch=1 set=1000001", 7, "set must be a whole number from 1 to 1000000"),
    ("{strand_line} bulbs=3", 7, "strand needs pitch="),
    ("{strand_line} bulbs=3 pitch=0.0009", 7, "pitch must be a number from 0.001 to"),
    ("{good} lead=-0.001", 7, "lead must be a number from 0 to"),
    ("{good} lead=12.0000011", 7, "lead is past the end of the route, which is 12 m long"),
    ("{good}\nglow g on=s,b", 8, "on= reaches 'b' twice"),
    ("{good}\nglow g on=b,s", 8, "on= reaches 'b' twice"),
    ("{good}\nglow g on=s,s", 8, "on= reaches 'a' twice"),
    ("{good}\nglow g on=b,b", 8, "on= lists 'b' twice"),
    ("{strand_line} pitch=4 set=11 idle=1", 1, "this supply's bulbs draw 11 W even when"),
  )
  _ = strand_show(lines) catch e {
    expect e.line == line and e.message.starts_with(message)
    return
  }

  panic("the show was accepted")
}

test "a stretch can't have bulbs of its own" {
  shape = each("string c hooks=left,right", "spiral c trunk=oak turns=1")
  (key, value) = each(("supply", "plug"), ("bulbs", "3"), ("watts", "1"), ("idle", "0"))
  lines = "{strand_line},c bulbs=3 pitch=1\n{shape} {key}={value}"
  expect strand_show(lines) fails Mistake { line: some(8), .. }
  expect mistake_in("{two_stretches}\n{lines}")
    == "'c' is a stretch of the strand on line 7: it can't have its own {key}="
}

test "a mistake in a stretch's shape comes first, and one in its bulbs waits its turn" {
  (stretch, message) = each(
    ("string c hooks=left", "a string needs at least two hooks"),
    ("string c hooks=left,right bulbs=3", "string needs supply="),
  )
  lines = "string d hooks=left,right\n{strand_line},c bulbs=3 pitch=1\n{stretch}"
  expect mistake_in("{two_stretches}\n{lines}") == message
}

test "the fewest sets are bought that leave no bulb missing" {
  (settings, bulbs) = each(
    ("set=13 pitch=1", 13),
    ("set=12 pitch=1", 24),
    ("set=12 pitch=1 lead=0.0000009", 24),
    ("set=12 pitch=1 lead=0.0000011", 12),
    ("set=1 pitch=0.1", 121),
    ("set=1 pitch=1 lead=12.0000009", 1),
    ("set=50 pitch=99", 50),
  )
  expect strand_show("{strand_line} {settings}").bulbs.size == bulbs
}

// The bulbs are at 1, 3, 5 and so on. Those at 5 and 7 are on the link, and 13 is past the end.
test "a chase takes each stretch at its whole length, and skips links" {
  (on, path): (Str, List<(Int, F64)>) = each(
    ("", [(0, 1), (1, 3), (4, 5), (5, 7), (7, 10)]),
    ("on=c,s", [(7, 2), (0, 5), (1, 7), (4, 9), (5, 11)]),
    ("on=b,c,a", [(4, 1), (5, 3), (7, 6), (0, 9), (1, 11)]),
  )
  show = strand_show("""
    {strand_line} bulbs=7 pitch=2 lead=1
    string c hooks=left,right supply=plug bulbs=1 watts=1
    chase run {on}
    """)
  expect show.effects[0].path() == path
}

test "a stretch with no bulbs still takes a comet's time" {
  expect strand_show("{strand_line} bulbs=1 pitch=1 lead=9\nchase c").effects[0].path() == [(0, 5)]
}

test "a sweep's extent leaves out the spare bulbs" {
  sweep = strand_show("{strand_line} bulbs=7 pitch=2 lead=1\nsweep w").effects[0]
  expect sweep.path() == [(0, 0), (1, 2), (4, 0), (5, 2)]
  expect sweep.pattern == :sweep(Sweep { period: 3, width: 2, extent: 2 })
}

test "an effect may have no bulbs" {
  kind = each("glow", "chase", "twinkle", "sweep")
  show = strand_show("{strand_line} bulbs=2 pitch=1 lead=5\n{kind} e {each("", "on=s", "on=b")}")
  expect show.bulbs.size == 2 and show.effects[0].targets.is_empty()
}
