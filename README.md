# String Lights Preview

Describe the hooks, strings and tree trunks around your porch, and the effects to play on them.
`lights` locates every bulb and plays the show as an animated SVG and a table of colors. Wherever
the show would ask too much of a power supply, it eases down the less important effects first.

    stet build -o tmp/lights
    tmp/lights svg examples/porch.show -o tmp/porch.svg    # open this in a browser
    tmp/lights table examples/porch.show -o tmp/porch.csv  # each bulb's color in each frame
    tmp/lights power examples/porch.show                   # what's over, and what gives way
    tmp/lights bulbs examples/porch.show                   # where each bulb is

Each command prints unless you give `-o`, and reads standard input if the show is `-`. It exits
with 1 for a mistake in the show, 2 for a wrong command line or an unreadable show, and 3 if the
output can't be saved.

`-o` won't overwrite a show, even one with a mistake, and exits with 2. A show is any ordinary file
whose first word, past any byte order mark, blank lines and comments, is one that a show's line can
start with. Other files, such as earlier output, are replaced.

## A show file

    show length=8 fps=20
    supply plug watts=7
    hook left  at=0,2.5,0
    hook right at=4,2.5,0
    trunk oak  at=5.5,0,1 radius=0.25 height=2.2
    string eaves hooks=left,right sag=0.5 supply=plug bulbs=40 watts=0.2
    spiral wrap  trunk=oak turns=6        supply=plug bulbs=60 watts=0.2

    glow  candle brightness=25 floor=30  # The lowest priority gives way first, down to its floor.
    chase candy  color=red,green priority=1
    sweep flash  color=white start=4 end=7 priority=2

Units are meters, seconds and watts. A place is `x,y,z`: to the right, up from the ground, and
toward the street. Lines can come in any order. Settings in brackets are optional, and show their
defaults.

| Line | Settings |
|-|-|
| `show` | [`length=10`] [`fps=20`] [`ease=1`], the time that dimming takes from full to dark |
| `supply NAME` | `watts`, its limit |
| `hook NAME` | `at` |
| `trunk NAME` | `at` (its foot), `radius`, `height` |
| `string NAME` | `hooks=a,b,…`, and [`sag=0`] at the middle of each span, or else the wire's whole `length` |
| `spiral NAME` | `trunk`, `turns` (negative for clockwise from above), and heights on the trunk [`from=0`] [`to=`the top] |
| `strand NAME` | `along=a,b,…`, `pitch`, [`lead=0`], and either `bulbs` or `set`: see Strands |
| `box` | `from`, `to`, `color`: a piece of the house, for the picture only |
| `panel` | `corners=x,y,z;x,y,z;…`, `color`: the same, but flat |

A string or a spiral also takes `supply`, `bulbs`, `watts` for one bulb at full white, and
[`idle=0`], which each bulb draws on top of that, even when it's dark. Bulbs are evenly spaced from
one end of the wire to the other. One that a strand runs along takes none of those four. **Wiring
order** is the order of the lines that have bulbs, strands included, each from its start.

| Effect | What it does | Settings |
|-|-|-|
| `glow NAME` | Shines steadily | |
| `chase NAME` | Runs comets along the wire | [`speed=2`] (negative for backward) [`spacing=2`] [`tail=`half the spacing] |
| `twinkle NAME` | Swells and fades bulbs at random | [`period=1`] [`density=30`] percent, [`seed`] |
| `sweep NAME` | Moves a band through space | [`toward=1,0,0`] [`width=2`] [`period=3`] for each pass |

Every effect also takes [`on=`everything] [`color=warm`] [`brightness=100`] [`start=0`]
[`end=`the show's] [`fade=0`] [`priority=0`] and [`floor=0`]: see How it dims. `on` and `color` can
be lists. A color is `#rrggbb` or warm, white, ice, red, orange, gold, green, teal, blue, purple or
pink. Where effects overlap, their light adds up, to at most 255 in each channel. An effect may end
after the show, but it's a mistake to start at or after the show's end, which is `length` rounded up to
whole frames.

## Strands
A strand is lights as you buy them, with bulbs a fixed distance apart.

    string eaves hooks=left,right sag=0.5
    spiral wrap  trunk=oak turns=6 from=2.2 to=0.3
    strand main  along=eaves,wrap supply=plug set=50 pitch=0.1 watts=0.3

Its **route** follows each **stretch** in `along` from its start. A stretch is a string or a spiral
that gives only its shape, and is used once. Where one ends away from the next one's start, a
straight **link** joins them. The first bulb is `lead` along the route, and the rest follow every
`pitch`. Give `bulbs` for their number, or `set` for the fewest sets of that many that fill the
route. Either way it's at most a million. `supply`, `watts` and `idle` are as for a string.

A bulb belongs to the first stretch that it's on, give or take a micron. Any other is **spare**: it
hangs on a link, or is bundled at the route's end. It stays dark, but keeps its number and draws its
idle power. **Missing** bulbs are the further ones that would fit. `power` counts them all:

    main has 200 bulbs (4 sets) on a route of 15.75 m: 138 hung, 62 spare, 0 missing.
      eaves has 42 bulbs on 4.16 m of wire, and its lowest is 2.00 m up. The first is bulb 0.
      wrap has 96 bulbs on 9.61 m of wire, and its lowest is 0.31 m up. The first is bulb 62.

An effect's `on` can name a stretch, or a strand for its stretches in order, but can't reach one
twice. Comets skip links, and spare bulbs don't count toward a glow's colors or a sweep's extent.
In the tables, `string` is a bulb's stretch, or its strand if it's spare, and `along` is from the
route's start, and keeps growing past its end. The picture has no wire past the last bulb.

## How it dims
For each supply and frame, it finds how far the lowest priority has to come down, and touches the
next one only if coming down to its floor isn't enough. It then ramps down ahead of each such frame
and back up after it. A frame asks nothing of a priority that gives the supply's bulbs no light in it,
whether its effects are over, not begun, on other supplies or just dark. Effects of equal priority
dim together.

The picture charts the result. Every overloaded frame shows in red above its supply's limit line, at
least two pixels wide and two high when the picture is 1,200 wide. A supply that's never over has no red.

An effect's `floor` is the lowest level that it's dimmed to, as a whole percentage from 0 to 100 of
the light that it gives at that moment, after `brightness` and `fade`. So a floor adds no light, and
`floor=100` is never dimmed. Effects of equal priority all get the highest floor among them, on every
supply and all through the show. A ramp down to a floor is as steep as any other, and so is shorter.

If a frame is over its limit even with every effect at its floor, `svg`, `table` and `power` refuse
the show, exit with 1, and say how much the floors need:

    lights: line 2: the bulbs on plug draw 0.19 W at 1.00 s, even with every effect down to its floor. Lower a floor, or use a larger supply

## What's proved, and what's tested
**Proved,** for any show that's read and played to its end.
- Every bulb has exactly one whole-number color in every frame. The bulbs go in the order of
  the lines that have them, and the table has a row for each in that order, frame by frame.
- Each effect's light is counted once, at its own priority, from its start until just before its
  end. Each priority's light is added up, to at most 255, and then dimmed to its level on that bulb's
  supply. A bulb's color is the sum of those, rounded down, and again at most 255.
- No supply exceeds its limit on any frame. That's by the model of power in NOTES.md, which
  leaves out losses in the wire. A show is refused if a supply can't feed its bulbs when they're dark,
  or can't feed some frame with every priority at its floor. Dimming finds a fit for every other show.
- Bulbs on a supply that stays within its limit throughout get exactly the colors that the
  effects add up to.
- A priority is dimmed only for an overloaded frame that it lights. The less important ones that
  light that frame are at their floors in it.
  - It's dimmed no further than that frame, and the ramp to or from it, call for. That's worked out
    with the more important ones at full, so some power can go unused while they're easing.
  - On the ramp, those less important ones may be above their floors, by no more than the ramp allows.
    Any whose floor is 0 is dimmed at least as much as the more important one.
- From one frame to the next, a priority's dimming level moves by at most one frame's share of
  `ease` (rounded up to 0.01%), even where the show loops. So dimming moves a channel by at most that
  share of its priorities' light, rounded up. An effect's own changes can still be sudden.
- A string's or a spiral's own bulbs are at even distances along its wire, from one end to the
  other, to a trillionth of its length. That's for any wire from a micron to 1e30 m long.
- The table's rows, and the colors listed for each bulb in the picture, are the colors that were
  played. How they look isn't proved: the picture's glow brightens them, and a trunk hides them.
- A priority is dimmed on a supply only within `ease` of a frame in which it lights that supply's
  bulbs and the supply is overloaded. The show loops, so its end counts as next to its start.
- A strand's first bulb is `lead` along its route, and each of the others is one `pitch` further,
  to a millionth of it. Each belongs to the first stretch within a micron of that distance, or else
  is spare. With `set`, it has whole sets, one more bulb wouldn't fit, and the last set is needed.
- A spare bulb is black in every frame. It has the same supply and idle power as the rest of its
  strand, and the supply's limit counts it.
- A priority's floor is the highest among its effects, and its dimming level is never below
  that, on any supply or frame. So each channel of a bulb keeps at least the floor's share of what
  any one effect asks of it, rounded down. Faint light can still go black: 5% of 13 is 0.
- `-o` saves only after checking its file, and finding that it doesn't begin as a show does.
  Nothing else writes a file. Recognizing how a show begins is only tested.
- Every frame that the chart's readings put over the limit gets a mark that spans it and is at
  least two pixels wide. The readings, and a mark's height and drawing, are only tested.
- No show is played that's over either limit on its size.
- Every effect starts before the end of the show's last frame.
- The level that `power` works out for an effect on a supply is the lowest that it has in any frame
  in which it lights that supply's bulbs.

**Where the proofs stop, and tests take over:**
- Reading each line's words and numbers, such as a string's supply and watts, a strand's stretches and
  pitch, an effect's bulbs, priority and floor, and how many frames `length` and `ease` come to. Which
  shows are refused as mistakes is only tested too, and so is the message for floors that don't fit.
- The color that a glow, chase, twinkle or sweep gives one bulb at one moment.
- The wire's shape: its length, and the point that's a given distance along it. Tests check that it
  meets its hooks, has the sag or length that was asked for, and hangs in balance.
- The point that's a given distance along a route, and the report's counts of hung, spare and missing
  bulbs. Tests compare those with exact arithmetic, on straight stretches.
- Where the picture draws each bulb, how it's timed, and the scenery, including the ground. The
  rest of the chart and of `power` is only tested too, and so are `bulbs` and printing or saving.

Generated shows with floors are compared with a slow model. A script also checks the order, the
limits, the colors and a floor from the output alone, on 1,800 bulbs, and one checks a strand of a
million. Another has Chromium, if it's installed, draw a first frame, and checks that no bulb looks
darker than the table says. One more has it look for each overload's red in the chart. No test
watches the animation.

**Checked at run time:** indexes and arithmetic that the compiler couldn't prove safe, and that an
effect's level is from 0 to 1. A failure stops the program. Tests with extreme and damaged shows
find none.

## How large a show can be
A show can have at most 1,000,000 frames, and its frames times its bulbs, spare ones included, can be
at most 500,000,000. `svg`, `table` and `power` refuse a larger one before playing it, and exit with 1.
`bulbs` still accepts it.

The frames are held in memory, at about 3 bytes for each bulb in each frame. Ten minutes of 3,600
bulbs at 30 fps takes about 30 seconds and 200 MB. Supplies and priorities take memory too, which the
limits don't count: that show takes 1 GB with 36 supplies and 60 priorities. Each bulb also takes about
100 bytes of its own. At both limits, with 500 bulbs, a show takes a minute or two and over 2 GB.

The SVG takes 8 bytes for each bulb in each frame, so for a browser keep to a few million. Each
different priority adds time to every frame, so share a few among your effects: 60 take about seven
times as long as 4.
