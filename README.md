# String Lights Preview

`lights` lets you see a show of string lights before you climb the ladder. In a text file, you describe
the hooks, strings and tree trunks around your porch, and the effects to play on them. It locates every
bulb, and plays the show as an animated picture and as a table of colors. Wherever the show would ask
too much of a power supply, it eases down the less important effects first.

## A first show
The file examples/eaves.show hangs three bulbs between two hooks. They glow red for three seconds, and
a blue flash joins in for the middle one. The supply is too small for both, and the flash matters more.

    show length=3 fps=1
    supply plug watts=1.065
    hook left  at=0,2.5,0
    hook right at=4,2.5,0
    string eaves hooks=left,right sag=0.5 supply=plug bulbs=3 watts=0.765
    glow candle color=#c80000
    glow flash  color=#0000ff start=1 end=2 priority=1

From the top of this project, build the program, and then play the show:

    stet build -o tmp/lights
    tmp/lights table examples/eaves.show

It prints each bulb's color in each frame. During the flash, the red is dimmed by half to make room.

    frame,seconds,bulb,string,red,green,blue
    0,0.000,0,eaves,200,0,0
    0,0.000,1,eaves,200,0,0
    0,0.000,2,eaves,200,0,0
    1,1.000,0,eaves,100,0,255
    1,1.000,1,eaves,100,0,255
    1,1.000,2,eaves,100,0,255
    2,2.000,0,eaves,200,0,0
    2,2.000,1,eaves,200,0,0
    2,2.000,2,eaves,200,0,0

There are four commands. Try them on examples/porch.show too, which lights a whole house and two trees.

| Command | What it makes |
|-|-|
| `tmp/lights svg examples/eaves.show -o tmp/eaves.svg` | This saves an animated picture, to open in a browser. A chart below the scene shows each supply's power. |
| `tmp/lights table examples/eaves.show` | This prints the table of colors above, as CSV. |
| `tmp/lights bulbs examples/eaves.show` | This prints a table of where each bulb is, also as CSV. |
| `tmp/lights power examples/eaves.show` | This says what each supply draws, and which effects are dimmed for it. |

Each command prints unless you give `-o`, and reads standard input if the show is `-`. It exits
with 1 for a mistake in the show, 2 for a wrong command line or an unreadable show, and 3 if the
output can't be saved.

`-o` won't overwrite a show, even one with a mistake, and exits with 2. A show is any ordinary file
whose first word, past any byte order mark, blank lines and comments, is one that a show's line can
start with. Other files, such as earlier output, are replaced.

## The two tables
`table` has a row for each bulb in each frame, and `bulbs` has one row for each bulb.

| Column | In | What it means |
|-|-|-|
| `frame` | `table` | The frame's number, from 0 |
| `seconds` | `table` | The time at which that frame begins |
| `bulb` | both | The bulb's number in wiring order, from 0, counted through the whole show |
| `string` | both | The string or spiral that it hangs on, or its strand if it's spare (see Strands) |
| `red`, `green`, `blue` | `table` | Its color after dimming, as three whole numbers from 0 to 255 |
| `supply` | `bulbs` | The supply that feeds it |
| `along` | `bulbs` | The meters of wire from the start of its string, spiral or strand to the bulb |
| `x`, `y`, `z` | `bulbs` | Its place, in meters: to the right, up from the ground, and toward the street |

## Writing a show
Each line starts with its kind, and then has any name and its `key=value` settings. Lines can come in
any order. Units are meters, seconds and watts, and a place is `x,y,z`, as in the table above.

A word that starts with `#` begins a comment, which runs to the end of the line. So
`color=red #00ff00 priority=3` is plain red, and sets no priority. A `#` inside a word is no comment,
so write two colors as `color=red,#00ff00`.

Below, settings in brackets are optional, and show their defaults.

| Line | Settings |
|-|-|
| `show` | [`length=10`] [`fps=20`] [`ease=1`], the time that dimming takes from full to dark |
| `supply NAME` | `watts`, its limit |
| `hook NAME` | `at` |
| `trunk NAME` | `at` (its foot), `radius`, `height` |
| `string NAME` | `hooks=a,b,…`, and [`sag=0`] at the middle of each span, or else the wire's whole `length` |
| `spiral NAME` | `trunk`, `turns` (negative for clockwise from above), and heights on the trunk [`from=0`] [`to=`the top] |
| `strand NAME` | `along=a,b,…`, `pitch`, [`lead=0`], and either `bulbs` or `set`: see Strands |
| `box` | `from`, `to`, `color`: a piece of the house, for the picture only |
| `panel` | `corners=x,y,z;x,y,z;…`, `color`: the same, but flat |

A string or a spiral also takes `supply`, `bulbs`, `watts` for one bulb at full white, and
[`idle=0`], which each bulb draws on top of that, even when it's dark. Bulbs are evenly spaced from
one end of the wire to the other. One that a strand runs along takes none of those four. **Wiring
order** is the order of the lines that have bulbs, strands included, each from its start.

| Effect | What it does | Settings |
|-|-|-|
| `glow NAME` | Shines steadily | |
| `chase NAME` | Runs comets along the wire | [`speed=2`] (negative for backward) [`spacing=2`] [`tail=`half the spacing] |
| `twinkle NAME` | Swells and fades bulbs at random | [`period=1`] [`density=30`] percent, [`seed`] |
| `sweep NAME` | Moves a band through space | [`toward=1,0,0`] [`width=2`] [`period=3`] for each pass |

Every effect also takes [`on=`everything] [`color=warm`] [`brightness=100`] [`start=0`]
[`end=`the show's] [`fade=0`] [`priority=0`] and [`floor=0`]: see How it dims. `on` and `color` can
be lists. A color is `#rrggbb` or warm, white, ice, red, orange, gold, green, teal, blue, purple or
pink. Where effects overlap, their light adds up, to at most 255 in each channel. An effect may end
after the show, but it's a mistake to start at or after the show's end, which is `length` rounded up to
whole frames.

## Strands
A strand is lights as you buy them, with bulbs a fixed distance apart. This one runs between the first
show's hooks, and then round a tree:

    trunk oak    at=5.5,0,1 radius=0.25 height=2.2
    string eaves hooks=left,right sag=0.5
    spiral wrap  trunk=oak turns=6 from=2.2 to=0.3
    strand main  along=eaves,wrap supply=plug set=50 pitch=0.1 watts=0.3

Its **route** follows each **stretch** in `along` from its start. A stretch is a string or a spiral
that gives only its shape, and is used once. Where one ends away from the next one's start, a
straight **link** joins them. The first bulb is `lead` along the route, and the rest follow every
`pitch`. Give `bulbs` for their number, or `set` for the fewest sets of that many that fill the
route. Either way it's at most a million. `supply`, `watts` and `idle` are as for a string.

A bulb belongs to the first stretch that it's on, give or take a micron. Any other is **spare**: it
hangs on a link, or is bundled at the route's end. It stays dark, but keeps its number and draws its
idle power. **Missing** bulbs are the further ones that would fit. `power` counts them all:

    main has 200 bulbs (4 sets) on a route of 15.75 m: 138 hung, 62 spare, 0 missing.
      eaves has 42 bulbs on 4.16 m of wire, and its lowest is 2.00 m up. The first is bulb 0.
      wrap has 96 bulbs on 9.61 m of wire, and its lowest is 0.31 m up. The first is bulb 62.

An effect's `on` can name a stretch, or a strand for its stretches in order, but can't reach one
twice. Comets skip links, and spare bulbs don't count toward a glow's colors or a sweep's extent.
In `bulbs`, `along` is measured along the route, and keeps growing past its end. The picture has no
wire past the last bulb.

## How it dims
A bulb draws its idle power, plus a third of its `watts` for each of red, green and blue, in proportion
to that channel's value. That suits addressable LEDs. Losses in the wire aren't counted, so state a limit
with some room to spare.

For each supply and frame, `lights` finds how far the lowest priority has to come down, and touches the
next one only if coming down to its floor isn't enough. It then ramps down ahead of each such frame
and back up after it. A show loops, so a ramp can cross from its end to its start. A frame asks nothing
of a priority that gives the supply's bulbs no light in it, whether its effects are over, not begun, on
other supplies or just dark. Effects of equal priority dim together.

The picture charts the result. Every overloaded frame shows in red above its supply's limit line, at
least two pixels wide and two high when the picture is 1,200 wide. A supply that's never over has no red.

An effect's `floor` is the lowest level that it's dimmed to, as a whole percentage from 0 to 100 of
the light that it gives at that moment, after `brightness` and `fade`. So a floor adds no light, and
`floor=100` is never dimmed. Effects of equal priority all get the highest floor among them, on every
supply and all through the show. A ramp down to a floor is as steep as any other, and so is shorter.

If a frame is over its limit even with every effect at its floor, `svg`, `table` and `power` refuse
the show, exit with 1, and say how much the floors need:

    lights: line 2: the bulbs on plug draw 0.19 W at 1.00 s, even with every effect down to its floor. Lower a floor, or use a larger supply

## What's proved, and what's only tested
The compiler proves these of every show that's read and played to its end:
- **Colors.** Every bulb has exactly one whole-number color in every frame. It's the sum of the effects'
  light, with each priority dimmed to its level, rounded down and at most 255. The table lists those
  colors in wiring order, and the picture is given the same ones.
- **Power.** No supply exceeds its limit on any frame, with power counted as in "How it dims". The bulbs
  on a supply that stays within its limit throughout are never dimmed.
- **What gives way.** A priority is dimmed only within `ease` of an overloaded frame that it lights. In
  that frame, the less important ones that light the supply are at their floors. It's dimmed no further
  than the frame and its ramp call for, supposing that the more important ones are at full.
- **Easing.** From one frame to the next, a priority's level moves by at most one frame's share of
  `ease`, rounded up to 0.01%. An effect's own changes can still be sudden.
- **Floors.** No effect's level is below its floor, though faint light can still round down to black.
  Dimming finds a fit for any show, unless some frame is over a limit with every effect at its floor.
- **Spacing.** Apart from rounding, a string's or a spiral's own bulbs are evenly spaced along its wire,
  if that's from a micron to 1e30 m long. A strand's are one `pitch` apart along its route, and `set`
  buys the fewest sets that fill it. A spare bulb is always black, and its idle power is counted.
- **Refusals.** No show is played that's too large, or has an effect that starts at or after its end.
  `-o` saves only after checking that its file doesn't begin as a show does.
- **The report and the chart.** The level that `power` works out for an effect is its lowest while it
  lights that supply's bulbs. Each frame that the chart finds overloaded gets a mark at least two
  pixels wide.

These are only tested:
- Reading the words and numbers of each line is tested, and so are the messages, and recognizing a
  file that begins as a show does.
- The color that an effect gives one bulb at one moment is tested.
- The shape and length of a wire or a strand's route are tested, and so is the point that's a given
  distance along it.
- How the picture looks is tested, including where it draws each bulb, its timing, the ground and the
  chart. If Chromium is installed, it draws first frames to check the bulbs' colors and the chart's red.
  No test watches the animation.
- The rest of `power`, all of `bulbs`, and printing and saving are tested.

Tests also compare generated shows with a slow model of dimming, and check the output for 1,800 bulbs
and for a strand of a million. Indexes and arithmetic that the compiler couldn't prove safe are checked
as the program runs, as is an effect's level, and a failure stops it. Tests with extreme and damaged
shows find none.

`stet prove` checks the proofs, and `stet test --scripts` runs the tests.

## How large a show can be
A show can have at most 1,000,000 frames, and its frames times its bulbs, spare ones included, can be
at most 500,000,000. `svg`, `table` and `power` refuse a larger one before playing it, and exit with 1.
`bulbs` still accepts it.

The frames are held in memory, at about 3 bytes for each bulb in each frame. Ten minutes of 3,600
bulbs at 30 fps takes about 30 seconds and 200 MB. Supplies and priorities take memory too, which the
limits don't count: that show takes 1 GB with 36 supplies and 60 priorities. Each bulb also takes about
100 bytes of its own. At both limits, with 500 bulbs, a show takes a minute or two and over 2 GB.

The SVG takes 8 bytes for each bulb in each frame, so for a browser keep to a few million. Each
different priority adds time to every frame, so share a few among your effects: 60 take about seven
times as long as 4.
