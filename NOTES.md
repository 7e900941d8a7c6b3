# Notes

## Rules that must always hold
1. Every bulb has exactly one whole-number color in every frame, listed in wiring order.
2. No supply is asked for more than its limit, on any frame.
3. If a supply stays within its limit all through the show, its bulbs are never dimmed.
4. A priority is dimmed only for an overloaded frame in which it lights that supply's bulbs, and no
   further than that overload calls for. The less important ones that light that supply in that frame
   give way first, down to their floors.
5. From one frame to the next, dimming moves by at most one frame's share of `ease`, both on its way
   into an overload and on its way out.
6. An effect isn't dimmed below its floor. A show is refused if some frame is over a supply's limit
   even with every effect at its floor.
7. The bulbs are where the real ones would hang. A string's or a spiral's own are evenly spaced along
   its wire. A strand's are one pitch apart along its route, up to its end, and none is stretched, lost
   or doubled.
8. A spare bulb is always dark, and its idle power counts against its supply's limit.
9. Every effect starts before the show's end, once that's rounded up to whole frames.
10. The picture shows the same colors as the table.
11. Every overload can be seen in the chart.
12. The ground straight below each trunk, and each hook that's used, is in the picture and below the
    horizon, in whatever order they're given.
13. `-o` never replaces a file that begins as a show does.
14. A show with more than 1,000,000 frames, or more than 500,000,000 frames times bulbs, is never played.

## Other rules
### Reading a show
- A name starts with a letter, and has only letters, digits, - and _. Anything printable outside
  ASCII counts as a letter.
- An unknown setting is a mistake.
- So that the arithmetic can't overflow, numbers are within a million of zero, and a bulb draws at
  most 1,000 W. `fps` is at most 1,000. Watts, `ease` and the show's length have at most three
  decimal places. Sizes and periods are at least 0.001.
- A show is refused for its size as soon as that's known, which may be before another mistake is found.
- A stretch's forbidden setting is reported at the stretch's line, and names the strand's line too.
  A name that a strand shares with a string or a spiral is reported at the strand's line.

### Hanging the bulbs
- A string with a `length` shares its slack among its spans in proportion to their lengths, and is
  refused if it can't reach. A string with one bulb has it in the middle.
- A stretch that starts within a micron of the end of the one before has no link. A bulb that's
  within a micron outside its stretch hangs at that end, and `lead` may be a micron past the route's.
- A strand's million bulbs include the spare ones in its last set. Its missing bulbs include those
  that would fall on a link.
- Wires pass through the ground and the house.

### Effects
- An effect plays in the frames from its start until just before its end, so one that falls between
  two frames isn't seen.
- A chase treats its strings and stretches as joined end to end, in the order that `on` lists them,
  each at its whole length, even if it has no bulbs. A comet's head that's within a micron of a bulb
  is on it.
- A list of colors goes by bulb in a glow, by comet in a chase, by pass in a sweep, and at random in
  a twinkle. A twinkle's default seed is its position among the effects, so output always repeats.

### Dimming
- A draw that equals the limit is within it.
- A priority lights a bulb if its effects, before dimming, give any channel at least 1. That counts
  even if the light costs nothing, because the channel is already at 255 or the bulb has `watts=0`.
- One priority's light is added up, to at most 255, before it's dimmed. Channels are rounded down
  afterward, even at a floor, so 30% of 102 is 30, and 30% of 3 is dark.
- How far a priority gives way in a frame is worked out with the more important ones at full. If one
  of those is easing for another frame, the power that this frees goes unused.
- During a ramp, a higher priority can start to dim before a lower one has reached its floor. It's
  dimmed more than the lower one only if that has a floor, or while it eases for a frame in which the
  lower gives that supply no light.
- `ease` is rounded up to whole frames, and one frame or less lets dimming go from full to dark at
  once. Dimming has 10,000 levels, and a ramp moves a whole number of them in each frame. That's
  rounded up too, so a long ramp is quicker than `ease`: by under a tenth up to 1,000 frames, and by up
  to half from there to 10,000 frames, which none exceeds.
- Floors that don't fit are reported at the supply's line, for the frame in which they need the most.
  If several supplies are too small, it's the one that's over first.

### The report
- It rounds watts up to the milliwatt. Its counts have commas, as in 1,200 hung, but a bulb's number
  has none, as in the tables.

### The picture
- It has a strand's `lead` as bare wire, and all of its route's hooks, even past its last bulb.
- The horizon is 4 m back, or else 20 pixels above the furthest of rule 12's spots, whichever is higher.
- Only trunks hide bulbs. Where bulbs overlap, each channel shows the brightest of them. A viewer that
  can't animate shows the brightest frame.
- Its glow is added on top of the table's colors, so the middle of a white bulb looks fully white from
  about 40% up, or from 25% on a dense string.
- In the chart, an overload's red is rounded out to whole pixels, so a slight one can rise just above
  its strip. It's drawn over the playhead.

### Saving
- `-o` may not be the show's own file, however that begins. For a show from standard input or a
  pipe, that's any file with the same bytes.
- Rule 13 covers a file in UTF-16 that has a byte order mark. The file is looked at once, before the
  show is played. One that can't be read isn't replaced either, and the exit code is 3.
