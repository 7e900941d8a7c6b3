# Notes

## Open questions
- Should an `ease` of one frame or less be refused, or stretched to two frames? Rule 5 lets dimming
  jump only at `ease=0`, but `ease=0.05` at 20 fps also goes from full to dark in one frame, and so
  does the default `ease` at `fps=1`. For now it's accepted, since that's the time that was asked for.
- Should the picture's glow be toned down? It's added on top of each bulb, as in a photograph taken
  at night. So the middle of a white bulb looks fully white from about 40% up, or from 25% on a
  dense string, and dimming above that shows only in the halo and the chart. For now rule 7 is read
  as being about the colors before the glow. Keeping it off the bulbs would look truer, but flatter.
- Should a lower priority get the power that a higher one frees by easing for another frame? For now
  it doesn't, so it can be held at 25% in a frame that has room for all of it, which stretches rule 4.
  Giving it back would make the lower one brighten just as the higher one fades.

## Rules that must always hold
1. Every bulb has exactly one whole-number color in every frame, listed in wiring order.
2. No supply is asked for more than its limit, on any frame.
3. If a supply stays within its limit all through the show, its bulbs are never dimmed.
4. Of the effects that light an overloaded frame, my less important ones give way first, and no
   further than that overload calls for.
5. Dimming never jumps, unless I set `ease=0`: it starts before an overload, and lets go gradually.
6. The bulbs are where the real ones would hang, evenly spaced along the wire.
7. The picture shows the same colors as the table.
8. A priority is dimmed only for an overloaded frame in which it lights that supply's bulbs.

## Other rules
- A color is red, green and blue, each a whole number from 0 to 255.
- A bulb draws its idle power, plus a third of its full power for each channel, in proportion to the
  channel's value. That suits addressable LEDs. Losses in the wire aren't counted, so state a limit
  with some room to spare.
- A show loops, so an overload at its start is eased into from its end, and the other way round.
- During a ramp, a higher priority can start to dim before a lower one is quite dark. It's dimmed
  more than the lower one only while it eases for a frame in which the lower gives that supply no light.
- How far a priority gives way in a frame is worked out with the more important ones at full. If one
  of those is easing for another frame, the power that this frees goes unused.
- A priority lights a bulb if its effects, before dimming, give any channel at least 1. That counts
  even if the light costs nothing, because the channel is already at 255 or the bulb has `watts=0`.
- Dimming has 10,000 levels, and a ramp moves a whole number of them in each frame. That's rounded
  up, so a long ramp is quicker than `ease`: by under a tenth up to 1,000 frames, and by up to half
  from there to 10,000 frames, which none exceeds.
- A draw that equals the limit is within it. The report rounds watts up to the milliwatt.
- The report gives each effect's lowest level, over the frames in which it lights that supply's bulbs.
- A show's length and `ease` are rounded up to whole frames. Frames and bulbs are numbered from 0.
- An effect plays in the frames from its start until just before its end, so one that falls between
  two frames isn't seen. It may end after the show does, but not start there.
- A chase treats its strings as joined end to end, in the order that `on` lists them. A comet's
  head that's within a micron of a bulb is on it.
- A list of colors goes by bulb in a glow, by comet in a chase, by pass in a sweep, and at random in
  a twinkle. A twinkle's default seed is its position among the effects, so output always repeats.
- A string with a `length` shares its slack among its spans in proportion to their lengths, and is
  refused if it can't reach. A string with one bulb has it in the middle.
- Wires pass through the ground and the house. The report gives the height of each string's lowest bulb.
- In the picture, only trunks hide bulbs. Where bulbs overlap, each channel shows the brightest of
  them. A viewer that can't animate shows the brightest frame.
- A name starts with a letter, and has only letters, digits, - and _. Anything printable outside
  ASCII counts as a letter.
- So that the arithmetic can't overflow, numbers are within a million of zero, and a bulb draws at
  most 1,000 W. `fps` is at most 1,000. Watts, `ease` and the show's length have at most three
  decimal places. Sizes and periods are at least 0.001.
- An unknown setting is a mistake.
- `--out` may not be the show's own file. For a show from standard input or a pipe, that's any file
  with the same bytes, so one that's changed on its way through the pipe isn't protected.
