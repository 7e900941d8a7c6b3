# Notes

## Open questions
- The spec gives no format for a show, so this program has its own, which README.md describes.
- Is "one whole-number color" one number, or one for each channel? Here it's red, green and blue,
  each a whole number from 0 to 255.
- The spec doesn't say how a color turns into watts. Here a bulb draws its idle power, plus a third
  of its full power for each channel, in proportion to the channel's value. That suits addressable
  LEDs. Losses in the wire aren't counted, so state a limit with some room to spare.

## Rules that must always hold
1. Every bulb has exactly one whole-number color in every frame, listed in wiring order.
2. No supply is asked for more than its limit, on any frame.
3. If a supply stays within its limit all through the show, its bulbs are never dimmed.
4. My less important effects give way first, and nothing is dimmed more than it has to be.
5. Dimming never jumps: it starts before the overload, and lets go gradually after it.
6. The bulbs are where the real ones would hang, evenly spaced along the wire.
7. The picture shows the same colors as the table.
