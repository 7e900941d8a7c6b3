# Reviews

## 2027-01-09, of 8481747 (floors)
**No bug found.**

### What I tried
- 3,000 generated shows with floors, strands, two supplies, tied priorities and limits right at the
  edge, against my own model of dimming, which took each effect's undimmed colors from the program.
  The table, the picture's colors, the levels in `power` and all 554 refusals agreed with it.
- About 1,400 spans, from taut to very slack and from level to upright. All meet their hooks, and the
  hanging ones are within 4 mm of a catenary that I worked out separately.
- 4,000 shows with extreme numbers, and the example cut short at every second byte: no panic.
- 18 ways to write `floor=`, CR LF, odd names, a show given twice, and each command's output as input.
- `-o` through links, to a FIFO, to a missing folder and onto the show itself, and printing to a full
  disk. A refused show leaves the old output as it was.
- The example's animation in Chromium, at eight moments that include the loop's seam. All 466 bulbs
  had the table's colors.
- `power` on a million bulbs, 2,000 effects, 200 priorities, 36 supplies and an eight-hour show. None
  took more than 19 s or 300 MB.

### For the owner to decide
The program does all of these on purpose, and NOTES.md says so, but each could hurt a user.

1. **A show that's changed in a pipe can be overwritten.** With a limit of 0.5 W in x.show,
   `sed s/watts=0.5/watts=0.6/ x.show | lights power - -o x.show` replaces the show with the report,
   without a warning. Should `-o` refuse any file that reads as a show?
2. **A faint effect can still go black at its floor.** Give the example's `candle`
   `brightness=5 floor=5`. `power` says `candle dims to 5%.`, but at 14.2 s, 20 rail bulbs are 0,0,0,
   because 5% of 13 rounds down to 0. Those are the dark steps that floors are meant to prevent.
   The example as it stands is fine. Should a floor round up, or should `power` warn?
3. **Overlapping effects of one priority don't each keep their floor.** Put two of
   `color=white floor=30` on one 0.765 W bulb, with a limit of 0.228 W. The bulb is 76,76,76, which is
   the floor of just one of them, and `power` says that each dims to 30%. Give them different
   priorities, and the same show is refused, since the floors then need 0.459 W. Should floors add up
   in both cases?
4. **Floors that don't fit leave nothing to preview.** One frame over, at 599 s of a ten-minute show,
   makes `power` refuse it, and `svg` and `table` do the same. The message does give the moment and the
   watts. This is the open question in NOTES.md.
