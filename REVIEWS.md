# Reviews

## 2027-01-09, of 8481747 (floors)
**No bug found.**

### What I tried
- 3,000 generated shows with floors, strands, two supplies, tied priorities and limits right at the
  edge, against my own model of dimming, which took each effect's undimmed colors from the program.
  The table, the picture's colors, the levels in `power` and all 554 refusals agreed with it.
- About 1,400 spans, from taut to very slack and from level to upright. All meet their hooks, and the
  hanging ones are within 4 mm of a catenary that I worked out separately.
- 4,000 shows with extreme numbers, and the example cut short at every second byte: no panic.
- 18 ways to write `floor=`, CR LF, odd names, a show given twice, and each command's output as input.
- `-o` through links, to a FIFO, to a missing folder and onto the show itself, and printing to a full
  disk. A refused show leaves the old output as it was.
- The example's animation in Chromium, at eight moments that include the loop's seam. All 466 bulbs
  had the table's colors.
- `power` on a million bulbs, 2,000 effects, 200 priorities, 36 supplies and an eight-hour show. None
  took more than 19 s or 300 MB.

### For the owner to decide
The program does all of these on purpose, and NOTES.md says so, but each could hurt a user.

1. **A show that's changed in a pipe can be overwritten.** With a limit of 0.5 W in x.show,
   `sed s/watts=0.5/watts=0.6/ x.show | lights power - -o x.show` replaces the show with the report,
   without a warning. Should `-o` refuse any file that reads as a show?
2. **A faint effect can still go black at its floor.** Give the example's `candle`
   `brightness=5 floor=5`. `power` says `candle dims to 5%.`, but at 14.2 s, 20 rail bulbs are 0,0,0,
   because 5% of 13 rounds down to 0. Those are the dark steps that floors are meant to prevent.
   The example as it stands is fine. Should a floor round up, or should `power` warn?
3. **Overlapping effects of one priority don't each keep their floor.** Put two of
   `color=white floor=30` on one 0.765 W bulb, with a limit of 0.228 W. The bulb is 76,76,76, which is
   the floor of just one of them, and `power` says that each dims to 30%. Give them different
   priorities, and the same show is refused, since the floors then need 0.459 W. Should floors add up
   in both cases?
4. **Floors that don't fit leave nothing to preview.** One frame over, at 599 s of a ten-minute show,
   makes `power` refuse it, and `svg` and `table` do the same. The message does give the moment and the
   watts. This is the open question in NOTES.md.

## 2027-01-09, of 0caff2e (what the review above left out)
**No bug found.**

### What I tried
- 4,000 generated layouts of taut strings, spirals and strands, in shuffled lines, against my own
  model. It took the curves of a comet and a sweep from the code, since no page gives them. Every
  bulb's place, the hung, spare and missing counts, and 3.2 million undimmed colors of glows, chases
  and sweeps agreed. Twinkles keep their density, share out their colors and repeat by seed.
- The chart and the report's watts, against the table, on 300 shows with up to four supplies.
- 300 variants of the example without floors, against the build from before floors (0d523ac). All
  four commands gave the same bytes and exit codes.
- 30 ways to write watts and meters, such as `0,5` and `30cm`, names that could break XML, UTF-16,
  and 16 odd command lines. No number was misread.
- A save that's killed midway or hits a file size limit keeps the old output. A kill leaves a hidden
  file, which the next save removes. Two saves at once don't mix, and a hard link to the show is refused.
- `svg` and `table` on ten minutes of 3,600 bulbs, at most 13 s each, and five new scenes in Chromium.

### For the owner to decide
1. **An effect that starts just as the show ends is dropped without a word.** Shorten the example to
   `length=12`. `finale` has `start=12`, so it never plays, but `power` exits with 0 and says
   `finale isn't dimmed.` A start a millisecond past the end is refused, and so is a start at the end
   with no `end=`. NOTES.md can be read either way. Should this be refused too?
2. **The chart can hide a brief overload.** With `length=600 fps=30 ease=0`, put 100 bulbs of 0.3 W
   on a 10 W supply, with `glow base brightness=20` and
   `glow flash color=white start=300 end=300.03 priority=1`. `power` reports 30 W, and `base` goes
   dark, but the chart looks flat and within its limit, since that frame is 0.05 pixels wide.
   Should an overload always be at least a pixel wide?
3. **Memory can be far above README.md's 3 bytes for each bulb in each frame.** Its ten minutes of
   3,600 bulbs take 200 MB on 4 supplies with 4 priorities, but 1 GB on 36 with 60. And no show is
   refused for its size: one bulb with `length=1000000 fps=1000` had taken 3 GB when I stopped it,
   after 4 s. Should there be a limit?
4. **Three flaws in the picture's looks.** A tree behind the house is drawn in front of it. A supply's
   name loses its start in the chart, past about 25 letters. And a string that runs from `0,2.5,-6` to
   `0,2.5,6` and round a patio has almost no ground under it.
