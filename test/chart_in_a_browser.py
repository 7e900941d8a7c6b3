#!/usr/bin/env python3
# Has Chromium draw the charts of the built program, $PROGRAM. Every overloaded frame has to show in
# red above its supply's limit line, at its moment. Nothing else may.
import random
import xml.etree.ElementTree as xml

from browser import draw
from program import run

WIDTH, STRIP, FOOTER = 1200, 72, 46  # A supply's strip is this high, and so is what's below them all.
LEFT, PLOT_WIDTH = 200, 970

BRIEF_FLASH = """
show length=600 fps=30 ease=0
supply plug watts=10
hook left at=0,2,0
hook right at=4,2,0
string eaves hooks=left,right supply=plug bulbs=100 watts=0.3
glow base brightness=20
glow flash color=white start=300 end=300.03 priority=1
"""


def flashing_show(seed):
    """Returns a case with one bulb on each of three supplies. A step of a channel costs a milliwatt."""
    rng = random.Random(seed)
    frames = rng.choice([1, 2, 7, 320, 485, 486, 969, 970, 971, 2000, 18_000, 50_001])
    lines = [f"show length={frames} fps=1 ease={rng.choice([0, 9])}", "hook a at=0,2,0"]
    lines += [f"hook b at=4,{rng.uniform(1, 3)},0", "glow base color=#0000c8"]
    overloads = []
    for n in range(3):
        limit = rng.choice([0, 200, 201, 333, 454, 455])
        lines.append(f"supply p{n} watts={limit / 1000}")
        lines.append(f"string s{n} hooks=a,b supply=p{n} bulbs=1 watts=0.765")
        red = [0] * frames
        for flash in range(rng.randrange(4)):
            start = rng.choice([0, frames - 1, rng.randrange(frames), rng.randrange(frames)])
            end, level = start + rng.choice([1, 1, 1, 2, 40]), rng.choice([1, 2, 134, 255])
            lines.append(f"glow f{n}-{flash} on=s{n} color=#{level:02x}0000 start={start} end={end}")
            red[start:end] = [min(each + level, 255) for each in red[start:end]]
        overloads.append({frame for frame in range(frames) if 200 + red[frame] > limit})
    return "\n".join(lines), frames, overloads


def strips_of(picture):
    """Returns the area of each supply's strip, and how far down that its limit line's top edge is."""
    root = xml.fromstring(picture)
    lines = [each for each in root.iter() if each.get("stroke-dasharray")]
    top = int(root.get("viewBox").split()[3]) - FOOTER - STRIP * len(lines)
    areas = [(0, top + STRIP * n, WIDTH, STRIP) for n in range(len(lines))]
    return areas, [STRIP + float(line.get("d")[3:].split("H")[0]) - 0.5 for line in lines]


def check_strip(pixels, line, frames, overloaded):
    """Yields what's wrong with one supply's strip."""
    red = {(at % WIDTH, at // WIDTH) for at, color in enumerate(pixels) if color == (143, 48, 64)}
    above = {(x, y) for x, y in red if y + 1 <= line}
    squares = {x for x, y in above if {(x + 1, y), (x, y + 1), (x + 1, y + 1)} <= above}
    for frame in overloaded:
        moment = LEFT + PLOT_WIDTH * frame // frames
        if not squares & {moment - 1, moment}:
            yield f"frame {frame} has no red square of two pixels above the limit"

    # Gold has a third more red than green, and the background has less.
    tinted = {(at % WIDTH, at // WIDTH) for at, color in enumerate(pixels) if color[0] > 1.4 * color[1]}
    if tinted and not overloaded:
        yield "it's never over, but has some red"
    for x in {x for x, y in tinted if y + 1 <= line}:
        first, last = ((x - LEFT + offset) * frames // PLOT_WIDTH for offset in (-2, 3))
        if overloaded.isdisjoint(range(first, last + 1)):
            yield f"there's red above the limit at x={x}, where it isn't over"


# Each case has a show, its number of frames, and the overloaded frames of each supply.
cases = [(BRIEF_FLASH, 18_000, [{9000}])] + [flashing_show(seed) for seed in range(16)]
pictures = [run("svg", show) for show, _, _ in cases]
areas, lines = zip(*map(strips_of, pictures))
faults = []
for number, ((_, frames, overloads), strips) in enumerate(zip(cases, draw(pictures, areas))):
    for supply, (pixels, line, over) in enumerate(zip(strips, lines[number], overloads, strict=True)):
        for fault in check_strip(pixels, line, frames, over):
            faults.append(f"show {number}, supply {supply}: {fault}")

assert not faults, f"{len(faults)} faults. In {faults[0]}"
