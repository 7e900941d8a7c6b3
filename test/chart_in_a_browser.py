#!/usr/bin/env python3
# Has Chromium draw the charts of the built program, $PROGRAM, and looks for their overloads.
import xml.etree.ElementTree as xml

from browser import draw, run

WIDTH, STRIP, FOOTER = 1200, 72, 46  # A supply's strip is this high, and so is what's below them all.
LEFT, PLOT_WIDTH = 200, 970

BRIEF_FLASH = """
show length=600 fps=30 ease=0
supply plug watts=10
hook left at=0,2,0
hook right at=4,2,0
string eaves hooks=left,right supply=plug bulbs=100 watts=0.3
glow base brightness=20
glow flash color=white start=300 end=300.03 priority=1
"""


def strips_of(picture):
    """Returns the area of each supply's strip, and how far down that its limit line's top edge is."""
    root = xml.fromstring(picture)
    lines = [each for each in root.iter() if each.get("stroke-dasharray")]
    top = int(root.get("viewBox").split()[3]) - FOOTER - STRIP * len(lines)
    areas = [(0, top + STRIP * n, WIDTH, STRIP) for n in range(len(lines))]
    return areas, [STRIP + float(line.get("d")[3:].split("H")[0]) - 0.5 for line in lines]


def check_strip(pixels, line, frames, overloaded):
    """Yields what's wrong with one supply's strip."""
    red = {(at % WIDTH, at // WIDTH) for at, color in enumerate(pixels) if color == (143, 48, 64)}
    above = {(x, y) for x, y in red if y + 1 <= line}
    squares = {x for x, y in above if {(x + 1, y), (x, y + 1), (x + 1, y + 1)} <= above}
    for frame in overloaded:
        moment = LEFT + PLOT_WIDTH * frame // frames
        if not squares & {moment - 1, moment}:
            yield f"frame {frame} has no red square of two pixels above the limit"


# Each case has a show, its number of frames, and the overloaded frames of each supply.
cases = [(BRIEF_FLASH, 18_000, [{9000}])]
pictures = [run("svg", show) for show, _, _ in cases]
areas, lines = zip(*map(strips_of, pictures))
faults = []
for number, ((_, frames, overloads), strips) in enumerate(zip(cases, draw(pictures, areas))):
    for supply, (pixels, line, over) in enumerate(zip(strips, lines[number], overloads, strict=True)):
        for fault in check_strip(pixels, line, frames, over):
            faults.append(f"show {number}, supply {supply}: {fault}")

assert not faults, f"{len(faults)} faults. In {faults[0]}"
