#!/usr/bin/env python3
# Has Chromium draw the pictures of the built program, $PROGRAM. Each bulb that isn't behind a trunk
# has to shine with at least its color in the table, since the glow around it only adds light.
import csv
import random
import xml.etree.ElementTree as xml

from browser import draw
from program import run

SHARED_HOOKS = """
show length=1 fps=1
supply plug watts=100
hook left at=0,2,0
hook right at=4,2,0
string lit hooks=left,right sag=0.3 supply=plug bulbs=20 watts=1
string dark hooks=left,right sag=0.3 supply=plug bulbs=20 watts=1
glow base on=lit color=red
"""


def crowded_show(seed):
    """Returns a show whose strings share hooks and a trunk. It stays the same for 199 seconds."""
    rng = random.Random(seed)
    lines = ["show length=200 fps=1", "supply plug watts=1000", "box from=0,0,0 to=3,2,1 color=ice"]
    lines += ["trunk oak at=2,0,2 radius=0.2 height=2"]
    lines += [f"hook h{n} at={rng.randint(0, 9)},{rng.randint(1, 3)},{n}" for n in range(3)]
    for n in range(6):
        hooks = ",".join(rng.sample(["h0", "h1", "h2"], rng.randint(2, 3)))
        string = f"string s{n} hooks={hooks} sag={rng.choice([0, 0.3])}"
        spiral = f"spiral s{n} trunk=oak turns={rng.choice([-5, 5])}"
        count = rng.choice([2, 21, 150])
        lines.append(f"{rng.choice([string, string, spiral])} supply=plug bulbs={count} watts=1")
        colors = rng.choices(["#000000", f"#{rng.getrandbits(24):06x}", "white", "red"], k=3)
        lines.append(f"glow g{n} on=s{n} color={','.join(colors)} end={rng.choice([199, 200])}")
    return "\n".join(lines)


def bulbs(picture):
    return list(xml.fromstring(picture).iter("{http://www.w3.org/2000/svg}circle"))


def middles(picture):
    return [[int(float(each.get(key))) for key in ("cx", "cy")] + [1, 1] for each in bulbs(picture)]


shows = [SHARED_HOOKS] + [crowded_show(seed) for seed in range(12)]
pictures = [run("svg", show) for show in shows]
drawn = draw(pictures, [middles(picture) for picture in pictures])
faults = []
for number, (show, picture, pixels) in enumerate(zip(shows, pictures, drawn, strict=True)):
    rows = [row for row in csv.reader(run("table", show).splitlines()) if row[0] == "0"]
    for row, circle, [seen] in zip(rows, bulbs(picture), pixels, strict=True):
        color = [int(value) for value in row[4:]]
        if circle.get("opacity") is None and any(got < asked for got, asked in zip(seen, color)):
            faults.append(f"show {number}: bulb {row[2]} is {color}, but is seen as {seen}")

assert not faults, f"{len(faults)} bulbs are too dark. In {faults[0]}"
