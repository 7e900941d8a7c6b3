#!/usr/bin/env python3
# Gives the built program, $PROGRAM, the longest show that it plays, and some that are too large.
from program import run

PORCH = "supply plug watts=1\nhook a at=0,2,0\nhook b at=4,2,0\n"
CANDLE = "string eaves hooks=a,b supply=plug bulbs=1 watts=0.765\nglow candle color=white\n"
STRAND = "string eaves hooks=a,b\nstrand main along=eaves supply=plug bulbs=1000000 pitch=1 watts=0.3\n"

longest = f"show length=1000 fps=1000 ease=0\n{PORCH}{CANDLE}"
assert run("table", longest).endswith("\n999999,999.999,0,eaves,255,255,255\n")
assert run("svg", longest).endswith("</svg>\n")
assert run("power", longest) == """1 bulb, 1,000,000 frames at 1000 fps

Supply plug, limit 1 W
  eaves has 1 bulb on 4.00 m of wire, and its lowest is 2.00 m up.
  The show draws up to 0.765 W, at 0.00 s, so nothing is dimmed.
"""

# With no show line, there are 200 frames. The last line is a mistake that's only found if all the
# bulbs before it are hung, which would take a gigabyte.
crowded = PORCH + "".join(f"string s{n} hooks=a,b supply=plug bulbs=1000000 watts=1\n" for n in range(15))
crowded += "string last hooks=a"

too_many = "a show's frames times its bulbs can be at most 500,000,000."
for command in "svg", "table", "power":
    refusal = run(command, f"show length=1000000 fps=1000\n{PORCH}{CANDLE}", 1)
    assert refusal.startswith("lights: line 1: a show can have at most 1,000,000 frames")
    refusal = run(command, f"{PORCH}show length=25.05 fps=20\n{STRAND}", 1)
    assert refusal.startswith(f"lights: line 4: {too_many} With 501 frames, that's 998,003 bulbs")
    assert run(command, crowded, 1).startswith(f"lights: {too_many} With 200 frames")
