#!/usr/bin/env python3
# Takes the longest strand through each command of the built program, $PROGRAM, and checks the rules
# for strands from its output alone.
import re

from program import run

# The route is 400 m of eaves, a link of 100 m and 400 m of rail, and the bulbs are 1 mm apart.
SHOW = """
show length=1 fps=1
supply plug watts=50000
hook a at=0,2,0
hook b at=400,2,0
hook c at=500,2,0
hook d at=900,2,0
string eaves hooks=a,b
string rail hooks=c,d
strand main along=eaves,rail supply=plug set=250000 pitch=0.001 watts=0.3 idle=0.01
glow snow color=white
"""
BULBS, LIMIT, FULL, IDLE = 1_000_000, 50_000_000, 300, 10  # Power is in milliwatts.

places = run("bulbs", SHOW).splitlines()[1:]
rows = run("table", SHOW).splitlines()[1:]
fills = re.findall('<circle [^>]* fill="#(......)"', run("svg", SHOW))
drawn = 0
for bulb, place, row, fill in zip(range(BULBS), places, rows, fills, strict=True):
    name = "eaves" if bulb <= 400_000 else "rail" if 500_000 <= bulb <= 900_000 else "main"
    assert place == f"{bulb},{name},plug,{bulb / 1000:.3f},{min(bulb / 1000, 900):.3f},2.000,0.000"
    red, green, blue = bytes.fromhex(fill)
    assert row == f"0,0.000,{bulb},{name},{red},{green},{blue}"
    assert (fill == "000000") == (name == "main")
    drawn += IDLE * 765 + FULL * (red + green + blue)
assert drawn <= LIMIT * 765

assert "(4 sets) on a route of 900.00 m: 800,002 hung, 199,998 spare, 0 missing" in run("power", SHOW)
assert "line 10: these sets come to 1000004 bulbs" in run("power", SHOW.replace("250000", "250001"), 1)

# This route has room for more bulbs than 64 bits can count.
names = [f"s{n}" for n in range(3000)]
vast = "show length=1 fps=1\nsupply plug watts=1\ntrunk oak at=0,0,0 radius=1000000 height=1\n"
vast += "".join(f"spiral {name} trunk=oak turns=1000000\n" for name in names)
vast += f"strand main along={','.join(names)} supply=plug watts=1 pitch=0.001"
assert re.search(r"3 hung, 0 spare, 18,849,555,921(,\d\d\d){3} missing", run("power", vast + " bulbs=3"))
assert "at most 1000000" in run("power", vast + " set=3", 1)
