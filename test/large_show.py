#!/usr/bin/env python3
# Plays a large show through the built program, $PROGRAM, and checks the rules from its output
# alone: the order of the table, each supply's power, that the picture has the table's colors, and
# that a floor is kept.
import csv
import xml.etree.ElementTree as xml

from program import run

FRAMES, STRINGS, BULBS_EACH = 600, 12, 150
LIMITS = [20_000, 60_000, 143_000]  # In milliwatts. The last is enough for full white.
FULL, IDLE = 230, 7


def write_show(limits, floor):
    lines = ["show length=20 fps=30 ease=0.5", "trunk oak at=-2,0,1 radius=0.3 height=4"]
    lines += [f"supply p{n} watts={limit / 1000}" for n, limit in enumerate(limits)]
    lines += [f"hook h{n} at={n},{2 + n % 3},0" for n in range(STRINGS + 1)]
    for n in range(STRINGS):
        bulbs = f"supply=p{n % 3} bulbs={BULBS_EACH} watts={FULL / 1000} idle={IDLE / 1000}"
        if n % 4 == 0:
            lines.append(f"spiral s{n} trunk=oak turns={n + 5} {bulbs}")
        else:
            lines.append(f"string s{n} hooks=h{n},h{n + 1} sag=0.5 {bulbs}")
    lines += [
        f"glow base brightness=30 {floor}",
        "twinkle stars color=ice,white priority=1",
        "chase run color=red,green start=2 end=14 fade=1 priority=2",
        "sweep wave color=white start=10 width=8 priority=3",
        "glow flash color=white end=0.1 priority=4",
    ]
    with open("large.show", "w") as file:
        file.write("\n".join(lines))


def play(limits, floor=""):
    """Returns the colors by frame and bulb, having checked that the rows are in that order."""
    write_show(limits, floor)
    rows = csv.reader(run("table", file="large.show").splitlines()[1:])
    frames = [[] for _ in range(FRAMES)]
    for frame, colors in enumerate(frames):
        for bulb in range(STRINGS * BULBS_EACH):
            row = next(rows)
            assert (row[0], row[2], row[3]) == (str(frame), str(bulb), f"s{bulb // BULBS_EACH}")
            colors.append(bytes(map(int, row[4:])))
    assert next(rows, None) is None
    return frames


def on_supply(colors, supply):
    return [color for bulb, color in enumerate(colors) if bulb // BULBS_EACH % 3 == supply]


def is_over(colors, supply):
    drawn = sum(IDLE * 765 + FULL * sum(color) for color in on_supply(colors, supply))
    return drawn > LIMITS[supply] * 765


undimmed = play([1_000_000] * 3)
dimmed = play(LIMITS)
for supply, needs_dimming in enumerate([True, True, False]):
    assert any(is_over(colors, supply) for colors in undimmed) == needs_dimming
    assert not any(is_over(colors, supply) for colors in dimmed)
assert all(on_supply(a, 2) == on_supply(b, 2) for a, b in zip(undimmed, dimmed))

picture = xml.fromstring(run("svg", file="large.show"))
circles = list(picture.iter("{http://www.w3.org/2000/svg}circle"))
assert len(circles) == STRINGS * BULBS_EACH
for bulb, circle in enumerate(circles):
    assert circle[0].get("dur") == "20s"
    assert circle[0].get("values").split(";") == ["#" + colors[bulb].hex() for colors in dimmed]

assert run("power", file="large.show").count("nothing is dimmed") == 1

# The base's red is 77, and 40% of that is 30. Without a floor, some bulbs get less.
floored = play(LIMITS, "floor=40")
assert min(color[0] for colors in dimmed for color in colors) < 30
assert min(color[0] for colors in floored for color in colors) == 30
assert not any(is_over(colors, supply) for colors in floored for supply in range(3))
assert all(on_supply(a, 2) == on_supply(b, 2) for a, b in zip(undimmed, floored))
