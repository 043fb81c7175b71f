#!/usr/bin/env python3
"""Has the built program load a big kiln with 400 pots, and then measures the plan that it prints.
It does that again with a stack that takes wadding. With --plan, it has A choose the stack instead.

The measuring is written from the spec's words, in floating point, and shares nothing with src/.
"""
import collections
import itertools
import json
import math
import os
import pty
import random
import re
import signal
import subprocess
import sys
import termios

PROGRAM = os.environ["PROGRAM"]
GAP, RADIUS, HEIGHT, THICKNESS, POST_WIDTH = 12, 450, 1500, 18, 40
STOCK = {25: 12, 50: 12, 100: 16, 150: 16, 200: 12}
RANGES = {"any_heat": "cool even hot", "cool_to_even": "cool even", "hot_only": "hot"}
SLACK = 1e-6
POSTS_LINE = r"  Posts of (\S+) mm(?: and (\d+) mm of wadding)? on (?:the floor|shelf (\d+)): (.*)"

Solid = collections.namedtuple("Solid", "x y base foot rim height glaze")
Shelf = collections.namedtuple("Shelf", "span top")


def heat(tier, column):
    """The top runs hot, and so does the right of the middle. The bottom left runs cool."""
    if tier == 2 or (tier == 1 and column >= 5):
        return "hot"
    return "cool" if tier == 0 and column < 3 else "even"


def write_waiting_pots(max_wadding):
    rng = random.Random(1)
    plan = {
        "shop": {
            "shelf_diameter": 2 * RADIUS, "shelf_thickness": THICKNESS, "kiln_height": HEIGHT,
            "gap": GAP, "full_shelves": 5, "half_shelves": 4, "post_width": POST_WIDTH,
            "posts": list(STOCK.items()), "max_wadding": max_wadding,
        },
        "zones": {"tiers": [[[heat(t, c) for c in range(8)]] * 8 for t in range(3)]},
        "glazes": [{"name": name, "range": name, "swatch": "blue"} for name in RANGES],
        "shelves": [],
        "pots": [
            {
                "name": "Pot", "foot": rng.randint(30, 110), "rim": rng.randint(40, 240),
                "height": rng.randint(15, 180), "glaze": rng.randrange(len(RANGES)),
            }
            for _ in range(400)
        ],
    }
    with open("kiln.json", "w") as file:
        json.dump(plan, file)


def read_until(terminal, text):
    shown = b""
    while text not in shown:
        shown += os.read(terminal, 65536)


def place_pots(keys):
    pid, terminal = pty.fork()
    if pid == 0:
        termios.tcsetwinsize(0, (24, 80))
        os.execve(PROGRAM, [PROGRAM], {**os.environ, "TERM": "xterm"})

    read_until(terminal, b"Empty kiln")
    os.write(terminal, keys)
    read_until(terminal, b"Placed")
    os.write(terminal, b"q")
    try:
        while os.read(terminal, 65536):
            pass
    except OSError:  # The terminal closes when the program ends.
        pass
    assert os.waitpid(pid, 0)[1] == 0


def place(text):
    mm = {side: int(number) for number, side in re.findall(r"(\d+) (\w+)", text)}
    return mm.get("right", 0) - mm.get("left", 0), mm.get("front", 0) - mm.get("back", 0)


def read_printed_plan():
    printed = subprocess.run([PROGRAM, "--print"], capture_output=True, text=True, check=True).stdout
    assert sorted(map(int, re.findall(r"#(\d+) ", printed))) == list(range(1, 401))
    shelves, posts, pads, pots, used = [], [], [], [], collections.Counter()
    for line in printed.splitlines():
        if found := re.match(r"Shelf \d+: (\w+) .* top (\d+) mm", line):
            shelves.append(Shelf(found[1], int(found[2])))
        elif found := re.match(POSTS_LINE, line):
            heights = [int(height) for height in found[1].split("+")]
            pads.append(int(found[2] or 0))
            leg = sum(heights) + pads[-1]
            base = shelves[int(found[3]) - 1].top if found[3] else 0
            assert base + leg + THICKNESS == shelves[-1].top, line
            for text in found[4].split(";"):
                posts.append(Solid(*place(text), base, POST_WIDTH, POST_WIDTH, leg, None))
                used.update(heights)
        elif found := re.match(r"  #\d+ Pot, (\w+), (\d+)/(\d+)/(\d+): (.*)", line):
            sizes = map(int, found.group(2, 3, 4))
            pots.append(Solid(*place(found[5]), shelves[-1].top, *sizes, found[1]))

    assert all(count <= STOCK[height] for height, count in used.items()), used
    return shelves, posts, pads, pots


def outline(solid):
    """The wall's radius and level, at every other millimetre from the rim down."""
    for risen in [*range(solid.height, 0, -2), 0]:
        yield (solid.foot + (solid.rim - solid.foot) * risen / solid.height) / 2, solid.base + risen


def radius(solid):
    return max(solid.foot, solid.rim) / 2


def distance(a, b):
    """The least distance between two solids, or some larger one if that's over the gap."""
    apart = math.hypot(a.x - b.x, a.y - b.y)
    above = max(a.base - b.base - b.height, b.base - a.base - a.height)
    if max(apart - radius(a) - radius(b), above) >= GAP:
        return GAP
    return min(
        math.hypot(max(apart - radius_a - radius_b, 0), level_a - level_b)
        for (radius_a, level_a), (radius_b, level_b) in itertools.product(outline(a), outline(b))
    )


def check_pot(pot, shelves, posts):
    assert math.hypot(pot.x, pot.y) + radius(pot) <= RADIUS
    assert pot.base + pot.height + GAP <= HEIGHT
    for post in posts:
        assert post.base + post.height < pot.base or distance(pot, post) >= GAP - SLACK, (pot, post)

    for shelf in shelves:
        beside = {"full": 0, "left": pot.x, "right": -pot.x}[shelf.span] - radius(pot)
        below = shelf.top - THICKNESS - pot.base - pot.height
        assert shelf.top <= pot.base or max(beside, below) >= GAP, (pot, shelf)

    for wall, level in outline(pot):
        for x in (pot.x - wall + 1, pot.x, pot.x + wall - 1):
            tier = (level - (level > pot.base)) * 3 // HEIGHT
            column = int((x + RADIUS) * 8 // (2 * RADIUS))
            assert heat(tier, column) in RANGES[pot.glaze], pot


def check_firing(shelf_keys, max_wadding):
    write_waiting_pots(max_wadding)
    place_pots(shelf_keys + b"S")
    shelves, posts, pads, pots = read_printed_plan()

    assert min(1, max_wadding) <= max(pads) <= max_wadding, pads
    assert len(shelves) == 9, len(shelves)
    check_load(shelves, posts, pots)


def check_planned_firing():
    write_waiting_pots(max_wadding=0)
    place_pots(b"A")
    shelves, posts, pads, pots = read_printed_plan()

    full = sum(shelf.span == "full" for shelf in shelves)
    assert full <= 5 and len(shelves) - full <= 4 and max(pads) == 0, (shelves, pads)
    check_load(shelves, posts, pots)


def check_load(shelves, posts, pots):
    assert [shelf.top for shelf in shelves] == sorted(shelf.top for shelf in shelves)
    assert len(pots) >= 150, len(pots)
    for pot in pots:
        check_pot(pot, shelves, posts)

    tucked = 0
    for a, b in itertools.combinations(pots, 2):
        assert distance(a, b) >= GAP - SLACK, (a, b)
        if a.base == b.base and math.hypot(a.x - b.x, a.y - b.y) < radius(a) + radius(b):
            assert a.height < b.height, f"{b} is printed after the rim of {a}"
            tucked += 1
    assert tucked > 0
    print(f"{len(pots)} pots loaded, and {tucked} pairs have one under the other's rim")


signal.alarm(300)
if sys.argv[1:] == ["--plan"]:
    check_planned_firing()
else:
    check_firing(b"fflrflrff", max_wadding=0)
    check_firing(b"flflrfffl", max_wadding=10)
