#!/usr/bin/env python3
"""Checks the built program's JSON, report and picture against the order, by the true outlines and with no grid.

It shares nothing with the program, so it also covers the C module's masks and the printing.
"""
import collections
import itertools
import json
import math
import os
import pathlib
import random
import re
import subprocess
from fractions import Fraction
from xml.etree import ElementTree

EXAMPLE = pathlib.Path(__file__).parent.parent / "examples" / "outfits.json"
TURNS = {
    ("lengthwise", "one_way"): [0],
    ("lengthwise", "two_way"): [0, 180],
    ("crosswise", "one_way"): [90],
    ("crosswise", "two_way"): [90, 270],
    ("free", "one_way"): [0, 90, 180, 270],
    ("free", "two_way"): [0, 90, 180, 270],
}


def edges(outline):
    return list(zip(outline, outline[1:] + outline[:1]))


def bend(a, b, c):
    return (b[0] - a[0]) * (c[1] - a[1]) - (b[1] - a[1]) * (c[0] - a[0])


def is_nearer(point, a, b, distance):
    along = (point[0] - a[0]) * (b[0] - a[0]) + (point[1] - a[1]) * (b[1] - a[1])
    squared = (b[0] - a[0]) ** 2 + (b[1] - a[1]) ** 2
    if 0 < along < squared:
        return bend(a, b, point) ** 2 < distance**2 * squared
    return min((point[0] - x) ** 2 + (point[1] - y) ** 2 for x, y in (a, b)) < distance**2


def is_strictly_inside(point, outline):
    crossings = 0
    for a, b in edges(outline):
        if bend(a, b, point) == 0 and min(a, b) <= point <= max(a, b):
            return False
        if (a[1] > point[1]) != (b[1] > point[1]) and (bend(a, b, point) > 0) == (b[1] > a[1]):
            crossings += 1
    return crossings % 2 == 1


def cross(a, b, c, d):
    return bend(a, b, c) * bend(a, b, d) < 0 and bend(c, d, a) * bend(c, d, b) < 0


def intrudes(one, other, gap):
    for a, b in edges(one):
        middle = [Fraction(a[0] + b[0], 2), Fraction(a[1] + b[1], 2)]
        if is_strictly_inside(a, other) or is_strictly_inside(middle, other):
            return True
        for c, d in edges(other):
            if cross(a, b, c, d) or is_nearer(a, c, d, gap):
                return True
    return sorted(one) == sorted(other)


def lies_on(mark, outline):
    leaves = any(cross(*one, *other) for one in edges(mark) for other in edges(outline))
    return not leaves and all(is_strictly_inside(point, outline) for point in mark)


def boxes_are_apart(one, other, gap):
    return any(
        min(p[axis] for p in a) - max(p[axis] for p in b) >= gap
        for axis in (0, 1)
        for a, b in ((one, other), (other, one))
    )


def posed(outline, is_mirrored, degrees):
    points = [(x, -y if is_mirrored else y) for x, y in outline]
    for _ in range(degrees // 90):
        points = [(-y, x) for x, y in points]
    return points


def run(order, *options):
    return subprocess.check_output([os.environ["PROGRAM"], "-", *options], input=json.dumps(order), text=True)


def is_moved_copy(outline, original):
    shifts = {(x - u, y - v) for (x, y), (u, v) in zip(outline, original)}
    return len(outline) == len(original) and len(shifts) == 1


def check_cuts(order, cuts, length):
    pieces = {piece["name"]: piece for piece in order["pieces"]}
    cloth, margin = order["cloth"], order["margin_mm"]

    counts = collections.Counter(cut["piece"] for cut in cuts)
    assert counts == {name: piece["quantity"] for name, piece in pieces.items()}, order

    for cut in cuts:
        piece = pieces[cut["piece"]]
        assert piece["hand"] == "either" or not cut["is_mirrored"], order
        assert cut["turn_degrees"] in TURNS[piece["grain"], cloth["direction"]], order
        assert is_moved_copy(cut["outline"], posed(piece["outline"], cut["is_mirrored"], cut["turn_degrees"])), order
        if cloth["direction"] == "one_way" and piece["grain"] != "free":
            up_the_nap = (1, 0) if piece["grain"] == "lengthwise" else (0, -1)
            assert posed([up_the_nap], cut["is_mirrored"], cut["turn_degrees"]) == [(1, 0)], order
        for x, y in cut["outline"]:
            assert margin <= x <= length - margin, order
            assert margin <= y <= cloth["width_mm"] - margin, order

    for one, other in itertools.permutations([cut["outline"] for cut in cuts], 2):
        gap = 2 * margin
        assert boxes_are_apart(one, other, gap) or not intrudes(one, other, gap), order


def check_report(order, report, layout):
    boxed, nested = layout["bounding_box_length_mm"], layout["nested_length_mm"]
    expected = [
        ["Bounding boxes", f"{boxed} mm"],
        ["Nested", f"{nested} mm"],
        ["Saved", f"{boxed - nested} mm", f"({1000 * (boxed - nested) // boxed / 10}%)"],
        [""],
        ["#", "Piece", "Along (mm)", "Across (mm)", "Turn", "Mirrored"],
    ]
    for number, cut in enumerate(layout["cuts"], 1):
        ranges = [f"{min(values)}-{max(values)}" for values in zip(*cut["outline"])]
        mirrored = "yes" if cut["is_mirrored"] else "no"
        expected.append([str(number), cut["piece"], *ranges, str(cut["turn_degrees"]), mirrored])
    assert [re.split("  +", line.strip()) for line in report.splitlines()] == expected, order


def runs_counterclockwise(outline):
    return sum(bend([0, 0], a, b) for a, b in edges(outline)) > 0


def points(order, element, read_number):
    pairs = [pair.split(",") for pair in element.get("points").split()]
    return [[read_number(x), order["cloth"]["width_mm"] - read_number(y)] for x, y in pairs]


def cuts_in_picture(order, roll):
    """Reads a roll as a cutter would: each piece's turn from its arrow, and its hand from its shape."""
    drawn = {piece["name"]: piece["outline"] for piece in order["pieces"]}
    cuts = []
    for polygon, arrow in zip(roll.findall("{*}polygon"), roll.findall("{*}polyline"), strict=True):
        name, outline = polygon.findtext("{*}title"), points(order, polygon, int)
        tail, _, _, tip, _, _ = points(order, arrow, float)
        assert lies_on(points(order, arrow, float), outline), order
        degrees = round(math.degrees(math.atan2(tip[1] - tail[1], tip[0] - tail[0]))) % 360
        is_mirrored = runs_counterclockwise(outline) != runs_counterclockwise(drawn[name])
        cuts.append({"piece": name, "turn_degrees": degrees, "is_mirrored": is_mirrored, "outline": outline})
    return cuts


def check_roll(order, roll, title, length):
    heading, *labels = roll.findall("{*}text")
    cloth, width = roll.find("{*}rect"), order["cloth"]["width_mm"]
    assert heading.text == f"{title}: {length} mm", order
    assert (int(cloth.get("width")), int(cloth.get("height"))) == (length, width), order

    cuts = cuts_in_picture(order, roll)
    check_cuts(order, cuts, length)

    # A number is the report's, and is all on its piece. A digit takes about 0.6 by 0.8 of the font's size.
    for number, (label, cut) in enumerate(zip(labels, cuts, strict=True), 1):
        assert label.text == str(number), order
        x, baseline, size = (float(label.get(name)) for name in ("x", "y", "font-size"))
        y, dx, dy = width - baseline + size / 3, 0.3 * size * len(label.text), 0.4 * size
        box = [[x - dx, y - dy], [x + dx, y - dy], [x + dx, y + dy], [x - dx, y + dy]]
        assert size > 0 and lies_on(box, cut["outline"]), order
    return cuts


def check_picture(order, svg, layout):
    picture, width = ElementTree.fromstring(svg), order["cloth"]["width_mm"]
    nested, boxed = picture
    assert check_roll(order, nested, "Nested", layout["nested_length_mm"]) == layout["cuts"], order
    check_roll(order, boxed, "Bounding boxes", layout["bounding_box_length_mm"])

    # Both rolls are in view and apart, and nothing else moves or flips what's drawn.
    moves = [element.get("transform") for element in picture.iter() if "transform" in element.attrib]
    upper, lower = [int(re.fullmatch(r"translate\(0 (\d+)\)", move)[1]) for move in moves]
    left, top, view_width, view_height = map(int, picture.get("viewBox").split())
    assert top <= upper and upper + width <= lower and lower + width <= top + view_height, order
    assert left <= 0 and layout["bounding_box_length_mm"] <= left + view_width, order


def check(order, *options):
    layout = json.loads(run(order, "--format", "json", *options))
    assert layout["cloth_width_mm"] == order["cloth"]["width_mm"], order
    assert layout["nested_length_mm"] <= layout["bounding_box_length_mm"], order
    check_cuts(order, layout["cuts"], layout["nested_length_mm"])
    check_report(order, run(order, *options), layout)
    check_picture(order, run(order, "--format", "svg", *options), layout)
    return layout


def random_star(rng):
    count, x, y = rng.randint(4, 9), rng.randint(-500, 500), rng.randint(-500, 500)
    rays = [(2 * math.pi * i / count, rng.randint(15, 90)) for i in range(count)]
    return [[x + round(r * math.cos(angle)), y + round(r * math.sin(angle))] for angle, r in rays]


def random_order(rng):
    return {
        "cloth": {"width_mm": rng.randint(230, 450), "direction": rng.choice(["one_way", "two_way"])},
        "margin_mm": rng.choice([0, 1, 2, 7]),
        "cell_mm": rng.choice([1, 2, 3, 5, 16]),
        "pieces": [
            {
                "name": f"star {number}",
                "quantity": rng.randint(1, 4),
                "hand": rng.choice(["left_only", "right_only", "either"]),
                "grain": rng.choice(["lengthwise", "crosswise", "free"]),
                "outline": random_star(rng),
            }
            for number in range(rng.randint(1, 5))
        ],
    }


def enlarged(order, factor):
    order["cloth"]["width_mm"] *= factor
    order["margin_mm"] *= factor
    order["cell_mm"] = order["cell_mm"] * factor + 1
    for piece in order["pieces"]:
        piece["outline"] = [[x * factor, y * factor] for x, y in piece["outline"]]
    return order


def random_facing(rng):
    """A C that's from a millimetre thick, and may open either way."""
    thick = rng.choice([1, 8, 60])
    x, y = thick + rng.randint(1, 300), 2 * thick + rng.randint(1, 300)
    outline = [(0, 0), (x, 0), (x, thick), (thick, thick), (thick, y - thick), (x, y - thick), (x, y), (0, y)]
    return posed(outline, False, rng.choice([0, 90, 180, 270]))


def hard_to_mark(rng):
    """Hollow pieces and small ones, on cloth so wide that the picture's lettering is large."""
    order = random_order(rng)
    order["cloth"]["width_mm"] = rng.choice([1500, 10000])
    order["margin_mm"], order["cell_mm"] = rng.choice([0, 10, 50]), rng.choice([5, 16, 100])
    for piece in order["pieces"][::2]:
        piece["outline"] = random_facing(rng)
    return order


outfits = json.loads(EXAMPLE.read_text())
for direction in ["two_way", "one_way"]:
    outfits["cloth"]["direction"] = direction
    layout = check(outfits)
    assert layout["nested_length_mm"] < 0.8 * layout["bounding_box_length_mm"], layout

poses = set()
for seed in range(150):
    layout = check(random_order(random.Random(seed)), "--tries", "40", "--seed", str(seed))
    poses |= {(cut["is_mirrored"], cut["turn_degrees"]) for cut in layout["cuts"]}
assert len(poses) == 8, f"the orders only used these poses: {poses}"

for seed in range(150, 180):
    check(enlarged(random_order(random.Random(seed)), 16), "--tries", "40", "--seed", str(seed))

for seed in range(180, 220):
    check(hard_to_mark(random.Random(seed)), "--tries", "4")
