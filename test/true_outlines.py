#!/usr/bin/env python3
"""Checks the built program's JSON against the order, by the true outlines and with no grid.

It shares nothing with the program, so it also covers the C module's masks and the printing.
"""
import collections
import itertools
import json
import math
import os
import pathlib
import random
import subprocess
from fractions import Fraction

EXAMPLE = pathlib.Path(__file__).parent.parent / "examples" / "outfits.json"
TURNS = {
    ("lengthwise", "one_way"): [0],
    ("lengthwise", "two_way"): [0, 180],
    ("crosswise", "one_way"): [90],
    ("crosswise", "two_way"): [90, 270],
    ("free", "one_way"): [0, 90, 180, 270],
    ("free", "two_way"): [0, 90, 180, 270],
}


def edges(outline):
    return list(zip(outline, outline[1:] + outline[:1]))


def bend(a, b, c):
    return (b[0] - a[0]) * (c[1] - a[1]) - (b[1] - a[1]) * (c[0] - a[0])


def is_nearer(point, a, b, distance):
    along = (point[0] - a[0]) * (b[0] - a[0]) + (point[1] - a[1]) * (b[1] - a[1])
    squared = (b[0] - a[0]) ** 2 + (b[1] - a[1]) ** 2
    if 0 < along < squared:
        return bend(a, b, point) ** 2 < distance**2 * squared
    return min((point[0] - x) ** 2 + (point[1] - y) ** 2 for x, y in (a, b)) < distance**2


def is_strictly_inside(point, outline):
    crossings = 0
    for a, b in edges(outline):
        if bend(a, b, point) == 0 and min(a, b) <= point <= max(a, b):
            return False
        if (a[1] > point[1]) != (b[1] > point[1]) and (bend(a, b, point) > 0) == (b[1] > a[1]):
            crossings += 1
    return crossings % 2 == 1


def intrudes(one, other, gap):
    for a, b in edges(one):
        middle = [Fraction(a[0] + b[0], 2), Fraction(a[1] + b[1], 2)]
        if is_strictly_inside(a, other) or is_strictly_inside(middle, other):
            return True
        for c, d in edges(other):
            crosses = bend(a, b, c) * bend(a, b, d) < 0 and bend(c, d, a) * bend(c, d, b) < 0
            if crosses or is_nearer(a, c, d, gap):
                return True
    return sorted(one) == sorted(other)


def boxes_are_apart(one, other, gap):
    return any(
        min(p[axis] for p in a) - max(p[axis] for p in b) >= gap
        for axis in (0, 1)
        for a, b in ((one, other), (other, one))
    )


def posed(outline, is_mirrored, degrees):
    points = [(x, -y if is_mirrored else y) for x, y in outline]
    for _ in range(degrees // 90):
        points = [(-y, x) for x, y in points]
    return points


def check(order, *options):
    command = [os.environ["PROGRAM"], "-", "--format", "json", *options]
    layout = json.loads(subprocess.check_output(command, input=json.dumps(order).encode()))
    pieces = {piece["name"]: piece for piece in order["pieces"]}
    cloth, margin = order["cloth"], order["margin_mm"]

    counts = collections.Counter(cut["piece"] for cut in layout["cuts"])
    assert counts == {name: piece["quantity"] for name, piece in pieces.items()}, order
    assert layout["nested_length_mm"] <= layout["bounding_box_length_mm"], order

    for cut in layout["cuts"]:
        piece = pieces[cut["piece"]]
        assert piece["hand"] == "either" or not cut["is_mirrored"], order
        assert cut["turn_degrees"] in TURNS[piece["grain"], cloth["direction"]], order
        expected = posed(piece["outline"], cut["is_mirrored"], cut["turn_degrees"])
        shifts = {(x - u, y - v) for (x, y), (u, v) in zip(cut["outline"], expected)}
        assert len(cut["outline"]) == len(expected) and len(shifts) == 1, order
        for x, y in cut["outline"]:
            assert margin <= x <= layout["nested_length_mm"] - margin, order
            assert margin <= y <= cloth["width_mm"] - margin, order

    for one, other in itertools.permutations([cut["outline"] for cut in layout["cuts"]], 2):
        gap = 2 * margin
        assert boxes_are_apart(one, other, gap) or not intrudes(one, other, gap), order
    return layout


def random_star(rng):
    count, x, y = rng.randint(4, 9), rng.randint(-500, 500), rng.randint(-500, 500)
    rays = [(2 * math.pi * i / count, rng.randint(15, 90)) for i in range(count)]
    return [[x + round(r * math.cos(angle)), y + round(r * math.sin(angle))] for angle, r in rays]


def random_order(rng):
    return {
        "cloth": {"width_mm": rng.randint(230, 450), "direction": rng.choice(["one_way", "two_way"])},
        "margin_mm": rng.choice([0, 1, 2, 7]),
        "cell_mm": rng.choice([1, 2, 3, 5, 16]),
        "pieces": [
            {
                "name": f"star {number}",
                "quantity": rng.randint(1, 4),
                "hand": rng.choice(["left_only", "right_only", "either"]),
                "grain": rng.choice(["lengthwise", "crosswise", "free"]),
                "outline": random_star(rng),
            }
            for number in range(rng.randint(1, 5))
        ],
    }


outfits = json.loads(EXAMPLE.read_text())
for direction in ["two_way", "one_way"]:
    outfits["cloth"]["direction"] = direction
    layout = check(outfits)
    assert layout["nested_length_mm"] < 0.8 * layout["bounding_box_length_mm"], layout

for seed in range(150):
    check(random_order(random.Random(seed)), "--tries", "40", "--seed", str(seed))
