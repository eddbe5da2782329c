#!/usr/bin/env python3
"""Runs the built program on orders at the limits, in each format."""
import json
import math
import os
import pathlib
import subprocess

EXAMPLE = pathlib.Path(__file__).parent.parent / "examples" / "outfits.json"


def run(order, *options):
    return subprocess.check_output([os.environ["PROGRAM"], "-", *options], input=json.dumps(order).encode())


def order_of(outline, quantity, width_mm, cell_mm, margin_mm):
    piece = {"name": "a", "quantity": quantity, "hand": "left_only", "grain": "lengthwise", "outline": outline}
    cloth = {"width_mm": width_mm, "direction": "two_way"}
    return {"cloth": cloth, "cell_mm": cell_mm, "margin_mm": margin_mm, "pieces": [piece]}


def expect_layout(order, cut_count, most_of_old_length, *options):
    layout = json.loads(run(order, "--format", "json", *options))
    assert len(layout["cuts"]) == cut_count
    assert layout["nested_length_mm"] <= most_of_old_length * layout["bounding_box_length_mm"]


def on_table(order, length_mm, end_mm, max_plies):
    return {**order, "table": {"length_mm": length_mm, "end_mm": end_mm, "max_plies": max_plies}}


def timed_layout(order):
    """The time is the processor's, so other work on the machine hardly changes it."""
    before = os.times().children_user
    layout = json.loads(run(order, "--format", "json"))
    return layout, os.times().children_user - before


def expect_lays_in_good_time(order, cut_count, tables):
    _, seconds_on_roll = timed_layout(order)
    for table in tables:
        layout, seconds = timed_layout(on_table(order, *table))
        assert sum(lay["plies"] * len(lay["cuts"]) for lay in layout["lays"]) == cut_count, table
        assert seconds < 3 * seconds_on_roll + 1, (table, seconds, seconds_on_roll)


# Two hundred outfits.
outfits = json.loads(EXAMPLE.read_text())
for piece in outfits["pieces"]:
    piece["quantity"] *= 100
expect_layout(outfits, 3000, 0.8)
expect_lays_in_good_time(outfits, 3000, [(1300, 20, 1), (6000, 20, 7)])

# The largest quantity.
many = order_of([[0, 0], [20, 0], [0, 20]], 65535, width_mm=1500, cell_mm=5, margin_mm=3)
expect_layout(many, 65535, 0.8)
assert run(many).count(b"\n") == 65535 + 5
assert run(many, "--format", "svg").count(b"<polygon") == 2 * 65535
expect_lays_in_good_time(many, 65535, [(70, 20, 1), (100000, 1000, 500)])

# The same, with a lay for every piece.
singles = order_of([[0, 0], [20, 0], [20, 20], [0, 20]], 65535, width_mm=30, cell_mm=5, margin_mm=3)
expect_lays_in_good_time(singles, 65535, [(75, 20, 1)])
assert run(on_table(singles, 75, 20, 1)).count(b": 70 mm, 1 ply\n") == 65535
assert run(on_table(singles, 75, 20, 1), "--format", "svg").count(b"<rect") == 2 * 65535

# The same, spread zigzag. The odd piece's lay has one ply.
folded = on_table(singles, 75, 20, 2)
folded["table"]["spread"] = "zigzag"
folded["pieces"] = [{**singles["pieces"][0], "hand": "either"}]
assert run(folded).count(b": 70 mm, 2 plies, zigzag\n") == 32767
assert run(folded, "--format", "json").count(b'"spread":"zigzag"') == 32767
assert run(folded, "--format", "svg").count(b", zigzag<") == 2 * 32767

# The longest piece on the widest cloth. The two triangles share one length.
wedge = [[-10000, 0], [10000, 0], [-10000, 9990]]
expect_layout(order_of(wedge, 2, width_mm=10000, cell_mm=2, margin_mm=3), 2, 0.51, "--tries", "4")

# An outline with thousands of points.
angles = [2 * math.pi * i / 5000 for i in range(5000)]
disc = [[round(4000 * math.cos(angle)), round(4000 * math.sin(angle))] for angle in angles]
expect_layout(order_of(disc, 2, width_mm=10000, cell_mm=20, margin_mm=1000), 2, 1)
