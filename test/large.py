#!/usr/bin/env python3
"""Runs the built program on orders at the limits, in each format."""
import json
import math
import os
import pathlib
import subprocess

EXAMPLE = pathlib.Path(__file__).parent.parent / "examples" / "outfits.json"


def run(order, *options):
    return subprocess.check_output([os.environ["PROGRAM"], "-", *options], input=json.dumps(order).encode())


def order_of(outline, quantity, width_mm, cell_mm, margin_mm):
    piece = {"name": "a", "quantity": quantity, "hand": "left_only", "grain": "lengthwise", "outline": outline}
    cloth = {"width_mm": width_mm, "direction": "two_way"}
    return {"cloth": cloth, "cell_mm": cell_mm, "margin_mm": margin_mm, "pieces": [piece]}


def expect_layout(order, cut_count, most_of_old_length, *options):
    layout = json.loads(run(order, "--format", "json", *options))
    assert len(layout["cuts"]) == cut_count
    assert layout["nested_length_mm"] <= most_of_old_length * layout["bounding_box_length_mm"]


# Two hundred outfits.
outfits = json.loads(EXAMPLE.read_text())
for piece in outfits["pieces"]:
    piece["quantity"] *= 100
expect_layout(outfits, 3000, 0.8)

# The largest quantity.
many = order_of([[0, 0], [20, 0], [0, 20]], 65535, width_mm=1500, cell_mm=5, margin_mm=3)
expect_layout(many, 65535, 0.8)
assert run(many).count(b"\n") == 65535 + 5
assert run(many, "--format", "svg").count(b"<polygon") == 2 * 65535

# The longest piece on the widest cloth. The two triangles share one length.
wedge = [[-10000, 0], [10000, 0], [-10000, 9990]]
expect_layout(order_of(wedge, 2, width_mm=10000, cell_mm=2, margin_mm=3), 2, 0.51, "--tries", "4")

# An outline with thousands of points.
angles = [2 * math.pi * i / 5000 for i in range(5000)]
disc = [[round(4000 * math.cos(angle)), round(4000 * math.sin(angle))] for angle in angles]
expect_layout(order_of(disc, 2, width_mm=10000, cell_mm=20, margin_mm=1000), 2, 1)
