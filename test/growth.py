#!/usr/bin/env python3
"""Whatever the pieces and the table, ten times as many pieces take at most twenty times as long.

The pieces are a few cells each, so any work that grows faster than their number soon outweighs the rest.
"""
import json
import os
import subprocess
import time

SQUARE = [[0, 0], [10, 0], [10, 10], [0, 10]]
WALL = [[0, 0], [10, 0], [10, 40], [0, 40]]
HOOK = [[0, 0], [30, 0], [30, 10], [10, 10], [10, 40], [0, 40]]
ORDERS = {
    "a column for every piece": [WALL] * 4,
    "small pieces that go back into hollows": [HOOK, HOOK, SQUARE, SQUARE],
}
TABLES = [{}, *({"table": {"length_mm": length, "end_mm": 20, "max_plies": 1}} for length in (70, 6000))]


def seconds_for(outlines, table, quantity):
    """This goes by the clock, since the C module works in a process of its own."""
    pieces = [
        {"name": str(number), "quantity": quantity, "hand": "left_only", "grain": "lengthwise", "outline": outline}
        for number, outline in enumerate(outlines)
    ]
    order = {"cloth": {"width_mm": 40, "direction": "one_way"}, "margin_mm": 0, "cell_mm": 10, "pieces": pieces}
    start = time.monotonic()
    subprocess.check_output([os.environ["PROGRAM"], "-"], input=json.dumps(order | table).encode())
    return time.monotonic() - start


def growth(outlines, table):
    """Other work on the machine only adds time, so each size counts its quickest run."""
    runs = [(seconds_for(outlines, table, 6500), seconds_for(outlines, table, 65000)) for _ in range(3)]
    large, huge = map(min, zip(*runs))
    return huge / large


for name, outlines in ORDERS.items():
    for table in TABLES:
        factor = growth(outlines, table)
        assert factor <= 20, f"{name}, {table}: {factor:.0f} times as long"
