#!/usr/bin/env python3
"""Ten times the example's pieces take at most twenty times as long. Run `PROGRAM=tmp/main slow/huge.py`."""
import json
import os
import pathlib
import subprocess
import time

EXAMPLE = pathlib.Path(__file__).parent.parent / "examples" / "outfits.json"


def seconds_for(times):
    order = json.loads(EXAMPLE.read_text())
    for piece in order["pieces"]:
        piece["quantity"] *= times
    start = time.monotonic()
    report = subprocess.check_output([os.environ["PROGRAM"], "-"], input=json.dumps(order).encode())
    assert report.count(b"\n") == 30 * times + 5
    return time.monotonic() - start


large, huge = seconds_for(1000), seconds_for(10000)
print(f"{large:.1f} s at 1,000 times the quantities, and {huge:.1f} s at 10,000")
assert huge <= 20 * large
