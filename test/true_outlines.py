#!/usr/bin/env python3
"""Checks the built program's JSON, report and picture against the order, by the true outlines and with no grid.

It shares nothing with the program, so it also covers the C module's masks and the printing.
"""
import collections
import itertools
import json
import math
import os
import pathlib
import random
import re
import statistics
import subprocess
from fractions import Fraction
from xml.etree import ElementTree

EXAMPLE = pathlib.Path(__file__).parent.parent / "examples" / "outfits.json"
FORMATS = ["text", "json", "svg"]
TURNS = {
    ("lengthwise", "one_way"): [0],
    ("lengthwise", "two_way"): [0, 180],
    ("crosswise", "one_way"): [90],
    ("crosswise", "two_way"): [90, 270],
    ("free", "one_way"): [0, 90, 180, 270],
    ("free", "two_way"): [0, 90, 180, 270],
}


def edges(outline):
    return list(zip(outline, outline[1:] + outline[:1]))


def bend(a, b, c):
    return (b[0] - a[0]) * (c[1] - a[1]) - (b[1] - a[1]) * (c[0] - a[0])


def is_nearer(point, a, b, distance):
    along = (point[0] - a[0]) * (b[0] - a[0]) + (point[1] - a[1]) * (b[1] - a[1])
    squared = (b[0] - a[0]) ** 2 + (b[1] - a[1]) ** 2
    if 0 < along < squared:
        return bend(a, b, point) ** 2 < distance**2 * squared
    return min((point[0] - x) ** 2 + (point[1] - y) ** 2 for x, y in (a, b)) < distance**2


def is_strictly_inside(point, outline):
    crossings = 0
    for a, b in edges(outline):
        if bend(a, b, point) == 0 and min(a, b) <= point <= max(a, b):
            return False
        if (a[1] > point[1]) != (b[1] > point[1]) and (bend(a, b, point) > 0) == (b[1] > a[1]):
            crossings += 1
    return crossings % 2 == 1


def cross(a, b, c, d):
    return bend(a, b, c) * bend(a, b, d) < 0 and bend(c, d, a) * bend(c, d, b) < 0


def intrudes(one, other, gap):
    for a, b in edges(one):
        middle = [Fraction(a[0] + b[0], 2), Fraction(a[1] + b[1], 2)]
        if is_strictly_inside(a, other) or is_strictly_inside(middle, other):
            return True
        for c, d in edges(other):
            if cross(a, b, c, d) or is_nearer(a, c, d, gap):
                return True
    return sorted(one) == sorted(other)


def lies_on(mark, outline):
    leaves = any(cross(*one, *other) for one in edges(mark) for other in edges(outline))
    return not leaves and all(is_strictly_inside(point, outline) for point in mark)


def boxes_are_apart(one, other, gap):
    return any(
        min(p[axis] for p in a) - max(p[axis] for p in b) >= gap
        for axis in (0, 1)
        for a, b in ((one, other), (other, one))
    )


def posed(outline, is_mirrored, degrees):
    points = [(x, -y if is_mirrored else y) for x, y in outline]
    for _ in range(degrees // 90):
        points = [(-y, x) for x, y in points]
    return points


def run(order, *options):
    command = [os.environ["PROGRAM"], "-", *options]
    done = subprocess.run(command, input=json.dumps(order), text=True, capture_output=True)
    assert done.returncode == 0, (done.stderr, order)
    return done.stdout, done.stderr


def is_moved_copy(outline, original):
    shifts = {(x - u, y - v) for (x, y), (u, v) in zip(outline, original)}
    return len(outline) == len(original) and len(shifts) == 1


def check_cuts(order, cuts, length):
    pieces = {piece["name"]: piece for piece in order["pieces"]}
    cloth, margin = order["cloth"], order["margin_mm"]
    end = order["table"]["end_mm"] if "table" in order else 0
    assert (length - 2 * end) % order["cell_mm"] == 0, order

    for cut in cuts:
        piece = pieces[cut["piece"]]
        assert piece["hand"] == "either" or not cut["is_mirrored"], order
        assert cut["turn_degrees"] in TURNS[piece["grain"], cloth["direction"]], order
        assert is_moved_copy(cut["outline"], posed(piece["outline"], cut["is_mirrored"], cut["turn_degrees"])), order
        if cloth["direction"] == "one_way" and piece["grain"] != "free":
            up_the_nap = (1, 0) if piece["grain"] == "lengthwise" else (0, -1)
            assert posed([up_the_nap], cut["is_mirrored"], cut["turn_degrees"]) == [(1, 0)], order
        for x, y in cut["outline"]:
            assert end + margin <= x <= length - end - margin, order
            assert margin <= y <= cloth["width_mm"] - margin, order

    for one, other in itertools.permutations([cut["outline"] for cut in cuts], 2):
        gap = 2 * margin
        assert boxes_are_apart(one, other, gap) or not intrudes(one, other, gap), order


def suits_face_down_ply(order, cut):
    """Turns the ply face up again, end over end, and looks at the piece that was cut from it."""
    piece = next(piece for piece in order["pieces"] if piece["name"] == cut["piece"])
    unfolded = [[-x, y] for x, y in cut["outline"]]
    keeps_hand = runs_counterclockwise(unfolded) == runs_counterclockwise(piece["outline"])
    minds_nap = order["cloth"]["direction"] == "one_way" and piece["grain"] != "free"
    return (keeps_hand or piece["hand"] == "either") and not minds_nap


def asks_for_zigzag(order):
    return order.get("table", {}).get("spread") == "zigzag"


def spread_of(order, lay):
    if not asks_for_zigzag(order):
        return None
    may_fold = lay["plies"] > 1 and all(suits_face_down_ply(order, cut) for cut in lay["cuts"])
    return "zigzag" if may_fold else "face_up"


def rounds_of(order):
    """How many outlines of each piece are cut through each number of plies."""
    owed = {piece["name"]: piece["quantity"] for piece in order["pieces"]}
    max_plies = order["table"]["max_plies"] if "table" in order else 1
    outlines = collections.Counter()
    while owed:
        tied = statistics.multimode(owed.values())
        plies = min(max_plies, *(quantity for quantity in tied if quantity > Fraction(max(tied), 10)))
        outlines += {(name, plies): left // plies for name, left in owed.items()}
        owed = {name: left % plies for name, left in owed.items() if left % plies}
    return outlines


def check_lays(order, lays):
    outlines = [(cut["piece"], lay["plies"]) for lay in lays for cut in lay["cuts"]]
    assert collections.Counter(outlines) == rounds_of(order), order
    for piece in order["pieces"]:
        assert sum(plies for name, plies in outlines if name == piece["name"]) == piece["quantity"], order

    assert lays == sorted(lays, key=lambda lay: (-lay["plies"], -lay["length_mm"])), order
    for lay in lays:
        assert "table" not in order or lay["length_mm"] <= order["table"]["length_mm"], order
        assert lay.get("spread") == spread_of(order, lay), order
        check_cuts(order, lay["cuts"], lay["length_mm"])


def cloth_in(lays):
    return sum(lay["length_mm"] * lay["plies"] for lay in lays)


def lays_in_json(order, layout):
    assert ("lays" in layout, "cuts" in layout) == ("table" in order, "table" not in order), order
    return layout.get("lays") or [{"length_mm": layout["nested_length_mm"], "plies": 1, "cuts": layout["cuts"]}]


def heading_of(number, lay):
    spread = ", zigzag" if lay.get("spread") == "zigzag" else ""
    return f"Lay {number}: {lay['length_mm']} mm, {lay['plies']} {'ply' if lay['plies'] == 1 else 'plies'}{spread}"


def check_report(order, report, layout):
    boxed, nested = layout["bounding_box_length_mm"], layout["nested_length_mm"]
    expected = [
        ["Bounding boxes", f"{boxed} mm"],
        ["Nested", f"{nested} mm"],
        ["Saved", f"{boxed - nested} mm", f"({1000 * (boxed - nested) // boxed / 10}%)"],
    ]
    for lay_number, lay in enumerate(lays_in_json(order, layout), 1):
        expected.append([""])
        if "table" in order:
            expected.append([heading_of(lay_number, lay)])
        expected.append(["#", "Piece", "Along (mm)", "Across (mm)", "Turn", "Mirrored"])
        for number, cut in enumerate(lay["cuts"], 1):
            ranges = [f"{min(values)}-{max(values)}" for values in zip(*cut["outline"])]
            mirrored = "yes" if cut["is_mirrored"] else "no"
            expected.append([str(number), cut["piece"], *ranges, str(cut["turn_degrees"]), mirrored])
    assert [re.split("  +", line.strip()) for line in report.splitlines()] == expected, order


def signed_area(outline):
    return Fraction(sum(bend([0, 0], a, b) for a, b in edges(outline)), 2)


def runs_counterclockwise(outline):
    return signed_area(outline) > 0


def share_used(order, lay):
    cloth = (lay["length_mm"] - 2 * order["table"]["end_mm"]) * order["cloth"]["width_mm"]
    return sum(abs(signed_area(cut["outline"])) for cut in lay["cuts"]) / cloth


def warnings_for(order, lays):
    return "".join(
        f"nest: warning: lay {number} uses under half of its cloth, so a lower max_plies may save some\n"
        for number, lay in enumerate(lays, 1)
        if lay["plies"] > 1 and share_used(order, lay) < 0.5
    )


def points(order, element, read_number):
    pairs = [pair.split(",") for pair in element.get("points").split()]
    return [[read_number(x), order["cloth"]["width_mm"] - read_number(y)] for x, y in pairs]


def cuts_in_picture(order, roll):
    """Reads a roll as a cutter would: each piece's turn from its arrow, and its hand from its shape."""
    drawn = {piece["name"]: piece["outline"] for piece in order["pieces"]}
    cuts = []
    for polygon, arrow in zip(roll.findall("{*}polygon"), roll.findall("{*}polyline"), strict=True):
        name, outline = polygon.findtext("{*}title"), points(order, polygon, int)
        tail, _, _, tip, _, _ = points(order, arrow, float)
        assert lies_on(points(order, arrow, float), outline), order
        degrees = round(math.degrees(math.atan2(tip[1] - tail[1], tip[0] - tail[0]))) % 360
        is_mirrored = runs_counterclockwise(outline) != runs_counterclockwise(drawn[name])
        cuts.append({"piece": name, "turn_degrees": degrees, "is_mirrored": is_mirrored, "outline": outline})
    return cuts


def read_roll(order, roll):
    heading, *labels = roll.findall("{*}text")
    cloth, width = roll.find("{*}rect"), order["cloth"]["width_mm"]
    assert int(cloth.get("height")) == width, order

    cuts = cuts_in_picture(order, roll)

    # A number is the report's, and is all on its piece. A digit takes about 0.6 by 0.8 of the font's size.
    for number, (label, cut) in enumerate(zip(labels, cuts, strict=True), 1):
        assert label.text == str(number), order
        x, baseline, size = (float(label.get(name)) for name in ("x", "y", "font-size"))
        y, dx, dy = width - baseline + size / 3, 0.3 * size * len(label.text), 0.4 * size
        box = [[x - dx, y - dy], [x + dx, y - dy], [x + dx, y + dy], [x - dx, y + dy]]
        assert size > 0 and lies_on(box, cut["outline"]), order

    plies = int(heading.text.split()[4]) if "table" in order else 1
    lay = {"length_mm": int(cloth.get("width")), "plies": plies, "cuts": cuts}
    if asks_for_zigzag(order):
        lay["spread"] = "zigzag" if heading.text.endswith(", zigzag") else "face_up"
    return heading.text, lay


def check_picture(order, svg, layout):
    picture, width = ElementTree.fromstring(svg), order["cloth"]["width_mm"]
    headings, drawn = map(list, zip(*[read_roll(order, roll) for roll in picture.findall("{*}g")]))
    nested = lays_in_json(order, layout)
    boxed = drawn[len(nested) :]
    assert drawn == nested + boxed, order
    check_lays(order, boxed)
    assert cloth_in(boxed) == layout["bounding_box_length_mm"], order

    titles = [f"Nested: {cloth_in(nested)} mm", f"Bounding boxes: {cloth_in(boxed)} mm"]
    if "table" in order:
        assert [picture[0].text, picture[1 + len(nested)].text] == titles, order
        assert headings == [heading_of(*lay) for lays in (nested, boxed) for lay in enumerate(lays, 1)], order
    else:
        assert headings == titles and len(picture) == 2, order

    # All the lays are in view and apart, and nothing else moves or flips what's drawn.
    moves = [element.get("transform") for element in picture.iter() if "transform" in element.attrib]
    left, top, view_width, view_height = map(int, picture.get("viewBox").split())
    bottom = top
    for move, lay in zip(moves, drawn, strict=True):
        y = int(re.fullmatch(r"translate\(0 (\d+)\)", move)[1])
        assert bottom <= y and left <= 0 and lay["length_mm"] <= left + view_width, order
        bottom = y + width
    assert bottom <= top + view_height, order


def check(order, *options):
    (report, exported, svg), warnings = zip(*[run(order, "--format", form, *options) for form in FORMATS])
    layout = json.loads(exported)
    assert layout["cloth_width_mm"] == order["cloth"]["width_mm"], order
    assert layout["nested_length_mm"] <= layout["bounding_box_length_mm"], order
    lays = lays_in_json(order, layout)
    check_lays(order, lays)
    assert cloth_in(lays) == layout["nested_length_mm"], order
    check_report(order, report, layout)
    check_picture(order, svg, layout)
    assert set(warnings) == {warnings_for(order, lays)}, order
    return layout


def random_star(rng):
    count, x, y = rng.randint(4, 9), rng.randint(-500, 500), rng.randint(-500, 500)
    rays = [(2 * math.pi * i / count, rng.randint(15, 90)) for i in range(count)]
    return [[x + round(r * math.cos(angle)), y + round(r * math.sin(angle))] for angle, r in rays]


def random_order(rng):
    return {
        "cloth": {"width_mm": rng.randint(230, 450), "direction": rng.choice(["one_way", "two_way"])},
        "margin_mm": rng.choice([0, 1, 2, 7]),
        "cell_mm": rng.choice([1, 2, 3, 5, 16]),
        "pieces": [
            {
                "name": f"star {number}",
                "quantity": rng.randint(1, 4),
                "hand": rng.choice(["left_only", "right_only", "either"]),
                "grain": rng.choice(["lengthwise", "crosswise", "free"]),
                "outline": random_star(rng),
            }
            for number in range(rng.randint(1, 5))
        ],
    }


def enlarged(order, factor):
    order["cloth"]["width_mm"] *= factor
    order["margin_mm"] *= factor
    order["cell_mm"] = order["cell_mm"] * factor + 1
    for piece in order["pieces"]:
        piece["outline"] = [[x * factor, y * factor] for x, y in piece["outline"]]
    return order


def random_facing(rng):
    """A C that's from a millimetre thick, and may open either way."""
    thick = rng.choice([1, 8, 60])
    x, y = thick + rng.randint(1, 300), 2 * thick + rng.randint(1, 300)
    outline = [(0, 0), (x, 0), (x, thick), (thick, thick), (thick, y - thick), (x, y - thick), (x, y), (0, y)]
    return posed(outline, False, rng.choice([0, 90, 180, 270]))


def hard_to_mark(rng):
    """Hollow pieces and small ones, on cloth so wide that the picture's lettering is large."""
    order = random_order(rng)
    order["cloth"]["width_mm"] = rng.choice([1500, 10000])
    order["margin_mm"], order["cell_mm"] = rng.choice([0, 10, 50]), rng.choice([5, 16, 100])
    for piece in order["pieces"][::2]:
        piece["outline"] = random_facing(rng)
    return order


def on_random_table(rng):
    order, end = random_order(rng), rng.choice([0, 1, 13, 1000])
    order["table"] = {"length_mm": 2 * end + rng.randint(210, 600), "end_mm": end, "max_plies": rng.choice([1, 3, 500])}
    for piece in order["pieces"]:
        piece["quantity"] = rng.choice([1, 4, 7, 11])
    return order


def half_used(rng, extra_width):
    """A panel that covers two thirds of its lay's length and, with no extra width, three quarters of the cloth's."""
    cell = rng.choice([1, 2, 5, 16])
    margin = cell * rng.randint(1, 3)
    quarter = rng.randint(4 * margin, 400)
    x, y = 4 * margin, 3 * quarter
    outline = posed([(7, 9), (7 + x, 9), (7 + x, 9 + y), (7, 9 + y)], rng.choice([False, True]), 0)
    return {
        "cloth": {"width_mm": 4 * quarter + extra_width, "direction": "one_way"},
        "margin_mm": margin,
        "cell_mm": cell,
        "table": {"length_mm": 3000, "end_mm": rng.choice([0, 13, 1000]), "max_plies": 2},
        "pieces": [{"name": "panel", "quantity": 3, "hand": "left_only", "grain": "lengthwise", "outline": outline}],
    }


def with_spread(order, spread):
    return {**order, "table": {**order["table"], "spread": spread}}


def check_spread_changes_nothing_else(order, *options):
    for form in FORMATS:
        plain, warnings = run(order, "--format", form, *options)
        assert not re.search("spread|zigzag|face_up", plain), order
        assert run(with_spread(order, "face_up"), "--format", form, *options) == (plain, warnings), order
        zigzag, zigzag_warnings = run(with_spread(order, "zigzag"), "--format", form, *options)
        assert re.sub(r', zigzag|"spread":"\w+",', "", zigzag) == plain and zigzag_warnings == warnings, order


def test_the_example_saves_a_fifth_on_either_cloth():
    outfits = json.loads(EXAMPLE.read_text())
    for direction in ["two_way", "one_way"]:
        outfits["cloth"]["direction"] = direction
        layout = check(outfits)
        assert layout["nested_length_mm"] < 0.8 * layout["bounding_box_length_mm"], layout


def test_pieces_are_cut_in_all_eight_poses():
    poses = set()
    for seed in range(150):
        layout = check(random_order(random.Random(seed)), "--tries", "40", "--seed", str(seed))
        poses |= {(cut["is_mirrored"], cut["turn_degrees"]) for cut in layout["cuts"]}
    assert len(poses) == 8, f"the orders only used these poses: {poses}"


def test_large_pieces_keep_their_margins_on_cells_of_odd_sizes():
    for seed in range(150, 180):
        check(enlarged(random_order(random.Random(seed)), 16), "--tries", "40", "--seed", str(seed))


def test_numbers_and_arrows_stay_on_hollow_and_small_pieces():
    for seed in range(180, 220):
        check(hard_to_mark(random.Random(seed)), "--tries", "4")


def test_lays_follow_the_rounds_and_fit_the_table():
    for seed in range(220, 290):
        check(on_random_table(random.Random(seed)), "--tries", "40", "--seed", str(seed))


def test_zigzag_changes_only_the_spread_on_either_cloth():
    spreads = set()
    for seed in range(290, 320):
        order, options = on_random_table(random.Random(seed)), ["--tries", "10", "--seed", str(seed)]
        for piece in order["pieces"][1:]:
            piece["hand"] = "either"  # Otherwise few lays could be zigzag.
        check_spread_changes_nothing_else(order, *options)
        layout = check(with_spread(order, "zigzag"), *options)
        spreads |= {(order["cloth"]["direction"], lay["spread"]) for lay in layout["lays"] if lay["plies"] > 1}
    assert len(spreads) == 4, f"the lays of several plies only had these spreads: {spreads}"


def test_warnings_start_just_under_half_of_the_cloth():
    for seed in range(320, 330):
        for extra_width in [-1, 0, 1]:
            order = half_used(random.Random(seed), extra_width)
            layout = check(order, "--tries", "1")
            assert (share_used(order, layout["lays"][0]) == 0.5) == (extra_width == 0), order


def test_twenty_outfits_save_18_percent_on_a_table():
    twenty_outfits = json.loads(EXAMPLE.read_text())
    for piece in twenty_outfits["pieces"]:
        piece["quantity"] *= 10
    for max_plies in [8, 1]:
        layout = check({**twenty_outfits, "table": {"length_mm": 6000, "end_mm": 20, "max_plies": max_plies}})
        assert layout["nested_length_mm"] <= 0.82 * layout["bounding_box_length_mm"], max_plies


test_the_example_saves_a_fifth_on_either_cloth()
test_pieces_are_cut_in_all_eight_poses()
test_large_pieces_keep_their_margins_on_cells_of_odd_sizes()
test_numbers_and_arrows_stay_on_hollow_and_small_pieces()
test_lays_follow_the_rounds_and_fit_the_table()
test_zigzag_changes_only_the_spread_on_either_cloth()
test_warnings_start_just_under_half_of_the_cloth()
test_twenty_outfits_save_18_percent_on_a_table()
