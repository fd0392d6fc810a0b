#!/usr/bin/env python3
"""Compares the built server's replies with a model in exact fractions, on random scans.

The proofs stop at the planner, so this covers the way there and back: the request's fields, the
store, the replies' fields and a refusal's code. The model's lengths are in nanometres.
"""
import json
import random
import re
import urllib.error
from collections import Counter
from fractions import Fraction

from built_server import MANAGER, call, logged, start

METRE = 10**9
rng = random.Random(1)


def centres(low, length, field, overlap):
    step = field - overlap
    count = 1
    while field + step * (count - 1) < length:
        count += 1
    middle = low + Fraction(length, 2)
    return [middle + step * (i - Fraction(count - 1, 2)) for i in range(count)]


def best_plane(points):
    """Solves the normal equations for z = a x + b y + c, or returns None if they're singular."""
    terms = [(x, y, 1, z) for x, y, z in points]
    rows = [[Fraction(sum(t[i] * t[j] for t in terms)) for j in range(4)] for i in range(3)]
    for i in range(3):
        if rows[i][i] == 0:
            return None
        pivot = [value / rows[i][i] for value in rows[i]]
        rows = [[u - row[i] * v for u, v in zip(row, pivot)] for row in rows]
        rows[i] = pivot
    return [row[3] for row in rows]


def model(xs, ys, points):
    """Returns the tiles in micrometres, or the refusal's code."""
    plane = best_plane(points)
    if plane is None:
        return "focus_points_in_line"
    a, b, c = plane
    tiles = []
    for row, y in enumerate(ys):
        for column, x in list(enumerate(xs))[:: -1 if row % 2 else 1]:
            z = round(a * x + b * y + c, 1)
            if abs(z) > METRE:
                return "focus_out_of_range"
            tiles.append({"row": row, "column": column, **micrometres(x=x, y=y, z=z)})
    return tiles


def allowed_heights(points, margin):
    measured = [z for _, _, z in points]
    return Fraction(min(measured) - margin, 1000), Fraction(max(measured) + margin, 1000)


def micrometres(**lengths):
    return {name: length / 1000 for name, length in lengths.items()}


def ask(path, token, body=None):
    return json.loads(call(path, body, token), parse_float=Fraction)


def refusal_message(token, scan, code):
    try:
        ask("/plans", token, {"name": "slide", "scan": scan})
    except urllib.error.HTTPError as refusal:
        body = json.load(refusal)
        assert (refusal.code, body["error"]) == (422, code), scan
        return body["message"]
    raise AssertionError((code, scan))


def try_one_scan(token, margin):
    scale = 10 ** rng.randint(0, 9)
    x, y = rng.randint(-scale, scale), rng.randint(-scale, scale)
    across, up = rng.randint(1, scale), rng.randint(1, scale)
    overlap = rng.choice([0, rng.randrange(min(across, up))])

    def length(field):  # Half of these are within a nanometre of an exact fit.
        exact = overlap + (field - overlap) * rng.randint(1, 6)
        return min(METRE, max(1, rng.choice([exact + rng.randint(-1, 1), rng.randint(1, exact)])))

    width, height = length(across), length(up)
    count = rng.choice([3, 3, 4, 9, 200])
    points = [[rng.randint(-scale, scale) for _ in "xyz"] for _ in range(count)]
    scan = {
        "region": micrometres(x=x, y=y, width=width, height=height),
        "field_of_view": micrometres(width=across, height=up),
        "focus_points": [micrometres(x=p[0], y=p[1], z=p[2]) for p in points],
        **micrometres(overlap=overlap),
    }

    xs, ys = centres(x, width, across, overlap), centres(y, height, up, overlap)
    tiles = model(xs, ys, points)
    if isinstance(tiles, str):
        refusal_message(token, scan, tiles)
        return tiles

    heights = [tile["z"] for tile in tiles]
    low, high = allowed_heights(points, margin)
    if not all(low <= z <= high for z in heights):
        message = refusal_message(token, scan, "focus_beyond_margin")
        numbers = [Fraction(number) for number in re.findall(r"-?\d[\d.]*", message)]
        assert numbers == [min(heights), max(heights), low, high], (scan, message)
        return "focus_beyond_margin"

    plan = ask("/plans", token, {"name": "slide", "scan": scan})
    size = {"name": "slide", "rows": len(ys), "columns": len(xs)}
    assert ask(f"/plans/{plan['id']}/tiles", token) == size | {"tiles": tiles}, scan
    summary = size | {"tile_count": len(tiles), "lowest_z": min(heights), "highest_z": max(heights)}
    assert {name: plan[name] for name in summary} == summary, scan
    assert ask(f"/plans/{plan['id']}", token) == plan, scan
    return "planned"


def try_scans(count, margin):
    server = start(FOCUS_MARGIN=str(margin / 1000))
    try:
        logged("listening")
        token = json.loads(call("/login", MANAGER))["token"]
        outcomes = Counter(try_one_scan(token, margin) for _ in range(count))
        server.terminate()
        assert server.wait(30) == 0
        return outcomes
    finally:
        server.kill()


outcomes = try_scans(1000, METRE)
assert len(outcomes) == 4 and outcomes["planned"] > 800, outcomes
for margin in [0, 1, 12_345]:
    outcomes = try_scans(200, margin)
    assert min(outcomes["planned"], outcomes["focus_beyond_margin"]) > 20, outcomes
