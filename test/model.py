#!/usr/bin/env python3
"""Compares the built server's replies with a model in exact fractions, on random scans.

The proofs stop at the planner, so this covers the way there and back: the request's fields, the
store, the replies' fields and a refusal's code. The model's lengths are in nanometres. Each plan
that's saved is also booked on a random instrument, from its start and from a random tile.
"""
import json
import math
import random
import re
from collections import Counter
from fractions import Fraction
from functools import cache

from built_server import MANAGER, ask, log_in, refusal_of, serving

METRE = 10**9
rng, booking_rng = random.Random(1), random.Random(2)
booking_outcomes, part_rows = Counter(), Counter()


def centres(low, length, field, overlap):
    step = field - overlap
    count = 1
    while field + step * (count - 1) < length:
        count += 1
    middle = low + Fraction(length, 2)
    return [middle + step * (i - Fraction(count - 1, 2)) for i in range(count)]


def best_plane(points):
    """Solves the normal equations for z = a x + b y + c, or returns None if they're singular."""
    terms = [(x, y, 1, z) for x, y, z in points]
    rows = [[Fraction(sum(t[i] * t[j] for t in terms)) for j in range(4)] for i in range(3)]
    for i in range(3):
        if rows[i][i] == 0:
            return None
        pivot = [value / rows[i][i] for value in rows[i]]
        rows = [[u - row[i] * v for u, v in zip(row, pivot)] for row in rows]
        rows[i] = pivot
    return [row[3] for row in rows]


def model(xs, ys, points):
    """Returns the tiles in micrometres, or the refusal's code."""
    plane = best_plane(points)
    if plane is None:
        return "focus_points_in_line"
    a, b, c = plane
    tiles = []
    for row, y in enumerate(ys):
        for column, x in list(enumerate(xs))[:: -1 if row % 2 else 1]:
            z = round(a * x + b * y + c, 1)
            if abs(z) > METRE:
                return "focus_out_of_range"
            tiles.append({"row": row, "column": column, **micrometres(x=x, y=y, z=z)})
    return tiles


def distances_from_plane(points):
    a, b, c = best_plane(points)
    return [Fraction(abs(z - round(a * x + b * y + c, 1)), 1000) for x, y, z in points]


def allowed_heights(points, margin):
    measured = [z for _, _, z in points]
    return Fraction(min(measured) - margin, 1000), Fraction(max(measured) + margin, 1000)


def micrometres(**lengths):
    return {name: length / 1000 for name, length in lengths.items()}


def message_of_422(path, token, sent, code):
    refusal = refusal_of(path, sent, token)
    assert refusal is not None and refusal[:2] == (422, code), (refusal, code, path, sent)
    return refusal.message


def refusal_message(token, scan, code):
    return message_of_422("/plans", token, {"name": "slide", "scan": scan}, code)


def numbers_in(message):
    return [Fraction(number) for number in re.findall(r"-?\d[\d.]*", message)]


def model_bookings(tiles, instrument, exposure, begin):
    """Returns None if a tile doesn't fit. These plans are too small to need 100 bookings."""
    moves = [
        math.ceil(max(abs(a[axis] - b[axis]) * 1000 / instrument[axis]["speed"] for axis in "xyz"))
        for a, b in zip(tiles, tiles[1:])
    ]
    slot = instrument["slot_minutes"]

    def booking(first, end):
        imaging = (end - first) * (instrument["settle_ms"] + exposure)
        ms = instrument["setup_minutes"] * 60_000 + imaging + sum(moves[first : end - 1])
        minutes = math.ceil(Fraction(ms, slot * 60_000)) * slot
        return {"first": first, "count": end - first, "duration_ms": ms, "minutes": minutes}

    @cache
    def ends_that_fit(first):
        longest = instrument["max_slots"] * slot
        ends = range(first + 1, len(tiles) + 1)
        return [end for end in ends if booking(first, end)["minutes"] <= longest]

    @cache
    def fewest_from(first):
        return 0 if first == len(tiles) else 1 + min(map(fewest_from, ends_that_fit(first)))

    def ends_a_row(tile):
        return tile["column"] == (0 if tile["row"] % 2 else max(it["column"] for it in tiles))

    if not ends_that_fit(begin):
        return None

    bookings, first = [], begin
    while first < len(tiles):
        end = ends_that_fit(first)[-1]
        row_ends = [at + 1 for at in range(first, end) if ends_a_row(tiles[at])]
        if row_ends and row_ends[-1] < end:
            is_free = len(bookings) + 1 + fewest_from(row_ends[-1]) == fewest_from(begin)
            part_rows["given back" if is_free else "kept"] += 1
            end = row_ends[-1] if is_free else end
        bookings.append(booking(first, end))
        first = end
    return bookings


def random_travel(positions):
    """Each limit is as near the tiles as it can be, or now and then a nanometre too near."""
    low = math.floor(min(positions) * 1000) + (booking_rng.random() < 0.05)
    high = math.ceil(max(positions) * 1000) - (booking_rng.random() < 0.05)
    low, high = sorted(max(-METRE, min(METRE, limit)) for limit in (low, high))
    speed = booking_rng.randint(1, 10 ** booking_rng.randint(0, 6))
    return micrometres(min=low, max=high) | {"speed": speed}


def try_booking(token, plan, tiles, first=None):
    left = tiles[first:]
    sent = {axis: random_travel([tile[axis] for tile in left]) for axis in "xyz"} | {
        "name": "instrument",
        "settle_ms": booking_rng.choice([0, 50, 60_000]),
        "setup_minutes": booking_rng.randint(0, 2),
        "slot_minutes": booking_rng.randint(1, 5),
        "max_slots": booking_rng.randint(1, 4),
    }
    instrument = json.loads(json.dumps(sent), parse_float=Fraction)
    exposure = booking_rng.randint(1, 100_000)
    added = ask("/instruments", sent, token)
    path = f"{plan}/bookings?instrument={added['id']}&exposure_ms={exposure}"
    if first is not None:
        path += f"&first={first}"

    for axis in "xyz":
        needed = [tile[axis] for tile in left]
        low, high = instrument[axis]["min"], instrument[axis]["max"]
        if not all(low <= position <= high for position in needed):
            message = message_of_422(path, token, None, "beyond_travel")
            assert message.startswith(f"Along {axis},"), (sent, message)
            assert numbers_in(message) == [min(needed), max(needed), low, high], (sent, message)
            return axis

    bookings = model_bookings(tiles, instrument, exposure, first or 0)
    if bookings is None:
        message_of_422(path, token, None, "too_long")
        return "too_long"

    total = sum(booking["minutes"] for booking in bookings)
    assert ask(path, token=token) == {"bookings": bookings, "total_minutes": total}, (path, sent)
    booking = booking_rng.choice(bookings)
    stretch = ask(f"{plan}/tiles?first={booking['first']}&count={booking['count']}", token=token)
    assert stretch["tiles"] == tiles[booking["first"] :][: booking["count"]], booking
    return "one booking" if len(bookings) == 1 else "several"


def try_one_scan(token, margin):
    scale = 10 ** rng.randint(0, 9)
    x, y = rng.randint(-scale, scale), rng.randint(-scale, scale)
    across, up = rng.randint(1, scale), rng.randint(1, scale)
    overlap = rng.choice([0, rng.randrange(min(across, up))])

    def length(field):  # Half of these are within a nanometre of an exact fit.
        exact = overlap + (field - overlap) * rng.randint(1, 6)
        return min(METRE, max(1, rng.choice([exact + rng.randint(-1, 1), rng.randint(1, exact)])))

    width, height = length(across), length(up)
    count = rng.choice([3, 3, 4, 9, 200])
    points = [[rng.randint(-scale, scale) for _ in "xyz"] for _ in range(count)]
    scan = {
        "region": micrometres(x=x, y=y, width=width, height=height),
        "field_of_view": micrometres(width=across, height=up),
        "focus_points": [micrometres(x=p[0], y=p[1], z=p[2]) for p in points],
        **micrometres(overlap=overlap),
    }

    xs, ys = centres(x, width, across, overlap), centres(y, height, up, overlap)
    tiles = model(xs, ys, points)
    if isinstance(tiles, str):
        refusal_message(token, scan, tiles)
        return tiles

    distances, limit = distances_from_plane(points), max(Fraction(margin, 1000), 100)
    if max(distances) > limit:
        assert count > 3, scan
        message = refusal_message(token, scan, "focus_points_disagree")
        furthest = distances.index(max(distances))
        assert numbers_in(message) == [furthest, max(distances), limit], (scan, message)
        return "focus_points_disagree"

    heights = [tile["z"] for tile in tiles]
    low, high = allowed_heights(points, margin)
    if not all(low <= z <= high for z in heights):
        message = refusal_message(token, scan, "focus_beyond_margin")
        assert numbers_in(message) == [min(heights), max(heights), low, high], (scan, message)
        return "focus_beyond_margin"

    plan = ask("/plans", {"name": "slide", "scan": scan}, token)
    size = {"name": "slide", "rows": len(ys), "columns": len(xs)}
    assert ask(f"/plans/{plan['id']}/tiles", token=token) == size | {"tiles": tiles}, scan
    summary = size | {"tile_count": len(tiles), "lowest_z": min(heights), "highest_z": max(heights)}
    assert {name: plan[name] for name in summary} == summary, scan
    assert ask(f"/plans/{plan['id']}", token=token) == plan, scan
    for first in [None, booking_rng.randrange(len(tiles))]:
        booking_outcomes[try_booking(token, f"/plans/{plan['id']}", tiles, first)] += 1
    return "planned"


def try_scans(count, margin):
    with serving(FOCUS_MARGIN=str(margin / 1000)):
        token = log_in(MANAGER)
        return Counter(try_one_scan(token, margin) for _ in range(count))


outcomes = try_scans(1000, METRE)
assert len(outcomes) == 5 and outcomes["planned"] > 800, outcomes
for margin in [0, 1, 12_345]:
    outcomes = try_scans(200, margin)
    assert min(outcomes["planned"], outcomes["focus_beyond_margin"]) > 20, outcomes
    assert outcomes["focus_points_disagree"] > 20, outcomes
assert len(booking_outcomes) == 6 and min(booking_outcomes.values()) > 20, booking_outcomes
assert min(part_rows["given back"], part_rows["kept"]) > 20, part_rows
