#!/usr/bin/env python3
"""Compares the built server's replies with model.py's answers, on random scans.

The proofs stop at the planner, so this covers the way there and back: the request's fields, the
store, the replies' fields and a refusal's code. Each plan that's saved is also booked on a random
instrument, from its start and from a random tile.
"""
import json
import math
import random
import re
from collections import Counter
from fractions import Fraction

import model
from built_server import MANAGER, ask, log_in, refusal_of, serving
from model import METRE, Refused

rng, booking_rng = random.Random(1), random.Random(2)


def as_sent(**nanometres):
    return {name: length / 1000 for name, length in nanometres.items()}


def random_scan():
    scale = 10 ** rng.randint(0, 9)
    x, y = rng.randint(-scale, scale), rng.randint(-scale, scale)
    across, up = rng.randint(1, scale), rng.randint(1, scale)
    overlap = rng.choice([0, rng.randrange(min(across, up))])

    def length(field):  # Half of these are within a nanometre of an exact fit.
        exact = overlap + (field - overlap) * rng.randint(1, 6)
        return min(METRE, max(1, rng.choice([exact + rng.randint(-1, 1), rng.randint(1, exact)])))

    width, height = length(across), length(up)
    count = rng.choice([3, 3, 4, 9, 200])
    points = [[rng.randint(-scale, scale) for _ in "xyz"] for _ in range(count)]
    return model.Scan(x, y, width, height, across, up, overlap, points)


def random_travel(positions):
    """Each limit is as near the tiles as it can be, or now and then a nanometre too near."""
    low = math.floor(min(positions) * 1000) + (booking_rng.random() < 0.05)
    high = math.ceil(max(positions) * 1000) - (booking_rng.random() < 0.05)
    low, high = sorted(max(-METRE, min(METRE, limit)) for limit in (low, high))
    speed = booking_rng.randint(1, 10 ** booking_rng.randint(0, 6))
    return as_sent(min=low, max=high) | {"speed": speed}


def random_instrument(tiles):
    return {axis: random_travel([tile[axis] for tile in tiles]) for axis in "xyz"} | {
        "name": "instrument",
        "settle_ms": booking_rng.choice([0, 50, 60_000]),
        "setup_minutes": booking_rng.randint(0, 2),
        "slot_minutes": booking_rng.randint(1, 5),
        "max_slots": booking_rng.randint(1, 4),
    }


def plan_body(scan):
    return {
        "name": "slide",
        "scan": {
            "region": as_sent(x=scan.x, y=scan.y, width=scan.width, height=scan.height),
            "field_of_view": as_sent(width=scan.across, height=scan.up),
            "focus_points": [as_sent(x=x, y=y, z=z) for x, y, z in scan.points],
            **as_sent(overlap=scan.overlap),
        },
    }


def compare_refusal(token, path, body, expected):
    refusal = refusal_of(path, body, token)
    case = (path, body, expected, refusal)
    assert refusal is not None and refusal[:2] == (422, expected.code), case
    if expected.axis is not None:
        assert refusal.message.startswith(f"Along {expected.axis},"), case
    if expected.numbers is not None:
        numbers = re.findall(r"-?\d[\d.]*", refusal.message)
        assert [Fraction(number) for number in numbers] == expected.numbers, case


def compare_plan(token, body, expected):
    """Saves the plan, and returns its path."""
    saved = ask("/plans", body, token)
    path = f"/plans/{saved['id']}"
    size = {"name": "slide", "rows": expected.rows, "columns": expected.columns}
    assert ask(f"{path}/tiles", token=token) == size | {"tiles": expected.tiles}, body

    zs = [tile["z"] for tile in expected.tiles]
    summary = size | {"tile_count": len(expected.tiles), "lowest_z": min(zs), "highest_z": max(zs)}
    assert {name: saved[name] for name in summary} == summary, body
    assert ask(path, token=token) == saved, body
    return path


def try_booking(token, plan, tiles, first):
    """Returns the model's answer, once the server has given the same."""
    sent, exposure = random_instrument(tiles[first:]), booking_rng.randint(1, 100_000)
    instrument = json.loads(json.dumps(sent), parse_float=Fraction)
    expected = model.book(tiles, instrument, exposure, first or 0)

    added = ask("/instruments", sent, token)
    path = f"{plan}/bookings?instrument={added['id']}&exposure_ms={exposure}"
    if first is not None:
        path += f"&first={first}"
    if isinstance(expected, Refused):
        compare_refusal(token, path, None, expected)
        return expected

    total = sum(booking["minutes"] for booking in expected.bookings)
    assert ask(path, token=token) == {"bookings": expected.bookings, "total_minutes": total}, sent
    booking = booking_rng.choice(expected.bookings)
    stretch = ask(f"{plan}/tiles?first={booking['first']}&count={booking['count']}", token=token)
    assert stretch["tiles"] == tiles[booking["first"] :][: booking["count"]], booking
    return expected


def try_scans(count, margin):
    """Returns how often each outcome came up, and the answer to each request for bookings."""
    outcomes, booked = Counter(), []
    with serving(FOCUS_MARGIN=str(margin / 1000)):
        token = log_in(MANAGER)
        for _ in range(count):
            scan = random_scan()
            expected = model.plan(scan, margin)
            if isinstance(expected, Refused):
                assert expected.code != "focus_points_disagree" or len(scan.points) > 3, scan
                compare_refusal(token, "/plans", plan_body(scan), expected)
                outcomes[expected.code] += 1
                continue

            path = compare_plan(token, plan_body(scan), expected)
            outcomes["planned"] += 1
            for first in [None, booking_rng.randrange(len(expected.tiles))]:
                booked.append(try_booking(token, path, expected.tiles, first))
    return outcomes, booked


def expect_every_kind_of_answer(booked):
    kinds, part_rows = Counter(), Counter()
    for answer in booked:
        if isinstance(answer, Refused):
            kinds[answer.axis or answer.code] += 1
        else:
            kinds["one booking" if len(answer.bookings) == 1 else "several"] += 1
            part_rows += answer.part_rows
    assert len(kinds) == 6 and min(kinds.values()) > 20, kinds
    assert min(part_rows["given back"], part_rows["kept"]) > 20, part_rows


outcomes, all_booked = try_scans(1000, METRE)
assert len(outcomes) == 5 and outcomes["planned"] > 800, outcomes
for margin in [0, 1, 12_345]:
    outcomes, booked = try_scans(200, margin)
    assert min(outcomes["planned"], outcomes["focus_beyond_margin"]) > 20, outcomes
    assert outcomes["focus_points_disagree"] > 20, outcomes
    all_booked += booked
expect_every_kind_of_answer(all_booked)
