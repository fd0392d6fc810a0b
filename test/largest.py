#!/usr/bin/env python3
"""Takes the built server from an invitation to the largest plan, over real sockets and files."""
import json
from concurrent.futures import ThreadPoolExecutor
from decimal import Decimal

from built_server import ANN, MANAGER, ask, call, log_in, logged, serving

SIDE = 500  # tiles along each axis, which makes the most that a plan may have


def add_ann():
    call("/users", {"email": ANN["email"]}, log_in(MANAGER))
    call("/password", {"code": logged("Code: "), "password": ANN["password"]})
    return log_in(ANN)


def largest_scan():
    """200 points, in pairs that lie equally far above and below z = 7 + x / 100 - y / 50."""
    places = [(x, y) for x in range(-1_000_000, 1, 111_100) for y in range(0, 1_000_001, 111_100)]
    return {
        "region": {"x": -1_000_000, "y": 0, "width": 999_600, "height": 999_600},
        "field_of_view": {"width": 2099, "height": 2099},
        "overlap": 100,
        "focus_points": [
            {"x": x, "y": y, "z": 7 + x // 100 - y // 50 + error}
            for x, y in places
            for error in (-3, 3)
        ],
    }


def check_tiles(body):
    run = json.loads(body, parse_float=Decimal)
    assert (run["rows"], run["columns"], len(run["tiles"])) == (SIDE, SIDE, SIDE * SIDE)
    tiles = iter(run["tiles"])
    for row in range(SIDE):
        for column in reversed(range(SIDE)) if row % 2 else range(SIDE):
            x = Decimal("-998950.5") + 1999 * column
            y = Decimal("1049.5") + 1999 * row
            expected = {"row": row, "column": column, "x": x, "y": y, "z": 7 + x / 100 - y / 50}
            assert next(tiles) == expected, expected


def check_bookings(plan, token):
    """Every move is 1999 µm along x or y, which takes a second, and is slower than the focus."""
    travel = {"min": -1_000_000, "max": 1_000_000, "speed": 1999}
    instrument = {"name": "é" * 200, "x": travel, "y": travel, "z": travel} | {
        "settle_ms": 60_000,
        "setup_minutes": 1440,
        "slot_minutes": 1440,
        "max_slots": 1000,
    }
    added = ask("/instruments", instrument, log_in(MANAGER))
    path = f"{plan}/bookings?instrument={added['id']}&exposure_ms=3600000"
    with ThreadPoolExecutor(4) as pool:
        replies = list(pool.map(lambda _: ask(path, token=token), range(4)))

    def booking(first, count, days):
        duration = 86_400_000 + count * 3_660_000 + (count - 1) * 1000
        return {"first": first, "count": count, "duration_ms": duration, "minutes": days * 1440}

    # There's room for 23,576 tiles, which is 47 rows and part of another.
    bookings = [booking(47 * SIDE * i, 47 * SIDE, 997) for i in range(10)]
    bookings.append(booking(470 * SIDE, 30 * SIDE, 637))
    assert replies == [{"bookings": bookings, "total_minutes": 10_607 * 1440}] * 4, replies[0]

    # With one tile done, the first booking still stops at the end of the plan's 47th row.
    rest = ask(f"{path}&first=1", token=token)
    assert rest["bookings"] == [booking(1, 47 * SIDE - 1, 997)] + bookings[1:], rest


with serving(ends_in_crash=True):
    token = add_ann()
    plan = ask("/plans", {"name": "é" * 200, "scan": largest_scan()}, token)
    path = f"/plans/{plan['id']}/tiles"
    first = call(path, token=token)
    check_tiles(first)

# The plan is really on the disk, and several clients can rerun it at once.
with serving():
    with ThreadPoolExecutor(4) as pool:
        assert all(pool.map(lambda _: call(path, token=token) == first, range(4)))

    assert call(f"{path}?first=0&count={SIDE * SIDE}", token=token) == first
    check_bookings(f"/plans/{plan['id']}", token)
