"""What the server should answer, worked out slowly in exact fractions.

It's written from the rules, so keep it apart from the server's code. It draws nothing and calls
nothing: random_scans.py does both. A scan and a margin are in nanometres, and all else is in
micrometres, as in a reply.
"""
import math
from collections import Counter, namedtuple
from fractions import Fraction
from functools import cache

METRE = 10**9

# `across` and `up` are the field of view's sides, and a point is (x, y, z).
Scan = namedtuple("Scan", "x y width height across up overlap points")
Plan = namedtuple("Plan", "rows columns tiles")

# `part_rows` counts how often a booking's part of a row was "given back" or "kept".
Booked = namedtuple("Booked", "bookings part_rows")

# A 422. Its message has these numbers and names this axis, where they're given.
Refused = namedtuple("Refused", "code numbers axis", defaults=[None, None])


def micrometres(nanometres):
    return Fraction(nanometres, 1000)


def centres(low, length, field, overlap):
    step = field - overlap
    count = 1
    while field + step * (count - 1) < length:
        count += 1
    middle = low + Fraction(length, 2)
    return [middle + step * (i - Fraction(count - 1, 2)) for i in range(count)]


def best_plane(points):
    """Solves the normal equations for z = a x + b y + c, or returns None if they're singular."""
    terms = [(x, y, 1, z) for x, y, z in points]
    rows = [[Fraction(sum(t[i] * t[j] for t in terms)) for j in range(4)] for i in range(3)]
    for i in range(3):
        if rows[i][i] == 0:
            return None
        pivot = [value / rows[i][i] for value in rows[i]]
        rows = [[u - row[i] * v for u, v in zip(row, pivot)] for row in rows]
        rows[i] = pivot
    return [row[3] for row in rows]


def height_at(plane, x, y):
    a, b, c = plane
    return round(a * x + b * y + c, 1)


def plan(scan, margin):
    """Returns a Plan or Refused. These scans are too small to have too many tiles."""
    plane = best_plane(scan.points)
    if plane is None:
        return Refused("focus_points_in_line")

    xs = centres(scan.x, scan.width, scan.across, scan.overlap)
    ys = centres(scan.y, scan.height, scan.up, scan.overlap)
    tiles = []
    for row, y in enumerate(ys):
        for column, x in list(enumerate(xs))[:: -1 if row % 2 else 1]:
            z = height_at(plane, x, y)
            if abs(z) > METRE:
                return Refused("focus_out_of_range")
            position = {"x": micrometres(x), "y": micrometres(y), "z": micrometres(z)}
            tiles.append({"row": row, "column": column} | position)

    distances = [micrometres(abs(z - height_at(plane, x, y))) for x, y, z in scan.points]
    furthest, limit = max(distances), max(micrometres(margin), 100)
    if furthest > limit:
        return Refused("focus_points_disagree", [distances.index(furthest), furthest, limit])

    heights, measured = [tile["z"] for tile in tiles], [z for _, _, z in scan.points]
    low, high = micrometres(min(measured) - margin), micrometres(max(measured) + margin)
    if not all(low <= z <= high for z in heights):
        return Refused("focus_beyond_margin", [min(heights), max(heights), low, high])

    return Plan(len(ys), len(xs), tiles)


def book(tiles, instrument, exposure, begin):
    """Returns Booked or Refused. These plans are too small to need 100 bookings."""
    for axis in "xyz":
        needed = [tile[axis] for tile in tiles[begin:]]
        low, high = instrument[axis]["min"], instrument[axis]["max"]
        if not all(low <= position <= high for position in needed):
            return Refused("beyond_travel", [min(needed), max(needed), low, high], axis)

    moves = [
        math.ceil(max(abs(a[axis] - b[axis]) * 1000 / instrument[axis]["speed"] for axis in "xyz"))
        for a, b in zip(tiles, tiles[1:])
    ]
    slot = instrument["slot_minutes"]

    def booking(first, end):
        imaging = (end - first) * (instrument["settle_ms"] + exposure)
        ms = instrument["setup_minutes"] * 60_000 + imaging + sum(moves[first : end - 1])
        minutes = math.ceil(Fraction(ms, slot * 60_000)) * slot
        return {"first": first, "count": end - first, "duration_ms": ms, "minutes": minutes}

    @cache
    def ends_that_fit(first):
        longest = instrument["max_slots"] * slot
        ends = range(first + 1, len(tiles) + 1)
        return [end for end in ends if booking(first, end)["minutes"] <= longest]

    @cache
    def fewest_from(first):
        return 0 if first == len(tiles) else 1 + min(map(fewest_from, ends_that_fit(first)))

    def ends_a_row(tile):
        return tile["column"] == (0 if tile["row"] % 2 else max(it["column"] for it in tiles))

    if not ends_that_fit(begin):
        return Refused("too_long")

    bookings, part_rows, first = [], Counter(), begin
    while first < len(tiles):
        end = ends_that_fit(first)[-1]
        row_ends = [at + 1 for at in range(first, end) if ends_a_row(tiles[at])]
        if row_ends and row_ends[-1] < end:
            is_free = len(bookings) + 1 + fewest_from(row_ends[-1]) == fewest_from(begin)
            part_rows["given back" if is_free else "kept"] += 1
            end = row_ends[-1] if is_free else end
        bookings.append(booking(first, end))
        first = end
    return Booked(bookings, part_rows)
