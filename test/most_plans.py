#!/usr/bin/env python3
"""Has several clients race to fill one user's quota, and checks which refusal then comes first."""
from collections import Counter
from concurrent.futures import ThreadPoolExecutor

from built_server import MANAGER, Refusal, log_in, refusal_of, serving

FULL = Refusal(409, "conflict", "You have too many plans.")
MISTYPED = (200, 100, 5050)


def save(token, x, more_points=()):
    """The plane gets steeper as x falls, until at 0 the points are in a line."""
    points = [(0, 0, 50), (x, 0, 52), (0, 100, 48), *more_points]
    scan = {
        "region": {"x": 0, "y": 0, "width": 280, "height": 150},
        "field_of_view": {"width": 100, "height": 80},
        "overlap": 10,
        "focus_points": [dict(zip("xyz", p)) for p in points],
    }
    return refusal_of("/plans", {"name": "slide", "scan": scan}, token) or "saved"


with serving():
    token = log_in(MANAGER)
    with ThreadPoolExecutor(8) as pool:
        assert Counter(pool.map(lambda _: save(token, 200), range(9_999))) == {"saved": 9_999}
        assert save(token, 1)[:2] == (422, "focus_beyond_margin")
        assert save(token, 200, [MISTYPED])[:2] == (422, "focus_points_disagree")
        assert Counter(pool.map(lambda _: save(token, 200), range(8))) == {"saved": 1, FULL: 7}

    assert save(token, 1) == save(token, 200, [MISTYPED]) == FULL
    assert save(token, 0)[:2] == (422, "focus_points_in_line")
