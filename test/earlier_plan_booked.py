#!/usr/bin/env python3
"""Opens data from before there were instruments, adds one, and hands it over to a new manager.

The build of commit 3d14b32 wrote before_instruments/store, in which Ann has the README's plan. Each
line of replies.txt is a path, a space, and what that build answered. Don't record them again.
"""
from built_server import ANN, MANAGER, ask, call, expect_replies, log_in, restore, serving

SUCCESSOR = {"email": "second@example.com", "password": "second password"}
A = {
    "name": "A",
    "x": {"min": 0, "max": 1000, "speed": 900},
    "y": {"min": 0, "max": 1000, "speed": 300},
    "z": {"min": 0, "max": 100, "speed": 100},
    "settle_ms": 50,
    "setup_minutes": 1,
    "slot_minutes": 1,
    "max_slots": 2,
}

replies = restore("before_instruments")
plan, _ = replies

with serving():
    assert ask("/instruments", token=log_in(ANN)) == {"instruments": [], "next": None}
    expect_replies(replies)

with serving():
    first = ask("/login", MANAGER)
    added = ask("/instruments", A, first["token"])
    assert added == A | {"id": added["id"]}
    expect_replies(replies)

with serving(SUCCESSOR):
    call(f"/users/{first['id']}", token=log_in(SUCCESSOR), method="DELETE")
    expect_replies(replies)

with serving(SUCCESSOR):
    ann = log_in(ANN)
    assert ask("/instruments", token=ann)["instruments"] == [added]
    booked = ask(f"{plan}/bookings?instrument={added['id']}&exposure_ms=1000", token=ann)
    assert booked["bookings"] == [{"first": 0, "count": 6, "duration_ms": 66934, "minutes": 2}]
    split = ask(f"{plan}/bookings?instrument={added['id']}&exposure_ms=10000", token=ann)
    assert split["bookings"] == [
        {"first": first, "count": 3, "duration_ms": 90350, "minutes": 2} for first in (0, 3)
    ]
    renamed = ask(f"/instruments/{added['id']}", A | {"name": "B"}, log_in(SUCCESSOR), "PUT")
    assert renamed == added | {"name": "B"}
    expect_replies(replies)
