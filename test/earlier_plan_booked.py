#!/usr/bin/env python3
"""Opens data from before there were instruments, adds one, and hands it over to a new manager.

The build of commit 3d14b32 wrote before_instruments/store, in which Ann has the README's plan. Each
line of replies.txt is a path, a space, and what that build answered. Don't record them again.
"""
import json
import shutil
from contextlib import contextmanager
from pathlib import Path

from built_server import MANAGER, call, logged, start

RECORDED = Path(__file__).parent / "before_instruments"
ANN = {"email": "ann@example.com", "password": "ann password"}
SUCCESSOR = {"email": "second@example.com", "password": "second password"}
A = {
    "name": "A",
    "x": {"min": 0, "max": 1000, "speed": 900},
    "y": {"min": 0, "max": 1000, "speed": 300},
    "z": {"min": 0, "max": 100, "speed": 100},
    "settle_ms": 50,
    "setup_minutes": 1,
    "slot_minutes": 1,
    "max_slots": 2,
}

replies = dict(line.split(" ", 1) for line in (RECORDED / "replies.txt").read_text().splitlines())
plan, _ = replies
shutil.copytree(RECORDED / "store", "data")


def ask(path, token=None, body=None, method=None):
    return json.loads(call(path, body, token, method))


@contextmanager
def serving(manager):
    """Yields the manager's login and Ann's token, and then expects her plan to be as it was."""
    server = start(MANAGER_EMAIL=manager["email"], MANAGER_PASSWORD=manager["password"])
    try:
        logged("listening")
        ann = ask("/login", body=ANN)["token"]
        yield ask("/login", body=manager), ann
        assert {path: call(path, token=ann).decode() for path in replies} == replies
        server.terminate()
        assert server.wait(30) == 0
    finally:
        server.kill()


with serving(MANAGER) as (_, ann):
    assert ask("/instruments", ann) == {"instruments": [], "next": None}

with serving(MANAGER) as (first, _):
    added = ask("/instruments", first["token"], A)
    assert added == A | {"id": added["id"]}

with serving(SUCCESSOR) as (second, _):
    call(f"/users/{first['id']}", token=second["token"], method="DELETE")

with serving(SUCCESSOR) as (second, ann):
    assert ask("/instruments", ann)["instruments"] == [added]
    booked = ask(f"{plan}/bookings?instrument={added['id']}&exposure_ms=1000", ann)
    assert booked["bookings"] == [{"first": 0, "count": 6, "duration_ms": 66934, "minutes": 2}]
    split = ask(f"{plan}/bookings?instrument={added['id']}&exposure_ms=10000", ann)
    assert split["bookings"] == [
        {"first": first, "count": 3, "duration_ms": 90350, "minutes": 2} for first in (0, 3)
    ]
    renamed = ask(f"/instruments/{added['id']}", second["token"], A | {"name": "B"}, "PUT")
    assert renamed == added | {"name": "B"}
