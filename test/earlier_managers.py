#!/usr/bin/env python3
"""Opens data with two managers, from before a manager could be removed, and hands over to a third.

The build of commit bcbf067 wrote two_managers/. Don't record it again, since a later build would
rank the second manager above the first.
"""
import shutil
from pathlib import Path

from built_server import ask, call, refusal_of, serving

FIRST, SECOND, THIRD = (
    {"email": f"{name}@example.com", "password": f"{name} password"}
    for name in ["first", "second", "third"]
)


def cant_remove(by, whom):
    refusal = refusal_of(f"/users/{whom['id']}", token=by["token"], method="DELETE")
    return refusal is not None and refusal.status == 403


shutil.copytree(Path(__file__).parent / "two_managers", "data")

# Naming one of them again doesn't put them above the other.
for named in [SECOND, FIRST]:
    with serving(named):
        first, second = ask("/login", FIRST), ask("/login", SECOND)
        assert cant_remove(first, second) and cant_remove(second, first)

with serving(THIRD):
    third = ask("/login", THIRD)
    assert cant_remove(first, third) and cant_remove(second, third)
    for earlier in [first, second]:
        assert call(f"/users/{earlier['id']}", token=third["token"], method="DELETE") == b""

for named in [FIRST, SECOND]:
    with serving(named):
        users = ask("/users", token=third["token"])["users"]
        assert [(user["id"], user["is_manager"]) for user in users] == [(third["id"], True)]
