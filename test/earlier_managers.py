#!/usr/bin/env python3
"""Opens data with two managers, from before a manager could be removed, and hands over to a third.

The build of commit bcbf067 wrote two_managers/. Don't record it again, since a later build would
rank the second manager above the first.
"""
import json
import shutil
import urllib.error
from contextlib import contextmanager
from pathlib import Path

from built_server import call, logged, start


@contextmanager
def serving(name):
    server = start(MANAGER_EMAIL=f"{name}@example.com", MANAGER_PASSWORD=f"{name} password")
    try:
        logged("listening")
        yield
        server.terminate()
        assert server.wait(30) == 0
    finally:
        server.kill()


def log_in(name):
    login = {"email": f"{name}@example.com", "password": f"{name} password"}
    return json.loads(call("/login", login))


def remove(by, whom):
    """Returns the status of a refusal, or "removed"."""
    try:
        assert call(f"/users/{whom['id']}", token=by["token"], method="DELETE") == b""
    except urllib.error.HTTPError as refusal:
        return refusal.code
    return "removed"


shutil.copytree(Path(__file__).parent / "two_managers", "data")

# Naming one of them again doesn't put them above the other.
for name in ["second", "first"]:
    with serving(name):
        first, second = log_in("first"), log_in("second")
        assert (remove(first, second), remove(second, first)) == (403, 403)

with serving("third"):
    third = log_in("third")
    assert (remove(first, third), remove(second, third)) == (403, 403)
    assert (remove(third, first), remove(third, second)) == ("removed", "removed")

for name in ["first", "second"]:
    with serving(name):
        users = json.loads(call("/users", token=third["token"]))["users"]
        assert [(user["id"], user["is_manager"]) for user in users] == [(third["id"], True)]
