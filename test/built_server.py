"""Starts, calls and stops the built server, for the scripts beside this file."""
import json
import os
import shutil
import subprocess
import time
import urllib.error
import urllib.request
from collections import namedtuple
from contextlib import contextmanager
from fractions import Fraction
from pathlib import Path

MANAGER = {"email": "manager@example.com", "password": "the manager's password"}
ANN = {"email": "ann@example.com", "password": "ann password"}  # as in the recorded stores
LOG = Path("server.log")

Refusal = namedtuple("Refusal", "status error message")


def call(path, body=None, token=None, method=None):
    """Returns the reply's bytes. A refusal fails the script."""
    headers = {"Content-Type": "application/json"}
    if token:
        headers["Authorization"] = f"Bearer {token}"
    data = None if body is None else json.dumps(body).encode()
    request = urllib.request.Request(os.environ["URL"] + path, data, headers, method=method)
    with urllib.request.urlopen(request, timeout=60) as reply:
        return reply.read()


def ask(path, body=None, token=None, method=None):
    """Like `call`, but reads the reply as JSON, with exact numbers."""
    return json.loads(call(path, body, token, method), parse_float=Fraction)


def refusal_of(path, body=None, token=None, method=None):
    """Like `call`, but returns the Refusal, or None if the request was accepted."""
    try:
        call(path, body, token, method)
    except urllib.error.HTTPError as refused:
        reply = json.load(refused)
        return Refusal(refused.code, reply["error"], reply["message"])
    return None


def log_in(account):
    """Returns their token."""
    return ask("/login", account)["token"]


def logged(marker):
    """Waits for `marker` in the server's output, and returns the word after it."""
    for _ in range(600):
        _, found, rest = LOG.read_text().partition(marker)
        if found and "\n" in rest:
            return rest.split()[0].strip('"')
        time.sleep(0.05)
    raise TimeoutError(f"the server never printed {marker!r}")


@contextmanager
def process(manager, settings):
    """Starts the server, and kills it if it's still running when the block ends."""
    usual = {
        "SMTP": "log",
        "MAIL_FROM": "facility@example.com",
        "MANAGER_EMAIL": manager["email"],
        "MANAGER_PASSWORD": manager["password"],
    }
    env = os.environ | usual | settings
    with LOG.open("w") as log:
        server = subprocess.Popen([os.environ["PROGRAM"]], env=env, stdout=log, stderr=log)
    try:
        yield server
    finally:
        server.kill()
        server.wait()


@contextmanager
def serving(manager=MANAGER, ends_in_crash=False, **settings):
    """Serves while the block runs. It then has to stop cleanly, unless it's meant to crash."""
    with process(manager, settings) as server:
        logged("listening")
        yield
        if not ends_in_crash:
            server.terminate()
            assert server.wait(30) == 0


def expect_bad_setting(name, value):
    """Expects the server to exit with 2 and name the setting, before it makes its data folder."""
    with process(MANAGER, {name: value}) as server:
        assert server.wait(30) == 2, value
    assert name in LOG.read_text(), value
    assert not Path("data").exists(), value


def restore(name):
    """Copies a recorded store to the data folder, and returns Ann's recorded replies by path."""
    recorded = Path(__file__).parent / name
    shutil.copytree(recorded / "store", "data")
    lines = (recorded / "replies.txt").read_bytes().splitlines()
    return {path.decode(): reply for path, reply in (line.split(b" ", 1) for line in lines)}


def expect_replies(replies):
    """Expects Ann to get these replies, byte for byte."""
    token = log_in(ANN)
    for path, expected in replies.items():
        reply = call(path, token=token)
        assert reply == expected, (path, reply)
