"""Starts and calls the built server, for the scripts beside this file."""
import json
import os
import subprocess
import time
import urllib.request

MANAGER = {"email": "manager@example.com", "password": "the manager's password"}
SETTINGS = {
    "SMTP": "log",
    "MAIL_FROM": "facility@example.com",
    "MANAGER_EMAIL": MANAGER["email"],
    "MANAGER_PASSWORD": MANAGER["password"],
}


def call(path, body=None, token=None, method=None):
    headers = {"Content-Type": "application/json"}
    if token:
        headers["Authorization"] = f"Bearer {token}"
    data = None if body is None else json.dumps(body).encode()
    request = urllib.request.Request(os.environ["URL"] + path, data, headers, method=method)
    with urllib.request.urlopen(request, timeout=60) as reply:
        return reply.read()


def logged(marker):
    """Waits for `marker` in the server's output, and returns the word after it."""
    for _ in range(600):
        with open("server.log") as log:
            _, found, rest = log.read().partition(marker)
        if found and "\n" in rest:
            return rest.split()[0].strip('"')
        time.sleep(0.05)
    raise TimeoutError(f"the server never printed {marker!r}")


def start(**settings):
    env = os.environ | SETTINGS | settings
    with open("server.log", "w") as log:
        return subprocess.Popen([os.environ["PROGRAM"]], env=env, stdout=log, stderr=log)
