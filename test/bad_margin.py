#!/usr/bin/env python3
"""Expects a margin that isn't allowed to stop the built server before it makes its data folder."""
from pathlib import Path

from built_server import start

for margin in ["-1", "0.0001", "0.00001", "1000000.001", "wide", "100um", "NaN", ""]:
    server = start(FOCUS_MARGIN=margin)
    try:
        assert server.wait(30) == 2, margin
        assert "FOCUS_MARGIN" in Path("server.log").read_text(), margin
        assert not Path("data").exists(), margin
    finally:
        server.kill()
