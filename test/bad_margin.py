#!/usr/bin/env python3
"""Expects a margin that isn't allowed to stop the built server before it makes its data folder."""
from built_server import expect_bad_setting

for margin in ["-1", "0.0001", "0.00001", "1000000.001", "wide", "100um", "NaN", ""]:
    expect_bad_setting("FOCUS_MARGIN", margin)
