#!/usr/bin/env python3
"""Expects DATA_THERE=1 to stop the built server if it has no store, and to let it open a copy."""
from built_server import expect_bad_setting, expect_replies, restore, serving

expect_bad_setting("DATA_THERE", "1")

replies = restore("before_instruments")
with serving(DATA_THERE="1"):
    expect_replies(replies)
