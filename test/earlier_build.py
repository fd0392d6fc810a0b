#!/usr/bin/env python3
"""Reruns plans that an earlier build saved, and expects that build's replies, byte for byte.

The build of commit 7e161b5 wrote first_build/store. Each line of first_build/replies.txt is a path,
a space, and what that build answered. The four plans have excess on both axes, heights that are
exactly halfway, a height at the limit, and focus points that are nearly in a line.

If this fails, users' saved plans have changed. Mend the code, and don't record them again.
"""
from built_server import expect_replies, restore, serving

replies = restore("first_build")
assert len(replies) == 9
with serving():
    expect_replies(replies)
