#!/usr/bin/env python3
"""Runs the built program, $PROGRAM, on a family far larger than a browser's."""
from room import Session, chain_application, write_silent_profile

write_silent_profile("data", sample_ms=500, helpers=299)
session = Session("data", chain_application(300, seconds=100), idle="3s", grace="2s").start()
session.expect_closed(60)
assert "300 processes at rest" in session.events()[-3], session.events()
