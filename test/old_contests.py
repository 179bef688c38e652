#!/usr/bin/env python3
"""Runs the built server with hosts whose contests have outlasted their settings."""
from client import add_host, call, check_in, kill, start, stop


def contest(host, key, generation, value, count=1000):
    """Replaces the company's settings with new ones, and has the host undo each three times."""
    names = [f"g{generation}.{i}" for i in range(count)]
    settings = {name: {"set": 1} for name in names}
    assert call("PUT", "/layers/company", {"settings": settings}, status=None) in (200, 201)
    corrections = []
    for _ in range(4):
        answer = check_in(host, key, dict.fromkeys(names, value), corrections)
        corrections = answer["corrections"]
    assert len(answer["left_alone"]) == count


def still_corrected():
    key = add_host("old", [])
    for generation in range(19):
        contest("old", key, generation, "x" * 4000)
    call("PUT", "/layers/company", {"settings": {"port": {"set": 22}}})
    assert len(check_in("old", key, {})["corrections"]) == 1


start()
try:
    still_corrected()
    assert stop() == 0
finally:
    kill()
