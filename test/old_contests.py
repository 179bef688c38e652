#!/usr/bin/env python3
"""Runs the built server with hosts whose contests have outlasted their settings."""
from client import add_host, call, check_in, every, kill, restart, start, stop


def contest(host, key, generation, value):
    """Replaces the company's settings with new ones, and has the host undo each three times."""
    names = [f"g{generation}.{i}" for i in range(1000)]
    settings = {name: {"set": 1} for name in names}
    assert call("PUT", "/layers/company", {"settings": settings}, status=None) in (200, 201)
    corrections = []
    for _ in range(4):
        answer = check_in(host, key, dict.fromkeys(names, value), corrections)
        corrections = answer["corrections"]
    assert len(answer["left_alone"]) == 1000


def retired():
    key = add_host("h", [])
    for generation in range(8):
        contest("h", key, generation, "x" * 4000)
    assert len(every("/contests?host=h", "contests")) == 8000
    call("DELETE", "/hosts/h", status=204)

    restart()
    assert every("/contests?host=h", "contests") == []
    released = every("/contests/released?host=h", "contests")
    assert len(released) == 8000
    assert all([one["found"] for one in past["reversals"]] == ["x" * 4000] * 3 for past in released)


def too_many():
    key = add_host("old", [])
    for generation in range(19):
        contest("old", key, generation, "x" * 4000)

    # It can't be retired, and that changes nothing. Its key still gets it corrections.
    lists = ["/hosts?", "/keys?", "/contests/released?host=old", "/differences/ended?host=old"]
    before = [call("GET", path) for path in lists]
    refusal = call("DELETE", "/hosts/old", status=409)
    assert refusal["error"] == "too_many_contests" and "Release some" in refusal["message"]
    assert [call("GET", path) for path in lists] == before
    call("PUT", "/layers/company", {"settings": {"port": {"set": 22}}})
    assert len(check_in("old", key, {})["corrections"]) == 1


start()
try:
    retired()
    too_many()
    assert stop() == 0
finally:
    kill()
