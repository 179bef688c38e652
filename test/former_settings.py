#!/usr/bin/env python3
"""Runs the built server with a host that has undone 14,000 former settings twice each."""
import os
import time

from client import add_host, call, check_in, every, kill, restart, start, stop

LARGE = [""] * 1360


def replace_site(prefix, value):
    names = [f"{prefix}{i}" for i in range(1000)]
    settings = dict.fromkeys(names, {"set": value})
    assert call("PUT", "/layers/site/oslo", {"settings": settings}, status=None) in (200, 201)
    return names


def undo(host, key, names, value, times):
    """Returns the last answer."""
    answer = {"corrections": []}
    for _ in range(1 + times):
        answer = check_in(host, key, dict.fromkeys(names, value), answer["corrections"])
    return answer


def quickest_check_in(host, key, names):
    seconds = []
    for _ in range(10):
        began = time.monotonic()
        assert len(check_in(host, key, dict.fromkeys(names, 80))["corrections"]) == 1000
        seconds.append(time.monotonic() - began)
    return min(seconds)


def undone_twice():
    key = add_host("h", [])
    for generation in range(14):
        undo("h", key, replace_site(f"g{generation}.", 1), LARGE, 2)

    names = replace_site("p", 22)
    assert quickest_check_in("h", key, names) < 5 * quickest_check_in("new", add_host("new", []), names)

    # Their reversals still count when they come back.
    restart()
    assert len(undo("h", key, replace_site("g0.", 1), 2, 1)["left_alone"]) == 1000
    contests = every("/contests?host=h", "contests")
    assert len(contests) == 1000
    assert all([one["found"] for one in contest["reversals"]] == [LARGE, LARGE, 2] for contest in contests)
    call("DELETE", "/hosts/h", status=204)


def run(scene):
    os.environ["STET_MEMORY"] = "2G"
    start()
    try:
        scene()
        assert stop() == 0
    finally:
        kill()


if __name__ == "__main__":
    run(undone_twice)
