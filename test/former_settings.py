#!/usr/bin/env python3
"""Runs the built server with a host that has undone 14,000 former settings twice each."""
import time

from client import add_host, call, check_in, every, replace_layer, restart, running_server, undo

LARGE = [""] * 1360


def quickest_check_in(host, key, names):
    seconds = []
    for _ in range(10):
        began = time.monotonic()
        assert len(check_in(host, key, dict.fromkeys(names, 80))["corrections"]) == 1000
        seconds.append(time.monotonic() - began)
    return min(seconds)


def undone_twice():
    key = add_host("h")
    for generation in range(14):
        undo("h", key, dict.fromkeys(replace_layer("site/oslo", f"g{generation}.", 1), LARGE), times=2)

    names = replace_layer("site/oslo", "p", 22)
    assert quickest_check_in("h", key, names) < 5 * quickest_check_in("new", add_host("new"), names)

    # Their reversals still count when they come back.
    restart()
    names = replace_layer("site/oslo", "g0.", 1)
    assert len(undo("h", key, dict.fromkeys(names, 2), times=1)["left_alone"]) == 1000
    contests = every("/contests?host=h", "contests")
    assert len(contests) == 1000
    assert all([one["found"] for one in contest["reversals"]] == [LARGE, LARGE, 2] for contest in contests)
    call("DELETE", "/hosts/h", status=204)


if __name__ == "__main__":
    with running_server(memory="2G"):
        undone_twice()
