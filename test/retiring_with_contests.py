#!/usr/bin/env python3
"""Retires a host whose contests have outlasted their settings, and tries one that has too many."""
from client import add_host, call, check_in, every, replace_layer, restart, running_server, undo


def contest(host, key, generation, value):
    """Replaces the company's settings with new ones, and has the host undo each three times."""
    names = replace_layer("company", f"g{generation}.", 1)
    assert len(undo(host, key, dict.fromkeys(names, value), times=3)["left_alone"]) == 1000


def retired():
    key = add_host("h")
    for generation in range(8):
        contest("h", key, generation, "x" * 4000)
    assert len(every("/contests?host=h", "contests")) == 8000
    call("DELETE", "/hosts/h", status=204)

    restart()
    assert every("/contests?host=h", "contests") == []
    released = every("/contests/released?host=h", "contests")
    assert len(released) == 8000
    assert all([one["found"] for one in past["reversals"]] == ["x" * 4000] * 3 for past in released)


def too_many():
    key = add_host("old")
    for generation in range(19):
        contest("old", key, generation, "x" * 4000)

    # It can't be retired, and that changes nothing. Its key still gets it corrections.
    lists = ["/hosts?", "/keys?", "/contests/released?host=old", "/differences/ended?host=old"]
    before = [call("GET", path) for path in lists]
    refusal = call("DELETE", "/hosts/old", status=409)
    assert refusal["error"] == "too_many_contests" and "Release some" in refusal["message"]
    assert [call("GET", path) for path in lists] == before
    call("PUT", "/layers/company", {"settings": {"port": {"set": 22}}})
    assert len(check_in("old", key, {})["corrections"]) == 1


with running_server():
    retired()
    too_many()
