#!/usr/bin/env python3
"""Requests exceptions for the largest role that fits, with the longest names and terms."""
import time
from concurrent.futures import ThreadPoolExecutor

from client import call, days_ahead, every, in_parallel, issue_key, register, restart, running_server

ROLE = "r" * 253
HOSTS = sorted(f"{n}".ljust(253, "h") for n in range(5000))
UNTIL = days_ahead(1)
BODY = {"role": ROLE, "setting": "s" * 255, "reason": "x" * 2000, "until": UNTIL}


def new_owner():
    return issue_key("o" * 253, {"owner": "shop"})


def request(owner):
    return call("POST", "/exceptions", BODY, owner, 201, idempotency_key="same")["exceptions"]


with running_server():
    in_parallel(lambda name: register(name, [ROLE]), HOSTS)

    # One more is too many for an administrator, but doesn't count for another team's owner.
    register("pay1", [ROLE], team="bank")
    assert call("POST", "/exceptions", BODY, status=409)["error"] == "too_many_hosts"
    owner = new_owner()
    first, *copies = in_parallel(request, [owner] * 4)
    assert [one["host"] for one in first] == HOSTS and copies == [first] * 3
    call("POST", "/exceptions", BODY, owner, 429)

    # Wherever the kill lands, the second owner's exceptions are all saved, or none are.
    second = new_owner()
    with ThreadPoolExecutor(1) as pool:
        pool.submit(request, second)
        time.sleep(0.1)
        restart()
    assert len(every("/exceptions?", "exceptions")) in (5000, 10_000)
    assert request(owner) == first and len(request(second)) == 5000
    assert len(every("/exceptions?", "exceptions")) == 10_000

    # Too many hosts comes before a full one.
    for_host = {"host": "pay1", "setting": "s", "reason": "x", "until": UNTIL}
    in_parallel(lambda _: call("POST", "/exceptions", for_host, status=201), range(2000))
    assert call("POST", "/exceptions", BODY, status=409)["error"] == "too_many_hosts"
    call("DELETE", f"/hosts/{HOSTS[0]}", status=204)
    assert call("POST", "/exceptions", BODY, status=409)["error"] == "too_many_open"
