#!/usr/bin/env python3
"""Requests exceptions for the largest role that fits, with the longest names and terms."""
import time
from concurrent.futures import ThreadPoolExecutor

from client import call, every, kill, restart, start, stop

ROLE = "r" * 253
HOSTS = sorted(f"{n}".ljust(253, "h") for n in range(5000))
UNTIL = time.strftime("%Y-%m-%dT%H:%M:%SZ", time.gmtime(time.time() + 86_400))
BODY = {"role": ROLE, "setting": "s" * 255, "reason": "x" * 2000, "until": UNTIL}


def register(name, team="shop"):
    call("PUT", f"/hosts/{name}", {"site": "oslo", "roles": [ROLE], "team": team}, status=201)


def new_owner():
    return call("POST", "/keys", {"holder": "o" * 253, "grant": {"owner": "shop"}}, status=201)["key"]


def request(owner):
    return call("POST", "/exceptions", BODY, owner, 201, idempotency_key="same")["exceptions"]


start()
try:
    with ThreadPoolExecutor(8) as pool:
        list(pool.map(register, HOSTS))

    # One more is too many for an administrator, but doesn't count for another team's owner.
    register("pay1", team="bank")
    assert call("POST", "/exceptions", BODY, status=409)["error"] == "too_many_hosts"
    owner = new_owner()
    with ThreadPoolExecutor(4) as pool:
        first, *copies = pool.map(request, [owner] * 4)
    assert [one["host"] for one in first] == HOSTS and copies == [first] * 3
    call("POST", "/exceptions", BODY, owner, 429)

    # Wherever the kill lands, the second owner's exceptions are all saved, or none are.
    second = new_owner()
    with ThreadPoolExecutor(1) as pool:
        pool.submit(request, second)
        time.sleep(0.1)
        restart()
    assert len(every("/exceptions?", "exceptions")) in (5000, 10_000)
    assert request(owner) == first and len(request(second)) == 5000
    assert len(every("/exceptions?", "exceptions")) == 10_000

    # Too many hosts comes before a full one.
    for_host = {"host": "pay1", "setting": "s", "reason": "x", "until": UNTIL}
    with ThreadPoolExecutor(8) as pool:
        list(pool.map(lambda _: call("POST", "/exceptions", for_host, status=201), range(2000)))
    assert call("POST", "/exceptions", BODY, status=409)["error"] == "too_many_hosts"
    call("DELETE", f"/hosts/{HOSTS[0]}", status=204)
    assert call("POST", "/exceptions", BODY, status=409)["error"] == "too_many_open"
    assert stop() == 0
finally:
    kill()
