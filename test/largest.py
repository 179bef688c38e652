#!/usr/bin/env python3
"""Runs the built server with the largest layers and reports that it accepts, and with a kill."""
import time
from collections import Counter

from client import add_host, call, check_in, days_ahead, every, in_parallel, issue_key, pages
from client import restart, running_server, undo, write_layers

ROLES = [f"r{n}" for n in range(10)]
LAYERS = ["company", "site/oslo", *(f"role/{role}" for role in ROLES), "host/big"]
LISTS = ["/layers", "/hosts", "/conflicts", "/exceptions", "/keys"]
LISTS += ["/contests", "/contests/released", "/differences", "/differences/ended"]


def values(corrections):
    return {correction["setting"]: correction["value"] for correction in corrections}


def preview(layer, settings, cursor="", status=200):
    return call("POST", f"/layers/{layer}/preview?limit=200&from={cursor}", {"settings": settings}, status=status)


def most_settings(key):
    # Replacing every setting at once ends as many differences as it opens.
    for padding, status in [("w", 201), ("x", 200)]:
        write_layers(LAYERS, lambda n: {f"{n}.{i}".ljust(110, padding): {"set": i} for i in range(1000)}, [status])
        restart()
        answer = check_in("big", key, {})
        corrections = answer["corrections"]
        assert len(corrections) == 13_000
    assert len(call("GET", "/hosts/big/settings")["settings"]) == 13_000
    assert check_in("big", key, values(corrections), corrections)["corrections"] == []
    assert call("POST", "/hosts/big/check-ins", {"actual": {}}, key, 429)["error"] == "too_many_differences"
    restart()
    assert len(undo("big", key, {}, times=3, answer=answer)["left_alone"]) == 13_000
    assert len(every("/contests?host=big", "contests")) == 13_000
    call("DELETE", "/hosts/big", status=204)


def fullest_records(key):
    # No one report can hold a large value for every setting, but the records add up over several.
    write_layers(LAYERS, lambda n: {f"{n}.{i}".ljust(110, "y"): {"set": i} for i in range(1000)}, [200])
    actual = values(call("GET", "/hosts/big/settings")["settings"])
    names = list(actual)
    for at in range(0, len(names), 1500):
        large = dict.fromkeys(names[at : at + 1500], "x" * 4090)
        undo("big", key, actual | large, times=3)
        actual |= dict.fromkeys(large, "wrong")
    assert len(every("/contests?host=big", "contests")) == 13_000
    call("DELETE", "/hosts/big", status=204)


def longest_lists(n):
    return {"list": {"extend": [f"{n * 16_000 + i:x}" for i in range(16_000)]}}


def longest_list(key):
    write_layers(LAYERS, longest_lists, [200])
    corrections = check_in("big", key, {"list": "x" * 8_000_000})["corrections"]
    assert len(corrections[0]["value"]) == 208_000
    assert check_in("big", key, values(corrections))["corrections"] == []
    assert len(call("GET", "/hosts/big/settings")["settings"][0]["trace"]) == 13


def most_conflicts():
    write_layers(LAYERS, lambda n: {f"s{i}": {"set": n} for i in range(1000)}, [200])
    assert len(call("GET", "/conflicts")["hosts"][0]["settings"]) == 1000


def over_the_limits():
    call("PUT", "/layers/company", {"settings": {f"s{i}": {"set": 1} for i in range(1001)}}, status=400)
    preview("company", {f"s{i}": {"set": 1} for i in range(1001)}, status=400)
    preview("company", {"s": {"set": "x" * (128 << 10)}}, status=413)
    call("PUT", "/hosts/big", {"site": "a", "roles": ROLES + ["more"], "team": "a"}, status=400)


def fleet():
    write_layers(LAYERS, lambda n: {f"s{n}.{i}": {"set": i} for i in range(50)}, [200])

    def converge(n):
        key = add_host(f"h{n}", ROLES[:2])
        corrections = check_in(f"h{n}", key, {})["corrections"]
        assert len(corrections) == 200
        assert check_in(f"h{n}", key, values(corrections), corrections)["corrections"] == []

    in_parallel(converge, range(200))
    assert every("/conflicts?", "hosts") == []


def request_exceptions(hosts):
    """A new owner makes a request for each of these, several at once. Counts the statuses."""
    key = issue_key("bo", {"owner": "shop"})
    terms = {"setting": "s0.0", "reason": "x" * 2000, "until": days_ahead(365)}

    def request(host):
        return call("POST", "/exceptions", terms | {"host": host}, key, status=None)

    return Counter(in_parallel(request, hosts))


def most_exceptions():
    # An owner can cover a large team, but no more than that in a day. One comes back every 17 s.
    statuses = request_exceptions([f"h{n % 200}" for n in range(5100)])
    assert 5000 <= statuses[201] <= 5010 and set(statuses) == {201, 429}, statuses

    # Nor can requests pile up on one host, from day to day or from key to key.
    key = add_host("busy")
    assert request_exceptions(["busy"] * 1500) == {201: 1500}
    assert request_exceptions(["busy"] * 600) == {201: 500, 409: 100}
    assert len(check_in("busy", key, {})["corrections"]) == 100
    call("DELETE", "/hosts/busy", status=204)
    assert len(every("/exceptions?host=busy&status=canceled", "exceptions")) == 2000


def large_fleet():
    for n in range(200):
        call("PUT", f"/hosts/h{n}", {"site": "oslo", "roles": ROLES, "team": "shop"})
    for entries_of in [
        longest_lists,
        lambda n: {f"{n}.{i}".ljust(110, "z"): {"set": i} for i in range(1000)},
        lambda n: {f"s{i}": {"extend": [f"{n}.{j}" for j in range(14)]} for i in range(1000)},
        lambda n: {f"s{i}": {"set": n} for i in range(1000)},
    ]:
        write_layers(LAYERS, entries_of, [200])
        for path in LISTS:
            began = time.monotonic()
            call("GET", f"{path}?limit=200")
            assert time.monotonic() - began < 5, path

        began = time.monotonic()
        assert preview(LAYERS[2], entries_of(2))["hosts"] == []
        assert preview("company", {"new": {"set": 1}})["hosts"][0]["host"] == "big"
        assert time.monotonic() - began < 10

    # Pages that end early skip no host.
    write_layers(LAYERS, lambda n: {"padding": {"set": "x" * 20_000}, "s": {"set": n}}, [200])
    assert len(every("/conflicts?", "hosts")) == 201
    previews = pages(lambda cursor: preview("company", {"new": {"set": 1}}, cursor))
    hosts = [found["host"] for page in previews for found in page["hosts"]]
    assert hosts == sorted(["big", *(f"h{n}" for n in range(200))])


def largest_versions():
    settings = {f"{i}".ljust(110, "v"): {"set": i} for i in range(1000)}
    call("PUT", "/layers/role/old", {"settings": settings}, status=201)
    call("PUT", "/layers/role/old", {"settings": {"list": {"set": [""] * 43_000}}})
    for latest in range(2, 250):
        call("POST", f"/layers/role/old/restore?based_on={latest}", {"version": 2})
    listed = every("/layers/role/old/versions?", "versions")
    assert [one["version"] for one in listed] == list(range(250, 0, -1))
    assert call("GET", "/layers/role/old?version=1")["settings"] == settings


with running_server():
    most_settings(add_host("big", ROLES))
    fullest_records(add_host("big", ROLES))
    agent_key = add_host("big", ROLES)
    longest_list(agent_key)
    most_conflicts()
    over_the_limits()
    fleet()
    most_exceptions()
    large_fleet()
    largest_versions()

    restart()
    assert len(every("/differences/ended?host=big", "differences")) == 4 * 13_000 + 1
    assert len(every("/differences/ended?host=h199", "differences")) == 200
