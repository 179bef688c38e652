#!/usr/bin/env python3
"""Runs the built server with a host whose released contests come to more than its memory."""
import os
from concurrent.futures import ThreadPoolExecutor

from client import add_host, call, check_in, kill, restart, start, stop

SETTINGS = [f"s{i}" for i in range(1000)]
VALUE, NOTE = "x" * 4000, "n" * 2000


def contest_and_release(agent, owner):
    def release(setting):
        call("POST", "/contests/release", {"host": "h", "setting": setting, "note": NOTE}, owner)

    corrections = []
    for _ in range(4):
        corrections = check_in("h", agent, dict.fromkeys(SETTINGS, VALUE), corrections)["corrections"]
    with ThreadPoolExecutor(8) as pool:
        list(pool.map(release, SETTINGS))


def count_released():
    count, cursor = 0, ""
    while cursor is not None:
        page = call("GET", f"/contests/released?host=h&limit=200&from={cursor}")
        for past in page["contests"]:
            assert [one["found"] for one in past["reversals"]] == [VALUE] * 3 and past["note"] == NOTE
        count, cursor = count + len(page["contests"]), page.get("next")
    return count


def run(memory, rounds):
    os.environ["STET_MEMORY"] = memory
    start()
    try:
        call("PUT", "/layers/company", {"settings": dict.fromkeys(SETTINGS, {"set": 1})}, status=201)
        agent, other = add_host("h", []), add_host("other", [], team="bank")
        owner = call("POST", "/keys", {"holder": "olga", "grant": {"owner": "shop"}}, status=201)["key"]
        for done in range(1, rounds + 1):
            contest_and_release(agent, owner)
            if done % 20 == 0:
                restart()

        assert len(check_in("other", other, dict.fromkeys(SETTINGS, 1) | {"s0": 2})["corrections"]) == 1
        assert count_released() == rounds * 1000
        assert stop() == 0
    finally:
        kill()


if __name__ == "__main__":
    run("384M", 20)
