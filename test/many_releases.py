#!/usr/bin/env python3
"""Runs the built server with a host whose released contests come to more than its memory."""
from client import add_host, call, check_in, each_listed, in_parallel, issue_key, restart, running_server, undo

SETTINGS = [f"s{i}" for i in range(1000)]
VALUE, NOTE = "x" * 4000, "n" * 2000


def contest_and_release(agent, owner):
    def release(setting):
        call("POST", "/contests/release", {"host": "h", "setting": setting, "note": NOTE}, owner)

    undo("h", agent, dict.fromkeys(SETTINGS, VALUE), times=3)
    in_parallel(release, SETTINGS)


def count_released():
    count = 0
    for past in each_listed("/contests/released?host=h", "contests"):
        assert [one["found"] for one in past["reversals"]] == [VALUE] * 3 and past["note"] == NOTE
        count += 1
    return count


def run(memory, rounds):
    with running_server(memory):
        call("PUT", "/layers/company", {"settings": dict.fromkeys(SETTINGS, {"set": 1})}, status=201)
        agent, other = add_host("h"), add_host("other", team="bank")
        owner = issue_key("olga", {"owner": "shop"})
        for done in range(1, rounds + 1):
            contest_and_release(agent, owner)
            if done % 20 == 0:
                restart()

        assert len(check_in("other", other, dict.fromkeys(SETTINGS, 1) | {"s0": 2})["corrections"]) == 1
        assert count_released() == rounds * 1000


if __name__ == "__main__":
    run("384M", 20)
