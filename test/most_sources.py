#!/usr/bin/env python3
"""Runs the built server with a host whose differences have the most sources, with the longest names."""
from client import add_host, call, check_in, restart, running_server, write_layers

HOST, SITE = "h" * 253, "s" * 253
ROLES = [f"{n}".ljust(253, "r") for n in range(10)]
LAYERS = ["company", f"site/{SITE}", *(f"role/{role}" for role in ROLES)]
ROUNDS = 24


def spread_over_layers(host, spread, shared):
    """Each setting in `spread` goes in one of the host's 13 layers, and those in `shared` go in all."""
    layers = LAYERS + [f"host/{host}"]
    write_layers(layers, lambda n: {name: {"extend": []} for name in spread[n::13] + shared})


def open_differences(host, key):
    """Each difference begins in all 13 layers, and then goes on in one, to make room for more."""
    names = []
    for generation in range(ROUNDS):
        new = [f"{generation}.{i}".ljust(110, "x") for i in range((13_000 - len(names)) // 13)]
        spread_over_layers(host, names, new)
        names += new
        assert len(check_in(host, key, {})["corrections"]) == len(names)
    return names


def most_sources():
    agent_key = add_host(HOST, ROLES, SITE)
    assert len(open_differences(HOST, agent_key)) > 11_000
    restart()
    oldest = call("GET", "/differences?limit=200")["differences"][0]
    layers = LAYERS + [f"host/{HOST}"]
    assert oldest["first"]["sources"] == [{"layer": layer, "version": 1} for layer in layers]
    assert oldest["last"]["sources"] == [{"layer": "company", "version": ROUNDS}]

    # This ends them all and begins 13,000, with about the largest report that fitted without sources.
    replacements = [f"z{i}".ljust(110, "x") for i in range(13_000)]
    spread_over_layers(HOST, replacements, [])
    answer = check_in(HOST, agent_key, dict.fromkeys(replacements, [""] * 64))
    assert len(answer["corrections"]) == 13_000
    assert len(call("GET", "/differences/ended?limit=200")["differences"][0]["first"]["sources"]) == 13
    call("DELETE", f"/hosts/{HOST}", status=204)


if __name__ == "__main__":
    with running_server():
        most_sources()
