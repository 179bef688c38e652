#!/usr/bin/env python3
"""Finds the fullest host that can be retired, for each shape of contest. It takes some minutes.

Run it in an empty folder, with PROGRAM, PORT and URL set as for the scripts in test/.
"""
import os
import pathlib
import sys
import tempfile

sys.path.append(str(pathlib.Path(__file__).parent.parent / "test"))
from client import add_host, call, check_in, days_ahead, every, in_parallel, restart, running_server
from client import undo, write_layers
from most_sources import LAYERS, ROLES, SITE, open_differences

# Each has the length of its names, a reported value, how many layers and settings in each are
# contested at once, and how many times over.
SHAPES = {
    "long texts": (0, "x" * 4090, 1, 1000, 11),
    "lists of empty texts": (0, [""] * 1360, 1, 300, 14),
    "lists of letters": (0, ["x"] * 1020, 1, 400, 12),
    "long names": (253, 2, 12, 470, 16),
    "tiny": (0, 2, 12, 1000, 11),
}


def replace_settings(prefix, name_size, layers, per_layer):
    """Returns the names of the new settings."""
    names = [[f"{prefix}.{n}.{i}".ljust(name_size, "s") for i in range(per_layer)] for n in range(layers)]
    write_layers(LAYERS[:layers], lambda n: dict.fromkeys(names[n], {"set": 1}))
    return sum(names, [])


def fill(host, name_size, value, layers, per_layer, generations):
    """Returns the settings that are contested."""
    key, contested = add_host(host, ROLES, SITE), []
    for generation in range(generations):
        restart()
        names = replace_settings(generation, name_size, layers, per_layer)
        undo(host, key, dict.fromkeys(names, value), times=3)
        contested += names

    # The same change has to close these differences and exceptions too.
    restart()
    check_in(host, key, dict.fromkeys(open_differences(host, key), "x" * 320))
    request = {"host": host, "setting": "s" * 255, "reason": "x" * 2000, "until": days_ahead(1)}
    in_parallel(lambda _: call("POST", "/exceptions", request, status=201), range(2000))
    return contested


def retire(host, contested):
    """A refusal has to say why, and releasing contests has to get past it."""

    def release(setting):
        call("POST", "/contests/release", {"host": host, "setting": setting, "note": "Old."})

    assert call("DELETE", f"/hosts/{host}", status=409)["error"] == "too_many_contests"
    left, status = list(contested), 409
    while status == 409:
        in_parallel(release, [left.pop() for _ in range(len(contested) // 200)])
        status = call("DELETE", f"/hosts/{host}", status=None)
    assert status == 204, status

    restart()
    assert every(f"/contests?host={host}", "contests") == []
    assert len(every(f"/contests/released?host={host}", "contests")) == len(contested)
    return len(left)


for shape, (name_size, *rest) in SHAPES.items():
    with tempfile.TemporaryDirectory(dir=".") as data:
        os.environ["DATA"] = data
        with running_server():
            host = "h".ljust(name_size, "h")
            print(f"{shape}: one retirement closed {retire(host, fill(host, name_size, *rest))}")
