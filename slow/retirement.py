#!/usr/bin/env python3
"""Finds the fullest host that can be retired, for each shape of contest. It takes some minutes.

Run it in an empty folder, with PROGRAM, PORT and URL set as for the scripts in test/.
"""
import os
import pathlib
import shutil
import sys
import tempfile
import time
from concurrent.futures import ThreadPoolExecutor

sys.path.append(str(pathlib.Path(__file__).parent.parent / "test"))
from client import call, check_in, every, kill, restart, start
from most_sources import LAYERS, add_host, open_differences

# Each has the length of its names, a reported value, how many layers and settings in each are
# contested at once, and how many times over.
SHAPES = {
    "long texts": (0, "x" * 4090, 1, 1000, 11),
    "lists of empty texts": (0, [""] * 1360, 1, 300, 14),
    "lists of letters": (0, ["x"] * 1020, 1, 400, 12),
    "long names": (253, 2, 12, 470, 16),
    "tiny": (0, 2, 12, 1000, 11),
}


def write_layers(prefix, name_size, layers, per_layer):
    names = []
    for n, layer in enumerate(LAYERS[:layers]):
        settings = {f"{prefix}.{n}.{i}".ljust(name_size, "s"): {"set": 1} for i in range(per_layer)}
        assert call("PUT", f"/layers/{layer}", {"settings": settings}, status=None) in (200, 201)
        names += settings
    return names


def fill(host, name_size, value, layers, per_layer, generations):
    """Returns the settings that are contested."""
    key, contested = add_host(host), []
    for generation in range(generations):
        restart()
        names, corrections = write_layers(generation, name_size, layers, per_layer), []
        for _ in range(4):
            corrections = check_in(host, key, dict.fromkeys(names, value), corrections)["corrections"]
        contested += names

    # The same change has to close these differences and exceptions too.
    restart()
    check_in(host, key, dict.fromkeys(open_differences(host, key), "x" * 320))
    until = time.strftime("%Y-%m-%dT%H:%M:%SZ", time.gmtime(time.time() + 86_400))
    request = {"host": host, "setting": "s" * 255, "reason": "x" * 2000, "until": until}
    with ThreadPoolExecutor(8) as pool:
        list(pool.map(lambda _: call("POST", "/exceptions", request, status=201), range(2000)))
    return contested


def retire(host, contested):
    """A refusal has to say why, and releasing contests has to get past it."""

    def release(setting):
        call("POST", "/contests/release", {"host": host, "setting": setting, "note": "Old."})

    assert call("DELETE", f"/hosts/{host}", status=409)["error"] == "too_many_contests"
    left, status = list(contested), 409
    while status == 409:
        with ThreadPoolExecutor(8) as pool:
            list(pool.map(release, [left.pop() for _ in range(len(contested) // 200)]))
        status = call("DELETE", f"/hosts/{host}", status=None)
    assert status == 204, status

    restart()
    assert every(f"/contests?host={host}", "contests") == []
    assert len(every(f"/contests/released?host={host}", "contests")) == len(contested)
    return len(left)


for shape, (name_size, *rest) in SHAPES.items():
    os.environ["DATA"] = tempfile.mkdtemp(dir=".")
    start()
    try:
        host = "h".ljust(name_size, "h")
        print(f"{shape}: one retirement closed {retire(host, fill(host, name_size, *rest))}")
    finally:
        kill()
        shutil.rmtree(os.environ["DATA"])
