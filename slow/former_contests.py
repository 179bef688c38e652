#!/usr/bin/env python3
"""Runs the built server with a host whose contests on former settings would fill its memory.

Run it in an empty folder, with PROGRAM, PORT and URL set as for the scripts in test/.
"""
import pathlib
import sys

sys.path.append(str(pathlib.Path(__file__).parent.parent / "test"))
from client import add_host, check_in
from former_settings import LARGE, replace_site, run, undo


def contested():
    key, other = add_host("h", []), add_host("other", [], team="bank")
    for generation in range(14):
        assert len(undo("h", key, replace_site(f"g{generation}.", 1), LARGE, 3)["left_alone"]) == 1000
    replace_site("p", 22)
    for host, its_key in [("h", key), ("other", other)]:
        assert len(check_in(host, its_key, {})["corrections"]) == 1000


run(contested)
