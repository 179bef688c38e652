#!/usr/bin/env python3
"""Checks that contests on former settings, which would fill the memory, stop no host's corrections.

Run it in an empty folder, with PROGRAM, PORT and URL set as for the scripts in test/.
"""
import pathlib
import sys

sys.path.append(str(pathlib.Path(__file__).parent.parent / "test"))
from client import add_host, check_in, replace_layer, running_server, undo
from former_settings import LARGE

with running_server(memory="2G"):
    key, other = add_host("h"), add_host("other", team="bank")
    for generation in range(14):
        names = replace_layer("site/oslo", f"g{generation}.", 1)
        assert len(undo("h", key, dict.fromkeys(names, LARGE), times=3)["left_alone"]) == 1000
    replace_layer("site/oslo", "p", 22)
    for host, its_key in [("h", key), ("other", other)]:
        assert len(check_in(host, its_key, {})["corrections"]) == 1000
