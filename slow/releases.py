#!/usr/bin/env python3
"""Releases 120,000 large contests on a server with 2 GB of memory. It takes some minutes.

Run it in an empty folder, with PROGRAM, PORT and URL set as for the scripts in test/.
"""
import pathlib
import sys

sys.path.append(str(pathlib.Path(__file__).parent.parent / "test"))
from many_releases import run

run("2G", 120)
