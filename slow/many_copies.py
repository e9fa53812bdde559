#!/usr/bin/env python3
"""Runs test/previews.py's checks for longer, which takes several minutes.

After `stet build`, start this in an empty folder, with tmp/main's path in PROGRAM and a free PORT.
"""
import pathlib
import sys

sys.path.insert(0, str(pathlib.Path(__file__).resolve().parent.parent / "test"))
from previews import check_any_load, check_lagging_copies
from run import run

for is_full in [False, True]:
    run(check_lagging_copies(name_size=0, is_full=is_full, seconds=90), seconds=300)
run(check_any_load(seed=2, megabytes=128, wait="0s", seconds=70), seconds=300)
run(check_any_load(seed=3, megabytes=512, wait="5s", seconds=70), seconds=600)
