#!/usr/bin/env python3
"""Runs two of the scripts' checks with more memory, which takes several minutes.

After `stet build`, start this in an empty folder, with tmp/main's path in PROGRAM and a free PORT.
"""
import pathlib
import sys

sys.path.insert(0, str(pathlib.Path(__file__).resolve().parent.parent / "test"))
from restarts import check_every_limit
from run import check_any_results, run

run(check_any_results(seed=1, copies=2, memory="192M"))
run(check_every_limit(seed=3, name_size=1, megabytes=512, last_position=1_000_000), seconds=1_200)
