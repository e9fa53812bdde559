#!/usr/bin/env python3
"""Runs one of test/run.py's checks with more memory, which can take a minute to fill.

After `stet build`, start this in an empty folder, with tmp/main's path in PROGRAM and a free PORT.
"""
import pathlib
import sys

sys.path.insert(0, str(pathlib.Path(__file__).resolve().parent.parent / "test"))
from run import check_any_results, run

run(check_any_results(seed=1, copies=2, memory="192M"))
