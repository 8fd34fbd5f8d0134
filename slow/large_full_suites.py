#!/usr/bin/env python3
"""Runs test/full_suites.py's first check for 10,000 people. Run it as large_renewals.py says."""
import os
import sys

sys.path.insert(0, os.path.join(os.path.dirname(__file__), "..", "test"))
from built_server import running
from full_suites import check_ten_suites

with running() as server:
    check_ten_suites(server, people=10_000)
