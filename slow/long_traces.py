#!/usr/bin/env python3
"""Comparisons stay quick until the last long trace is added, and no evaluation loses its lease.

It takes minutes, so the gate leaves it out. After `stet build`, run it from the project's top:

    DATA=tmp/slow PORT=8090 PROGRAM=tmp/main PYTHONPATH=test kit/bin/with-database slow/long_traces.py
"""
import os
import time

from harness import Project, Server, plain_cycles, plain_groups, start_long_and_short_runs


def compare_until_added(awaited, projects):
    """Returns how long that took."""
    start, slowest = time.monotonic(), 0
    while awaited.has_queued_runs():
        for project in projects:
            for path in ["/comparison", "/comparison?own_runs_only=true"]:
                slowest = max(slowest, project.seconds_to_get(path))
        assert slowest < 3, f"a comparison took {slowest:.1f} s"
        time.sleep(0.5)

    seconds = time.monotonic() - start
    print(f"added after {seconds:.0f} s, and the slowest comparison took {slowest:.1f} s")
    return seconds


with Server():
    log_start = os.path.getsize("server.log")

    busy, other = start_long_and_short_runs()
    assert compare_until_added(other, [busy, other]) < 60
    assert other.runs_and_samples() == [(24, 240)] * 500
    compare_until_added(busy, [busy, other])
    assert busy.runs_and_samples() == [(12, 7_200_000)] * 500

    busy, idle = Project(plain_groups(500)), Project(plain_groups(100))
    busy.upload_runs(36, plain_cycles(300_000))
    compare_until_added(busy, [busy, idle])
    assert busy.runs_and_samples() == [(36, 10_800_000)] * 500

    with open("server.log", "rb") as log:
        assert b"lease" not in log.read()[log_start:]
