#!/usr/bin/env python3
"""While one project's long traces are evaluated, another's runs are added and both can be compared."""
import time

from harness import HEADER, Server, plain_cycles, plain_project

with Server():
    busy, other = plain_project(500), plain_project(500)
    long_trace = plain_cycles(600_000)
    for number in range(12):
        busy.upload(f"long {number}", [HEADER, long_trace])
    time.sleep(3)
    for number in range(24):
        other.upload(f"short {number}", [HEADER, plain_cycles(10)])

    deadline = time.monotonic() + 60
    while other.has_queued_runs():
        assert time.monotonic() < deadline, "the short runs took over a minute"
        for project in [busy, other]:
            seconds = project.seconds_to_get("/comparison")
            assert seconds < 3, f"a comparison took {seconds:.1f} s"

    assert other.runs_and_samples() == [(24, 240)] * 500
