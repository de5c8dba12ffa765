#!/usr/bin/env python3
"""While one project's long traces are evaluated, another's runs are added and both can be compared."""
import time

from harness import Server, start_long_and_short_runs

with Server():
    busy, other = start_long_and_short_runs()
    deadline = time.monotonic() + 60
    while other.has_queued_runs():
        assert time.monotonic() < deadline, "the short runs took over a minute"
        for project in [busy, other]:
            seconds = project.seconds_to_get("/comparison")
            assert seconds < 3, f"a comparison took {seconds:.1f} s"

    assert other.runs_and_samples() == [(24, 240)] * 500
