#!/usr/bin/env python3
"""Whatever makes one project's runs costly, another can be compared, and its short runs are added.

Run it as long_traces.py says.
"""
import time

from harness import HEADER, Project, Server, condition, group, plain_cycles, plain_group, plain_groups

RULES = [{"name": "r", "kind": "ignored", "when": {"s0": ["0"]}}] * 256
CONDITIONS = {"all_of": [condition("s0", [(n, n) for n in range(150)])] * 16}


def dense_edges(count):
    return "".join(f"#{n} {n % 2}c " for n in range(count)).encode()


# Each has its groups, its number of runs and their trace.
KINDS = {
    "the most rules": ([group(f"g{n}", [4] * 4, RULES) for n in range(500)], 12, plain_cycles(100_000)),
    "the most conditions": (
        [{**plain_group(f"g{n}"), "sample_when": CONDITIONS} for n in range(500)],
        12,
        plain_cycles(20_000),
    ),
    "the densest edges": ([group(f"g{n}", [1] * 16) for n in range(500)], 12, dense_edges(200_000)),
    "the most cross bins": ([group(f"g{n}", [10] * 5, RULES) for n in range(10)], 60, plain_cycles(200_000)),
    "the longest traces": (plain_groups(10), 12, plain_cycles(4_000_000)),
}

with Server():
    other, runs = Project(plain_groups(500)), 0
    for kind, (definitions, count, trace) in KINDS.items():
        busy = Project(definitions)
        busy.upload_runs(count, trace)

        to_compare, to_add = [], []
        while busy.has_queued_runs():
            to_compare.append(other.seconds_to_get("/comparison"))
            start, runs = time.monotonic(), runs + 1
            other.upload(f"run {runs}", [HEADER, plain_cycles(10)])
            other.wait_for_runs()
            to_add.append(time.monotonic() - start)

        print(f"{kind}: compared within {max(to_compare):.1f} s, and added within {max(to_add):.1f} s")
        assert max(to_compare) < 3 and max(to_add) < 10, kind

    assert other.runs_and_samples() == [(runs, 10 * runs)] * 500
