#!/usr/bin/env python3
"""The totals are right after 64 runners upload 2,000 runs, some of which fail."""
from concurrent.futures import ThreadPoolExecutor

from harness import HEADER, Project, Server, cycles, group

with Server():
    rule = {"name": "fifty", "kind": "illegal", "when": {"s3": ["5"], "s4": ["0"]}}
    project = Project([group("digits", [1, 1, 1, 10, 10], [rule])])
    [digits] = project.groups

    # A run of over 50 cycles reaches the illegal bin.
    lengths = [n % 60 for n in range(2_000)]
    with ThreadPoolExecutor(64) as runners:
        list(runners.map(lambda n: project.upload(f"run {n}", [HEADER, cycles(lengths[n])]), range(len(lengths))))
    project.wait_for_runs()

    accepted = [length for length in lengths if length <= 50]
    assert project.call("GET", f"{digits}/coverage")["runs"] == len(accepted)
    hits = [item["hits"] for item in project.call("GET", f"{digits}/cross-bins")["items"]]
    assert hits == [sum(length > n for length in accepted) for n in range(100)]
