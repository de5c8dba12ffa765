#!/usr/bin/env python3
"""A project is sampled and compared when every group has as many conditions and ranges as it may."""
from harness import HEADER, Project, Server, condition, cycles, edge_counts, group

# Ranges that no digit is in, and that can't be merged. They nearly fill each definition's 64 KiB.
FILLER = [(n, n) for n in reversed(range(100, 440, 2))]


def gated_group(number):
    """It waits for 1,000 edges and skips an s4 over 4. It's sampled if s4 is 0, and else undecided."""
    all_of = [condition("s4", FILLER + [(0, 4)])] + [condition("s0", FILLER + [(0, 9)], 1_001)] * 7
    any_of = [condition("s4", FILLER + [(0, 0)]), condition(f"absent{number}", FILLER)]
    any_of += [condition("s1", FILLER + [(0, 9)], 1_000_000)] * 6
    return {**group(f"g{number}", [10] * 3), "sample_when": {"all_of": all_of, "any_of": any_of}}


with Server():
    project = Project([gated_group(number) for number in range(500)])
    run = project.upload("a", [HEADER, cycles(3_000)])
    project.wait_for_runs()

    reported = project.call("GET", f"/runs/{run}")["report"]["groups"]
    assert [each["missing_signals"] for each in reported] == [[f"absent{number}"] for number in range(500)]
    assert [edge_counts(each) for each in reported] == [(200, 2_000, 800)] * 500
    assert [edge_counts(each) for each in project.totals()] == [(200, 2_000, 800)] * 500
