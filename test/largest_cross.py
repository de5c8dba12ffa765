#!/usr/bin/env python3
"""Coverage for a group with 100,000 cross bins comes within a second, with each bin's figures."""
from harness import HEADER, Project, Server, cycles, group


def crosses(project, path):
    """The quickest of several turns leaves out what else the machine was doing."""
    turns = [project.seconds_to_get(f"{path}/coverage") for _ in range(5)]
    assert min(turns) < 1, turns
    signals = project.call("GET", f"{path}/coverage")["signals"]
    return [[(each["cross"]["hit"], each["cross"]["total"]) for each in signal["bins"]] for signal in signals]


with Server():
    # The second has the most signals and rules. The trace has no s5, so none of its cross bins is hit.
    rules = [{"name": "r", "kind": "ignored", "when": {"s4": ["9"]}}] + [
        {"name": "r", "kind": "illegal", "when": {"s4": ["9"], "s15": ["0"]}}
    ] * 255
    project = Project([group("digits", [10] * 5), group("widest", [10] * 5 + [1] * 11, rules)])
    digits, widest = project.groups

    # It has every combination, except those in which s0 is 9.
    project.upload("a", [HEADER, cycles(90_000)])
    project.wait_for_runs()

    assert crosses(project, digits) == [[(10_000, 10_000)] * 9 + [(0, 10_000)]] + [[(9_000, 10_000)] * 10] * 4
    assert crosses(project, widest) == (
        [[(0, 9_000)] * 10] * 4 + [[(0, 10_000)] * 9 + [(0, 0)]] + [[(0, 90_000)]] * 11
    )
