#!/usr/bin/env python3
"""All that a project holds can be read, when it has the longest names that it may."""
from harness import HEADER, Project, Server, cycles, group


def wordy_group(name):
    """It nearly fills 64 KiB with signals that no trace has, and a report names each of them twice."""
    definition = group(name, [2] * 10 + [1] * 6)
    definition["signals"][0]["bins"][0]["kind"] = "illegal"
    for signal in definition["signals"][1:]:
        signal["name"] += "\x01" * 700  # JSON takes six bytes for each.
    return definition


with Server():
    project = Project([wordy_group(f"g{n}") for n in range(500)])
    run = project.upload("a", [HEADER, cycles(1)])
    project.wait_for_runs()

    last = project.groups[-1]
    assert project.call("GET", last)["signals"][15]["name"] == wordy_group("")["signals"][15]["name"]
    assert len(project.call("GET", f"{last}/coverage")["signals"]) == 16
    assert len(project.call("GET", f"{last}/cross-bins?limit=1000")["items"]) == 1000
    assert len(project.call("GET", "/comparison")["groups"]) == 500
    assert project.call("GET", "/runs")["items"][0]["status"] == "failed"
    samples = project.call("GET", f"/runs/{run}")["report"]["illegal_samples"]
    assert [(each["time"], len(each["values"])) for each in samples] == [(5, 16)] * 500
