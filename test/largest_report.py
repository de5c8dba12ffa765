#!/usr/bin/env python3
"""A failed run's report can be read, when its project has the longest names that it may."""
from harness import HEADER, Project, Server, cycles, group


def wordy_group(name):
    """It nearly fills 64 KiB with signals that no trace has, and a report names each of them twice."""
    definition = group(name, [1] * 16)
    definition["signals"][0]["bins"][0]["kind"] = "illegal"
    for signal in definition["signals"][1:]:
        signal["name"] += "\x01" * 710  # JSON takes six bytes for each.
    return definition


with Server():
    project = Project()
    ids = [project.call("POST", "/groups", wordy_group(f"g{n}"))["id"] for n in range(500)]
    run = project.upload("a", [HEADER, cycles(1)])
    project.wait_for_runs()

    samples = project.call("GET", f"/runs/{run}")["report"]["illegal_samples"]
    assert [(each["time"], len(each["values"])) for each in samples] == [(5, 16)] * 500
