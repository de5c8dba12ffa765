#!/usr/bin/env python3
"""A block's trace takes little longer in a project that has 499 groups for other blocks."""
import time

from harness import HEADER, Project, Server, edge_counts, plain_cycles, plain_group

CYCLES = 2_000_000
TRACE = [HEADER, plain_cycles(CYCLES)]


def absent_group(number):
    definition = {**plain_group(f"block {number}"), "clock": f"b{number}.clk"}
    for signal in definition["signals"]:
        signal["name"] = f"b{number}.{signal['name']}"
    return definition


def new_project(others):
    project = Project()
    for definition in [plain_group("present")] + others:
        project.call("POST", "/groups", definition)
    return project


def cpu_seconds_for_run(server, project):
    """Unlike the time on the clock, it hardly depends on the scripts that run beside this one."""
    start = server.cpu_seconds()
    project.upload(f"run at {time.monotonic()}", TRACE)
    project.wait_for_runs()
    return server.cpu_seconds() - start


def coverage_of_first(project):
    return project.call("GET", f"/groups/{project.call('GET', '/groups')['items'][0]['id']}/coverage")


with Server() as server:
    others = [absent_group(number) for number in range(499)]
    alone, chip = new_project([]), new_project(others)

    turns = [[cpu_seconds_for_run(server, project) for project in [alone, chip]] for _ in range(3)]
    without, among = map(min, zip(*turns))
    assert among < 2 * without, turns

    assert coverage_of_first(chip) == coverage_of_first(alone)
    assert coverage_of_first(chip)["samples"] == 3 * CYCLES
    totals = [each["after"] for each in chip.call("GET", "/comparison?night=2999-01-01")["groups"][1:]]
    assert [(each["runs"], edge_counts(each)) for each in totals] == [(3, (0, 0, 0))] * 499
    run = chip.call("GET", "/runs")["items"][0]["id"]
    assert [each["missing_signals"] for each in chip.call("GET", f"/runs/{run}")["report"]["groups"][1:]] == [
        [each["clock"]] + [signal["name"] for signal in each["signals"]] for each in others
    ]
