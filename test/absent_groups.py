#!/usr/bin/env python3
"""A block's trace takes little longer in a project that has 499 groups which it gives no edge."""
import time

from harness import HEADER, Project, Server, condition, edge_counts, plain_cycles, plain_group

CYCLES = 2_000_000

# s4 is given a value once, and the idle signals never are.
IDLE = "".join(f"$var wire 1 i{n} idle{n} $end\n" for n in range(499)).encode()
TRACE = [IDLE, HEADER, b"b0 4\n", plain_cycles(CYCLES)]
DECLARED = {"clk", "s0", "s1", "s2", "s3", "s4"} | {f"idle{n}" for n in range(499)}


def absent_group(number):
    definition = {**plain_group(f"block {number}"), "clock": f"b{number}.clk"}
    for signal in definition["signals"]:
        signal["name"] = f"b{number}.{signal['name']}"
    return definition


def gated_group(number):
    conditions = [condition(f"b{number}.c{at}", [(1, 1)], for_edges=at + 1) for at in range(16)]
    return {**absent_group(number), "sample_when": {"all_of": conditions[:8], "any_of": conditions[8:]}}


def idle_group(number):
    """The trace has its signals, and its clock is stopped, undriven or missing."""
    return {**plain_group(f"block {number}"), "clock": ["s4", f"idle{number}", f"b{number}.clk"][number % 3]}


def missing_signals(definition):
    conditions = [each for listed in definition.get("sample_when", {}).values() for each in listed]
    names = [each["name"] for each in definition["signals"]] + [each["signal"] for each in conditions]
    return [name for name in [definition["clock"]] + names if name not in DECLARED]


def cpu_seconds_for_run(server, project):
    """Unlike the time on the clock, it hardly depends on the scripts that run beside this one."""
    start = server.cpu_seconds()
    project.upload(f"run at {time.monotonic()}", TRACE)
    project.wait_for_runs()
    return server.cpu_seconds() - start


def coverage_of_first(project):
    return project.call("GET", f"{project.groups[0]}/coverage")


def check(server, others):
    alone, chip = Project([plain_group("present")]), Project([plain_group("present")] + others)
    turns = [[cpu_seconds_for_run(server, project) for project in [alone, chip]] for _ in range(3)]
    without, among = map(min, zip(*turns))
    assert among < 2 * without, (others[0], turns)

    assert coverage_of_first(chip) == coverage_of_first(alone)
    assert coverage_of_first(chip)["samples"] == 3 * CYCLES
    assert [(each["runs"], edge_counts(each)) for each in chip.totals()[1:]] == [(3, (0, 0, 0))] * 499
    run = chip.call("GET", "/runs")["items"][0]["id"]
    reported = chip.call("GET", f"/runs/{run}")["report"]["groups"][1:]
    assert [each["missing_signals"] for each in reported] == [missing_signals(each) for each in others]


with Server() as server:
    for kind in [absent_group, gated_group, idle_group]:
        check(server, [kind(number) for number in range(499)])
