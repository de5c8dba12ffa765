#!/usr/bin/env python3
"""A trace of 1 GiB that's nearly all one value is read in a small part of that memory."""
from harness import HEADER, MAX_TRACE_BYTES, Project, Server, group

with Server() as server:
    project = Project([group("wide", [4])])
    start, end = HEADER + b"#0 0c b", b"11 0 #5 1c"
    blocks, rest = divmod(MAX_TRACE_BYTES - len(start) - len(end), 1 << 20)

    run = project.upload("widest", [start] + [b"0" * (1 << 20)] * blocks + [b"0" * rest + end])
    project.wait_for_runs()

    assert project.call("GET", f"/runs/{run}")["status"] == "accepted"
    bins = project.call("GET", f"{project.groups[0]}/coverage")["signals"][0]["bins"]
    assert [each["hits"] for each in bins] == [0, 0, 0, 1]
    assert server.peak_bytes() < MAX_TRACE_BYTES / 4, server.peak_bytes()
