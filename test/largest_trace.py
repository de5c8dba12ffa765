#!/usr/bin/env python3
"""A trace of 1 GiB is counted once, though the server is killed while it evaluates it."""
import time

from harness import HEADER, Project, Server, condition, cycles, edge_counts, group

MAX_TRACE_BYTES = 1 << 30

with Server() as server:
    project = Project()
    group_id = project.call("POST", "/groups", group("digits", [10] * 5))["id"]
    settled = {"all_of": [condition("s0", [(0, 9)], for_edges=1_000_000)]}
    settled_id = project.call("POST", "/groups", {**group("settled", [10]), "sample_when": settled})["id"]
    block = cycles(100_000, prefix="@@@")
    blocks, padding = divmod(MAX_TRACE_BYTES - len(HEADER), len(block))

    def trace():
        yield HEADER
        for n in range(blocks):
            yield block.replace(b"@@@", b"%03d" % n)
        yield b"\n" * padding

    run = project.upload("largest", trace())
    time.sleep(1)
    server.kill()
    server.start()
    project.wait_for_runs()

    assert project.call("GET", f"/runs/{run}")["status"] == "accepted"
    coverage = project.call("GET", f"/groups/{group_id}/coverage")
    assert (coverage["runs"], coverage["samples"]) == (1, blocks * 100_000), coverage
    assert coverage["cross"] == {"hit": 100_000, "total": 100_000}
    last_page = project.call("GET", f"/groups/{group_id}/cross-bins?after=98999&limit=1000")
    assert [item["hits"] for item in last_page["items"]] == [blocks] * 1000
    assert edge_counts(project.call("GET", f"/groups/{settled_id}/coverage")) == (blocks * 100_000 - 999_999, 999_999, 0)
