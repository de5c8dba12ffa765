#!/usr/bin/env python3
"""A trace of 1 GiB is counted once, though the server is killed while it evaluates it."""
import time

from harness import HEADER, MAX_TRACE_BYTES, Project, Server, condition, cycles, edge_counts, group

with Server() as server:
    when = {"all_of": [condition("s0", [(0, 9)], for_edges=1_000_000)]}
    project = Project([group("digits", [10] * 5), {**group("settled", [10]), "sample_when": when}])
    digits, settled = project.groups
    block = cycles(100_000, prefix="@@@")
    blocks, padding = divmod(MAX_TRACE_BYTES - len(HEADER), len(block))

    def trace():
        yield HEADER
        for n in range(blocks):
            yield block.replace(b"@@@", b"%03d" % n)
        yield b"\n" * padding

    run = project.upload("largest", trace())
    time.sleep(1)
    server.kill()
    server.start()
    project.wait_for_runs()

    assert project.call("GET", f"/runs/{run}")["status"] == "accepted"
    coverage = project.call("GET", f"{digits}/coverage")
    assert (coverage["runs"], coverage["samples"]) == (1, blocks * 100_000), coverage
    assert coverage["cross"] == {"hit": 100_000, "total": 100_000}
    last_page = project.call("GET", f"{digits}/cross-bins?after=98999&limit=1000")
    assert [item["hits"] for item in last_page["items"]] == [blocks] * 1000
    assert edge_counts(project.call("GET", f"{settled}/coverage")) == (blocks * 100_000 - 999_999, 999_999, 0)
