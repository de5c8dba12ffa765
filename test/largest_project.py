#!/usr/bin/env python3
"""A project with as many groups and bins as it may have is sampled and compared."""
from harness import HEADER, Project, Server, cycles, group

with Server():
    project = Project()

    # 500 groups and 1,000,000 cross bins, with as many rules as a group can have.
    rules = [{"name": "r", "kind": "ignored", "when": {"s4": ["9"]}}] * 256
    shapes = [[10] * 5] * 9 + [[1, 1, 2, 10, 10]] * 490 + [[1, 2, 10, 10, 10]]
    ids = [project.call("POST", "/groups", group(f"g{n}", shape, rules))["id"] for n, shape in enumerate(shapes)]
    assert project.try_call("POST", "/groups", group("extra", [1]))[1]["code"] == "over_quota"

    for name in ["a", "b"]:
        project.upload(name, [HEADER, cycles(20_000)])
    project.wait_for_runs()

    compared = project.call("GET", "/comparison?night=2999-01-01&against=2000-01-01")["groups"]
    assert [each["after"]["samples"] for each in compared] == [40_000] * 500
    assert compared[0]["after"]["cross"] == {"hit": 18_000, "total": 90_000}
    changes = project.call("GET", f"/groups/{ids[0]}/comparison?against=2000-01-01&limit=1000")
    assert len(changes["changed_cross_bins"]["items"]) == 1000
