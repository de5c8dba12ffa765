#!/usr/bin/env python3
"""A project with as many groups and bins as it may have is sampled and compared."""
from harness import Project, Server, cycles, group

with Server():
    # 500 groups and 1,000,000 cross bins, with as many rules as a group can have.
    rules = [{"name": "r", "kind": "ignored", "when": {"s4": ["9"]}}] * 256
    shapes = [[10] * 5] * 9 + [[1, 1, 2, 10, 10]] * 490 + [[1, 2, 10, 10, 10]]
    project = Project([group(f"g{n}", shape, rules) for n, shape in enumerate(shapes)])
    assert project.try_call("POST", "/groups", group("extra", [1]))[1]["code"] == "over_quota"

    project.upload_runs(2, cycles(20_000))
    project.wait_for_runs()

    totals = project.totals("&against=2000-01-01")
    assert [each["samples"] for each in totals] == [40_000] * 500
    assert totals[0]["cross"] == {"hit": 18_000, "total": 90_000}
    changes = project.call("GET", f"{project.groups[0]}/comparison?against=2000-01-01&limit=1000")
    assert len(changes["changed_cross_bins"]["items"]) == 1000
