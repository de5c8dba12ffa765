#!/usr/bin/env python3
"""A group's rules add little to the time for which a look at its coverage holds up a core."""
from harness import Project, Server, group

# 16 signals and 100,000 cross bins. Only the last signal tells whether a rule applies.
SHAPE = [10] * 4 + [1] * 11 + [10]
RULE = {"name": "r", "kind": "ignored", "when": {"s15": ["0"]}}

with Server():
    project = Project([group("no rules", SHAPE), group("most rules", SHAPE, [RULE] * 256)])
    paths = [f"{path}/coverage" for path in project.groups]
    assert [project.call("GET", path)["cross"]["total"] for path in paths] == [100_000, 90_000]

    # The quickest of several turns leaves out what else the machine was doing.
    turns = [[project.seconds_to_get(path) for path in paths] for _ in range(10)]
    plain, ruled = map(min, zip(*turns))
    assert ruled < 10 * plain, (plain, ruled)
