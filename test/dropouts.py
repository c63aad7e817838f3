#!/usr/bin/env python3
"""Has 40 of 100 sewers drop out, each with 20 designs of 15 materials, and makes all 800 moves.

The other staff go on working meanwhile, and all of their calls have to succeed too.
"""
from client import (
    add_design, add_sewer, assign, at_once, call, follow_plan, open_workshop, rng, staff_at_work,
    with_server,
)


def dropouts():
    materials = open_workshop()
    designs = [add_design(f"d{n}", rng.sample(materials, 15), rng.randint(10, 50))[0] for n in range(40)]
    sewers = [add_sewer(f"sewer {n}", 480) for n in range(100)]
    for sewer in sewers:
        for design in rng.sample(designs, 20):
            assign(sewer, design, 10)
    assert not follow_plan()["moves"]

    for sewer in sewers[:40]:
        call("PUT", f"/sewers/{sewer}/time", {"minutes_per_day": 0})
    with staff_at_work(materials[0]):
        assert len(follow_plan()["moves"]) >= 800

    outlooks = at_once(lambda sewer: call("GET", f"/sewers/{sewer}/outlook"), sewers)
    assert sum(work["can_finish"] for outlook in outlooks for work in outlook["work"]) == 100 * 20 * 10


with_server(dropouts)
