#!/usr/bin/env python3
"""Plans for 100 sewers who have finished half of their 20,000 pieces, and haven't handed them in.

They're on schedule, so nothing moves until 40 drop out. Those can then hand in all that they finished.
"""
from datetime import timedelta

from client import (
    add_design, add_sewer, assign, at_once, balances, call, find_today, follow_plan, open_workshop,
    rng, timed, with_server,
)


def mark(sewer, piece_ids, finished=True):
    call("POST", f"/sewers/{sewer}/progress", {"piece_ids": piece_ids, "finished": finished})


def hand_in(sewer, piece_ids):
    call("POST", f"/sewers/{sewer}/hand-ins", {"piece_ids": piece_ids})


def half_finished():
    materials = open_workshop()
    designs = [add_design(f"d{n}", rng.sample(materials, 15), 30)[0] for n in range(40)]
    sewers = [add_sewer(f"sewer {n}", 480) for n in range(100)]
    finished = {
        sewer: [piece for design in rng.sample(designs, 20) for piece in assign(sewer, design, 10)[5:]]
        for sewer in sewers
    }
    assert not follow_plan()["moves"]

    # With the parade 12 days off, each has time for the 100 pieces that are left, but not for 200.
    call("PUT", "/parade", {"date": str(find_today() + timedelta(days=12))})
    with timed("10,000 marks"):
        at_once(lambda sewer: mark(sewer, finished[sewer]), sewers)
    plan = follow_plan()
    assert not any(plan[part] for part in ["moves", "top_ups", "recalls", "to_buy", "still_overloaded"])

    for sewer in sewers[:40]:
        call("PUT", f"/sewers/{sewer}/time", {"minutes_per_day": 0})
    plan = follow_plan()
    assert sum(move["pieces"] for move in plan["moves"]) == 40 * 100 and not plan["still_overloaded"]
    at_once(lambda sewer: hand_in(sewer, finished[sewer]), sewers[:40])
    for sewer in sewers[:40]:
        assert all(row["waste"] == row["allowance"] and not row["missing"] for row in balances(sewer))

    # The largest batches, of a design that has every material.
    (design, _), sewer = add_design("tiny", materials, 1), add_sewer("quick", 1440)
    batches = [assign(sewer, design, 1000) for _ in range(3)]
    follow_plan()
    with timed("marking, counting and handing in 3,000 pieces"):
        for batch in batches:
            mark(sewer, batch)
        mark(sewer, batches[0], finished=False)
        lines = [{"material_id": row["material_id"], "quantity": row["held"]} for row in balances(sewer)]
        call("POST", f"/sewers/{sewer}/counts", {"materials": lines, "begun_piece_ids": batches[0]})
        for batch in batches:
            hand_in(sewer, batch)
    assert all(row["held"] == row["missing"] == 0 for row in balances(sewer))


with_server(half_finished)
