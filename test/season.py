#!/usr/bin/env python3
"""Runs a large workshop's season through the built program, with several staff at work at once.

It has 100 sewers, 60 materials, 40 designs and some 20,000 pieces. It keeps its own tally of what
was used and earned, and checks the service's books against that.
"""
from collections import Counter
from decimal import Decimal

from client import (
    DELIVERED, add_design, add_sewer, assign, at_once, call, follow_plan, open_workshop, rng, timed,
    with_server,
)


def all_pieces(sewer):
    page = call("GET", f"/pieces?sewer_id={sewer}")
    pieces = page["items"]
    while page.get("next"):
        page = call("GET", f"/pieces?sewer_id={sewer}&after={page['next']}")
        pieces += page["items"]
    return pieces


def finish_work(sewer, designs):
    """Has all her pieces sewn, checked and paid for, with one repair. Returns how many there are."""
    pieces, path = all_pieces(sewer), f"/sewers/{sewer}"
    if not pieces:
        return 0
    ids = [piece["id"] for piece in pieces]
    for at in range(0, len(ids), 1000):
        batch = ids[at : at + 1000]
        call("POST", f"{path}/hand-ins", {"piece_ids": batch})
        call("POST", "/checks", {"piece_ids": batch[:1], "verdict": "repair"})
        call("POST", f"{path}/hand-ins", {"piece_ids": batch[:1]})
        call("POST", "/checks", {"piece_ids": batch, "verdict": "accept"})
    assert call("POST", f"{path}/payments")["amount"] == Decimal("12.35") * len(ids)

    used, waste = Counter(), Counter()
    for piece in pieces:
        for line in designs[piece["design_id"]]:
            used[line["material_id"]] += line["quantity"]
            waste[line["material_id"]] += line["waste"]
    for row in call("GET", f"{path}/materials")["items"]:
        material = row["material_id"]
        assert (row["used"], row["waste"], row["missing"]) == (used[material], waste[material], 0)
        assert row["issued"] == row["used"] + row["returned"] + row["waste"] + row["held"]
    return len(ids)


def season():
    materials = open_workshop()
    designs = dict(add_design(f"d{n}", rng.sample(materials, 8), rng.randint(10, 50)) for n in range(40))
    sewers = [add_sewer(f"sewer {n}", 480) for n in range(100)]
    with timed("assignments"):
        for sewer in sewers:
            for design in rng.sample(sorted(designs), 4):
                assign(sewer, design, 45)
    assert not follow_plan()["moves"]

    for sewer in sewers[:30]:
        call("PUT", f"/sewers/{sewer}/time", {"minutes_per_day": rng.choice([0, 60])})
    plan = follow_plan()
    assert plan["moves"] and not plan["still_overloaded"]
    with timed("hand-ins, checks and pay"):
        assert sum(at_once(lambda sewer: finish_work(sewer, designs), sewers)) == 100 * 4 * 45

    # The largest batches, of a design that has every material.
    designs.update([add_design("tiny", materials, 1)])
    (design, giver, receiver) = (max(designs), add_sewer("giver", 0), add_sewer("receiver", 1440))
    for _ in range(3):
        assign(giver, design, 1000)
    with timed("a move of 3,000 pieces"):
        order = {"from_sewer_id": giver, "to_sewer_id": receiver, "design_id": design, "pieces": 3000}
        call("POST", "/moves", order)
    with timed("finishing 3,000 pieces"):
        assert finish_work(receiver, designs) == 3000

    total = Counter({row["id"]: row["in_store"] for row in call("GET", "/materials")["items"]})
    for sewer in sewers + [giver, receiver]:
        for row in call("GET", f"/sewers/{sewer}/materials")["items"]:
            total[row["material_id"]] += row["used"] + row["waste"] + row["held"] + row["missing"]
    assert total == {material: DELIVERED for material in materials}


with_server(season)
