#!/usr/bin/env python3
"""Has 40 of 100 sewers leave with 8,000 repairs, which the other 60 mend beside their own sewing."""
from decimal import Decimal

from client import (
    add_design, add_sewer, assign, at_once, balances, call, follow_plan, open_workshop, rng, timed,
    with_server,
)


def post(sewer, route, piece_ids):
    call("POST", f"/sewers/{sewer}/{route}", {"piece_ids": piece_ids})


def judge(piece_ids, verdict):
    call("POST", "/checks", {"piece_ids": piece_ids, "verdict": verdict})


def send_back(sewer, piece_ids):
    post(sewer, "hand-ins", piece_ids)
    judge(piece_ids, "repair")


def minutes_needed(sewer):
    return call("GET", f"/sewers/{sewer}/outlook")["minutes_needed"]


def repairs():
    materials = open_workshop()
    designs = [add_design(f"d{n}", rng.sample(materials, 15), 30)[0] for n in range(40)]
    sewers = [add_sewer(f"sewer {n}", 480) for n in range(100)]
    made = {sewer: assign(sewer, rng.choice(designs), 200) for sewer in sewers}
    assert not follow_plan()["moves"]

    leavers, menders = sewers[:40], sewers[40:]
    at_once(lambda sewer: send_back(sewer, made[sewer]), leavers)
    for sewer in leavers:
        call("PUT", f"/sewers/{sewer}/time", {"minutes_per_day": 0})
    plan = follow_plan()
    assert len(plan["still_overloaded"]) == 40 and not plan["moves"]

    books = at_once(balances, sewers)
    left_behind = [piece for sewer in leavers for piece in made[sewer]]
    shares = {mender: left_behind[at :: len(menders)] for at, mender in enumerate(menders)}
    with timed("passing on 8,000 repairs"):
        at_once(lambda mender: post(mender, "repairs", shares[mender]), menders)
    assert not follow_plan()["still_overloaded"]
    assert at_once(minutes_needed, sewers) == [0] * 40 + [200 * 30 + 5 * len(shares[m]) for m in menders]

    with timed("handing in and accepting them"):
        at_once(lambda mender: post(mender, "hand-ins", shares[mender]), menders)
        at_once(lambda mender: judge(shares[mender], "accept"), menders)
    assert at_once(balances, sewers) == books
    owed = at_once(lambda sewer: call("GET", f"/sewers/{sewer}/earnings")["owed"], sewers)
    assert owed == [Decimal("12.35") * 200] * 40 + [0] * 60

    # The largest batch, of a design that has every material.
    (design, _), trio = add_design("tiny", materials, 1), [add_sewer(name, 1440) for name in "abc"]
    batch = assign(trio[0], design, 1000)
    follow_plan()
    send_back(trio[0], batch)
    with timed("passing 1,000 repairs on three times"):
        for holder in trio[1:] + trio[:1]:
            post(holder, "repairs", batch)
            assert [minutes_needed(sewer) for sewer in trio] == [5000 * (s == holder) for s in trio]
    with timed("listing and handing in 1,000 repairs"):
        post(trio[1], "repairs", batch)
        page = call("GET", f"/pieces?mender_id={trio[1]}&limit=500")
        assert [piece["id"] for piece in page["items"]] == batch[:500]
        post(trio[1], "hand-ins", batch)
    assert not balances(trio[1]) and not call("GET", f"/pieces?mender_id={trio[1]}")["items"]


with_server(repairs)
