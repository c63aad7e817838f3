#!/usr/bin/env python3
"""Plans for 100 sewers where nearly every move that could be made would lose work.

40 leavers have 20 designs each, all of which take a plume. Half of the others have the time for
them, but would also be sent the plumes for collars that they can't sew. The other half have no time
to spare, and need those plumes for their hats. Each leaver also has a belt, which does no harm.
"""
from client import (
    add_design, add_sewer, assign, at_once, call, follow_plan, open_workshop, rng, staff_at_work,
    with_server,
)


def add_plain_design(name, materials, minutes):
    lines = [{"material_id": m, "quantity": 1, "waste": 0} for m in materials]
    design = {"name": name, "pay": 1, "minutes": minutes, "repair_minutes": 5, "materials": lines}
    return call("POST", "/designs", design)["id"]


def scarce_plumes():
    plenty = open_workshop()
    plume, velvet = [
        call("POST", "/materials", {"name": name, "unit": "each"})["id"] for name in ["plume", "velvet"]
    ]
    call("POST", f"/materials/{plume}/deliveries", {"quantity": 30 * 200})

    def plumed(name, others, minutes):
        return add_plain_design(name, rng.sample(plenty, 14 - len(others)) + others + [plume], minutes)

    trims = [plumed(f"trim {n}", [], 2) for n in range(40)]
    collars = [plumed(f"collar {n}", [velvet], 3) for n in range(20)]
    hats = [plumed(f"hat {n}", [], 30) for n in range(20)]
    belt, _ = add_design("belt", rng.sample(plenty, 15), 1)

    sewers = [add_sewer(f"sewer {n}", 0) for n in range(100)]
    leavers, waiting, busy = sewers[:40], sewers[40:70], sewers[70:]
    work = {sewer: rng.sample(trims, 20) + [belt] for sewer in leavers}
    work.update({sewer: collars for sewer in waiting} | {sewer: hats for sewer in busy})
    for sewer, designs in work.items():
        for design in designs:
            assign(sewer, design, 10)

    # They sew on five dates next week, so the figures are the same if midnight passes meanwhile.
    days = [day["date"] for day in call("GET", f"/sewers/{sewers[0]}/calendar")["items"]]
    for sewer in waiting + busy:
        call("PUT", f"/sewers/{sewer}/calendar", {"from": days[7], "to": days[11], "minutes": 1200})

    with staff_at_work(plenty[0]):
        plan = follow_plan()
    assert [(move["design_id"], move["pieces"]) for move in plan["moves"]] == [(belt, 10)] * 40
    outlooks = at_once(lambda sewer: call("GET", f"/sewers/{sewer}/outlook"), sewers)
    assert sum(work["can_finish"] for outlook in outlooks for work in outlook["work"]) == 30 * 200 + 400


with_server(scarce_plumes)
