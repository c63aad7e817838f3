#!/usr/bin/env python3
"""Has 40 of 100 sewers drop out, each with 20 designs of 15 materials, and makes all 800 moves.

The other staff go on working meanwhile, and all of their calls have to succeed too.
"""
import threading
from concurrent.futures import ThreadPoolExecutor
from contextlib import contextmanager

from client import (
    add_design, add_sewer, assign, at_once, call, follow_plan, open_workshop, rng, with_server,
)


@contextmanager
def staff_at_work(material):
    """Makes several kinds of write over and over, for a sewer who has no part in the plan."""
    sewer, (design, _) = add_sewer("bystander", 0), add_design("sample", [material], 1)
    path, slip = f"/sewers/{sewer}", {"materials": [{"material_id": material, "quantity": 1000}]}
    call("POST", f"{path}/issues", slip)
    batch = {"piece_ids": assign(sewer, design, 1)}
    call("POST", f"{path}/hand-ins", batch)
    stop = threading.Event()

    def keep_working():
        while not stop.wait(0.5):
            call("POST", "/checks", {**batch, "verdict": "repair"})
            call("POST", f"{path}/hand-ins", batch)
            call("POST", f"/materials/{material}/deliveries", {"quantity": 1000})
            call("POST", f"{path}/issues", slip)
            call("PUT", f"{path}/calendar", {"from": "2000-01-01", "to": "2000-12-31", "minutes": 0})
            call("PUT", f"{path}/time", {"minutes_per_day": 0})

    with ThreadPoolExecutor(1) as pool:
        staff = pool.submit(keep_working)
        try:
            yield
        finally:
            stop.set()
        staff.result()


def dropouts():
    materials = open_workshop()
    designs = [add_design(f"d{n}", rng.sample(materials, 15), rng.randint(10, 50))[0] for n in range(40)]
    sewers = [add_sewer(f"sewer {n}", 480) for n in range(100)]
    for sewer in sewers:
        for design in rng.sample(designs, 20):
            assign(sewer, design, 10)
    assert not follow_plan()["moves"]

    for sewer in sewers[:40]:
        call("PUT", f"/sewers/{sewer}/time", {"minutes_per_day": 0})
    with staff_at_work(materials[0]):
        assert len(follow_plan()["moves"]) >= 800

    outlooks = at_once(lambda sewer: call("GET", f"/sewers/{sewer}/outlook"), sewers)
    assert sum(work["can_finish"] for outlook in outlooks for work in outlook["work"]) == 100 * 20 * 10


with_server(dropouts)
