#!/usr/bin/env python3
"""Plans for 100 sewers who have each set 366 dates, with 366 days off and 60 repair days.

It adds up each calendar a day at a time, and checks the service's figures against that.
"""
from datetime import date, timedelta
from itertools import accumulate

from client import (
    add_design, assign, at_once, call, find_today, follow_plan, open_workshop, rng, timed,
    with_server,
)

DAYS, REPAIR_DAYS = 800, 60


def full_calendars():
    materials = open_workshop()
    today = find_today()
    days = [today + timedelta(days=n) for n in range(DAYS + 1)]
    days_off = set(rng.sample(days[2:], 366))
    season = {"date": str(days.pop()), "days_off": [str(day) for day in days_off]}
    call("PUT", "/parade", {**season, "repair_days": REPAIR_DAYS})

    # Nobody sews today or tomorrow, so the figures are the same if midnight passes meanwhile.
    minutes_of = {}
    with timed("100 calendars"):
        for n in range(100):
            week, own, first = [rng.randint(10, 60) for _ in range(7)], rng.randint(20, 40), 2 + 4 * n
            sewer = call("POST", "/sewers", {"name": f"sewer {n}", "week": week})["id"]
            minutes = [0 if day in days_off else week[day.weekday()] for day in days]
            for start, count, each in [(0, 2, 0), (first, 366, own)]:
                dates = {"from": str(days[start]), "to": str(days[start + count - 1]), "minutes": each}
                call("PUT", f"/sewers/{sewer}/calendar", dates)
                minutes[start : start + count] = [each] * count
            minutes_of[sewer] = minutes

    sewers = list(minutes_of)
    designs = [add_design(f"d{n}", rng.sample(materials, 15), rng.randint(10, 50))[0] for n in range(40)]
    for sewer in sewers:
        for design in rng.sample(designs, 20):
            assign(sewer, design, 10)
    for sewer in sewers[:40]:
        call("PUT", f"/sewers/{sewer}/time", {"week": [0] * 7})
        minutes_of[sewer] = [0] * DAYS
    plan = follow_plan()
    assert len(plan["moves"]) >= 800 and not plan["still_overloaded"]

    def check(sewer):
        outlook, minutes = call("GET", f"/sewers/{sewer}/outlook"), minutes_of[sewer]
        needed = outlook["minutes_needed"]
        assert needed <= outlook["minutes_left"] == sum(minutes[:-REPAIR_DAYS])
        reached = (str(day) for day, total in zip(days, accumulate(minutes)) if total >= needed > 0)
        assert outlook["finishes_on"] == next(reached, None)
        listed = call("GET", f"/sewers/{sewer}/calendar")["items"]
        start = days.index(date.fromisoformat(listed[0]["date"]))
        assert [day["minutes"] for day in listed] == minutes[start : start + 366]

    with timed("100 outlooks and calendars"):
        at_once(check, sewers)

    call("PUT", "/parade", {"date": "9999-12-31"})
    assert not follow_plan()["moves"]
    with timed("100 outlooks, with the parade in 9999"):
        at_once(lambda sewer: call("GET", f"/sewers/{sewer}/outlook"), sewers)


with_server(full_calendars)
