"""Starts the built program and calls it, for the scripts beside this file."""
import json
import os
import random
import subprocess
import threading
import time
import urllib.error
import urllib.request
from concurrent.futures import ThreadPoolExecutor
from contextlib import contextmanager
from datetime import date, timedelta
from decimal import Decimal

TOKEN = "the-token-for-the-test-scripts"
DELIVERED = 1_000_000_000
rng = random.Random(1)


def call(method, path, body=None):
    request = urllib.request.Request(
        os.environ["URL"] + path,
        method=method,
        data=None if body is None else json.dumps(body).encode(),
        headers={"Authorization": f"Bearer {TOKEN}", "Content-Type": "application/json"},
    )
    try:
        with urllib.request.urlopen(request, timeout=60) as reply:
            return json.loads(reply.read() or "null", parse_float=Decimal)
    except urllib.error.HTTPError as e:
        raise AssertionError(f"{method} {path}: {e.code} {e.read()}") from None


@contextmanager
def timed(what):
    started = time.monotonic()
    yield
    print(f"{what}: {time.monotonic() - started:.2f} s", flush=True)


def at_once(work, items):
    with ThreadPoolExecutor(6) as pool:
        return list(pool.map(work, items))


def open_workshop():
    """Sets the parade 30 days off, and stocks 60 materials. Returns their ids."""
    call("PUT", "/parade", {"date": str(date.today() + timedelta(days=30))})
    materials = [call("POST", "/materials", {"name": f"m{n}", "unit": "each"})["id"] for n in range(60)]
    for material in materials:
        call("POST", f"/materials/{material}/deliveries", {"quantity": DELIVERED})
    return materials


def find_today():
    """Returns the service's date, which is Rio's. The parade has to be set, and not be past."""
    parade = call("GET", "/parade")
    return date.fromisoformat(parade["date"]) - timedelta(days=parade["days_left"])


def add_design(name, materials, minutes):
    lines = [
        {"material_id": m, "quantity": rng.randint(1, 500), "waste": rng.randint(0, 20)}
        for m in materials
    ]
    design = {"name": name, "pay": 12.35, "minutes": minutes, "repair_minutes": 5, "materials": lines}
    return call("POST", "/designs", design)["id"], lines


def add_sewer(name, minutes_per_day):
    return call("POST", "/sewers", {"name": name, "minutes_per_day": minutes_per_day})["id"]


def assign(sewer, design, pieces):
    order = {"design_id": design, "pieces": pieces}
    return call("POST", f"/sewers/{sewer}/assignments", order)["piece_ids"]


def balances(sewer):
    return call("GET", f"/sewers/{sewer}/materials")["items"]


def follow_plan():
    with timed("a plan"):
        plan = call("GET", "/plan")
    with timed(f"{len(plan['moves'])} moves"):
        made = call("POST", "/plan/moves")["items"]
    assert [len(move["piece_ids"]) for move in made] == [move["pieces"] for move in plan["moves"]]
    with timed(f"{len(plan['top_ups'])} top-ups"):
        at_once(
            lambda top_up: call(
                "POST", f"/sewers/{top_up['sewer_id']}/issues", {"materials": top_up["materials"]}
            ),
            plan["top_ups"],
        )
    return plan


@contextmanager
def staff_at_work(material):
    """Makes several kinds of write over and over, for a sewer who has no part in the plan."""
    sewer, (design, _) = add_sewer("bystander", 0), add_design("sample", [material], 1)
    path, slip = f"/sewers/{sewer}", {"materials": [{"material_id": material, "quantity": 1000}]}
    call("POST", f"{path}/issues", slip)
    batch = {"piece_ids": assign(sewer, design, 1)}
    call("POST", f"{path}/hand-ins", batch)
    stop = threading.Event()

    def keep_working():
        while not stop.wait(0.5):
            call("POST", "/checks", {**batch, "verdict": "repair"})
            call("POST", f"{path}/hand-ins", batch)
            call("POST", f"/materials/{material}/deliveries", {"quantity": 1000})
            call("POST", f"{path}/issues", slip)
            call("PUT", f"{path}/calendar", {"from": "2000-01-01", "to": "2000-12-31", "minutes": 0})
            call("PUT", f"{path}/time", {"minutes_per_day": 0})

    with ThreadPoolExecutor(1) as pool:
        staff = pool.submit(keep_working)
        try:
            yield
        finally:
            stop.set()
        staff.result()


def wait_until_up():
    for _ in range(300):
        try:
            return urllib.request.urlopen(os.environ["URL"] + "/healthz").close()
        except OSError:
            time.sleep(0.1)
    raise AssertionError("the server didn't start")


def with_server(work):
    server = subprocess.Popen([os.environ["PROGRAM"]], env={**os.environ, "ADMIN_TOKEN": TOKEN})
    try:
        wait_until_up()
        work()
    finally:
        server.terminate()
        server.wait()
