#!/usr/bin/env python3
"""Books every tube of a large lab solid for a year on the built server, and then asks for each
screen. The screens ask again every two seconds, so this prints how long each one takes."""
import json
import os
import subprocess
import time
import urllib.request
import uuid
from datetime import datetime, timedelta, timezone
from http.cookiejar import CookieJar

TUBES = 8
DAYS = 360
DAYS_PER_REPLACEMENT = 60
METALS = ["manganese", "iron", "cobalt", "nickel", "titanium", "vanadium", "zirconium", "lanthanum"]

URL = os.environ["URL"]
browser = urllib.request.build_opener(urllib.request.HTTPCookieProcessor(CookieJar()))
tomorrow = datetime.now(timezone.utc).replace(hour=0, minute=0, second=0, microsecond=0) + timedelta(1)


def call(name, **arguments):
    headers = {"content-type": "application/json", "origin": URL, "idempotency-key": str(uuid.uuid4())}
    request = urllib.request.Request(f"{URL}/_calls/{name}", json.dumps(arguments).encode(), headers)
    with browser.open(request, timeout=30) as reply:
        return json.loads(reply.read() or "null")


def at(day, hour=0):
    return (tomorrow + timedelta(days=day, hours=hour)).isoformat()


def sample(metal):
    return {"name": "Powder", "temperature": 900, "leaves": ["lithium", metal], "avoids": ["sodium"]}


def wait_for_server():
    for _ in range(300):
        try:
            return browser.open(f"{URL}/healthz", timeout=5).close()
        except OSError:
            time.sleep(0.1)
    raise SystemExit("The server didn't start.")


def fill_tube(number):
    """Returns the tube's id and its last run's."""
    details = {"name": f"Tube {number}", "description": "", "max_temperature": 1200}
    tube = call("tubes/add", details=details)
    for day in range(DAYS):
        if day % DAYS_PER_REPLACEMENT == 0:
            call("replacements/schedule", tube_id=tube, start=at(day), hours=2, remark="")
        plan = {"tube_id": tube, "start": at(day, 2), "hours": 10, "sample": sample(METALS[number])}
        run = call("booking/reserve", plan=plan)
    return tube, run


def timed(name, **arguments):
    began = time.monotonic()
    result = call(name, **arguments)
    print(f"{name}: {(time.monotonic() - began) * 1000:.0f} ms")
    return result


def check_screens(tube, run):
    search = {"sample": sample("iron"), "hours": 8, "first_day": at(300)[:10], "with_weekends": True, "zone": "UTC"}
    best = timed("offers/find", search=search)["offers"][0]
    assert best["tube"]["details"]["name"] == "Tube 1" and best["fit"]["added"] == [], best

    lanes = timed("schedule/week", first_day=at(100)[:10], zone="UTC")["lanes"]
    assert [len(lane["runs"]) for lane in lanes] == [7] * TUBES
    assert [it["run_count"] for it in timed("contents/of_all", at=at(70))] == [10] * TUBES
    assert len(timed("agenda/of_tube", id=tube)) == DAYS + DAYS // DAYS_PER_REPLACEMENT
    assert timed("runs/details", id=run)["held_before"] == ["lithium", METALS[TUBES - 1]]
    assert len(timed("runs/mine")) == TUBES * DAYS
    assert timed("warnings/mine") == {"at_risk": [], "canceled": []}


def check_changeovers():
    """A tube that goes back and forth between lithium and sodium, with a replacement each day."""
    tube = call("tubes/add", details={"name": "Shared", "description": "", "max_temperature": 1200})
    for day in range(DAYS):
        call("replacements/schedule", tube_id=tube, start=at(day), hours=1, remark="")
        left, avoided = ("sodium", "lithium") if day % 2 else ("lithium", "sodium")
        powder = {"name": "Powder", "temperature": 900, "leaves": [left], "avoids": [avoided]}
        for hour in (2, 12):
            call("booking/reserve", plan={"tube_id": tube, "start": at(day, hour), "hours": 8, "sample": powder})

    began = time.monotonic()
    timed("agenda/of_tube", id=tube)
    assert time.monotonic() - began < 2, "A tube's page isn't ready by the time that it asks again."


def main():
    login = {"email": "admin@example.com", "password": "a-long-password"}
    settings = {"DATA": "data", "ADMIN_EMAIL": login["email"], "ADMIN_PASSWORD": login["password"]}
    with open("server.log", "w") as log:
        server = subprocess.Popen([os.environ["PROGRAM"]], env=os.environ | settings, stdout=log, stderr=log)
    try:
        wait_for_server()
        call("account/sign_in", **login)
        check_screens(*[fill_tube(number) for number in range(TUBES)][-1])
        check_changeovers()
    finally:
        server.terminate()
        server.wait()


main()
