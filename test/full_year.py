#!/usr/bin/env python3
"""Books every tube of a large lab solid for a year on the built server, and then asks for each
screen. The screens ask again every two seconds, so this fails if one takes longer than that."""
import itertools
import json
import os
import subprocess
import time
import urllib.request
import uuid
from datetime import datetime, timedelta, timezone
from http.cookiejar import CookieJar

TUBES = 8
DAYS = 360
DAYS_PER_REPLACEMENT = 60
METALS = ["manganese", "iron", "cobalt", "nickel", "titanium", "vanadium", "zirconium", "lanthanum"]
ELEMENTS = METALS + """lithium boron carbon fluorine sodium magnesium aluminum silicon phosphorus sulfur
    chlorine potassium calcium chromium copper zinc gallium germanium niobium molybdenum tin lead""".split()
SECONDS_BETWEEN_ASKS = 2

URL = os.environ["URL"]
browser = urllib.request.build_opener(urllib.request.HTTPCookieProcessor(CookieJar()))
tomorrow = datetime.now(timezone.utc).replace(hour=0, minute=0, second=0, microsecond=0) + timedelta(1)


def call(name, **arguments):
    headers = {"content-type": "application/json", "origin": URL, "idempotency-key": str(uuid.uuid4())}
    request = urllib.request.Request(f"{URL}/_calls/{name}", json.dumps(arguments).encode(), headers)
    with browser.open(request, timeout=30) as reply:
        return json.loads(reply.read() or "null")


def at(day, hour=0):
    return (tomorrow + timedelta(days=day, hours=hour)).isoformat()


def sample(metal):
    return {"name": "Powder", "temperature": 900, "leaves": ["lithium", metal], "avoids": ["sodium"]}


def wait_for_server():
    for _ in range(300):
        try:
            return browser.open(f"{URL}/healthz", timeout=5).close()
        except OSError:
            time.sleep(0.1)
    raise SystemExit("The server didn't start.")


def fill_tube(number):
    """Returns the tube's id and its last run's."""
    details = {"name": f"Tube {number}", "description": "", "max_temperature": 1200}
    tube = call("tubes/add", details=details)
    for day in range(DAYS):
        if day % DAYS_PER_REPLACEMENT == 0:
            call("replacements/schedule", tube_id=tube, start=at(day), hours=2, remark="")
        plan = {"tube_id": tube, "start": at(day, 2), "hours": 10, "sample": sample(METALS[number])}
        run = call("booking/reserve", plan=plan)
    return tube, run


def timed(name, **arguments):
    """A slow query is slow every time, so it has three tries, in case the machine was busy."""
    for _ in range(3):
        began = time.monotonic()
        result = call(name, **arguments)
        seconds = time.monotonic() - began
        print(f"{name}: {seconds * 1000:.0f} ms")
        if seconds < SECONDS_BETWEEN_ASKS:
            return result
    raise AssertionError(f"{name} took {seconds:.1f} s")


def check_screens(tube, run):
    search = {"sample": sample("iron"), "hours": 8, "first_day": at(300)[:10], "with_weekends": True, "zone": "UTC"}
    best = timed("offers/find", search=search)["offers"][0]
    assert best["tube"]["details"]["name"] == "Tube 1" and best["fit"]["added"] == [], best

    lanes = timed("schedule/week", first_day=at(100)[:10], zone="UTC")["lanes"]
    assert [len(lane["runs"]) for lane in lanes] == [7] * TUBES
    assert [it["run_count"] for it in timed("contents/of_all", at=at(70))] == [10] * TUBES
    assert len(timed("agenda/of_tube", id=tube)) == DAYS + DAYS // DAYS_PER_REPLACEMENT
    assert timed("runs/details", id=run)["held_before"] == ["lithium", METALS[TUBES - 1]]
    assert len(timed("runs/mine")) == TUBES * DAYS
    kinds = ["at_risk", "to_check", "exposed", "canceled", "ended", "reminders"]
    assert timed("warnings/mine") == {kind: [] for kind in kinds}


def check_changeovers(days_per_replacement, list_size):
    """Books a tube for two chemistries that can't tolerate each other, changing at each replacement."""
    name = f"Every {days_per_replacement} days, with lists of {list_size}"
    print(name)
    tube = call("tubes/add", details={"name": name, "description": "", "max_temperature": 1200})
    lists = [ELEMENTS[:list_size], ELEMENTS[-list_size:]]
    for day in range(DAYS):
        if day % days_per_replacement == 0:
            call("replacements/schedule", tube_id=tube, start=at(day), hours=1, remark="")
            call("reports/add", tube_id=tube, found=lists[0], remark="")
            lists.reverse()
        powder = {"name": "Powder", "temperature": 900, "leaves": lists[0], "avoids": lists[1]}
        for hour in (2, 12):
            plan = {"tube_id": tube, "start": at(day, hour), "hours": 8, "sample": powder}
            run = call("booking/reserve", plan=plan)

    # Each run needs the latest replacement before it.
    replacements = [it["replacement"] for it in timed("agenda/of_tube", id=tube) if "replacement" in it]
    needed_by = [2 * min(days_per_replacement, DAYS - day) for day in range(0, DAYS, days_per_replacement)]
    assert [len(it["needed_by"]) for it in replacements] == needed_by
    assert timed("runs/details", id=run)["relies_on"] == replacements[-1]["span"]["start"]

    # The first one can move by an hour, however many runs need it.
    first = replacements[0]
    timed("replacements/change", id=first["id"], opened=first["details"], typed=first["details"] | {"start": at(0, 1)})
    assert call("agenda/of_tube", id=tube)[0]["replacement"]["span"]["start"] == first["span"]["end"]

    search = {"sample": powder, "hours": 2, "first_day": at(300)[:10], "with_weekends": True, "zone": "UTC"}
    timed("offers/find", search=search)
    timed("offers/check", plan=plan, moving=run)
    timed("schedule/week", first_day=at(0)[:10], zone="UTC")
    timed("contents/of_tube", id=tube, at=at(DAYS))
    timed("runs/mine")
    timed("warnings/mine")


def soon():
    return (datetime.now(timezone.utc) + timedelta(seconds=SECONDS_BETWEEN_ASKS)).isoformat()


def check_skip():
    """Has a year of runs depend on one replacement, which is first unconfirmed and then skipped."""
    print("A skipped replacement")
    tube = call("tubes/add", details={"name": "Skipped", "description": "", "max_temperature": 1200})
    call("reports/add", tube_id=tube, found=["sodium"], remark="", dated=at(-DAYS))
    replacement = call("replacements/schedule", tube_id=tube, start=soon(), hours=1, remark="")
    for day in range(1, DAYS + 1):
        plan = {"tube_id": tube, "start": at(day), "hours": 10, "sample": sample("iron")}
        run = call("booking/reserve", plan=plan)

    def warned(kind):
        return [it for it in timed("warnings/mine")[kind] if it["booking"]["tube_id"] == tube]

    time.sleep(SECONDS_BETWEEN_ASKS)
    assert len(warned("to_check")) == DAYS
    assert "fits_if_replaced" in timed("offers/check", plan=plan, moving=run)
    assert timed("runs/details", id=run)["should_check"]
    call("replacements/skip", id=replacement, reason="No tube in stock")
    assert [(it["harmful"], len(it["skipped"])) for it in warned("at_risk")] == [(["sodium"], 1)] * DAYS
    assert len(timed("agenda/of_tube", id=tube)) == DAYS


def main():
    login = {"email": "admin@example.com", "password": "a-long-password"}
    settings = {"DATA": "data", "ADMIN_EMAIL": login["email"], "ADMIN_PASSWORD": login["password"]}
    with open("server.log", "w") as log:
        server = subprocess.Popen([os.environ["PROGRAM"]], env=os.environ | settings, stdout=log, stderr=log)
    try:
        wait_for_server()
        call("account/sign_in", **login)
        check_screens(*[fill_tube(number) for number in range(TUBES)][-1])
        for days_per_replacement, list_size in itertools.product([1, 7, DAYS], [1, len(ELEMENTS) // 2]):
            check_changeovers(days_per_replacement, list_size)
        check_skip()
    finally:
        server.terminate()
        server.wait()


main()
