#!/usr/bin/env python3
"""Fills the built server with far more than a charity would list, and reads its routes back.

The qualifications form a ladder in which each needs the two before it. A planner that followed
every path through those would never finish.
"""
import datetime
import http.cookiejar
import json
import os
import subprocess
import time
import urllib.request
import uuid

QUALIFICATIONS, OCCUPATIONS, CLIENTS = 300, 60, 120
URL = os.environ["URL"].rstrip("/")
ADMIN = {"ADMIN_EMAIL": "admin@example.com", "ADMIN_PASSWORD": "a-long-test-password"}
FIRST_DAY = datetime.date.today() + datetime.timedelta(days=7)
browser = urllib.request.build_opener(
    urllib.request.ProxyHandler({}),
    urllib.request.HTTPCookieProcessor(http.cookiejar.CookieJar()),
)


def call(export, **arguments):
    headers = {"Content-Type": "application/json", "Origin": URL, "Idempotency-Key": uuid.uuid4().hex}
    request = urllib.request.Request(f"{URL}/_calls/{export}", json.dumps(arguments).encode(), headers)
    return json.load(browser.open(request, timeout=30))


def timed_call(export, **arguments):
    began = time.monotonic()
    result = call(export, **arguments)
    print(f"{export} took {time.monotonic() - began:.3f} s")
    return result


def week(number, day=0):
    return str(FIRST_DAY + datetime.timedelta(weeks=number, days=day))


def wait_for_server():
    for _ in range(300):
        try:
            return browser.open(f"{URL}/healthz", timeout=5)
        except OSError:
            time.sleep(0.1)
    raise SystemExit("The server didn't start.")


def add_catalogue():
    """Returns the occupations' ids. Each is five rungs further up the ladder than the last."""
    ladder = []
    for rung in range(QUALIFICATIONS):
        details = {
            "name": f"Course {rung}",
            "fee": 10,
            "length": {"count": 1, "unit": "weeks"},
            "start_dates": [week(rung + offset) for offset in range(52)],
            "prerequisites": ladder[-2:],
        }
        ladder.append(call("qualifications/add", details=details))
    return [
        call("occupations/add", details={"name": f"Job {n}", "requirements": [ladder[5 * n + 4]]})
        for n in range(OCCUPATIONS)
    ]


def check_routes():
    call("account/sign_in", email=ADMIN["ADMIN_EMAIL"], password=ADMIN["ADMIN_PASSWORD"])
    occupations = add_catalogue()
    for n in range(CLIENTS):
        client = call("clients/add", details={"name": f"Client {n}", "budget": 1000})
        call("plans/choose", id=client, occupation_id=occupations[n % OCCUPATIONS])

    cases = timed_call("caseload/list")
    last_days = [week(n % OCCUPATIONS * 5 + 4, day=6) for n in range(CLIENTS)]
    assert [case["end"] for case in cases] == last_days
    prospects = timed_call("plans/prospects", id=client)
    assert [float(row["fees"]) for row in prospects] == [50 * (n + 1) for n in range(OCCUPATIONS)]


with subprocess.Popen([os.environ["PROGRAM"]], env=os.environ | ADMIN, stderr=subprocess.DEVNULL) as server:
    try:
        wait_for_server()
        check_routes()
    finally:
        server.terminate()
