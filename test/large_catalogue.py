#!/usr/bin/env python3
"""Fills the built server with far more than a charity would list, and reads its routes back.

The qualifications form a ladder in which each needs the two before it. A planner that followed
every path through those would never finish. Each also accepts all of those below it, which changes
nothing until a client holds one. One client is booked on every rung and then holds them all, and all
the clients are moved to another coach. A third coach has the clients whose routes take the most search.
"""
import datetime
import http.cookiejar
import json
import os
import re
import subprocess
import time
import timeit
import urllib.request
import uuid

QUALIFICATIONS, OCCUPATIONS, CLIENTS = 300, 60, 120
LONG_FILES = 4_400  # Their notes come to more than the store's usual limit on one change.
URL = os.environ["URL"].rstrip("/")
ADMIN = {"ADMIN_EMAIL": "admin@example.com", "ADMIN_PASSWORD": "a-long-test-password"}
MAIL = {"SMTP": "log"}
LOG = "server.log"
FIRST_DAY = datetime.date.today() + datetime.timedelta(days=7)
browser = urllib.request.build_opener(
    urllib.request.ProxyHandler({}),
    urllib.request.HTTPCookieProcessor(http.cookiejar.CookieJar()),
)


def call(export, **arguments):
    headers = {"Content-Type": "application/json", "Origin": URL, "Idempotency-Key": uuid.uuid4().hex}
    request = urllib.request.Request(f"{URL}/_calls/{export}", json.dumps(arguments).encode(), headers)
    return json.load(browser.open(request, timeout=30))


def timed_call(export, **arguments):
    began = time.monotonic()
    result = call(export, **arguments)
    print(f"{export} took {time.monotonic() - began:.3f} s")
    return result


def week(number, day=0):
    return str(FIRST_DAY + datetime.timedelta(weeks=number, days=day))


def wait_for_server():
    for _ in range(300):
        try:
            return browser.open(f"{URL}/healthz", timeout=5)
        except OSError:
            time.sleep(0.1)
    raise SystemExit("The server didn't start.")


def add_catalogue():
    """Returns the ladder's ids and the occupations'. Each of those is five rungs above the last."""
    ladder = []
    for rung in range(QUALIFICATIONS):
        details = {
            "name": f"Course {rung}",
            "fee": 10,
            "length": {"count": 1, "unit": "weeks"},
            "start_dates": [week(rung + offset) for offset in range(52)],
            "prerequisites": ladder[-2:],
            "equivalents": ladder,
        }
        ladder.append(call("qualifications/add", details=details))
    return ladder, [
        call("occupations/add", details={"name": f"Job {n}", "requirements": [ladder[5 * n + 4]]})
        for n in range(OCCUPATIONS)
    ]


def sign_in(name):
    call("account/sign_in", email=f"{name}@example.com", password=ADMIN["ADMIN_PASSWORD"])


def add_coach(name):
    """Has the admin invite them, follows the link in their mail, and returns their id."""
    sign_in("admin")
    seen = len(mailed_codes())
    call("people/invite", name=name, email=f"{name}@example.com", role="coach")
    coach = next(person["id"] for person in call("people/list") if person["name"] == name)
    for _ in range(300):
        if len(mailed_codes()) > seen:
            call("reset/set_password", code=mailed_codes()[-1], password=ADMIN["ADMIN_PASSWORD"])
            return coach
        time.sleep(0.1)
    raise SystemExit("The invitation wasn't mailed.")


def mailed_codes():
    with open(LOG) as log:
        return re.findall(r"http://\S+#([\w.-]+)", log.read())


def check_routes(occupations):
    """Returns the last client, who is aiming for the top of the ladder."""
    for n in range(CLIENTS):
        client = call("clients/add", details={"name": f"Client {n}", "budget": 1000})
        call("plans/choose", id=client, occupation_id=occupations[n % OCCUPATIONS])

    cases = timed_call("caseload/list")
    last_days = [week(n % OCCUPATIONS * 5 + 4, day=6) for n in range(CLIENTS)]
    assert [case["end"] for case in cases] == last_days
    prospects = timed_call("plans/prospects", id=client)
    assert [float(row["fees"]) for row in prospects] == [50 * (n + 1) for n in range(OCCUPATIONS)]
    return client


def check_places(client, ladder, occupations):
    for rung, course in enumerate(ladder):
        call("bookings/book", id=client, course_id=course, start=week(rung))

    # Whichever job they choose, each of their places is paid for once.
    call("plans/choose", id=client, occupation_id=occupations[0])
    timed_call("plans/goal", id=client)
    prospects = timed_call("plans/prospects", id=client)
    assert [float(row["budget_left"]) for row in prospects] == [1000 - 10 * QUALIFICATIONS] * OCCUPATIONS


def check_equivalents(client, ladder):
    # Rung 149 is accepted for every rung above it, so only the 29 jobs below it have any courses.
    call("holdings/add", id=client, entry_id=ladder[149])
    counts = sorted(row["course_count"] for row in timed_call("plans/prospects", id=client))
    assert counts == [0] * 31 + [5 * (n + 1) for n in range(29)]

    for course in ladder:
        call("holdings/add", id=client, entry_id=course)
    counts = sorted(len(held["counts_as"]) for held in timed_call("holdings/list", id=client))
    assert counts == list(range(QUALIFICATIONS))
    timed_call("plans/goal", id=client)
    assert timed_call("qualifications/one", id=ladder[0])["accepted_for"][0]["id"] == ladder[1]


def add_job_with_rivals(name, count, starts):
    """Adds a job whose full-time courses all have the same dates, so every order has to be tried."""
    details = {"fee": 10, "length": {"count": 3, "unit": "weeks"}, "pace": "full_time", "start_dates": starts}
    courses = [call("qualifications/add", details=details | {"name": f"{name} {n}"}) for n in range(count)]
    return call("occupations/add", details={"name": name, "requirements": courses})


def check_search():
    sign_in("admin")
    seven = add_job_with_rivals("Seven", 7, [week(3 * n) for n in range(20)])
    hundred = add_job_with_rivals("Hundred", 100, [week(3 * n) for n in range(100)])
    sign_in("cy")
    for n in range(200):
        client = call("clients/add", details={"name": f"Client {n}", "budget": 1000})
        call("plans/choose", id=client, occupation_id=seven)
        # Each of these is a day that they can miss, so no date is ruled out.
        for away in range(50 if n % 10 == 9 else 1):
            day = week(3 * (away % 20), day=1 + away // 40)
            call("times_away/add", id=client, first=day, last=day, reason="Hospital")

    # The best of three is judged, since other tests may be keeping the machine busy.
    assert min(timeit.repeat(lambda: call("caseload/list"), number=1, repeat=3)) < 2
    cases = timed_call("caseload/list")
    assert [(case["next_course"], case["end"]) for case in cases] == [("Seven 0", week(20, day=6))] * 200

    call("plans/choose", id=client, occupation_id=hundred)
    timed_call("plans/goal", id=client)
    ends = {row["id"]: row["end"] for row in timed_call("plans/prospects", id=client)}
    assert (ends[seven], ends[hundred]) == (week(20, day=6), week(299, day=6))
    return seven


def check_part_time(seven):
    """Gives the seven rivals 100 part-time courses, most of which move with whichever they need."""
    sign_in("admin")
    needs = [[rival] for rival in call("occupations/one", id=seven)["details"]["requirements"]] + [[]]
    details = {"fee": 10, "length": {"count": 3, "unit": "weeks"}, "start_dates": [week(3 * n) for n in range(20)]}
    extras = [
        call("qualifications/add", details=details | {"name": f"Extra {n}", "prerequisites": needs[n % 8]})
        for n in range(100)
    ]
    longer = call("occupations/add", details={"name": "Longer", "requirements": extras})
    sign_in("cy")
    for case in call("caseload/list"):
        call("plans/choose", id=case["id"], occupation_id=longer)

    assert min(timeit.repeat(lambda: call("caseload/list"), number=1, repeat=3)) < 2
    cases = timed_call("caseload/list")
    assert [(case["course_count"], case["end"]) for case in cases] == [(107, week(23, day=6))] * 200
    assert not timed_call("plans/goal", id=cases[0]["id"])["planned"]["route"]["may_not_be_quickest"]
    timed_call("plans/prospects", id=cases[0]["id"])


def check_move(leaver, heir):
    for n in range(LONG_FILES):
        call("clients/add", details={"name": f"Talker {n}", "budget": 0, "notes": "🙂" * 4_000})

    cases = call("caseload/list")
    sign_in("admin")
    call("people/set_disabled", id=leaver, is_disabled=True)
    timed_call("handover/move_all", from_id=leaver, coach_id=heir)
    sign_in("bo")
    assert len(cases) == CLIENTS + LONG_FILES and call("caseload/list") == cases


with open(LOG, "w") as log, subprocess.Popen(
    [os.environ["PROGRAM"]], env=os.environ | ADMIN | MAIL, stdout=log, stderr=log
) as server:
    try:
        wait_for_server()
        ann, bo, _ = add_coach("ann"), add_coach("bo"), add_coach("cy")
        sign_in("admin")
        ladder, occupations = add_catalogue()
        sign_in("ann")
        client = check_routes(occupations)
        check_places(client, ladder, occupations)
        check_equivalents(client, ladder)
        check_move(ann, bo)
        check_part_time(check_search())
    finally:
        server.terminate()
