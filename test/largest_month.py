#!/usr/bin/env python3
"""Runs the largest month through the built server, and checks its award, its changes and its overrun."""
import json
import os
import random
import re
import subprocess
import time
import urllib.request
from concurrent.futures import ThreadPoolExecutor
from datetime import date, datetime, timedelta
from pathlib import Path

URL = os.environ["URL"]
PASSWORD = "a-long-password"
YEAR = date.today().year + 1
MONTH = f"{YEAR}-07"
TRIP_COUNT, PILOT_COUNT = 1000, 30
TERMS = {"deadline": f"{YEAR}-06-20T17:00:00", "min_rest_hours": 12, "max_flying_hours": 85}


class Refused(Exception):
    pass


def post(cookie, path, arguments):
    headers = {"content-type": "application/json", "origin": URL, "cookie": cookie}
    request = urllib.request.Request(f"{URL}/_calls/{path}", json.dumps(arguments).encode(), headers)
    try:
        return urllib.request.urlopen(request, timeout=60)
    except urllib.error.HTTPError as refusal:
        raise Refused(f"{path}: {refusal.code} {refusal.read().decode()}")


def call(cookie, path, **arguments):
    return json.load(post(cookie, path, arguments))


def sign_in(email):
    reply = post("", "account/sign_in", {"email": email, "password": PASSWORD})
    return "; ".join(cookie.split(";")[0] for cookie in reply.headers.get_all("set-cookie"))


def wait_for_log(pattern, count):
    for _ in range(600):
        found = re.findall(pattern, Path("log").read_text())
        if len(found) >= count:
            return found
        time.sleep(0.1)
    raise SystemExit(f"The log never had {pattern}:\n{Path('log').read_text()[-2000:]}")


def invite_pilots(planner):
    emails = [f"pilot{n}@example.com" for n in range(PILOT_COUNT)]
    for email in emails:
        call(planner, "people/invite", name=email, email=email, role="pilot")
    for code in wait_for_log(r"/reset#(\w+)", PILOT_COUNT):
        call("", "reset/set_password", code=code, password=PASSWORD)
    return [sign_in(email) for email in emails]


def make_trips():
    """Returns each trip's report, release and hours of flying, by its code."""
    trips = {}
    for n in range(TRIP_COUNT):
        report = datetime(YEAR, 7, 1) + timedelta(hours=random.randrange(31 * 24))
        hours = random.randint(2, 24)
        trips[f"TRIP{n:04}"] = (report, report + timedelta(hours=hours * 4), hours)
    return trips


def as_sheet(trips):
    stops = " ".join(["KORD", "KBOS"] * 20)
    lines = [f"{code},{start},{end},{hours},{stops}" for code, (start, end, hours) in trips.items()]
    return "\n".join(["trip,report,release,flying,stops"] + lines)


def minutes_by_month(start, end, hours):
    """Returns the flying in July and in August. Denver's clocks don't change in either."""
    later = hours * 60 * max(end - datetime(YEAR, 8, 1), timedelta()) // (end - start)
    return hours * 60 - later, later


def has_room(trips, held, code):
    rest, (start, end, _) = timedelta(hours=TERMS["min_rest_hours"]), trips[code]
    is_rested = all(end + rest <= trips[h][0] or trips[h][1] + rest <= start for h in held)
    totals = map(sum, zip(*(minutes_by_month(*trips[h]) for h in held + [code])))
    return is_rested and max(totals) <= TERMS["max_flying_hours"] * 60


def expected_schedules(trips, bids):
    free = set(trips)
    for bid in bids:
        held = []
        for code in bid:
            if code in free and has_room(trips, held, code):
                free.remove(code)
                held.append(code)
        yield sorted(held, key=trips.get)


def expected_fill(trips, taken_off):
    """Every pilot starts with no trips, and `taken_off` has those that each one had."""
    schedules = [[] for _ in taken_off]
    for code in sorted(trips, key=lambda code: (trips[code][0], code)):
        offers = [
            (sum(minutes_by_month(*trips[h])[0] for h in held), -place)
            for place, held in enumerate(schedules)
            if code not in taken_off[place] and has_room(trips, held, code)
        ]
        if offers:
            schedules[-min(offers)[1]].append(code)
    return schedules


def codes_of(lines):
    return [[trip["code"] for trip in line["trips"]] for line in lines]


def as_timing(report, release, hours):
    return {"report": report.isoformat(), "release": release.isoformat(), "flying": f"{hours}:00"}


def retime_month(planner, trips, lines):
    """Has each awarded trip and some others run late, and returns how many of them could."""
    holders = {trip["code"]: line for line in lines for trip in line["trips"]}
    codes = list(holders) + [code for code in trips if code not in holders][:100]
    saved, started = 0, time.monotonic()
    for code in codes:
        (report, release, hours), line = trips[code], holders.get(code)
        late = (report, release + timedelta(hours=12), hours + 1)
        others = [other for other in codes_of([line])[0] if other != code] if line else []
        fits = has_room(trips | {code: late}, others, code)
        seen = {"with_pilot": line["id"]} if line else "uncovered"
        timing = {"was": as_timing(*trips[code]), "now": as_timing(*late)}
        try:
            call(planner, "cover/retime", id=MONTH, code=code, seen=seen, timing=timing)
        except Refused as refusal:
            assert not fits and "has no room" in str(refusal), refusal
        else:
            assert fits, code
            trips[code], saved = late, saved + 1

    print(f"Retiming {saved} of {len(codes)} trips took {time.monotonic() - started:.2f} s.")
    assert codes_of(call(planner, "roster/get", id=MONTH)["lines"]) == codes_of(lines)
    return saved


def cover_month(planner, trips, lines):
    """Retimes trips, takes every one off its pilot, and fills the whole month afresh."""
    retimings = retime_month(planner, trips, lines)
    for line in lines:
        for trip in line["trips"]:
            seen = {"with_pilot": line["id"]}
            call(planner, "cover/move", id=MONTH, code=trip["code"], seen=seen, to="uncovered")

    started = time.monotonic()
    proposal = call(planner, "fill/propose", id=MONTH, left_out=[])
    call(planner, "fill/accept", id=MONTH, left_out=[], seen=proposal)
    print(f"Proposing and accepting took {time.monotonic() - started:.2f} s.")
    filled = codes_of(call(planner, "roster/get", id=MONTH)["lines"])
    assert filled == expected_fill(trips, codes_of(lines))
    moves = sum(map(len, codes_of(lines) + filled))
    assert len(call(planner, "roster/changes", id=MONTH)) == retimings + moves


def open_next_month(planner, trips):
    """August opens with room for the most that anyone carries in, and can't go an hour lower."""
    schedules = codes_of(call(planner, "roster/get", id=MONTH)["lines"])
    most = max(sum(minutes_by_month(*trips[code])[1] for code in held) for held in schedules)
    august, terms = f"{YEAR}-08", TERMS | {"max_flying_hours": -(-most // 60)}
    lower = terms | {"max_flying_hours": terms["max_flying_hours"] - 1}
    sheet = as_sheet({"N": (datetime(YEAR, 8, 20), datetime(YEAR, 8, 21), 1)})
    call(planner, "months/create", id=august, airport="KDEN", zone_name="America/Denver", terms=terms)
    call(planner, "trip_import/add_all", id=august, sheet=sheet)

    started = time.monotonic()
    call(planner, "months/open", id=august, seen=terms)
    print(f"Opening the next month took {time.monotonic() - started:.2f} s.")
    try:
        call(planner, "months/set_terms", id=august, change={"was": terms, "now": lower})
    except Refused as refusal:
        assert f"carries {most // 60}:{most % 60:02} of flying" in str(refusal), refusal
    else:
        raise SystemExit("August's maximum was lowered below what a pilot carries in.")


def place_bid(pilot, bid):
    for code in bid:
        call(pilot, "bids/change", id=MONTH, code=code, step="add")


def run_month():
    planner, trips = sign_in("admin@example.com"), make_trips()
    pilots = invite_pilots(planner)
    call(planner, "months/create", id=MONTH, airport="KDEN", zone_name="America/Denver", terms=TERMS)
    assert call(planner, "trip_import/add_all", id=MONTH, sheet=as_sheet(trips)) == TRIP_COUNT
    call(planner, "months/open", id=MONTH, seen=TERMS)

    # Everyone bids at once, and the most junior pilot ranks every trip.
    bids = [random.sample(list(trips), size) for size in [50] * (PILOT_COUNT - 1) + [TRIP_COUNT]]
    with ThreadPoolExecutor(PILOT_COUNT) as pool:
        list(pool.map(place_bid, pilots, bids))

    started = time.monotonic()
    call(planner, "closing/close_now", id=MONTH, seen=call(planner, "bids/turnout", id=MONTH))
    lines = call(planner, "roster/get", id=MONTH)["lines"]
    print(f"Closing and reading the roster took {time.monotonic() - started:.2f} s.")
    assert codes_of(lines) == list(expected_schedules(trips, bids))
    cover_month(planner, trips, lines)
    open_next_month(planner, trips)


random.seed(1)
settings = {"ADMIN_EMAIL": "admin@example.com", "ADMIN_PASSWORD": PASSWORD, "SMTP": "log"}
with open("log", "w") as log:
    server = subprocess.Popen(os.environ["PROGRAM"], env=os.environ | settings, stdout=log, stderr=log)
try:
    wait_for_log("listening", 1)
    run_month()
finally:
    server.terminate()
    server.wait()
