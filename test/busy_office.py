#!/usr/bin/env python3
"""Fills a large office through the built server, with several callers racing for the same rooms.

Every series is as long as one can be, and is then changed and renewed for as long again. The server
is then killed and started again, and has to have exactly the plans and changes that it said it had
saved, with no room promised twice. Searching them has to give each one's first date.
"""
import concurrent.futures
import json
import os
import subprocess
import time
import urllib.error
import urllib.request
import uuid
from datetime import date, timedelta

ROOMS, SERIES, CALLERS = 60, 600, 4
URL = os.environ["URL"]
EMAIL, PASSWORD = "admin@example.com", "a-long-password"
browser = urllib.request.build_opener(
    urllib.request.ProxyHandler({}), urllib.request.HTTPCookieProcessor()
)


def call(export, **arguments):
    headers = {"Content-Type": "application/json", "Origin": URL, "Idempotency-Key": str(uuid.uuid4())}
    request = urllib.request.Request(f"{URL}/_calls/{export}", json.dumps(arguments).encode(), headers)
    with browser.open(request, timeout=60) as reply:
        return json.loads(reply.read() or "null")


def with_server(work):
    settings = dict(os.environ, ADMIN_EMAIL=EMAIL, ADMIN_PASSWORD=PASSWORD)
    with open("server.log", "ab") as log:
        server = subprocess.Popen([os.environ["PROGRAM"]], env=settings, stdout=log, stderr=log)
    try:
        wait_until_serving()
        call("account/sign_in", email=EMAIL, password=PASSWORD)
        return work()
    finally:
        server.kill()
        server.wait()


def wait_until_serving():
    for _ in range(600):
        try:
            return browser.open(f"{URL}/healthz", timeout=5).close()
        except OSError:
            time.sleep(0.1)
    raise SystemExit("the server didn't start:\n" + open("server.log").read())


def book(number):
    first = date.today() + timedelta(days=2 + number % 200)
    start = 9 * 60 + number % 7 * 30
    request = {
        "weekday": 1 + number * 5 // SERIES,
        "slot": {"start": start, "end": start + 120},
        "head_count": 2 + number % 11,
        "from": str(first),
        "until": str(first + timedelta(days=366)),
    }
    heading = {"title": f"Series {number}", "is_private": False}
    plan = call("plans/preview", request=request)["plan"]
    while has_a_room(plan):
        outcome = call("plans/save", request=request, seen=plan, heading=heading)
        if "saved" in outcome:
            return outcome["saved"], request, dates_in(plan, request)
        plan = outcome["stale"]["plan"]
    return None


def has_a_room(plan):
    return any(placement.get("room") for placement in plan["placements"])


def dates_in(plan, request):
    return [(it["date"], request["slot"], it.get("room")) for it in plan["placements"]]


def renew(number, saved):
    series_id, request, dates = saved
    first = date.fromisoformat(request["from"]) + timedelta(days=100)
    request = request | {
        "weekday": request["weekday"] + (number % 5 == 0),
        "slot": {edge: minute + number % 3 * 30 for edge, minute in request["slot"].items()},
        "from": str(first),
        "until": str(first + timedelta(days=366)),
    }
    change = {"request": request, "keeps_rooms": number % 4 > 0}
    review = call("changes/preview", id=series_id, change=change)["review"]
    while has_a_room(review["plan"]):
        outcome = call("changes/save", id=series_id, change=change, seen=review)
        if outcome == "saved":
            earlier = [it for it in dates if it[0] < request["from"]]
            return series_id, earlier + dates_in(review["plan"], request)
        review = outcome["stale"]["review"]
    return series_id, dates


def fill():
    for number in range(ROOMS):
        call("rooms/add", details={"name": f"Room {number}", "seats": 2 + number % 20, "note": ""})
    with concurrent.futures.ThreadPoolExecutor(CALLERS) as callers:
        booked = [saved for saved in callers.map(book, range(SERIES)) if saved]
        renewed = dict(callers.map(renew, range(len(booked)), booked))
    assert sum(renewed[series_id] != dates for series_id, _, dates in booked) > SERIES // 2
    return renewed


def check(plans):
    taken = set()
    listed = call("series/mine")
    assert len(listed) == len(plans) > SERIES // 2
    for series in listed:
        dates = [(day["date"], day["slot"], booked_room(day["standing"])) for day in series["dates"]]
        assert dates == plans[series["id"]]
        needed = {
            (day, room["id"], minute)
            for day, slot, room in dates
            if room
            for minute in range(slot["start"], slot["end"], 15)
        }
        assert taken.isdisjoint(needed), f"{series['heading']['title']} shares a room"
        taken |= needed
    check_search(plans, {series["id"]: series["heading"]["title"] for series in listed})


def check_search(plans, names):
    longest = " ".join(["E"] * 50) + "S"
    for typed in [longest, "admin 59", "nobody"]:
        words = typed.lower().split()
        matching = [it for it in plans if all(word in f"{names[it]} admin".lower() for word in words)]
        expected = [(it, plans[it][0]) for it in sorted(matching, key=names.get)[:20]]
        found = call("search/find", typed=typed)
        listed = [
            (it["series_id"], (it["date"], it["slot"], booked_room(it["standing"]))) for it in found["listed"]
        ]
        assert (listed, found["total"]) == (expected, len(matching))
    try:
        call("search/find", typed=longest + "s")
    except urllib.error.HTTPError as refusal:
        assert refusal.code == 400, refusal.code
    else:
        raise SystemExit("a search of 101 characters wasn't refused")


def booked_room(standing):
    return standing.get("booked") if isinstance(standing, dict) else None


saved_plans = with_server(fill)
with_server(lambda: check(saved_plans))
