#!/usr/bin/env python3
# Runs the built server at its limits: 200 hosts of 100 places, 100 teams, and 100 shifts of 200
# people each day, with names of the greatest length, and then 5,000 absences and 200 patterns. DAYS
# says for how many days there are single shifts, and PATTERN_DAYS how many each pattern covers.
# Last, CROWDED hosts get 500 sessions each, and are asked to log some off. slow/whole_season.sh runs
# all 120, 180 and 200.
import http.client
import json
import os
import socket
import subprocess
import time
from concurrent.futures import ThreadPoolExecutor
from datetime import datetime, timedelta, timezone

PORT = int(os.environ["PORT"])
DAYS = int(os.environ.get("DAYS", 7))
PATTERN_DAYS = int(os.environ.get("PATTERN_DAYS", 7))
CROWDED = int(os.environ.get("CROWDED", 20))
MANAGER, GATEWAY = "token-of-mia-the-manager", "token-of-the-gateway"
slowest = {}


def start():
    tokens = {"MANAGER_TOKENS": f"mia:{MANAGER}", "GATEWAY_TOKENS": f"gate:{GATEWAY}"}
    with open("server.log", "a") as log:
        server = subprocess.Popen([os.environ["PROGRAM"]], env={**os.environ, **tokens}, stderr=log)
    while server.poll() is None:
        try:
            socket.create_connection(("127.0.0.1", PORT)).close()
            return server
        except ConnectionRefusedError:
            time.sleep(0.05)
    raise AssertionError("the server didn't start")


def call(token, method, path, body=None, expect=200):
    headers = {"Content-Type": "application/json", "Authorization": f"Bearer {token}"}
    connection = http.client.HTTPConnection("127.0.0.1", PORT, timeout=60)
    began = time.monotonic()
    connection.request(method, path, None if body is None else json.dumps(body), headers)
    response = connection.getresponse()
    text = response.read()
    connection.close()
    route = method + " /" + path.split("?")[0].split("/")[1]
    if path.endswith("/log_off"):
        route += "/log_off"
    slowest[route] = max(slowest.get(route, 0), time.monotonic() - began)
    assert response.status == expect, (method, path, response.status, text[:500])
    return json.loads(text) if text else None


def now():
    return datetime.now(timezone.utc)


def stamp(moment):
    return moment.isoformat().replace("+00:00", "Z")


def software(first, count):
    return [f"tax-package-{(first + i) % 110}" for i in range(count)]


def person(team, i):
    return f"person-{team}-{i}@".ljust(64, "x")


def add_host(i):
    settings = {"places": 100, "hourly_price": 1 + i % 7, "startup_minutes": 10}
    call(MANAGER, "PUT", f"/hosts/host-{i}", settings)
    return call(MANAGER, "POST", f"/hosts/host-{i}/key", expect=201)["key"]


def add_shift(n):
    day, team = divmod(n, 100)
    starts = first_start + timedelta(days=day)
    shift = {
        "team": f"team-{team}",
        "starts": stamp(starts),
        "ends": stamp(starts + timedelta(hours=24, minutes=-5 * team)),
        "people": [person(team, i) for i in range(200)],
    }
    call(MANAGER, "POST", "/shifts", shift, expect=201)


# Half of those who have no session are away from every shift.
def add_absence(n):
    i, team = divmod(n, 100)
    ends = first_start + timedelta(days=180)
    away = {"person": person(team, 150 + i), "starts": stamp(first_start), "ends": stamp(ends)}
    return call(MANAGER, "POST", "/absences", away, expect=201)["id"]


# The patterns follow the single shifts, 100 at a time. They last 24 hours and are staggered, so each
# shift overlaps as many others as it can.
def put_pattern(n, minutes_later=0, expect=200):
    season, team = divmod(n, 100)
    first_day = first_start.date() + timedelta(days=DAYS + 1 + season * PATTERN_DAYS)
    clock = "%02d:%02d" % divmod(team * 14 + minutes_later, 60)
    pattern = {
        "team": f"team-{team}",
        "people": [person(team, i) for i in range(200)],
        "weekdays": ["mon", "tue", "wed", "thu", "fri", "sat", "sun"],
        "starts": clock,
        "ends": clock,
        "zone": "UTC",
        "first_day": str(first_day),
        "last_day": str(first_day + timedelta(days=PATTERN_DAYS - 1)),
    }
    return call(MANAGER, "PUT", f"/patterns/pattern-{n}", pattern, expect)


def every(items):
    cursor = ""
    while cursor is not None:
        page = call(MANAGER, "GET", f"/{items}?limit=200&cursor={cursor}")
        yield from page[items]
        cursor = page["next"]


# An agent's clock may be two minutes out either way, so three minutes can pass without waiting.
def report(i, seconds_ahead=-100, accepts_logins=True):
    news = {
        "at": stamp(now() + timedelta(seconds=seconds_ahead)),
        "phase": "ready",
        "started_at": stamp(first_start),
        "accepts_logins": accepts_logins,
        "software": software(i, 100),
        "sessions": [person(i // 2, i % 2 * 100 + j) for j in range(50)],
    }
    return call(keys[i], "POST", "/reports", news)["order"]


def time_reports(when):
    began = time.monotonic()
    assert "stop" not in [report(i) for i in range(200)]
    print(f"a round of 200 reports took {time.monotonic() - began:.1f} s {when}")


def report_off(i, seconds_ahead, **times):
    news = {
        "at": stamp(now() + timedelta(seconds=seconds_ahead)),
        "phase": "off",
        "accepts_logins": False,
        "software": software(i, 100),
        "sessions": [],
    }
    return call(keys[i], "POST", "/reports", {**news, **times})["order"]


def logins(i):
    return [f"{i}-{j}".rjust(100, "X") for j in range(500)]


# Returns the logins that each host is told to log off.
def time_crowded_reports(when):
    began = time.monotonic()
    told = []
    for i in range(CROWDED):
        news = {
            "at": stamp(now() + timedelta(seconds=110)),
            "phase": "ready",
            "started_at": stamp(first_start),
            "accepts_logins": True,
            "software": software(i, 100),
            "sessions": logins(i),
        }
        told.append(call(keys[i], "POST", "/reports", news).get("log_off", []))
    print(f"a round of {CROWDED} reports took {time.monotonic() - began:.1f} s {when}")
    return told


first_start = now() - timedelta(minutes=90)
server = start()
try:
    for team in range(100):
        call(MANAGER, "PUT", f"/teams/team-{team}", {"software": software(team // 2 * 4, 90)})
    with ThreadPoolExecutor(8) as pool:
        keys = list(pool.map(add_host, range(200)))
        list(pool.map(add_shift, range(100 * DAYS)))

    time_reports("as the hosts are first heard")
    time_reports("with no absences")
    with ThreadPoolExecutor(8) as pool:
        absences = list(pool.map(add_absence, range(5000)))
    time_reports("with 5,000 absences")

    # What was saved outlasts a kill.
    server.kill()
    server.wait()
    server = start()
    assert len(call(MANAGER, "GET", "/hosts")["hosts"]) == 200
    assert len(call(MANAGER, "GET", "/teams")["teams"]) == 100
    assert [len(shift["away"]) for shift in every("shifts")] == [50] * 100 * DAYS
    assert sorted(away["id"] for away in every("absences")) == sorted(absences)
    assert call(GATEWAY, "POST", "/sessions", {"person": person(0, 150)}, 409)["error"] == "no_shift"
    call(GATEWAY, "POST", "/sessions", {"person": person(0, 99)}, expect=201)

    costs = call(MANAGER, "GET", f"/costs?from={stamp(first_start)}&to={stamp(now())}")
    assert costs["hours"] == 400 and costs["cost"] == sum(2 * (1 + i % 7) for i in range(200))
    to = stamp(now() + timedelta(days=120))
    assert call(MANAGER, "GET", f"/forecast?to={to}")["hours"] > 0
    call(MANAGER, "GET", f"/shortages?to={to}")

    # One of each team's two hosts stops taking logins.
    closing = range(0, 200, 2)
    for i in closing:
        assert report(i, accepts_logins=False) == "accept"
        assert report(i, seconds_ahead=100, accepts_logins=False) == "accept"
    names = sorted(f"host-{i}" for i in closing)
    assert call(MANAGER, "GET", f"/forecast?to={to}")["closed_hosts"] == names
    short = call(MANAGER, "GET", f"/shortages?to={to}")
    assert short["closed_hosts"] == names and short["shifts"]

    # Some of the others go off, and then fail to start three times.
    failing = range(1, 200, 10)
    for i in failing:
        orders = [report_off(i, 0)]
        for seconds_ahead in [10, 20, 30]:
            moment = stamp(now() + timedelta(seconds=seconds_ahead - 5))
            orders.append(report_off(i, seconds_ahead, started_at=moment, stopped_at=moment))
        assert orders == ["prepare", "prepare", "prepare", "stop"], (i, orders)
    names = sorted(f"host-{i}" for i in failing)
    for route in ["forecast", "shortages"]:
        assert call(MANAGER, "GET", f"/{route}?to={to}")["failing_hosts"] == names

    call(MANAGER, "PUT", "/teams/team-99", {"software": ["not-installed"]})
    assert call(GATEWAY, "POST", "/sessions", {"person": person(99, 0)})["host"] == "host-198"

    for n in range(200):
        assert put_pattern(n)["kept_days"] == []
    assert len(call(MANAGER, "GET", "/patterns")["patterns"]) == 200
    assert put_pattern(50, minutes_later=1, expect=409)["error"] == "double_booked"
    put_pattern(150, minutes_later=1)
    call(MANAGER, "DELETE", "/patterns/pattern-0", expect=204)
    call(MANAGER, "DELETE", f"/absences/{absences[0]}", expect=204)
    assert sum(shift["pattern"] is not None for shift in every("shifts")) == 199 * PATTERN_DAYS

    assert time_crowded_reports("as the hosts get 500 sessions each") == [[]] * CROWDED
    leaving = [logins(0)] + [logins(i)[-1:] for i in range(1, CROWDED)]
    for i in range(CROWDED):
        for login in leaving[i]:
            call(MANAGER, "POST", f"/hosts/host-{i}/log_off", {"login": login.lower()}, expect=204)
    assert time_crowded_reports("with a log-off on each") == leaving
    assert call(GATEWAY, "POST", "/sessions", {"person": leaving[0].pop()})["host"] == "host-0"
    shown = {host["name"]: host["log_off"] for host in call(MANAGER, "GET", "/hosts")["hosts"]}
    assert shown == {f"host-{i}": leaving[i] if i < CROWDED else [] for i in range(200)}
    assert call(MANAGER, "GET", f"/forecast?to={to}")["hours"] > 0
    call(MANAGER, "GET", f"/shortages?to={to}")

    server.terminate()
    assert server.wait(30) == 0
finally:
    server.kill()
    for route, seconds in slowest.items():
        print(f"the slowest {route} took {seconds:.3f} s")
