#!/usr/bin/env python3
# Runs the built server at its limits: 200 hosts of 100 places, 100 teams, and 100 shifts of 200
# people each day, with names of the greatest length. DAYS says for how many days, and
# slow/whole_season.sh runs all 120.
import http.client
import json
import os
import socket
import subprocess
import time
from concurrent.futures import ThreadPoolExecutor
from datetime import datetime, timedelta, timezone

PORT = int(os.environ["PORT"])
DAYS = int(os.environ.get("DAYS", 7))
MANAGER, GATEWAY = "token-of-mia-the-manager", "token-of-the-gateway"
slowest = {}


def start():
    tokens = {"MANAGER_TOKENS": f"mia:{MANAGER}", "GATEWAY_TOKENS": f"gate:{GATEWAY}"}
    with open("server.log", "a") as log:
        server = subprocess.Popen([os.environ["PROGRAM"]], env={**os.environ, **tokens}, stderr=log)
    while server.poll() is None:
        try:
            socket.create_connection(("127.0.0.1", PORT)).close()
            return server
        except ConnectionRefusedError:
            time.sleep(0.05)
    raise AssertionError("the server didn't start")


def call(token, method, path, body=None, expect=200):
    headers = {"Content-Type": "application/json", "Authorization": f"Bearer {token}"}
    connection = http.client.HTTPConnection("127.0.0.1", PORT, timeout=60)
    began = time.monotonic()
    connection.request(method, path, None if body is None else json.dumps(body), headers)
    response = connection.getresponse()
    text = response.read()
    connection.close()
    route = method + " /" + path.split("?")[0].split("/")[1]
    slowest[route] = max(slowest.get(route, 0), time.monotonic() - began)
    assert response.status == expect, (method, path, response.status, text)
    return json.loads(text)


def now():
    return datetime.now(timezone.utc)


def stamp(moment):
    return moment.isoformat().replace("+00:00", "Z")


def software(first, count):
    return [f"tax-package-{(first + i) % 110}" for i in range(count)]


def person(team, i):
    return f"person-{team}-{i}@".ljust(64, "x")


def add_host(i):
    settings = {"places": 100, "hourly_price": 1 + i % 7, "startup_minutes": 10}
    call(MANAGER, "PUT", f"/hosts/host-{i}", settings)
    return call(MANAGER, "POST", f"/hosts/host-{i}/key", expect=201)["key"]


def add_shift(n):
    day, team = divmod(n, 100)
    starts = first_start + timedelta(days=day)
    shift = {
        "team": f"team-{team}",
        "starts": stamp(starts),
        "ends": stamp(starts + timedelta(hours=24, minutes=-5 * team)),
        "people": [person(team, i) for i in range(200)],
    }
    call(MANAGER, "POST", "/shifts", shift, expect=201)


# An agent's clock may be two minutes out either way, so three minutes can pass without waiting.
def report(i, seconds_ahead=-100, accepts_logins=True):
    news = {
        "at": stamp(now() + timedelta(seconds=seconds_ahead)),
        "phase": "ready",
        "started_at": stamp(first_start),
        "accepts_logins": accepts_logins,
        "software": software(i, 100),
        "sessions": [person(i // 2, i % 2 * 100 + j) for j in range(50)],
    }
    return call(keys[i], "POST", "/reports", news)["order"]


def report_off(i, seconds_ahead, **times):
    news = {
        "at": stamp(now() + timedelta(seconds=seconds_ahead)),
        "phase": "off",
        "accepts_logins": False,
        "software": software(i, 100),
        "sessions": [],
    }
    return call(keys[i], "POST", "/reports", {**news, **times})["order"]


first_start = now() - timedelta(minutes=90)
server = start()
try:
    for team in range(100):
        call(MANAGER, "PUT", f"/teams/team-{team}", {"software": software(team // 2 * 4, 90)})
    with ThreadPoolExecutor(8) as pool:
        keys = list(pool.map(add_host, range(200)))
        list(pool.map(add_shift, range(100 * DAYS)))

    began = time.monotonic()
    assert "stop" not in [report(i) for i in range(200)]
    print(f"a round of 200 reports took {time.monotonic() - began:.1f} s")

    # What was saved outlasts a kill.
    server.kill()
    server.wait()
    server = start()
    assert len(call(MANAGER, "GET", "/hosts")["hosts"]) == 200
    assert len(call(MANAGER, "GET", "/teams")["teams"]) == 100
    listed, cursor = 0, ""
    while cursor is not None:
        page = call(MANAGER, "GET", f"/shifts?limit=200&cursor={cursor}")
        listed, cursor = listed + len(page["shifts"]), page["next"]
    assert listed == 100 * DAYS
    call(GATEWAY, "POST", "/sessions", {"person": person(0, 99)}, expect=201)

    costs = call(MANAGER, "GET", f"/costs?from={stamp(first_start)}&to={stamp(now())}")
    assert costs["hours"] == 400 and costs["cost"] == sum(2 * (1 + i % 7) for i in range(200))
    to = stamp(now() + timedelta(days=120))
    assert call(MANAGER, "GET", f"/forecast?to={to}")["hours"] > 0
    call(MANAGER, "GET", f"/shortages?to={to}")

    # One of each team's two hosts stops taking logins.
    closing = range(0, 200, 2)
    for i in closing:
        assert report(i, accepts_logins=False) == "accept"
        assert report(i, seconds_ahead=100, accepts_logins=False) == "accept"
    names = sorted(f"host-{i}" for i in closing)
    assert call(MANAGER, "GET", f"/forecast?to={to}")["closed_hosts"] == names
    short = call(MANAGER, "GET", f"/shortages?to={to}")
    assert short["closed_hosts"] == names and short["shifts"]

    # Some of the others go off, and then fail to start three times.
    failing = range(1, 200, 10)
    for i in failing:
        orders = [report_off(i, 0)]
        for seconds_ahead in [10, 20, 30]:
            moment = stamp(now() + timedelta(seconds=seconds_ahead - 5))
            orders.append(report_off(i, seconds_ahead, started_at=moment, stopped_at=moment))
        assert orders == ["prepare", "prepare", "prepare", "stop"], (i, orders)
    names = sorted(f"host-{i}" for i in failing)
    for route in ["forecast", "shortages"]:
        assert call(MANAGER, "GET", f"/{route}?to={to}")["failing_hosts"] == names

    call(MANAGER, "PUT", "/teams/team-99", {"software": ["not-installed"]})
    assert call(GATEWAY, "POST", "/sessions", {"person": person(99, 0)})["host"] == "host-198"

    server.terminate()
    assert server.wait(30) == 0
finally:
    server.kill()
    for route, seconds in slowest.items():
        print(f"the slowest {route} took {seconds:.3f} s")
