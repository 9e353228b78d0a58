#!/usr/bin/env python3
"""Enters the largest traverse into the built server, closes every side path, and reads it back."""
import http.cookiejar
import json
import os
import subprocess
import time
import urllib.error
import urllib.request
import uuid

MAX_WAYPOINTS, MAX_PATHS = 200, 300
TIMES = {"out": 1, "back": 1}
browser = urllib.request.build_opener(
    urllib.request.ProxyHandler({}), urllib.request.HTTPCookieProcessor(http.cookiejar.CookieJar())
)


def call(export, **arguments):
    headers = {
        "Content-Type": "application/json",
        "Idempotency-Key": str(uuid.uuid4()),
        "Origin": os.environ["URL"],
    }
    address = f"{os.environ['URL']}/_calls/{export}"
    request = urllib.request.Request(address, json.dumps(arguments).encode(), headers)
    with browser.open(request, timeout=30) as reply:
        return json.loads(reply.read() or "null")


def refusal(export, **arguments):
    try:
        call(export, **arguments)
    except urllib.error.HTTPError as error:
        return json.load(error)["message"]


def wait_for_server():
    for _ in range(300):
        try:
            return browser.open(f"{os.environ['URL']}/healthz", timeout=5).close()
        except OSError:
            time.sleep(0.1)
    raise SystemExit("the server didn't start")


def place(name):
    return {"name": name, "altitude": 2000, "note": "n" * 300}


def plan_of(traverse):
    return call("traverses/get", id=traverse)["plan"]


def enter_route(traverse):
    """Fills the route with waypoints, but for the one that side paths will lead to."""
    guide = {"name": "All of it", "guide_id": call("account/me")["id"]}
    call("sections/add", id=traverse, assignment=guide, end=place("End"), **{"from": 0})
    for number in range(MAX_WAYPOINTS - 3):
        last_leg = max(id for id, _ in plan_of(traverse)["paths"])
        call("waypoints/add", id=traverse, leg_id=last_leg, place=place(f"W{number}"), before=TIMES, after=TIMES)


def side_path(traverse, plan, start, to):
    side = {"name": f"Track {uuid.uuid4()}", "from": start, "to": to, "times": TIMES}
    return {"id": traverse, "section_id": plan["sections"][0]["id"], "side": side}


def main():
    wait_for_server()
    call("account/sign_in", email="head@example.com", password="a-password")
    traverse = call("traverses/create", name="Longest", limit=1440, start=place("Start"))
    enter_route(traverse)

    plan = plan_of(traverse)
    route, legs = [id for id, _ in plan["waypoints"]], {id for id, _ in plan["paths"]}
    call("paths/add", **side_path(traverse, plan, 0, {"new": place("Road")}))
    road = max(id for id, _ in plan_of(traverse)["waypoints"])
    for start in route[1 : MAX_PATHS - len(legs)]:
        call("paths/add", **side_path(traverse, plan, start, {"known": road}))

    assert "up to 300 paths" in refusal("paths/add", **side_path(traverse, plan, 0, {"known": road}))
    assert "up to 200 waypoints" in refusal("paths/add", **side_path(traverse, plan, 0, {"new": place("Far")}))

    call("approvals/set_exit", id=traverse, waypoint_id=road, seen=place("Road"), is_exit=True)
    call("approvals/approve", id=traverse, seen=call("traverses/get", id=traverse)["revision"])
    for id, _ in plan_of(traverse)["paths"]:
        if id not in legs:
            call("closures/close", id=traverse, path_id=id, reason="r" * 300)

    started = time.monotonic()
    [summary] = call("overview/list")
    seconds = time.monotonic() - started
    print(f"the list took {seconds:.2f} s")
    assert summary["obstacles"] == ["199 waypoints are too far from an exit."] and not summary["is_approved"]
    assert seconds < 2


settings = {"ADMIN_EMAIL": "head@example.com", "ADMIN_PASSWORD": "a-password"}
with open("server.log", "w") as log:
    server = subprocess.Popen([os.environ["PROGRAM"]], env=os.environ | settings, stdout=log, stderr=log)
    try:
        main()
    finally:
        server.terminate()
        server.wait()
