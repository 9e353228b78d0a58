#!/usr/bin/env python3
"""Enters the largest traverse into the built server, closes every side path, and reads it back.
It gives every path one more reason, and takes those back.
Then it reads it back with hours at every waypoint, and as many outings as there can be."""
import time
import uuid

from serving import call, plan_of, refusal, run

MAX_WAYPOINTS, MAX_PATHS, MAX_OUTINGS = 200, 300, 20
TIMES = {"out": 1, "back": 1}


def place(name):
    return {"name": name, "altitude": 2000, "note": "n" * 300}


def enter_route(traverse):
    """Fills the route with waypoints, but for the one that side paths will lead to."""
    guide = {"name": "All of it", "guide_id": call("account/me")["id"]}
    call("sections/add", id=traverse, assignment=guide, end=place("End"), **{"from": 0})
    for number in range(MAX_WAYPOINTS - 3):
        last_leg = max(id for id, _ in plan_of(traverse)["paths"])
        call("waypoints/add", id=traverse, leg_id=last_leg, place=place(f"W{number}"), before=TIMES, after=TIMES)


def side_path(traverse, plan, start, to):
    side = {"name": f"Track {uuid.uuid4()}", "from": start, "to": to, "times": TIMES}
    return {"id": traverse, "section_id": plan["sections"][0]["id"], "side": side}


def check_taking_back(traverse):
    """This reopens each leg, and leaves each side path with the reason that it had."""
    before = plan_of(traverse)
    for id, _ in before["paths"]:
        call("closures/close", id=traverse, path_id=id, reason="s" * 300)

    started = time.monotonic()
    for id, path in plan_of(traverse)["paths"]:
        reasons = path["closures"]
        call("closures/take_back", id=traverse, path_id=id, closure=reasons[-1], is_last=len(reasons) == 1)

    print(f"taking back {MAX_PATHS} reasons took {time.monotonic() - started:.2f} s")
    assert plan_of(traverse) == before


def check_outings(traverse, legs):
    """Each exit has hours of its own, and half of the legs are closed, so it takes the most searches."""
    plan = plan_of(traverse)
    paths = dict(plan["paths"])
    leaving = {paths[id]["from"]: id for id in legs}
    for id in paths.keys() - legs:
        call("paths/remove", id=traverse, path_id=id, seen=paths[id])

    at = plan["start"]
    for _ in range(MAX_PATHS - len(legs)):
        leg = leaving[at]
        call("paths/add", **side_path(traverse, plan, at, {"known": paths[leg]["to"]}))
        call("closures/close", id=traverse, path_id=leg, reason="Ice")
        at = paths[leg]["to"]

    for number, (id, waypoint) in enumerate(plan["waypoints"]):
        hours = {"opens": f"{20 + number // 60}:{number % 60:02}", "closes": "23:59"}
        call("approvals/set_exit", id=traverse, waypoint_id=id, seen=waypoint["place"], is_exit=True)
        call("approvals/set_hours", id=traverse, waypoint_id=id, change={"was": None, "now": hours})

    call("approvals/approve", id=traverse, seen=call("traverses/get", id=traverse)["revision"])
    outing = {"name": "Party", "first": plan["start"], "last": plan["sections"][0]["end"], "start": "05:00"}
    for number in range(MAX_OUTINGS):
        call("outings/add", id=traverse, outing=outing | {"pace": 300 - number})

    started = time.monotonic()
    [summary] = call("overview/list")
    seconds = time.monotonic() - started
    print(f"with outings, the list took {seconds:.2f} s")
    assert [it["verdict"]["text"] for it in summary["own_outings"]] == ["Good to go"] * MAX_OUTINGS
    assert seconds < 5


def main():
    traverse = call("traverses/create", name="Longest", limit=1440, start=place("Start"))
    enter_route(traverse)

    plan = plan_of(traverse)
    route, legs = [id for id, _ in plan["waypoints"]], {id for id, _ in plan["paths"]}
    call("paths/add", **side_path(traverse, plan, 0, {"new": place("Road")}))
    road = max(id for id, _ in plan_of(traverse)["waypoints"])
    for start in route[1 : MAX_PATHS - len(legs)]:
        call("paths/add", **side_path(traverse, plan, start, {"known": road}))

    assert "up to 300 paths" in refusal("paths/add", **side_path(traverse, plan, 0, {"known": road}))
    assert "up to 200 waypoints" in refusal("paths/add", **side_path(traverse, plan, 0, {"new": place("Far")}))

    call("approvals/set_exit", id=traverse, waypoint_id=road, seen=place("Road"), is_exit=True)
    call("approvals/approve", id=traverse, seen=call("traverses/get", id=traverse)["revision"])
    for id, _ in plan_of(traverse)["paths"]:
        if id not in legs:
            call("closures/close", id=traverse, path_id=id, reason="r" * 300)

    started = time.monotonic()
    [summary] = call("overview/list")
    seconds = time.monotonic() - started
    print(f"the list took {seconds:.2f} s")
    assert summary["obstacles"] == ["199 waypoints are too far from an exit."] and not summary["is_approved"]
    assert seconds < 2

    check_taking_back(traverse)
    check_outings(traverse, legs)


run(main)
