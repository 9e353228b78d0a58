#!/usr/bin/env python3
"""Starts the built server on data from the last release that accepted blank and overridden names.
There, the head guide had given such names to themselves, three waypoints and two side paths of the example."""
from serving import call, plan_of, refusal, restore, run

WAYPOINTS = {"Silberhorn", "Silberhorn\u2800", "\u3164", "\u2069\u202eChapel"}
SIDE_PATHS = {"Supply track", "Supply track\u2800", "\u2800"}


def main():
    name = call("account/me")["name"]
    assert call("account/rename", change={"was": name, "now": name}) == "\u202ennA\u202c"
    assert "direction" in refusal("account/rename", change={"was": name, "now": "\u202eoB"})

    traverse = call("overview/list")[0]["id"]
    plan = plan_of(traverse)
    for id, waypoint in plan["waypoints"]:
        was = waypoint["place"]
        call("waypoints/update", id=traverse, waypoint_id=id, change={"was": was, "now": was | {"note": "Cairn."}})
    for id, path in plan["paths"]:
        was = {"name": None if path["kind"] == "leg" else path["kind"]["side_path"], "times": path["times"]}
        call("paths/update", id=traverse, path_id=id, change={"was": was, "now": was | {"times": {"out": 9, "back": 9}}})

    sheet = call("traverses/get", id=traverse)
    call("approvals/approve", id=traverse, seen=sheet["revision"])
    assert WAYPOINTS <= {it["place"]["name"] for _, it in sheet["plan"]["waypoints"]}
    assert SIDE_PATHS <= {it["kind"]["side_path"] for _, it in sheet["plan"]["paths"] if it["kind"] != "leg"}


restore("before_name_checks.tar.gz")
run(main)
