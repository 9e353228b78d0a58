#!/usr/bin/env python3
"""Starts the built server on data from the last release that had no hours or outings.
There, the head guide had loaded the example and approved it."""
from serving import call, restore, run


def main():
    [summary] = call("overview/list")
    traverse = summary["id"]
    sheet = call("traverses/get", id=traverse)
    assert sheet["approval"] and sheet["plan"]["hours"] == [] and sheet["outings"] == []

    plan = sheet["plan"]
    ends = {"first": plan["start"], "last": plan["sections"][-1]["end"]}
    call("outings/add", id=traverse, outing={"name": "Party", "start": "05:00", "pace": 100} | ends)
    assert call("overview/list")[0]["own_outings"][0]["verdict"]["text"] == "Good to go"
    assert [line["summary"] for line in call("history/list", id=traverse, before=None)] == [
        "Added the outing Party: Oberried to Valbella, at 05:00 and 100%",
        "Approved the plan",
        "Loaded the example",
    ]


restore("before_outings.tar.gz")
run(main)
