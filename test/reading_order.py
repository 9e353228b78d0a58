#!/usr/bin/env python3
"""Gives the example names that are written from right to left, and measures where Chromium draws them.
The page's text is in the right order either way, so a scene couldn't tell."""
import json

from chromium import open_tab
from serving import call, run

# Each character that's drawn in the elements that match, with the middle of its box.
LETTERS = """selector => [...document.querySelectorAll(selector)].map(element => {
  const texts = document.createTreeWalker(element, NodeFilter.SHOW_TEXT), range = new Range(), letters = []
  while (texts.nextNode()) {
    texts.currentNode.data.split("").forEach((letter, at) => {
      range.setStart(texts.currentNode, at)
      range.setEnd(texts.currentNode, at + 1)
      const box = range.getBoundingClientRect()
      if (/[^\\s\\p{C}]/u.test(letter) && box.width > 0) letters.push([letter, box.x + box.width / 2, box.y + box.height / 2])
    })
  }
  return letters
})"""


def drawn(tab, selector):
    """Each element's text, without its spaces, and the (x, y) of each character."""
    elements = tab.evaluate(f"({LETTERS})({json.dumps(selector)})")
    return [("".join(it[0] for it in letters), [it[1:] for it in letters]) for letters in elements]


def check_left_to_right(tab, selector, *words):
    phrase = "".join(words)
    found = [points[text.index(phrase) :] for text, points in drawn(tab, selector) if phrase in text]
    assert found, f"no {selector} has {words}"
    for points in found:
        xs = [points[phrase.index(word)][0] for word in words]
        assert xs == sorted(xs), f"{words} are drawn at {xs}"


def plan_of(traverse):
    return call("traverses/get", id=traverse)["plan"]


def find_waypoint(traverse, name):
    return next((id, it["place"]) for id, it in plan_of(traverse)["waypoints"] if it["place"]["name"] == name)


def rename(traverse, name, new_name):
    id, place = find_waypoint(traverse, name)
    call("waypoints/update", id=traverse, waypoint_id=id, change={"was": place, "now": place | {"name": new_name}})


def close(traverse, start, end, reason):
    ends = find_waypoint(traverse, start)[0], find_waypoint(traverse, end)[0]
    [id] = [id for id, path in plan_of(traverse)["paths"] if (path["from"], path["to"]) == ends]
    call("closures/close", id=traverse, path_id=id, reason=reason)


def example_with_outing():
    traverse = call("example/load")
    plan = plan_of(traverse)
    ends = {"first": plan["start"], "last": plan["sections"][-1]["end"]}
    call("outings/add", id=traverse, outing={"name": "Party", "start": "05:00", "pace": 100} | ends)
    return traverse


def check_last_leg(tab, chapel, valley):
    traverse = example_with_outing()
    rename(traverse, "Stone Chapel", chapel)
    rename(traverse, "Valbella", valley)
    for view in ["retreats", "outings&outing=0"]:
        tab.visit(f"/traverses/{traverse}?tab={view}", "td")
        check_left_to_right(tab, "td", chapel, "→", valley)
        check_left_to_right(tab, "hgroup p", valley, "·", "3", "sections")

    close(traverse, chapel, valley, "Ice")
    tab.visit(f"/traverses/{traverse}?tab=outings&outing=0", ".blocked-leg")
    check_left_to_right(tab, "strong", chapel, "–", valley)


def main():
    with open_tab() as tab:
        check_last_leg(tab, "צאלים", "ערד")
        check_last_leg(tab, "البتراء", "العقبة")


run(main)
