#!/usr/bin/env python3
"""Gives the example names that are written from right to left, and measures where Chromium draws them.
The page's text is in the right order either way, so a scene couldn't tell."""
import itertools
import json
import re

from chromium import open_tab
from serving import call, plan_of, run

# Each character that's drawn in the elements that match, with the middle of its box.
LETTERS = """selector => [...document.querySelectorAll(selector)].map(element => {
  const texts = document.createTreeWalker(element, NodeFilter.SHOW_TEXT), range = new Range(), letters = []
  while (texts.nextNode()) {
    texts.currentNode.data.split("").forEach((letter, at) => {
      range.setStart(texts.currentNode, at)
      range.setEnd(texts.currentNode, at + 1)
      const box = range.getBoundingClientRect()
      if (/[^\\s\\p{C}]/u.test(letter) && box.width > 0) letters.push([letter, box.x + box.width / 2, box.y + box.height / 2])
    })
  }
  return letters
})"""


def drawn(tab, selector):
    """Each element's text, without its spaces, and the (x, y) of each character."""
    elements = tab.evaluate(f"({LETTERS})({json.dumps(selector)})")
    return [("".join(it[0] for it in letters), [it[1:] for it in letters]) for letters in elements]


def check_left_to_right(tab, selector, *words):
    phrase = "".join(words)
    found = [points[text.index(phrase) :] for text, points in drawn(tab, selector) if phrase in text]
    assert found, f"no {selector} has {words}"
    for points in found:
        xs = [points[phrase.index(word)][0] for word in words]
        assert xs == sorted(xs), f"{words} are drawn at {xs}"


def find_waypoint(traverse, name):
    return next((id, it["place"]) for id, it in plan_of(traverse)["waypoints"] if it["place"]["name"] == name)


def rename(traverse, name, new_name):
    id, place = find_waypoint(traverse, name)
    call("waypoints/update", id=traverse, waypoint_id=id, change={"was": place, "now": place | {"name": new_name}})


def close(traverse, start, end, reason):
    ends = find_waypoint(traverse, start)[0], find_waypoint(traverse, end)[0]
    [id] = [id for id, path in plan_of(traverse)["paths"] if (path["from"], path["to"]) == ends]
    call("closures/close", id=traverse, path_id=id, reason=reason)


def example_with_outing():
    traverse = call("example/load")
    plan = plan_of(traverse)
    ends = {"first": plan["start"], "last": plan["sections"][-1]["end"]}
    call("outings/add", id=traverse, outing={"name": "Party", "start": "05:00", "pace": 100} | ends)
    return traverse


def delete(traverse):
    call("traverses/delete", id=traverse, seen=call("traverses/get", id=traverse)["entries"])


def check_last_leg(tab, chapel, valley):
    traverse = example_with_outing()
    rename(traverse, "Stone Chapel", chapel)
    rename(traverse, "Valbella", valley)
    for view in ["retreats", "outings&outing=0"]:
        tab.visit(f"/traverses/{traverse}?tab={view}", "td")
        check_left_to_right(tab, "td", chapel, "→", valley)
        check_left_to_right(tab, "hgroup p", valley, "·", "3", "sections")

    close(traverse, chapel, valley, "Ice")
    tab.visit(f"/traverses/{traverse}?tab=outings&outing=0", ".blocked-leg")
    check_left_to_right(tab, "strong", chapel, "–", valley)
    delete(traverse)


# Ways to spell a name, and whether it's then read from the right. A letter that tells names apart fills each hole.
SPELLINGS = [
    ("מצפה {}", True),
    ("הר {} 2", True),
    ("2 הר {}!", True),
    ("جبل {} ٣", True),
    ("נחל\u2029{}ון", True),
    ("Col {}ון", False),
    ("\u200fWind\u200f {} Gap\u200f", False),
]


def rename_everything(traverse, spelling):
    """Returns the new names of the head guide, the waypoints and the side paths."""
    names = [spelling.format(letter) for letter in "אבגדהוזחטיכלמנסעפצקר"]
    unused = iter(names)
    call("account/rename", change={"was": call("account/me")["name"], "now": next(unused)})
    plan = plan_of(traverse)
    for _, waypoint in plan["waypoints"]:
        rename(traverse, waypoint["place"]["name"], next(unused))
    for id, path in plan["paths"]:
        if path["kind"] != "leg":
            was = {"name": path["kind"]["side_path"], "times": path["times"]}
            call("paths/update", id=traverse, path_id=id, change={"was": was, "now": was | {"name": next(unused)}})
    return names


def is_left_of(points, others):
    """Points on different lines may be either way round."""
    return all(x < other_x or abs(y - other_y) > 6 for (x, y), (other_x, other_y) in itertools.product(points, others))


def check_every_line(tab, names, is_read_from_right):
    """Taking each name as one piece, the pieces run from left to right, and a name runs its own way."""
    any_name = "|".join(re.escape(re.sub(r"[\s\u200f]", "", name)) for name in names)
    lines = drawn(tab, "main :is(h2, p, td, small, strong, span:not(.avatar), .closed-paths li)")
    assert any(re.search(any_name, text) for text, _ in lines)
    for text, points in lines:
        pieces = [points[it.start() : it.end()] for it in re.finditer(f"{any_name}|.", text)]
        assert all(is_left_of(*pair) for pair in zip(pieces, pieces[1:])), f"out of order: {text}"
        for first, *_, last in (piece for piece in pieces if len(piece) > 1):
            left, right = (last, first) if is_read_from_right else (first, last)
            assert is_left_of([left], [right]), f"a name runs the wrong way: {text}"


def check_every_screen(tab, spelling, is_read_from_right):
    """The closures end the approval, make two stretches, and cut the route."""
    traverse = example_with_outing()
    names = rename_everything(traverse, spelling)
    call("approvals/approve", id=traverse, seen=call("traverses/get", id=traverse)["revision"])
    for start, end in [(7, 8), (7, 14), (11, 12)]:
        close(traverse, names[start], names[end], "Ice")

    tab.visit("/", ".card")
    check_every_line(tab, names, is_read_from_right)
    chosen = find_waypoint(traverse, names[7])[0]
    for view in [f"retreats&waypoint={chosen}", "outings", "outings&outing=0", "sections"]:
        tab.visit(f"/traverses/{traverse}?tab={view}", "td, .list li, .section")
        check_every_line(tab, names, is_read_from_right)
    delete(traverse)


def main():
    with open_tab() as tab:
        check_last_leg(tab, "צאלים", "ערד")
        check_last_leg(tab, "البتراء", "العقبة")
        for spelling, is_read_from_right in SPELLINGS:
            check_every_screen(tab, spelling, is_read_from_right)


run(main)
