import tasks
import test_tabs { css }
import server/scenarios { becomes_true, kill, start }
import ./company { status_if_altered, with_example, with_plain_example }
import ./main { play }
import ./outings
import ./approvals
import ./traverses

with scenarios

test "adding, changing and deleting an outing are recorded, and leave the approval" {
  play(() => {
    (team, _) = with_example()
    id = team.add_outing(team.outing())
    expect team.last_entry() == "Added the outing Party: Oberried to Valbella, at 05:00 and 100%"

    before = team.sheet()
    team.change_outing(team.ann, id, team.outing())
    expect team.sheet() == before

    team.change_outing(team.head, id, Outing {
      ..team.outing(last: "Wind Gap", start: "23:59", pace: 300),
      name: "Slow",
    })

    expect team.last_entry().split_text(". ").list() == [
      "Renamed the outing Party to Slow",
      "Changed the outing Slow: Oberried to Wind Gap, at 23:59 and 300%",
      "It was Oberried to Valbella, at 05:00 and 100%",
    ]

    saved = team.sheet().outings
    kill()
    start([])
    expect team.sheet().outings == saved and saved[id].author_id == team.ann_id

    team.remove_outing(team.head, id)
    expect team.last_entry() == "Deleted the outing Slow"
    expect team.sheet().outings.size == 0 and team.is_approved()
    expect team.add_outing(team.outing()) != id
  })
}

test "another guide can't change or delete an outing" {
  play(() => {
    (team, _) = with_example()
    id = team.add_outing(team.outing())
    before = team.sheet()
    expect team.change_outing(team.bo, id, team.outing(pace: 50)) fails e and e.kind is :forbidden
    expect team.remove_outing(team.bo, id) fails e and e.kind is :forbidden
    expect team.sheet() == before
  })
}

test "an outing goes forward along the route, from a real time, at 50% to 300%" {
  play(() => {
    (team, _) = with_example()
    id = team.add_outing(team.outing())
    before = team.sheet()
    for (first, last) in [
      ("Bivouac", "Valbella"), ("Oberried", "Bivouac"), ("Wind Gap", "Wind Gap"),
      ("Wind Gap", "Falken Hut"),
    ] {
      expect team.add_outing(team.outing(first, last)) fails e and e.kind is :invalid
      expect team.change_outing(team.ann, id, team.outing(first, last)) fails e
        and e.kind is :invalid
    }

    call = team.ann.new_call(Server.outings.add(team.id, team.outing()))
    for altered in [(":100", ":49"), (":100", ":301"), (":100", ":99.5"), ("05:00", "24:00")] {
      expect status_if_altered(call, [altered]) == 400
    }

    expect team.sheet() == before
    expect status_if_altered(call, [(":100", ":50"), ("05:00", "23:59")]) == 200
  })
}

test "when three guides add the 20th outing at once, the other two are refused" {
  play(() => {
    (team, cy) = with_example()
    for _ in 0..19 { _ = team.add_outing(team.outing()) }
    (before, adding) = (team.sheet(), Server.outings.add(team.id, team.outing()))
    statuses =
      tasks.map([copy team.ann, copy team.bo, cy], guide => guide.post_call(adding).status())
    expect statuses.sorted() == [200, 400, 400]
    expect team.add_outing(team.outing()) fails e
      and e.message == "A traverse can have up to 20 outings."
    expect team.sheet().outings.size == 20 and team.sheet().entries == before.entries + 1
  })
}

test "a new outing doesn't stop an approval, but it isn't deleted unseen with its traverse" {
  play(() => {
    (team, _) = with_example()
    team.set_limit(team.head, 160)
    seen = team.sheet()
    _ = team.add_outing(team.outing())
    expect team.head.send(Server.traverses.delete(team.id, Seen.of(seen.entries))) fails e
      and e.message.contains("has changed since you saw it")
    team.head.send(Server.approvals.approve(team.id, Seen.of(seen.revision)))
    expect team.is_approved()
    team.head.send(Server.traverses.delete(team.id, Seen.of(team.sheet().entries)))
  })
}

test "a guide adds, changes and deletes an outing, which others see but can't edit" with test_tabs {
  play(() => {
    (team, _) = with_example()
    (tab, bos) = (team.open(team.ann, "outings"), team.open(team.bo, "outings"))
    expect tab.is_visible("No outings yet")
    tab.click("New outing")
    tab.type("Name", "Early birds")
    tab.type("Start time", "05:00")
    tab.type("Pace (%)", "301")
    tab.click("Add outing")
    expect tab.is_visible("Enter a whole percentage, from 50 to 300.")
    tab.type("Pace (%)", "100")
    tab.click("Add outing")
    expect tab.texts(css(".outings :is(hgroup, .verdict)")) == [
      "Early birds Oberried to Valbella, at 05:00 and 100% · ann · Retreat limit 2 h 30",
      "Good to go",
    ]

    tab.click("Edit outing")
    tab.type("First waypoint", "Falken Hut")
    tab.type("Last waypoint", "Larch Alp")
    tab.click("Save")
    expect tab.has_text(css("dialog"), "Choose a last waypoint that's further along the route")
    tab.type("Last waypoint", "Eagle Col")
    tab.click("Save")
    listed = "Early birds Falken Hut to Eagle Col, at 05:00 and 100% · ann 1 place is too far from an open exit."
    expect becomes_true(2s, () => bos.texts(css(".outings li")) == [listed])
    bos.click("Early birds")
    expect bos.is_visible("All outings") and not bos.is_visible("Edit outing")
    expect team.head.open_tab(bos.address()).is_visible("Edit outing")

    tab.click("Edit outing")
    tab.click("Delete outing")
    tab.click("Delete")
    expect tab.is_visible("No outings yet") and team.is_approved()
    expect becomes_true(2s, () => bos.is_visible("No outings yet"))
  })
}

test "an outing's end reads as removed, in the list and in its form" with test_tabs {
  play(() => {
    (team, _) = with_plain_example()
    _ = team.add_outing(team.outing(last: "Wind Gap"))
    team.remove_waypoint(team.bo, "Wind Gap")
    tab = team.open(team.ann, "outings")
    expect tab.texts(css(".outings li small")) == ["Oberried to (removed), at 05:00 and 100% · ann"]

    tab.click("Party")
    tab.click("Edit outing")
    expect tab.texts(css("option[value='{tab.value("Last waypoint")}']")) == ["(removed)"]
  })
}
