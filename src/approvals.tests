import tasks
import test_tabs { css }
import server/scenarios { becomes_true, kill, wait, start }
import ./closures
import ./company { place, times, with_blank_sections, with_exits, with_one_section, with_paths }
import ./main { play }
import ./traverses

with scenarios

test "a guide can't mark an exit, set the limit, approve, withdraw or delete" {
  play(() => {
    team = with_exits()
    seen = Seen.of(team.sheet().revision)
    expect team.set_exit(team.ann, "Col", true) fails e and e.kind is :forbidden
    expect team.set_limit(team.ann, 600) fails e and e.kind is :forbidden
    expect team.ann.send(Server.approvals.approve(team.id, seen)) fails e and e.kind is :forbidden
    expect team.ann.send(Server.approvals.withdraw(team.id)) fails e and e.kind is :forbidden
    expect team.ann.send(Server.traverses.delete(team.id, seen)) fails e and e.kind is :forbidden
  })
}

test "a guide can't unmark an exit by removing its waypoint" {
  play(() => {
    team = with_paths()
    team.set_exit(team.head, "Col", true)
    expect team.remove_waypoint(team.ann, "Col") fails e and e.message.contains("is a safe exit")
  })
}

test "a route isn't approved without its times" {
  play(() => {
    team = with_blank_sections()
    for name in ["Start", "Hut", "End"] { team.set_exit(team.head, name, true) }
    expect team.approve() fails e and e.message.ends_with("2 paths have no times yet.")
  })
}

test "a route is approved only once it has exits, and every waypoint is within the limit" {
  play(() => {
    team = with_paths()
    expect team.approve() fails e and e.message.ends_with("No exit has been marked.")
    for name in ["Start", "End"] { team.set_exit(team.head, name, true) }
    team.set_limit(team.head, 89)
    expect team.approve() fails e and e.message.ends_with("2 waypoints are too far from an exit.")
    team.set_limit(team.head, 90)
    team.approve()
    expect team.is_approved()
  })
}

const no_open_way = "There's no open way from Start to End."

test "a route that a closure has cut isn't approved until it's reopened" with test_tabs {
  play(() => {
    team = with_one_section()
    team.close(team.bo, "Hut", "End")
    tab = team.open(team.head)
    expect tab.texts(css(".retreat-table tbody tr"))[1] == "Hut Back Start 30 min"
    expect tab.count(css("article.stretch")) == 0
    expect tab.texts(css(".approval p")) == ["Not approved. {no_open_way}"]
    expect tab.is_disabled("Approve the plan")
    expect team.head.open_tab("/").texts(css(".card :is(.badge, p)"))
      == ["Not approved", "Start to End · 1 section · 1 h of walking", no_open_way]
    expect team.approve() fails e and e.message.ends_with(no_open_way)

    team.reopen(team.ann, "Hut", "End")
    team.approve()
    expect team.is_approved()
  })
}

test "a way round a closed leg will do, however long it is, while it's open" with test_tabs {
  play(() => {
    team = with_one_section()
    team.close(team.bo, "Hut", "End")
    team.add_side_path(team.ann, "Low track", "Hut", :new(place("Tarn")), times(20, 20))
    expect team.approve() fails e and e.message.ends_with(no_open_way)

    team.add_side_path(team.ann, "Shore path", "End", team.known("Tarn"), times(90, 90))
    tab = team.open(team.head, "sections")
    tab.click("Approve the plan")
    expect tab.has_text(css("dialog"), "Still closed: Hut – End.")
    tab.click("Approve")
    expect team.is_approved()

    team.close(team.bo, "End", "Tarn")
    expect not team.is_approved()
    expect team.approve() fails e and e.message.ends_with(no_open_way)
  })
}

test "each kind of change removes the approval, and undoing it doesn't bring that back" {
  play(() => {
    team = with_exits()
    for change in 0..8 {
      team.approve()
      match change {
        0 => team.set_times(team.bo, "Peak", "End", 90, 149)
        1 => team.set_times(team.bo, "Peak", "End", 90, 150)
        2 => team.close(team.bo, "Hut", "Road")
        3 => team.reopen(team.ann, "Hut", "Road")
        4 => team.set_exit(team.head, "Road", false)
        5 => team.set_limit(team.head, 200)
        6 => team.remove_path(team.ann, "Hut", "Road")
        else => team.remove_waypoint(team.ann, "Col")
      }

      expect not team.is_approved()
    }
  })
}

test "saving what's there already, or being refused, leaves the approval, and so does a restart" {
  play(() => {
    team = with_exits()
    team.approve()
    team.set_times(team.bo, "Peak", "End", 90, 150)
    team.set_exit(team.head, "Road", true)
    team.set_limit(team.head, 120)
    team.reopen(team.ann, "Hut", "Road")
    expect team.set_times(team.ann, "Peak", "End", 1, 1) fails _
    before = team.sheet()
    kill()
    start([])
    expect team.is_approved() and team.sheet() == before
  })
}

test "a plan that has changed since it was seen is neither approved nor deleted" {
  play(() => {
    team = with_exits()
    seen = Seen.of(team.sheet().revision)
    team.close(team.bo, "Hut", "Road")
    expect team.head.send(Server.approvals.approve(team.id, seen)) fails e
      and e.message.contains("has changed since you saw it")
    expect team.head.send(Server.traverses.delete(team.id, seen)) fails e
      and e.code == "changed_elsewhere"
  })
}

test "when an approval races a closure, the traverse ends up unapproved, whichever is first" {
  play(() => {
    team = with_exits()
    revision = team.sheet().revision
    approving = Server.approvals.approve(team.id, Seen.of(revision))
    closing = Server.closures.close(team.id, team.path("Hut", "Road"), "Rockfall")
    statuses = simulate(only: [], () => {
      tasks.map_index(2, i => {
        if i == 0 {
          team.head.post_call(approving).status()
        } else {
          team.bo.post_call(closing).status()
        }
      })
    })

    expect team.reasons("Hut", "Road") == ["Rockfall"] and not team.is_approved()

    // The approval was either saved and then ended, or refused.
    expect (statuses, team.sheet().revision - revision) is ([200, 200], 2) | ([400, 200], 1)
  })
}

test "a closure and the loss of the approval are saved together, even if the server crashes" {
  play(() => {
    team = with_exits()
    team.approve()
    closing = Server.closures.close(team.id, team.path("Hut", "Road"), "Rockfall")
    same_call = team.bo.with_header("idempotency-key", "closing")
    _ = simulate(() => same_call.post_call(closing))
    expect team.is_approved() == team.reasons("Hut", "Road").is_empty()
    same_call.send(closing)
    expect team.reasons("Hut", "Road") == ["Rockfall"] and not team.is_approved()
  })
}

test "the head guide approves, and sees whose change then ends the approval" with test_tabs {
  play(() => {
    team = with_exits()
    expect not team.open(team.ann, "sections").is_visible("Approve the plan")
    tab = team.open(team.head, "sections")
    tab.click("Approve the plan")
    expect tab.has_text(
      css("dialog"),
      "within 2 h of an exit. Over the limit between waypoints: Hut – Peak.",
    )
    tab.click("Approve")
    expect tab.has_text(css(".approval"), "Approved by Head guide on")

    team.close(team.ann, "Peak", "End", "Ice")
    expect becomes_true(2s, () => tab.count(css(".lapse")) == 1)
    expect tab.texts(css(".approval p")) == [
      "Not approved. 1 waypoint is too far from an exit. {no_open_way}",
      "The approval ended with this, by ann: “Closed Peak – End: Ice”",
    ]
    expect tab.is_disabled("Approve the plan")
  })
}

test "a change that arrives while the head guide is deciding stops the approval once"
    with test_tabs {
  play(() => {
    team = with_exits()
    tab = team.open(team.head, "sections")
    tab.click("Approve the plan")
    team.close(team.bo, "Hut", "Road")
    wait(2s)
    tab.click("Approve")
    expect not team.is_approved() and tab.has_text(css("body"), "changed")

    tab.click("Approve the plan")
    expect tab.has_text(css("dialog"), "Still closed: Hut track.")
    tab.click("Approve")
    expect team.is_approved()
    wait(1s)
    tab.click("Withdraw approval")
    expect not team.is_approved()
  })
}
