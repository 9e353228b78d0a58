import test_tabs { css }
import server/scenarios { anonymous, becomes_true, kill, start }
import ./account { signed_in }
import ./company { with_exits }
import ./example
import ./main { play }
import ./overview
import ./people { invited }

const trailhead = Place { name: "Trailhead", altitude: 1_000 }

test "a traverse is started once, even if that's sent again after a restart" with scenarios {
  play(() => {
    head = signed_in("head")
    same_call = head.with_header("idempotency-key", "k1")
    _ = same_call.send(Server.traverses.create("Ridge", 120, trailhead))
    kill()
    start([])
    _ = same_call.send(Server.traverses.create("Ridge", 120, trailhead))
    expect head.send(Server.overview.list()).map(summary => summary.name) == ["Ridge"]
  })
}

test "a guide can't start a traverse, and a visitor can't see one" with scenarios, test_tabs {
  play(() => {
    (ann, _) = invited("ann")
    tab = ann.open_tab("/")
    expect tab.is_visible("No traverses yet") and not tab.is_visible("New traverse")
    expect ann.send(Server.traverses.create("Ridge", 120, trailhead)) fails e
      and e.message == "Only the head guide can start a traverse."
    expect ann.send(Server.example.load()) fails e and e.kind is :forbidden
    expect anonymous().send(Server.overview.list()) fails e and e.kind is :signed_out
  })
}

test "the head guide starts a traverse, after a mistake is explained" with scenarios, test_tabs {
  play(() => {
    tab = signed_in("head").open_tab("/")
    tab.click("New traverse")
    tab.type("Name", "Ridge")
    tab.type("Starting point", "Trailhead")
    tab.type("Altitude (m)", "1000")
    tab.type("Retreat limit (minutes)", "0")
    tab.click("Start planning")
    expect tab.is_visible("Enter whole minutes, from 1 to 1,440.")
    tab.type("Retreat limit (minutes)", "150")
    tab.click("Start planning")
    expect tab.texts(css("main hgroup")) == ["Ridge From Trailhead"]
    expect tab.is_visible("No sections yet")
  })
}

test "the head guide loads the example" with scenarios, test_tabs {
  play(() => {
    tab = signed_in("head").open_tab("/")
    tab.click("Load the example")
    expect tab.is_visible("Oberried to Valbella · 3 sections · 13 h 10 of walking")
  })
}

test "the head guide renames a traverse, sets its limit and deletes it" with scenarios, test_tabs {
  play(() => {
    team = with_exits()
    (tab, anns) = (team.open(team.head), team.open(team.ann))
    expect not anns.is_visible("Name and limit")
    tab.click("Name and limit")
    tab.type("Name", "Crest")
    tab.type("Retreat limit (minutes)", "95")
    tab.click("Save")
    expect team.sheet().name == "Crest" and team.plan().limit == 95

    tab.click("Name and limit")
    tab.click("Delete traverse")
    tab.click("Delete")
    expect tab.is_visible("No traverses yet")
    expect becomes_true(2s, () => anns.is_visible("That traverse doesn't exist any more."))
  })
}
