import test_tabs { css }
import server/scenarios { anonymous, kill, start }
import ./account { joined, signed_in }
import ./main { play }

const trailhead = Place { name: "Trailhead", altitude: 1_000 }

test "a traverse is started once, even if that's sent again after a restart" with scenarios {
  play(() => {
    head = signed_in("head")
    same_call = head.with_header("idempotency-key", "k1")
    _ = same_call.send(Server.traverses.create("Ridge", 120, trailhead))
    kill()
    start([])
    _ = same_call.send(Server.traverses.create("Ridge", 120, trailhead))
    expect head.send(Server.traverses.list()).map(summary => summary.name) == ["Ridge"]
  })
}

test "a guide can't start a traverse, and a visitor can't see one" with scenarios, test_tabs {
  play(() => {
    ann = joined("ann")
    tab = ann.open_tab("/")
    expect tab.is_visible("No traverses yet") and not tab.is_visible("New traverse")
    expect ann.send(Server.traverses.create("Ridge", 120, trailhead)) fails e
      and e.message == "Only the head guide can start a traverse."
    expect anonymous().send(Server.traverses.list()) fails e and e.kind is :signed_out
  })
}

test "the head guide starts a traverse, after a mistake is explained" with scenarios, test_tabs {
  play(() => {
    tab = signed_in("head").open_tab("/")
    tab.click("New traverse")
    tab.type("Name", "Ridge")
    tab.type("Starting point", "Trailhead")
    tab.type("Altitude (m)", "1000")
    tab.type("Retreat limit (minutes)", "0")
    tab.click("Start planning")
    expect tab.is_visible("Enter whole minutes, from 1 to 1,440.")
    tab.type("Retreat limit (minutes)", "150")
    tab.click("Start planning")
    expect tab.texts(css("main li")) == ["Ridge Limit 2 h 30"]
  })
}
