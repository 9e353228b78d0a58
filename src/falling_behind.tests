// A page that knows it's out of date always says so, also on paper.
import test_tabs { BrowserTab, css }
import server/scenarios { becomes_true, wait }
import ./company { with_example }
import ./main { play }

with scenarios, test_tabs

const warning = "This may be out of date"

fn warns(tab: BrowserTab) -> Bool { tab.has_text(css(".approval"), warning) }

test "an outing that has lost its connection says so on paper too, until it has caught up" {
  set_time_limit(2m)
  play(() => {
    (team, cy) = with_example()
    tab = team.open_outing(team.outing())
    expect tab.is_visible("Good to go") and not warns(tab)

    tab.set_network(:offline)
    expect becomes_true(1m, () => tab.is_visible("Dismiss"))
    tab.click("Dismiss")
    team.close(cy, "The Notch", "Bivouac")
    wait(1m)
    expect warns(tab) and not tab.is_visible("Dismiss")
    tab.set_printing(true)
    expect warns(tab)
    tab.set_printing(false)

    tab.set_network(:ok)
    expect becomes_true(1m, () => not warns(tab))
    expect tab.is_visible("The plan isn't approved.")
    expect tab.has_text(css(".closed-paths"), "Notch couloir")
  })
}
