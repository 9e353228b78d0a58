// A timetable and the Retreats tab each list all of the plan's closed paths.
import test_tabs { BrowserTab, css, role }
import server/scenarios { becomes_true, wait }
import ./company { with_example }
import ./main { play }

with scenarios, test_tabs

// Each path with its reasons.
fn listed(tab: BrowserTab) -> List<Text> { tab.texts(css(".closed-paths > ul > li")) }

fn has_list(tab: BrowserTab) -> Bool { tab.is_visible(role(:heading, "Closed paths")) }

test "a closed side path is listed above both tables, on paper too, until it's reopened" {
  set_time_limit(2m)
  play(() => {
    (team, cy) = with_example()
    team.set_limit(team.head, 200)
    team.close(cy, "Eagle Col", "Moos Dam", "Avalanche")
    team.close(team.ann, "Eagle Col", "Moos Dam", "Ice")
    team.approve()
    (timetable, retreats) = (team.open_outing(team.outing()), team.open(team.bo))
    expect timetable.is_visible("Good to go")
    row = timetable.texts(css("tbody tr"))[7]
    expect row.starts_with("14:15 Eagle Col Back") and row.ends_with(" 2 h 35")

    for tab in [timetable, retreats] {
      for is_printing in [true, false] {
        tab.set_printing(is_printing)
        expect has_list(tab)
        expect listed(tab) == ["Eagle gully (side path, Eagle Col to Moos Dam) Avalanche Ice"]
        expect tab.bounding_box(css(".closed-paths")).y < tab.bounding_box(css("table")).y
      }
    }

    team.reopen(cy, "Eagle Col", "Moos Dam")
    expect becomes_true(2s, () => not has_list(timetable) and not has_list(retreats))
  })
}

test "a timetable lists closed paths that it doesn't pass, in the Sections tab's order" {
  play(() => {
    (team, cy) = with_example()
    team.close(team.ann, "Bivouac", "Moos Dam", "Washed out")
    team.close(cy, "Oberried", "Larch Alp", "Felling")
    tab = team.open_outing(team.outing("Grey Tower"))
    expect listed(tab) == [
      "Oberried – Larch Alp Felling",
      "Moraine path (side path, Bivouac to Moos Dam) Washed out",
    ]
    expect tab.count(css("tbody tr")) == 4 and tab.count(css(".blocked-leg")) == 0
  })
}

test "a joined leg is listed with its oldest reason first" {
  play(() => {
    (team, cy) = with_example()
    team.close(cy, "Wind Gap", "Silberhorn", "Cornice")
    wait(1h)
    team.close(cy, "Falken Hut", "Wind Gap", "Ice")
    team.remove_waypoint(team.bo, "Wind Gap")
    expect listed(team.open(cy)) == ["Falken Hut – Silberhorn Cornice Ice"]
  })
}
