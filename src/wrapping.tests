// Any text that the app accepts wraps, whole, on paper and on a phone.
import test_tabs { BrowserTab, css }
import server/scenarios
import ../share/plan { Place }
import ./company { place, with_example }
import ./main { play }

with scenarios, test_tabs

// In pixels. A4's is without its margins.
const a4_width = 718
const phone_width = 360

fn expect_four_columns_on_paper(tab: BrowserTab) {
  tab.resize(a4_width, 1_000)
  tab.set_printing(true)
  columns = tab.bounding_boxes(css(".retreat-table th"))
  expect columns.count(it => it.x + it.width <= F64(a4_width)) == 4
  expect not tab.overflows_horizontally(css("html, .retreat-table, .retreat-table td"))
}

test "a long link or name leaves every column on the paper, and fits a phone" {
  set_time_limit(2m)
  play(() => {
    (team, cy) = with_example()
    link = "https://example.com/{"a".repeat(280)}"
    name = "Llanfairpwllgwyngyllgogerychwyrndrobwllllantysiliogogogoch"
    team.edit_waypoint(team.bo, "Silberhorn", Place { ..place("Silberhorn", 3_310), note: link })
    team.rename_waypoint(team.bo, "Wind Gap", name)
    team.close(cy, "Eagle Col", "Moos Dam", link)

    retreats = team.open(team.bo)
    expect_four_columns_on_paper(retreats)
    expect retreats.has_text(css("td"), name) and retreats.has_text(css("td"), link)

    timetable = team.open_outing(team.outing())
    expect_four_columns_on_paper(timetable)
    expect timetable.has_text(css("td"), name)

    phone = team.open(cy, "retreats&outing=0&waypoint={Int(team.waypoint("Silberhorn"))}")
    phone.resize(phone_width, 740)
    expect phone.has_text(css(".waypoint-panel"), link)
    for view_name in ["Retreats", "Sections", "Outings", "History"] {
      phone.click(view_name)
      expect not phone.overflows_horizontally(css("html"))
    }
  })
}
