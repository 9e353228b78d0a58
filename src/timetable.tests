// What an outing's page shows, on the example. The figures were worked out by hand.
import calls { Edit }
import test_tabs { BrowserTab, css }
import server/scenarios { TestClient, becomes_true, wait }
import ../share/outing { Outing }
import ../share/sketch { open_between }
import ./closures
import ./company {
  Company, a4_width, phone_width, place, times, with_example, with_one_section, with_paths,
}
import ./main { play }
import ./paths { Details }

with scenarios, test_tabs

fn rows(tab: BrowserTab) -> List<Text> { tab.texts(css(".timetable tbody tr")) }

// What each row says apart from its retreat, with any warning.
fn places(tab: BrowserTab) -> List<Text> { tab.texts(css(".timetable td:first-child")) }

fn verdict(tab: BrowserTab) -> Text { tab.texts(css(".verdict")).join("|") }

fn too_far(tab: BrowserTab) -> List<Text> {
  tab.texts(css(".timetable tr:has(.over) td:first-child"))
}

// North ledge runs beside the leg from The Notch to Eagle Col.
fn with_ledge() -> (Company, TestClient) {
  (team, cy) = with_example()
  team.add_side_path(team.bo, "North ledge", "The Notch", team.known("Eagle Col"), times(70, 80))
  (team, cy)
}

const to_cable_car = "Cable car by Supply track (open 08:30 to 16:30)"
const to_oberried = "Black Tarn → Larch Alp → Oberried"
const notch_closed = "The Notch – Eagle Col is closed"
const one_too_far = "1 place is too far from an open exit."

test "a party that starts at 05:00 is good to go" {
  play(() => {
    (team, _) = with_example()
    tab = team.open_outing(team.outing())
    expect verdict(tab) == "Good to go" and team.is_approved()
    expect rows(tab) == [
      "05:00 Oberried Safe exit",
      "06:35 Larch Alp Back Oberried 1 h 05",
      "08:05 Black Tarn Back Larch Alp → Oberried 2 h 05",
      "09:20 Falken Hut Side path {to_cable_car} Leave by 15:35 55 min",
      "10:40 Wind Gap Back Falken Hut → {to_cable_car} Leave by 14:40 1 h 50",
      "12:20 Silberhorn Forward The Notch → Bivouac by Notch couloir → Moos Dam by Moraine path 2 h 25",
      "13:20 The Notch Side path Bivouac by Notch couloir → Moos Dam by Moraine path 1 h 25",
      "14:15 Eagle Col Side path Moos Dam by Eagle gully 1 h 50",
      "15:00 Grey Tower Back Eagle Col → Moos Dam by Eagle gully 2 h 20",
      "16:10 Chamois Saddle Forward Stone Chapel → Valbella 2 h",
      "17:15 Stone Chapel Forward Valbella 55 min",
      "18:10 Valbella Safe exit",
    ]
  })
}

test "a minute too late for the last cable car is too far, until its hours are changed and approved" {
  play(() => {
    (team, _) = with_example()
    tab = team.open_outing(team.outing(start: "09:00"))
    expect rows(tab)[4] == "14:40 Wind Gap Back Falken Hut → {to_cable_car} Leave by 14:40 1 h 50"
    expect verdict(tab) == "Good to go"

    tab.click("Edit outing")
    tab.type("Start time", "09:01")
    tab.click("Save")
    expect rows(tab)[4] == "14:41 Wind Gap Back Falken Hut → {to_oberried} 3 h 50 too far"
    expect verdict(tab) == one_too_far and too_far(tab) == ["14:41 Wind Gap"]

    retreats = team.open(team.ann)
    expect retreats.texts(css(".retreat-table tbody tr"))[4]
      == "Wind Gap Back Falken Hut → {to_cable_car} 1 h 50"
    expect retreats.count(css("article.stretch")) == 0

    team.set_hours(team.head, "Cable car", open_between("08:30", "16:31"))
    expect becomes_true(2s, () => verdict(tab) == "The plan isn't approved.")
    team.approve()
    expect becomes_true(2s, () => verdict(tab) == "Good to go")
  })
}

test "waiting for the first cable car counts in a retreat's time" {
  play(() => {
    (team, _) = with_example()
    at_limit = team.open_outing(team.outing("Falken Hut", "Eagle Col", start: "06:00"))
    expect rows(at_limit)[0]
      == "06:00 Falken Hut Side path {to_cable_car} Includes 1 h 35 of waiting Leave by 15:35 2 h 30"
    expect verdict(at_limit) == "Good to go"

    over = team.open_outing(team.outing("Falken Hut", "Eagle Col", start: "05:59"))
    expect rows(over)[0].ends_with("2 h 31 too far") and verdict(over) == one_too_far

    early = team.open_outing(team.outing("Falken Hut", "Eagle Col"))
    expect rows(early)[..2] == [
      "05:00 Falken Hut Back {to_oberried} 2 h 55 too far",
      "06:20 Wind Gap Back Falken Hut → {to_cable_car} Includes 20 min of waiting Leave by 14:40 2 h 10",
    ]
  })
}

test "a slower party arrives later, and takes longer to retreat" {
  play(() => {
    (team, _) = with_example()
    tab = team.open_outing(team.outing(pace: 110))
    arrivals = tab.texts(css(".arrival"))
    expect [arrivals[1], arrivals[5], arrivals[11]] == ["06:45", "13:05", "19:32"]
    expect rows(tab)[3].ends_with("Falken Hut Side path {to_cable_car} Leave by 15:29 1 h 01")
    expect too_far(tab) == ["13:05 Silberhorn", "16:02 Grey Tower"]
    expect tab.texts(css(".timetable .over")) == ["2 h 40 too far", "2 h 34 too far"]
    expect verdict(tab) == "2 places are too far from an open exit."
  })
}

test "a party goes round a closed leg, and stops if that way is closed too" {
  play(() => {
    (team, cy) = with_example()
    tab = team.open_outing(team.outing())
    team.close(cy, "The Notch", "Eagle Col")
    team.approve()
    expect becomes_true(2s, () => rows(tab).size == 14 and verdict(tab) == "Good to go")
    expect places(tab)[6..11] == [
      "13:20 The Notch {notch_closed} Rockfall",
      "14:05 Bivouac by Notch couloir off route",
      "14:45 Moos Dam by Moraine path off route",
      "17:55 Eagle Col by Eagle gully",
      "18:40 Grey Tower",
    ]
    expect places(tab)[13] == "21:50 Valbella"

    team.close(cy, "Eagle Col", "Moos Dam")
    expect becomes_true(2s, () => rows(tab).size == 7)
    expect places(tab)[6] == "13:20 The Notch {notch_closed} Rockfall"
    expect verdict(tab) == "The plan isn't approved. There's no open way on from The Notch."
  })
}

test "a row names the side path that leads to it, of several between the same places" {
  play(() => {
    (team, cy) = with_ledge()
    team.close(cy, "The Notch", "Eagle Col")
    team.add_side_path(team.bo, "South ramp", "The Notch", team.known("Eagle Col"), times(90, 90))
    tab = team.open_outing(team.outing())
    expect places(tab)[7..9] == ["14:30 Eagle Col by side path North ledge", "15:15 Grey Tower"]

    plan = team.plan()
    ledge = plan.side_paths().first_where(id => plan.path(id).name() == "North ledge") else never
    team.ann.send(Server.closures.close(team.id, ledge, "Ice"))
    expect becomes_true(2s, () => places(tab)[7] == "14:50 Eagle Col by side path South ramp")
  })
}

test "a side path beside a leg says that it's a side path, whatever it's called" {
  play(() => {
    (team, cy) = with_example()
    title = "The Notch – Eagle Col"
    team.add_side_path(team.bo, title, "The Notch", team.known("Eagle Col"), times(70, 80))
    team.close(cy, "The Notch", "Eagle Col", "Rockfall")
    tab = team.open_outing(team.outing())
    expect places(tab)[6..8] == [
      "13:20 The Notch {notch_closed} Rockfall",
      "14:30 Eagle Col by side path The Notch – Eagle Col",
    ]

    was = Details { name: title, times: times(70, 80) }
    renaming = Edit.of(was, Details { ..was, name: "North ledge" })
    _ = team.bo.send(Server.paths.update(team.id, team.plan().side_paths()[4], renaming))
    expect becomes_true(2s, () => places(tab)[7] == "14:30 Eagle Col by side path North ledge")
    expect rows(tab)[3] == "09:20 Falken Hut Side path {to_cable_car} Leave by 15:35 55 min"
  })
}

test "the row before a closed leg warns of it, on paper too, until it's reopened" {
  play(() => {
    (team, cy) = with_ledge()
    tab = team.open_outing(team.outing())
    along_legs = places(tab)
    expect along_legs[6..8] == ["13:20 The Notch", "14:15 Eagle Col"]
    expect along_legs.map(row => Text(row[6..])) == team.route_names()

    team.close(cy, "The Notch", "Eagle Col", "Rockfall")
    team.approve()
    expect becomes_true(2s, () => places(tab) != along_legs and verdict(tab) == "Good to go")
    round = places(tab)
    expect round.size == 12 and round[..6] == along_legs[..6]
    expect round[6..8]
      == ["13:20 The Notch {notch_closed} Rockfall", "14:30 Eagle Col by side path North ledge"]
    tab.set_printing(true)
    expect places(tab) == round
    tab.set_printing(false)

    team.close(team.ann, "The Notch", "Eagle Col", "Ice")
    expect becomes_true(2s, () => places(tab)[6] == "13:20 The Notch {notch_closed} Rockfall Ice")
    team.reopen(team.bo, "The Notch", "Eagle Col")
    expect becomes_true(2s, () => places(tab) == along_legs)
  })
}

test "a party that turns back at an untimed leg is warned there, and a closure comes first" {
  play(() => {
    (team, cy) = with_ledge()
    team.divide(team.bo, "The Notch", "Eagle Col", at: "Pillar", times(20, 25), none)
    tab = team.open_outing(team.outing())
    expect places(tab)[6..10] == [
      "13:20 The Notch",
      "13:40 Pillar Pillar – Eagle Col has no times yet",
      "14:05 The Notch",
      "15:15 Eagle Col by North ledge",
    ]

    team.close(cy, "Pillar", "Eagle Col")
    expect becomes_true(
      2s,
      () => places(tab)[7] == "13:40 Pillar Pillar – Eagle Col is closed Rockfall",
    )
  })
}

test "an outing that starts at a closed leg warns of it, and one that ends there doesn't" {
  play(() => {
    (team, cy) = with_ledge()
    team.close(cy, "The Notch", "Eagle Col")
    ending = places(team.open_outing(team.outing(last: "The Notch")))
    expect ending.map(row => Text(row[6..])) == team.route_names()[..7]
    expect places(team.open_outing(team.outing("The Notch", "Eagle Col")))
      == ["05:00 The Notch {notch_closed} Rockfall", "06:10 Eagle Col by side path North ledge"]
  })
}

test "a warning has the oldest reason first, even on a leg that was joined" {
  play(() => {
    (team, cy) = with_example()
    team.close(cy, "Wind Gap", "Silberhorn", "Cornice")
    wait(1h)
    team.close(cy, "Falken Hut", "Wind Gap", "Ice")
    team.remove_waypoint(team.bo, "Wind Gap")
    expect places(team.open_outing(team.outing())).last()
      == "09:20 Falken Hut Falken Hut – Silberhorn is closed Cornice Ice"
  })
}

test "a long warning fits a phone and a sheet, and is set apart from its row's retreat" {
  play(() => {
    (team, cy) = with_example()
    team.add_side_path(team.bo, "W".repeat(60), "The Notch", team.known("Eagle Col"), times(70, 80))
    for guide in [cy, team.ann] { team.close(guide, "The Notch", "Eagle Col", "W".repeat(300)) }
    tab = team.open_outing(team.outing("The Notch", "Eagle Col"))
    for (width, is_printing) in [
      (phone_width, false),
      (768, false),
      (769, false),
      (a4_width, true),
    ] {
      tab.resize(width, 1_000)
      tab.set_printing(is_printing)
      expect tab.texts(css(".blocked-leg li")) == ["W".repeat(300), "W".repeat(300)]
      expect not ["html", ".timetable", ".blocked-leg"].any(
        it => tab.overflows_horizontally(css(it))
      )

      // It's either below all of the retreat, or in a column to its left.
      warning = tab.bounding_box(css(".blocked-leg"))
      expect tab.bounding_boxes(css("tr:has(.blocked-leg) > td:not(:first-child)")).all(cell => {
        cell.y + cell.height <= warning.y or warning.x + warning.width <= cell.x
      })
    }
  })
}

test "a party that walks through the night waits for the next day's opening" {
  play(() => {
    (team, _) = with_example()
    team.set_hours(team.head, "Valbella", open_between("03:00", "20:00"))
    team.approve()
    tab = team.open_outing(team.outing("Eagle Col", start: "22:00"))
    valbella = "Valbella (open 03:00 to 20:00)"
    expect rows(tab)[2..] == [
      "23:55 Chamois Saddle Forward Stone Chapel → {valbella} Includes 1 h 05 of waiting Leave by 18:00 +1 day 3 h 05 too far",
      "01:00 +1 day Stone Chapel Forward {valbella} Includes 1 h 05 of waiting Leave by 19:05 +1 day 2 h",
      "01:55 +1 day {valbella} Wait 1 h 05",
    ]

    expect verdict(tab) == one_too_far
  })
}

test "an outing whose last waypoint is removed has no timetable until it's given another" {
  play(() => {
    (team, _) = with_example()
    tab = team.open_outing(team.outing(last: "Wind Gap"))
    team.remove_waypoint(team.bo, "Wind Gap")
    expect becomes_true(2s, () => verdict(tab) == "Its first or last waypoint has been removed.")
    expect tab.count(css(".timetable")) == 0

    tab.click("Edit outing")
    tab.click("Save")
    expect tab.has_text(css("dialog"), "Choose a last waypoint")
    tab.type("Last waypoint", "Silberhorn")
    tab.click("Save")
    expect tab.texts(css(".arrival")) == ["05:00", "06:35", "08:05", "09:20", "12:20"]
  })
}

test "a place with no way off is too far" {
  play(() => {
    team = with_paths()
    tab = team.open_outing(team.outing("Start", "Col"))
    expect rows(tab) == ["05:00 Start No way off too far", "06:00 Col No way off too far"]
  })
}

test "a long timetable fits a phone, and prints whole with its verdict" {
  set_time_limit(2m)
  play(() => {
    team = with_one_section()
    var from: Text = "Hut"
    for number in 0..197 {
      name = "{number}".pad_end(60, 'W')
      team.divide(team.ann, from, "End", at: name, times(9, 9), times(9, 9))
      team.set_exit(team.head, name, number % 2 == 0)
      from = name
    }

    tab = team.open_outing(Outing { ..team.outing("Start", "End"), name: "W".repeat(60) })
    tab.resize(phone_width, 740)
    expect not tab.overflows_horizontally(css("html"))
      and not tab.overflows_horizontally(css(".timetable"))
    tab.resize(a4_width, 1_000)
    tab.set_printing(true)
    expect rows(tab).size == 200 and verdict(tab) == "The plan isn't approved."
    expect rows(tab).last() == "11:12 +1 day End Safe exit"
    expect not tab.overflows_horizontally(css(".timetable")) and not tab.is_visible("Edit outing")
  })
}
