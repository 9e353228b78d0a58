// An exit's hours.
import calls { Edit, Seen }
import test_tabs { css }
import server/scenarios { kill, start }
import ../share/sketch { open_between }
import ./approvals
import ./company { status_if_altered, with_blank_sections, with_example }
import ./main { play }
import ./sections

with scenarios

test "each change to an exit's hours is recorded and removes the approval" {
  play(() => {
    (team, _) = with_example()
    team.set_hours(team.head, "Cable car", open_between("08:30", "16:30"))
    expect team.is_approved()

    team.set_hours(team.head, "Cable car", open_between("00:00", "23:59"))
    expect team.last_entry() == "Gave Cable car the hours 00:00 to 23:59. They were 08:30 to 16:30"
    expect not team.is_approved()

    team.approve()
    team.set_hours(team.head, "Cable car", none)
    expect team.last_entry() == "Cleared Cable car's hours. They were 00:00 to 23:59"
    expect team.hours("Cable car") is none and not team.is_approved()
  })
}

test "only a head guide sets or clears hours, and only an exit's" {
  play(() => {
    (team, _) = with_example()
    (before, open) = (team.sheet(), open_between("09:00", "17:00"))
    expect team.set_hours(team.ann, "Cable car", open) fails e and e.kind is :forbidden
    expect team.set_hours(team.ann, "Cable car", none) fails e and e.kind is :forbidden
    expect team.set_hours(team.head, "Falken Hut", open) fails e
      and e.message == "Falken Hut isn't a safe exit, so it can't have hours."
    expect team.sheet() == before
  })
}

test "hours are whole minutes of one day, and open before they close" {
  play(() => {
    (team, _) = with_example()
    before = team.sheet()
    valid = Edit.of(team.hours("Cable car"), some(open_between("01:11", "02:22")))
    call =
      team.head.new_call(Server.approvals.set_hours(team.id, team.waypoint("Cable car"), valid))
    for (opens, closes) in [
      ("16:30", "08:30"), ("08:30", "08:30"), ("08:30", "24:00"), ("08:30:15", "16:30"),
    ] {
      expect status_if_altered(call, [("01:11:00", opens), ("02:22:00", closes)]) == 400
    }

    expect team.sheet() == before
    expect status_if_altered(call, [("01:11:00", "08:30"), ("02:22:00", "08:31")]) == 200
  })
}

test "hours outlast a restart and being marked again, but go when their exit is unmarked" {
  play(() => {
    (team, _) = with_example()
    kill()
    start([])
    team.set_exit(team.head, "Cable car", true)
    expect team.hours("Cable car") == open_between("08:30", "16:30") and team.is_approved()

    team.set_exit(team.head, "Cable car", false)
    expect team.last_entry() == "Unmarked Cable car as a safe exit, which dropped its hours"
    team.set_exit(team.head, "Cable car", true)
    expect team.hours("Cable car") is none
  })
}

test "hours go with the section that ends at their exit" {
  play(() => {
    team = with_blank_sections()
    team.set_exit(team.head, "End", true)
    team.set_hours(team.head, "End", open_between("08:30", "16:30"))
    team.head.send(Server.sections.remove(team.id, Seen.of(team.plan().sections[1])))
    expect team.plan().hours.size == 0
  })
}

test "the head guide gives an exit hours, after a mistake is explained, and clears them"
    with test_tabs {
  play(() => {
    (team, _) = with_example()
    expect not team.open(team.ann, "sections").is_visible("Hours for Cable car")
    tab = team.open(team.head, "sections")
    expect not tab.is_visible("Hours for Falken Hut")
    tab.click("Hours for Valbella")
    tab.type("Opens", "20:00")
    tab.type("Closes", "03:00")
    tab.click("Save")
    expect tab.has_text(css("dialog"), "It has to open before it closes.")
    tab.type("Closes", "23:59")
    tab.click("Save")
    expect tab.texts(css(".waypoint:has(.hours) .facts")) == [
      "Cable car 2,050 m Safe exit (open 08:30 to 16:30)",
      "Valbella 1,250 m Safe exit (open 20:00 to 23:59)",
    ]

    tab.click("Hours for Valbella")
    expect tab.value("Opens") == "20:00"
    tab.click("Only open at these times each day")
    tab.click("Save")
    expect team.hours("Valbella") is none
  })
}

const as_if_open = "These retreats count every exit as open, whatever its hours."

test "the Retreats tab shows hours wherever their exit is used, and counts it as open"
    with test_tabs {
  play(() => {
    (team, _) = with_example()
    tab = team.open(team.ann)
    expect tab.has_text(css(".retreats"), as_if_open) and tab.count(css("article.stretch")) == 0
    expect tab.texts(css(".marker .hours")) == ["08:30 to 16:30"]
    expect tab.texts(css(".retreat-table tr:has(.hours)")) == [
      "Falken Hut Winter room and radio. Side path Cable car by Supply track (open 08:30 to 16:30) 55 min",
      "Wind Gap Back Falken Hut → Cable car by Supply track (open 08:30 to 16:30) 1 h 50",
      "Cable car off route Safe exit (open 08:30 to 16:30)",
    ]

    tab.press_in("Wind Gap: Back", "enter")
    expect tab.texts(css(".itinerary li")).last()
      == "Side path Cable car by Supply track (open 08:30 to 16:30) 55 min"
    expect tab.texts(css(".choices small"))
      == ["1 h 50 to safety (open 08:30 to 16:30)", "4 h 05 to safety"]

    tab.visit("/traverses/{team.id}?tab=sections")
    tab.click("Close: Larch Alp – Black Tarn")
    expect tab.texts(css(".consequences li"))
      == ["Black Tarn 2 h 05 → 2 h 10 (open 08:30 to 16:30)"]

    team.set_hours(team.head, "Cable car", none)
    expect not team.open(team.ann).has_text(css(".retreats"), as_if_open)
  })
}
