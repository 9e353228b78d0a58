import test_tabs { css }
import server/scenarios
import ./company { place, times, with_blank_sections, with_dam, with_paths }
import ./main { play }

with scenarios

test "a waypoint divides a leg, and removing it adds up the times in each direction" {
  play(() => {
    team = with_paths()
    expect team.route_names() == ["Start", "Col", "Hut", "Peak", "End"]
    expect team.times("Start", "Col") == times(60, 40) and team.times("Col", "Hut") == times(70, 50)
    team.remove_waypoint(team.ann, "Col")
    expect team.route_names() == ["Start", "Hut", "Peak", "End"]
    expect team.times("Start", "Hut") == times(130, 90)
  })
}

test "a joined leg has no times if a half had none, or if together they're over a day" {
  play(() => {
    team = with_blank_sections()
    rest = each(none, some(times(1_400, 5)))
    team.divide(team.ann, "Start", "Hut", at: "Col", times(60, 40), rest)
    team.remove_waypoint(team.ann, "Col")
    expect team.times("Start", "Hut") is none
  })
}

test "a leg that has been divided can't be divided again from a screen that's behind" {
  play(() => {
    team = with_blank_sections()
    late = team.dividing("Start", "Hut", at: "Tarn", after: none)
    team.divide(team.ann, "Start", "Hut", at: "Col", after: none)
    expect team.ann.send(late) fails e and e.message.contains("has just been divided")
  })
}

test "only a section's guide changes its waypoints, but the ones between sections are shared" {
  play(() => {
    team = with_paths()
    for other in [copy team.bo, copy team.head] {
      expect team.divide(other, "Start", "Col", at: "Tarn", after: none) fails e
        and e.message.starts_with("West is ann's section.")
      expect team.remove_waypoint(other, "Col") fails e and e.message.contains("section's guide")
      renaming = Edit.of(place("Col"), place("Gap"))
      expect other.send(Server.waypoints.update(team.id, team.waypoint("Col"), renaming)) fails e
        and e.kind is :forbidden
    }

    for altitude, guide in [copy team.ann, copy team.bo, copy team.head] {
      hut = team.waypoint("Hut")
      change = Edit.of(team.plan().place(hut), place("Hut", altitude))
      expect guide.send(Server.waypoints.update(team.id, hut, change)).altitude == altitude
    }
  })
}

test "a guide can change an exit's note, but not its name or altitude until it's unmarked" {
  play(() => {
    team = with_dam()
    team.approve()
    dam = place("Moos Dam", 1_200)
    (before, lines) = (team.sheet(), team.head.send(Server.history.list(team.id, none)))
    for edited in [
      Place { ..dam, name: "Snow hole" },
      Place { ..dam, altitude: 3_000 },
      Place { ..dam, name: "Snow hole", note: "Dig here." },
    ] {
      expect team.edit_waypoint(team.ann, "Moos Dam", edited) fails e
        and e.message.contains("The head guide must unmark it first")
      expect team.sheet() == before and team.head.send(Server.history.list(team.id, none)) == lines
    }

    team.edit_waypoint(team.ann, "Moos Dam", Place { ..dam, note: "Phone." })
    id = team.waypoint("Moos Dam")
    expect team.plan().place(id).note == "Phone." and team.plan().exits.has(id)
    expect not team.is_approved()

    team.set_exit(team.head, "Moos Dam", false)
    team.edit_waypoint(team.ann, "Moos Dam", Place { ..dam, name: "Snow hole" })
    expect team.waypoint("Snow hole") == id
  })
}

test "a head guide renames an exit, but only one that they could edit anyway" with test_tabs {
  play(() => {
    team = with_dam()
    tab = team.open(team.ann, "sections")
    tab.click("Edit End")
    tab.type("Name", "Valley")
    tab.click("Save")
    expect team.route_names() == ["Start", "Hut", "End"]
    expect tab.has_text(css("dialog"), "The head guide must unmark it first")

    team.edit_waypoint(team.head, "End", place("Valley", 1_200))
    expect team.plan().exits.has(team.waypoint("Valley"))
    expect team.edit_waypoint(team.head, "Moos Dam", place("Snow hole")) fails e
      and e.message == "Only its section's guide can change Moos Dam."
  })
}

test "a waypoint stays while a section or a side path ends at it" {
  play(() => {
    team = with_paths()
    expect team.remove_waypoint(team.ann, "Start") fails e and e.message.contains("has to stay")
    expect team.remove_waypoint(team.ann, "Road") fails e
      and e.message.contains("A side path joins")
    team.remove_path(team.ann, "Hut", "Road")
    team.remove_waypoint(team.ann, "Road")
    expect team.plan().waypoints.size == 5
  })
}

test "a guide adds a waypoint, times the rest of the leg, edits it and removes it" with test_tabs {
  play(() => {
    team = with_blank_sections()
    tab = team.open(team.ann, "sections")
    rows = css(".own .timeline .facts")
    tab.click("Add a waypoint on Start – Hut")
    tab.type("Name", "Col")
    tab.type("Altitude (m)", "2100")
    tab.type("Minutes from Start", "65")
    tab.type("Minutes back to Start", "40")
    tab.click("Add waypoint")
    expect tab.texts(rows)
      == ["Start 1,000 m", "1 h 05 out 40 min back", "Col 2,100 m", "No times yet", "Hut 2,400 m"]

    tab.click("Times for Col – Hut")
    tab.type("Minutes to Hut", "30")
    tab.type("Minutes back to Col", "20")
    tab.click("Save")
    tab.click("Edit Col")
    tab.type("Note", "Windy.")
    tab.click("Save")
    expect tab.texts(rows)[2..4] == ["Col 2,100 m Windy.", "30 min out 20 min back"]

    tab.click("Edit Col")
    tab.click("Remove waypoint")
    expect tab.texts(rows) == ["Start 1,000 m", "1 h 35 out 1 h back", "Hut 2,400 m"]
  })
}

test "a waypoint is added once if the reply is lost, and not with half a pair of times"
    with test_tabs {
  play(() => {
    team = with_blank_sections()
    tab = team.open(team.ann, "sections")
    tab.click("Add a waypoint on Start – Hut")
    tab.type("Name", "Col")
    tab.type("Altitude (m)", "2100")
    tab.type("Minutes from Start", "65")
    tab.type("Minutes back to Start", "40")
    tab.type("Minutes on to Hut", "30")
    tab.click("Add waypoint")
    expect team.route_names() == ["Start", "Hut", "End"]

    tab.type("Minutes back from Hut", "20")
    tab.set_network(:lost_reply(1))
    tab.click("Add waypoint")
    scenarios.wait(45s)
    expect team.route_names() == ["Start", "Col", "Hut", "End"]
    expect team.times("Col", "Hut") == times(30, 20) and not tab.is_visible("Add waypoint")
  })
}

test "a waypoint's form stays open while the leg that leaves it is divided" with test_tabs {
  play(() => {
    team = with_paths()
    tab = team.open(team.head, "sections")
    tab.click("Edit Start")
    tab.type("Note", "The gate is locked at six.")
    team.divide(team.ann, "Start", "Col", at: "Tarn")
    scenarios.wait(2s)
    expect tab.is_visible("Save")
    tab.click("Save")
    expect team.plan().place(team.waypoint("Start")).note == "The gate is locked at six."
  })
}

test "a guide is offered buttons only in their own section, and none for exits" with test_tabs {
  play(() => {
    team = with_paths()
    tab = team.open(team.bo, "sections")
    for label in ["Edit Peak", "Times for Peak – End", "Add a side path to East"] {
      expect tab.is_visible(label)
    }

    for label in [
      "Edit Col",
      "Edit path Hut track",
      "Add a side path to West",
      "Mark End as an exit",
    ] {
      expect not tab.is_visible(label)
    }
  })
}
