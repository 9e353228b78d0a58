import test_tabs { css }
import server/scenarios
import ./company { times, with_paths }
import ./main { play }

with scenarios

test "a side path starts in its guide's section, and may end anywhere else" {
  play(() => {
    team = with_paths()
    road = team.known("Road")
    expect team.ann.send(team.adding_side_path("East", "Link", "Peak", road)) fails e
      and e.kind is :forbidden
    expect team.add_side_path(team.bo, "Link", "Col", road) fails e
      and e.message.contains("has to start at one of this section's")
    expect team.add_side_path(team.bo, "Link", "Peak", team.known("Peak")) fails e
      and e.message.contains("somewhere else")

    team.add_side_path(team.bo, "Link", "Peak", road, times(5, 9))
    expect team.times("Peak", "Road") == times(5, 9)
  })
}

test "a long track keeps its name from one stage to the next" {
  play(() => {
    team = with_paths()
    team.add_side_path(team.ann, "Hut track", "Road", team.known("Start"), times(5, 9))
    expect team.times("Road", "Start") == times(5, 9)
  })
}

test "only its section's guide times or removes a path, and a leg can't be removed" {
  play(() => {
    team = with_paths()
    for other in [copy team.bo, copy team.head] {
      expect team.set_times(other, "Hut", "Road", 1, 1) fails e
        and e.message.contains("ann's section")
      expect team.remove_path(other, "Hut", "Road") fails e and e.message.contains("ann's section")
    }

    expect team.remove_path(team.ann, "Col", "Hut") fails e and e.message.contains("has to stay")
    team.set_times(team.ann, "Hut", "Road", 45, 95)
    expect team.times("Hut", "Road") == times(45, 95)
  })
}

test "times from a form that's behind don't overwrite newer ones" {
  play(() => {
    team = with_paths()
    team.set_times(team.ann, "Hut", "Road", 45, 95)
    was = Details { name: "Hut track", times: times(60, 110) }
    late = Edit.of(was, Details { ..was, times: times(60, 120) })
    expect team.ann.send(Server.paths.update(team.id, team.path("Hut", "Road"), late)) fails e
      and e.code == "changed_elsewhere"
  })
}

test "a guide adds side paths to a new place and a known one, edits one and removes one"
    with test_tabs {
  play(() => {
    team = with_paths()
    tab = team.open(team.bo, "sections")
    for name, to in Map.of([("Gully", "A new place"), ("Scree", "Road")], pair => pair) {
      tab.click("Add a side path to East")
      tab.type("Path name", name)
      tab.type("Starts at", "Peak")
      tab.type("Leads to", to)
      if to == "A new place" {
        tab.type("Name of the place", "Farm")
        tab.type("Altitude (m)", "800")
      }

      tab.type("Minutes there", "50")
      tab.type("Minutes back", "120")
      tab.click("Add side path")
    }

    expect tab.texts(css(".own .side-paths .facts")) == [
      "Gully Peak to Farm 50 min out 2 h back",
      "Scree Peak to Road 50 min out 2 h back",
      "Farm 800 m",
    ]

    tab.click("Edit path Scree")
    tab.type("Path name", "Scree run")
    tab.click("Save")
    expect team.times("Peak", "Road") == times(50, 120)

    tab.click("Edit path Gully")
    tab.click("Remove side path")
    tab.click("Remove")
    expect tab.texts(css(".own .side-paths strong")) == ["Scree run", "Farm"]
  })
}
