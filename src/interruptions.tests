// Guides work at the same time, so a form has to outlast changes to anything but its own subject.
import calls { Edit }
import test_tabs { css }
import server/scenarios
import ./company { Company, place, times, with_exits }
import ./main { play }
import ./paths { SidePath }
import ./waypoints

with scenarios

// Ann renames a waypoint, divides and joins each of her legs, adds and removes a side path, and
// closes and reopens one. The page has time to draw each change.
fn rework_west(team: Company) {
  renaming = Edit.of(place("Col"), place("Gap"))
  _ = team.ann.send(Server.waypoints.update(team.id, team.waypoint("Col"), renaming))
  for (from, to) in [("Start", "Gap"), ("Gap", "Hut")] {
    leg = team.path(from, to)
    team.ann.send(Server.waypoints.add(team.id, leg, place("Tarn"), times(9, 9), times(9, 9)))
    scenarios.wait(2s)
    team.remove_waypoint(team.ann, "Tarn")
    scenarios.wait(2s)
  }

  side = SidePath {
    name: "Gully",
    from: team.waypoint("Gap"),
    to: :new(place("Farm")),
    times: times(9, 9),
  }

  team.ann.send(Server.paths.add(team.id, team.plan().sections[0].id, side))
  team.close(team.ann, "Hut", "Road")
  scenarios.wait(2s)
  team.remove_path(team.ann, "Gap", "Farm")
  team.reopen(team.ann, "Hut", "Road")
  scenarios.wait(2s)
}

test "every form keeps what's typed while another guide reworks their section" with test_tabs {
  set_time_limit(2m)
  (is_head, button, field) = each(
    (true, "Edit Start", "Note"),
    (true, "Edit End", "Note"),
    (true, "Edit or hand over West", "Section name"),
    (true, "Add a section from End", "Section name"),
    (true, "Name and limit", "Name"),
    (false, "Edit Peak", "Note"),
    (false, "Times for Hut – Peak", "Minutes to Peak"),
    (false, "Add a waypoint on Hut – Peak", "Name"),
    (false, "Add a side path to East", "Path name"),
    (false, "Close: Hut track", "Why is it unusable?"),
  )

  play(() => {
    team = with_exits()
    tab = team.open(if is_head { team.head } else { team.bo }, "sections")
    tab.click(button)
    tab.type(field, "123")
    rework_west(team)
    expect tab.count(css("dialog form")) == 1 and tab.value(field) == "123"
  })
}
