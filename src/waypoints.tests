import server/scenarios
import ./company { place, times, with_blank_sections, with_paths }
import ./main { play }

with scenarios

test "a waypoint divides a leg, and removing it adds up the times in each direction" {
  play(() => {
    team = with_paths()
    expect team.route_names() == ["Start", "Col", "Hut", "Peak", "End"]
    expect team.times("Start", "Col") == times(60, 40) and team.times("Col", "Hut") == times(70, 50)
    team.remove_waypoint(team.ann, "Col")
    expect team.route_names() == ["Start", "Hut", "Peak", "End"]
    expect team.times("Start", "Hut") == times(130, 90)
  })
}

test "a joined leg has no times if a half had none, or if together they're over a day" {
  play(() => {
    team = with_blank_sections()
    (leg, rest) = (team.path("Start", "Hut"), each(none, some(times(1_400, 5))))
    team.ann.send(Server.waypoints.add(team.id, leg, place("Col"), times(60, 40), rest))
    team.remove_waypoint(team.ann, "Col")
    expect team.times("Start", "Hut") is none
  })
}

test "a leg that has been divided can't be divided again from a screen that's behind" {
  play(() => {
    team = with_blank_sections()
    leg = team.path("Start", "Hut")
    team.ann.send(Server.waypoints.add(team.id, leg, place("Col"), times(60, 40), none))
    expect team.ann.send(
      Server.waypoints.add(team.id, leg, place("Tarn"), times(9, 9), none)
    ) fails e and e.message.contains("has just been divided")
  })
}

test "only a section's guide changes its waypoints, but the ones between sections are shared" {
  play(() => {
    team = with_paths()
    for other in [copy team.bo, copy team.head] {
      adding =
        Server.waypoints.add(team.id, team.path("Start", "Col"), place("Tarn"), times(9, 9), none)
      expect other.send(adding) fails e and e.message.starts_with("West is ann's section.")
      expect team.remove_waypoint(other, "Col") fails e and e.message.contains("section's guide")
      renaming = Edit.of(place("Col"), place("Gap"))
      expect other.send(Server.waypoints.update(team.id, team.waypoint("Col"), renaming)) fails e
        and e.kind is :forbidden
    }

    for altitude, guide in [copy team.ann, copy team.bo, copy team.head] {
      hut = team.waypoint("Hut")
      change = Edit.of(team.plan().place(hut), place("Hut", altitude))
      expect guide.send(Server.waypoints.update(team.id, hut, change)).altitude == altitude
    }
  })
}

test "a waypoint stays while a section or a side path ends at it" {
  play(() => {
    team = with_paths()
    expect team.remove_waypoint(team.ann, "Start") fails e and e.message.contains("has to stay")
    expect team.remove_waypoint(team.ann, "Road") fails e
      and e.message.contains("A side path joins")
    team.remove_path(team.ann, "Hut", "Road")
    team.remove_waypoint(team.ann, "Road")
    expect team.plan().waypoints.size == 5
  })
}
