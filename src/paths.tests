import server/scenarios
import ./company { Company, times, with_paths }
import ./main { play }

with scenarios

fn link(team: Company, from: Str, to: Str) -> SidePath {
  SidePath {
    name: "Link",
    from: team.waypoint(from),
    to: :known(team.waypoint(to)),
    times: times(5, 9),
  }
}

test "a side path starts in its guide's section, and may end anywhere else" {
  play(() => {
    team = with_paths()
    east = team.plan().sections[1].id
    expect team.ann.send(Server.paths.add(team.id, east, link(team, "Peak", "Road"))) fails e
      and e.kind is :forbidden
    expect team.bo.send(Server.paths.add(team.id, east, link(team, "Col", "Road"))) fails e
      and e.message.contains("has to start at one of this section's")
    expect team.bo.send(Server.paths.add(team.id, east, link(team, "Peak", "Peak"))) fails e
      and e.message.contains("somewhere else")

    team.bo.send(Server.paths.add(team.id, east, link(team, "Peak", "Road")))
    expect team.times("Peak", "Road") == times(5, 9)
  })
}

test "only its section's guide times or removes a path, and a leg can't be removed" {
  play(() => {
    team = with_paths()
    for other in [copy team.bo, copy team.head] {
      expect team.set_times(other, "Hut", "Road", 1, 1) fails e
        and e.message.contains("ann's section")
      expect team.remove_path(other, "Hut", "Road") fails e and e.message.contains("ann's section")
    }

    expect team.remove_path(team.ann, "Col", "Hut") fails e and e.message.contains("has to stay")
    team.set_times(team.ann, "Hut", "Road", 45, 95)
    expect team.times("Hut", "Road") == times(45, 95)
  })
}

test "times from a form that's behind don't overwrite newer ones" {
  play(() => {
    team = with_paths()
    team.set_times(team.ann, "Hut", "Road", 45, 95)
    late = Edit<Times?>.of(times(60, 110), times(60, 120))
    expect team.ann.send(Server.paths.set_times(team.id, team.path("Hut", "Road"), late)) fails e
      and e.code == "changed_elsewhere"
  })
}
