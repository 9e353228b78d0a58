// A guide takes back a reason for a closure. In the example, Notch couloir leads from The Notch to
// Bivouac. It's in Bo's section, and so is the leg from The Notch to Eagle Col.
import calls { Seen }
import tasks
import server/scenarios { anonymous, wait }
import ./closures
import ./company { Company, with_example }
import ./history
import ./main { play }

with scenarios

const not_last = Seen.of(false)

fn newest_entries(team: Company, count: Int) -> List<Text> {
  lines = team.head.send(Server.history.list(team.id, none))
  lines[..count].map(line => "{line.author}: {line.summary}")
}

test "nobody takes back someone else's reason, even one in the same words as theirs" {
  play(() => {
    (team, cy) = with_example()
    for guide in [team.ann, cy] { team.close(guide, "The Notch", "Bivouac", "Ice") }
    (before, given) = (team.sheet(), team.closures("The Notch", "Bivouac"))
    for other in [team.ann, team.bo, team.head] {
      expect team.take_back(other, "The Notch", "Bivouac", 1) fails e
        and e.message == "Only cy can take back that reason."
    }

    couloir = team.path("The Notch", "Bivouac")
    taking_cys = Server.closures.take_back(team.id, couloir, given[1], not_last)
    expect anonymous().post_call(taking_cys).status() == 401
    expect team.sheet() == before

    team.take_back(team.ann, "The Notch", "Bivouac", 0)
    expect team.closures("The Notch", "Bivouac") == [given[1]]
    expect newest_entries(team, 3) == [
      "ann: Took back a reason for closing Notch couloir: Ice",
      "cy: Closed Notch couloir: Ice",
      "ann: Closed Notch couloir: Ice",
    ]
  })
}

test "each half of a divided leg has a reason of its own to take back" {
  play(() => {
    (team, cy) = with_example()
    team.close(cy, "The Notch", "Eagle Col", "Rockfall")
    team.close(team.ann, "The Notch", "Eagle Col", "Ice")
    (whole, given) = (team.path("The Notch", "Eagle Col"), team.closures("The Notch", "Eagle Col"))
    team.divide(team.bo, "The Notch", "Eagle Col", at: "Pillar")
    expect team.ann.send(Server.closures.take_back(team.id, whole, given[1], not_last)) fails e
      and e.message.contains("has just been divided")

    team.take_back(team.ann, "The Notch", "Pillar", 1)
    expect team.closures("The Notch", "Pillar") == [given[0]]
    expect team.closures("Pillar", "Eagle Col") == given
  })
}

test "a joined leg that has the same words twice loses just the reason that's chosen" {
  play(() => {
    (team, _) = with_example()
    team.divide(team.bo, "The Notch", "Eagle Col", at: "Pillar")
    team.close(team.ann, "The Notch", "Pillar", "Ice")
    wait(1h)
    team.close(team.ann, "Pillar", "Eagle Col", "Ice")
    team.remove_waypoint(team.bo, "Pillar")
    (given, chosen) = (team.closures("The Notch", "Eagle Col"), each(0, 1))
    team.take_back(team.ann, "The Notch", "Eagle Col", chosen)
    expect team.closures("The Notch", "Eagle Col") == [given[1 - chosen]]
  })
}

test "taking back a reason that has gone changes nothing, even if it has been given again" {
  play(() => {
    (team, cy) = with_example()
    team.close(cy, "The Notch", "Eagle Col", "Rockfall")
    team.close(team.ann, "The Notch", "Eagle Col", "Ice")
    (leg, ice) = (team.path("The Notch", "Eagle Col"), team.closures("The Notch", "Eagle Col")[1])
    team.approve()
    team.take_back(team.ann, "The Notch", "Eagle Col", 1)
    expect not team.is_approved()

    match each("nothing", "given again", "reopened") {
      "given again" => team.close(team.ann, "The Notch", "Eagle Col", "Ice")
      "reopened" => team.reopen(team.bo, "The Notch", "Eagle Col")
      else => {}
    }

    team.approve()
    before = team.sheet()
    team.ann.send(Server.closures.take_back(team.id, leg, ice, not_last))
    expect team.sheet() == before
  })
}

test "only its section's guide takes back a path's last reason, since that reopens it" {
  play(() => {
    (team, _) = with_example()
    other = if each(true, false) { copy team.ann } else { copy team.head }
    team.close(other, "The Notch", "Eagle Col", "Ice")
    team.approve()
    before = team.sheet()
    expect team.take_back(other, "The Notch", "Eagle Col", 0) fails e
      and e.message.contains("Only they can reopen The Notch – Eagle Col")
    expect team.sheet() == before

    team.close(team.bo, "The Notch", "Eagle Col", "Cornice")
    team.take_back(other, "The Notch", "Eagle Col", 0)
    team.take_back(team.bo, "The Notch", "Eagle Col", 0)
    expect team.reasons("The Notch", "Eagle Col") == []
    topics = team.head.send(Server.history.list(team.id, none))[..2].map(line => line.topic.name)
    expect topics == ["reopening", "closing"]
  })
}

test "three guides who each count on the others' reasons don't reopen a path between them" {
  play(() => {
    (team, cy) = with_example()
    guides = [copy team.ann, copy team.bo, copy cy]
    for guide in guides { team.close(guide, "The Notch", "Bivouac") }
    (couloir, given) = (team.path("The Notch", "Bivouac"), team.closures("The Notch", "Bivouac"))
    statuses = simulate(only: [], () => {
      tasks.map_index(3, i => {
        guides[i].post_call(Server.closures.take_back(team.id, couloir, given[i], not_last))
          .status()
      })
    })

    expect statuses.sorted() is [200, 200, 400..=499]
    last = statuses.find_where(status => status != 200) else never
    expect team.closures("The Notch", "Bivouac") == [given[last]]
  })
}

test "a reopening that's out of date says that a reason has gone, and not that there's another" {
  play(() => {
    (team, cy) = with_example()
    for guide in [team.ann, cy] { team.close(guide, "The Notch", "Bivouac") }
    seen = Seen.of(team.closures("The Notch", "Bivouac"))
    team.take_back(cy, "The Notch", "Bivouac", 1)
    late = Server.closures.reopen(team.id, team.path("The Notch", "Bivouac"), seen)
    expect team.bo.send(late) fails e and e.message.contains("has been taken back")
    team.reopen(team.bo, "The Notch", "Bivouac")
    expect team.reasons("The Notch", "Bivouac") == []
  })
}
