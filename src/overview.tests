import test_tabs { css }
import server/scenarios { becomes_true }
import ../share/outing { Outing }
import ./company { place, times, with_blank_sections, with_example, with_exits, with_one_section }
import ./main { play }
import ./outings
import ./people { invited }

with scenarios

test "a card follows its traverse, and alerts the guide whom a closure affects" with test_tabs {
  play(() => {
    team = with_exits()
    (anns, bos) = (team.ann.open_tab("/"), team.bo.open_tab("/"))
    expect bos.texts(css(".card :is(.badge, p)"))
      == ["Awaiting approval", "Start to End · 2 sections · 5 h of walking", "You guide East."]
    team.approve()
    expect becomes_true(2s, () => bos.is_visible("Approved"))

    team.close(team.ann, "Peak", "End")
    expect becomes_true(
      2s,
      () => bos.is_visible("Not approved") and anns.is_visible("Not approved"),
    )
    expect bos.is_visible(
      "1 waypoint is too far from an exit. There's no open way from Start to End."
    ) and bos.count(css("circle.over")) == 1
    expect bos.texts(css(".alert"))
      == ["Another guide has closed Peak – End, which leaves Peak too far from safety."]
    expect anns.count(css(".alert")) == 0
  })
}

test "a guide isn't alerted to their own closure" {
  play(() => {
    team = with_exits()
    team.close(team.bo, "Peak", "End")
    expect team.bo.send(Server.overview.list())[0].alerts.is_empty()
  })
}

test "an alert names only the closures that are in the way of the guide's own waypoints" {
  play(() => {
    // Hut needs its track, and Peak needs the leg to End. Neither is any use to the other.
    team = with_exits()
    team.set_times(team.bo, "Peak", "End", 50, 150)
    team.set_limit(team.head, 60)
    team.close(team.ann, "Hut", "Road")
    team.close(team.head, "Peak", "End")
    expect team.ann.send(Server.overview.list())[0].alerts.is_empty()
    expect team.bo.send(Server.overview.list())[0].alerts == [
      "Another guide has closed Hut track and Peak – End, which leaves Hut to Peak too far from safety.",
    ]
  })
}

test "a guide who has cut off their own waypoint isn't told that another guide did" with test_tabs {
  play(() => {
    // Col is 130 minutes from Road and 170 from End, so it doesn't need the track that Bo closes.
    team = with_exits()
    team.set_limit(team.head, 200)
    team.set_times(team.bo, "Peak", "End", 20, 150)
    team.close(team.ann, "Start", "Col")
    team.close(team.ann, "Col", "Hut")
    team.close(team.bo, "Hut", "Road")
    expect team.ann.send(Server.overview.list())[0].alerts == []

    tab = team.open(team.ann)
    expect tab.texts(css("article.stretch p"))
      == ["Its own guide's closure has put safety too far away. Guided by ann."]
    expect tab.texts(css("article.stretch li strong")) == ["Start – Col", "Col – Hut"]
  })
}

test "one guide's closures don't hide another's, in the stretch or in the alert" with test_tabs {
  play(() => {
    (team, (cy, _)) = (with_one_section(), invited("cy"))
    team.set_times(team.ann, "Start", "Hut", 100, 100)
    team.set_times(team.ann, "Hut", "End", 100, 100)
    for number in 1..=4 {
      (exit, minutes) = ("Exit {number}", 10 * number)
      team.add_side_path(team.ann, "T{number}", "Hut", :new(place(exit)), times(minutes, minutes))
      team.set_exit(team.head, exit, true)
      team.close(if number < 4 { team.bo } else { cy }, "Hut", exit)
    }

    named = css("article.stretch li strong")
    expect team.open(team.ann).texts(named) == ["T1", "T2", "T3", "T4"]
    expect team.ann.send(Server.overview.list())[0].alerts
      == ["Another guide has closed T1 and T2 and T3 and T4, which leaves Hut too far from safety."]

    team.set_times(team.ann, "Hut", "Exit 4", 61, 61)
    expect team.open(team.ann).texts(named) == ["T1", "T2", "T3"]
    expect team.ann.send(Server.overview.list())[0].alerts
      == ["Another guide has closed T1 and T2 and T3, which leaves Hut too far from safety."]
  })
}

test "a traverse that's still being entered lists what it lacks, and has no total time" {
  play(() => {
    listed = with_blank_sections().head.send(Server.overview.list())
    expect listed[0].outline == "Start to End · 2 sections"
    expect listed[0].obstacles == ["2 paths have no times yet.", "No exit has been marked."]
  })
}

test "each person's list has their own outings, with verdicts that follow the plan" with test_tabs {
  play(() => {
    (team, _) = with_example()
    id = team.add_outing(team.outing(start: "09:00"))
    _ = team.bo.send(Server.outings.add(team.id, Outing { ..team.outing(), name: "Scouts" }))
    (anns, bos, listed) = (team.ann.open_tab("/"), team.bo.open_tab("/"), css(".own-outings li"))
    expect anns.texts(listed) == ["Party: Good to go"]
      and bos.texts(listed) == ["Scouts: Good to go"]

    team.change_outing(team.head, id, team.outing(start: "09:01"))
    expect becomes_true(
      2s,
      () => anns.texts(listed) == ["Party: 1 place is too far from an open exit."],
    )
    expect not team.head.open_tab("/").is_visible("Your outings") and team.is_approved()

    team.set_limit(team.head, 600)
    expect becomes_true(2s, () => bos.texts(listed) == ["Scouts: The plan isn't approved."])
    bos.click("Scouts")
    expect bos.texts(css(".outings h2")) == ["Scouts"]
  })
}
