import calls { Edit }
import test_tabs { css }
import server/scenarios
import ./company { with_blank_sections, with_exits }
import ./main { play }
import ./example
import ./sections { Assignment }

with scenarios

test "the history says who did what, newest first, and what ended an approval" with test_tabs {
  play(() => {
    team = with_exits()
    team.approve()
    team.set_times(team.bo, "Peak", "End", 95, 150)
    team.close(team.bo, "Hut", "Road")
    team.reopen(team.ann, "Hut", "Road")
    tab = team.open(team.ann, "history")
    expect tab.texts(css(".history p"))[..5] == [
      "Reopened Hut track",
      "Closed Hut track: Rockfall",
      "Timed Peak – End at 1 h 35 out and 2 h 30 back, from 1 h 30 out and 2 h 30 back",
      "Approved the plan",
      "Marked End as a safe exit",
    ]

    authors = tab.texts(css(".history small")).map(line => Text(line.cut_text(" · ").0))
    expect authors[..4] == ["ann", "bo", "bo", "Head guide"]
    expect tab.texts(css(".history li:has(.badge) p")) == [tab.texts(css(".history p"))[2]]
  })
}

test "earlier changes start where the newest end, and are of this traverse alone" with test_tabs {
  play(() => {
    team = with_blank_sections()
    _ = team.head.send(Server.example.load())
    for limit in 1..=49 { team.set_limit(team.head, limit) }
    tab = team.open(team.ann, "history")
    expect tab.texts(css(".history p")).last() == "Added the section East, for bo"
    tab.click("Earlier changes")
    expect tab.texts(css(".history p"))
      == ["Added the section West, for ann", "Started the traverse at Start"]
    expect not tab.is_visible("Earlier changes")
  })
}

test "a section that's renamed as it's handed over has both in the history" {
  play(() => {
    team = with_blank_sections()
    change = Edit.of(
      Assignment { name: "West", guide_id: team.ann_id },
      Assignment { name: "North", guide_id: team.bo_id },
    )
    _ = team.head.send(Server.sections.update(team.id, team.plan().sections[0].id, change))
    expect team.head.send(Server.history.list(team.id, none))[0].summary
      == "Renamed the section West to North. Handed North from ann to bo"
  })
}
