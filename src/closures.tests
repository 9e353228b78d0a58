import tasks
import test_tabs { css }
import server/scenarios
import ../share/retreats
import ../share/words
import ./company { with_blank_sections, with_dam, with_exits, with_paths, with_plain_example }
import ./main { play }
import ./sections

with scenarios

test "any guide closes a path, and neither they nor the head guide can reopen it" {
  play(() => {
    team = with_paths()
    team.close(team.bo, "Hut", "Road")
    expect team.close(team.bo, "Hut", "Road") fails e
      and e.message.contains("already closed Hut track")
    for other in [copy team.bo, copy team.head] {
      expect team.reopen(other, "Hut", "Road") fails e
        and e.message == "West is ann's section. Only they can reopen its paths."
    }

    expect team.reasons("Hut", "Road") == ["Rockfall"]
    team.reopen(team.ann, "Hut", "Road")
    expect team.reasons("Hut", "Road").is_empty()
  })
}

test "the right to reopen goes with the section when that's handed over" {
  play(() => {
    team = with_paths()
    team.close(team.ann, "Hut", "Road")
    team.edit_section("West", guide_id: team.bo_id)
    expect team.reopen(team.ann, "Hut", "Road") fails e and e.message.contains("bo's section")
    team.reopen(team.bo, "Hut", "Road")
  })
}

test "a reopening doesn't lift a closure that its guide hasn't seen" {
  play(() => {
    team = with_paths()
    team.close(team.bo, "Hut", "Road")
    track = team.path("Hut", "Road")
    late = Server.closures.reopen(team.id, track, Seen.of(team.plan().path(track).closures))
    team.close(team.head, "Hut", "Road", "Bridge down")
    expect team.ann.send(late) fails e and e.message.contains("another reason")
    expect team.reasons("Hut", "Road") == ["Rockfall", "Bridge down"]
  })
}

test "three guides close a path at once, and every reason is kept" {
  play(() => {
    team = with_paths()
    (guides, track) = ([copy team.ann, copy team.bo, copy team.head], team.path("Hut", "Road"))
    simulate(only: [], () => {
      _ = tasks.map_index(3, i => guides[i].post_call(Server.closures.close(team.id, track, "{i}")))
    })

    expect team.reasons("Hut", "Road").sorted() == ["0", "1", "2"]
  })
}

test "a closure that races the division of its leg is on both halves, or its guide is told" {
  play(() => {
    team = with_paths()
    closing = Server.closures.close(team.id, team.path("Col", "Hut"), "Ice")
    dividing = team.dividing("Col", "Hut", at: "Tarn")
    statuses = simulate(only: [], () => {
      tasks.map_index(2, i => {
        if i == 0 {
          team.bo.post_call(closing).status()
        } else {
          team.ann.post_call(dividing).status()
        }
      })
    })

    reasons = team.reasons("Col", "Tarn") + team.reasons("Tarn", "Hut")
    expect (statuses, reasons) is ([200, 200], ["Ice", "Ice"]) | ([404, 200], [])
  })
}

test "dividing or joining legs never opens any closed ground" {
  play(() => {
    team = with_paths()
    team.close(team.bo, "Col", "Hut")
    team.divide(team.ann, "Col", "Hut", at: "Tarn")
    expect team.reasons("Col", "Tarn") == ["Rockfall"]
      and team.reasons("Tarn", "Hut") == ["Rockfall"]
    team.remove_waypoint(team.ann, "Col")
    expect team.reasons("Start", "Tarn") == ["Rockfall"]
    team.remove_waypoint(team.ann, "Tarn")
    expect team.reasons("Start", "Hut") == ["Rockfall"]
  })
}

test "a guide can't get round another section's closure by entering the path again" {
  play(() => {
    team = with_paths()
    team.close(team.ann, "Hut", "Road")
    expect team.add_side_path(team.bo, "Same track", "Hut", team.known("Road")) fails e
      and e.message.contains("beside one that's closed")
  })
}

test "nor by joining two legs into one with the same ends" {
  play(() => {
    team = with_paths()
    team.add_side_path(team.bo, "Direct", "Hut", team.known("Start"))
    team.close(team.bo, "Hut", "Start")
    expect team.remove_waypoint(team.ann, "Col") fails e
      and e.message.contains("the joined leg would run beside")
    team.reopen(team.bo, "Hut", "Start")
    team.remove_waypoint(team.ann, "Col")
  })
}

test "a track from a shared waypoint isn't entered twice, so one closure closes it" {
  play(() => {
    team = with_exits()
    reply = team.bo.post_call(team.adding_side_path("East", "Hut track", "Hut", team.known("Road")))
    team.close(team.ann, "Hut", "Road", "Bridge down")

    (plan, hut) = (team.plan(), team.waypoint("Hut"))
    way = retreats.find(plan)[hut].steps.map(step => words.stage(plan, step.path, step.to))
    expect way == ["Col", "Start"]
    expect reply.contains("Hut track already joins Hut and Road")
  })
}

test "the head guide can't get round a closure by removing its section" {
  play(() => {
    team = with_blank_sections()
    team.close(team.ann, "Hut", "End")
    expect team.head.send(Server.sections.remove(team.id, Seen.of(team.plan().sections[1]))) fails e
      and e.message.contains("while it's blank")
  })
}

test "a guide sees what a closure would do, makes it, and the section's guide reopens it"
    with test_tabs {
  play(() => {
    team = with_exits()
    team.set_limit(team.head, 89)
    bos = team.open(team.bo, "sections")
    bos.click("Close: Hut track")
    expect bos.texts(css(".consequences li")) == ["Hut 1 h → 1 h 30"]
    expect bos.texts(css(".consequences .over")) == ["1 h 30"]
    bos.type("Why is it unusable?", " ")
    bos.click("Close the path")
    expect bos.is_visible("Say why, in up to 300 characters.")
    bos.type("Why is it unusable?", "Bridge down")
    bos.click("Close the path")
    expect bos.is_visible("Only ann can reopen it.") and not bos.is_visible("Reopen: Hut track")

    anns = team.open(team.ann, "sections")
    expect anns.has_text(css(".closure"), "Closed by bo: Bridge down")
    anns.click("Reopen: Hut track")
    anns.click("Reopen")
    expect team.reasons("Hut", "Road").is_empty()
  })
}

test "the dialog says if no retreat gets longer, and if only another guide could reopen the path"
    with test_tabs {
  play(() => {
    (team, _) = with_plain_example()
    (anns, bos) = (team.open(team.ann, "sections"), team.open(team.bo, "sections"))
    for tab in [anns, bos] { tab.click("Close: Black Tarn – Falken Hut") }
    harmless = "No waypoint's retreat gets longer."
    expect anns.texts(css("dialog p")) == [harmless]
    expect bos.texts(css("dialog p"))
      == [harmless, "It's in ann's section, so only they will be able to reopen it."]
  })
}

test "a reason that's added while the guide is being asked stops the reopening" with test_tabs {
  play(() => {
    team = with_exits()
    team.close(team.bo, "Hut", "Road")
    tab = team.open(team.ann, "sections")
    tab.click("Reopen: Hut track")
    team.close(team.head, "Hut", "Road", "Bridge down")
    scenarios.wait(2s)
    tab.click("Reopen")
    expect team.reasons("Hut", "Road") == ["Rockfall", "Bridge down"]
    expect tab.has_text(css("body"), "changed")
  })
}

test "a guide adds a second reason to their own closure, but not the same one again"
    with test_tabs {
  play(() => {
    team = with_dam()
    team.close(team.bo, "Hut", "Moos Dam", "Snow")
    team.approve()
    expect team.close(team.bo, "Hut", "Moos Dam", "Snow") fails e and e.kind is :invalid
    expect team.is_approved()

    tab = team.open(team.bo, "sections")
    tab.click("Add a reason: Dam track")
    tab.type("Why is it unusable?", "Bridge gone")
    tab.click("Close the path")
    [first, second] = tab.texts(css(".closure")) else panic("there should be two reasons")
    expect first.starts_with("Closed by bo: Snow")
      and second.starts_with("Closed by bo: Bridge gone")
    lines = team.head.send(Server.history.list(team.id, none))
    expect lines[..3].map(line => "{line.author}: {line.summary}") == [
      "bo: Closed Dam track: Bridge gone",
      "Head guide: Approved the plan",
      "bo: Closed Dam track: Snow",
    ]

    saved = team.plan().path(team.path("Hut", "Moos Dam")).closures
    expect saved[0].at < saved[1].at and not team.is_approved()
  })
}

test "a guide's second reason stops a reopening, until it has been shown" with test_tabs {
  play(() => {
    team = with_dam()
    team.close(team.bo, "Hut", "Moos Dam", "Snow")
    team.approve()
    tab = team.open(team.ann, "sections")
    tab.click("Reopen: Dam track")
    team.close(team.bo, "Hut", "Moos Dam", "Bridge gone")
    scenarios.wait(2s)
    tab.click("Reopen")
    expect team.reasons("Hut", "Moos Dam") == ["Snow", "Bridge gone"]

    tab.click("Reopen: Dam track")
    expect tab.has_text(css("dialog"), "closed by bo: “Snow”, and by bo: “Bridge gone”")
    tab.click("Reopen")
    expect team.reasons("Hut", "Moos Dam").is_empty()
  })
}

test "a reason that comes with the answer to the guide's own save stops a reopening too"
    with test_tabs {
  play(() => {
    team = with_dam()
    team.edit_section("West", guide_id: team.sheet().rights.user_id)
    team.close(team.bo, "Hut", "Moos Dam", "Snow")
    team.approve()

    tab = team.open(team.head, "sections")
    tab.set_network(each(:late_reply(5s), :late_request(5s), :lost_reply(1), :offline))
    tab.click("Withdraw approval")
    tab.click("Reopen: Dam track")
    team.close(team.bo, "Hut", "Moos Dam", "Bridge gone")
    tab.set_network(:ok)
    scenarios.wait(20s)
    expect not tab.has_text(css("dialog"), "Bridge gone")
    tab.click("Reopen")
    expect team.reasons("Hut", "Moos Dam") == ["Snow", "Bridge gone"]
  })
}

test "a guide is told if the leg that they're closing is divided meanwhile" with test_tabs {
  play(() => {
    team = with_exits()
    tab = team.open(team.bo, "sections")
    tab.click("Close: Col – Hut")
    tab.type("Why is it unusable?", "Ice")
    team.divide(team.ann, "Col", "Hut", at: "Tarn")
    scenarios.wait(2s)
    expect tab.has_text(css("body"), "hasn't been closed")
    tab.click("Look again")
    expect tab.is_visible("Close: Col – Tarn") and tab.is_visible("Close: Tarn – Hut")
  })
}
