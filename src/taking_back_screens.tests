// Taking back a reason on the page. In the example, Notch couloir leads from The Notch to Bivouac.
// It's in Bo's section, and so is the leg from The Notch to Eagle Col.
import test_tabs { BrowserTab, css }
import server/scenarios { becomes_true, kill, start, wait }
import ../share/plan { WaypointId }
import ./company { phone_width, with_example }
import ./main { play }

with scenarios, test_tabs

const approval_goes = "This will remove the head guide's approval."

fn button(reason: Str, path: Str = "Notch couloir") -> Text { "Take back “{reason}”: {path}" }

fn count_buttons(tab: BrowserTab) -> Int { tab.count(css(".closure button")) }

fn is_asked(tab: BrowserTab, words: Str) -> Bool { tab.has_text(css("dialog"), words) }

test "the stretch and the alert go by the reasons that are left" {
  play(() => {
    (team, cy) = with_example()
    team.close(team.bo, "The Notch", "Bivouac", "Rockfall")
    team.close(cy, "The Notch", "Bivouac", "Fresh snow")
    rockfall = team.closures("The Notch", "Bivouac")[0]
    (bos, cys) = (team.bo.open_tab("/"), team.open(cy))
    expect cys.has_text(css("article.stretch h2"), "Silberhorn to The Notch:")
    expect cys.has_text(css("article.stretch p"), "Another guide's closure")
    expect bos.count(css(".alert")) == 1

    cys.click(button("Fresh snow"))
    cys.click("Take back")
    expect team.closures("The Notch", "Bivouac") == [rockfall]
    expect cys.has_text(css(".closure"), "Closed by bo: Rockfall") and count_buttons(cys) == 0
    expect cys.has_text(css("article.stretch h2"), "Silberhorn to The Notch:")
    expect cys.has_text(css("article.stretch p"), "Its own guide's closure")
    expect becomes_true(2s, () => bos.count(css(".alert")) == 0)

    cys.click("History")
    expect cys.texts(css(".history li"))[0]
      .starts_with("Took back a reason for closing Notch couloir: Fresh snow cy ·")
  })
}

test "a mistyped reason goes once its guide agrees, and is still gone after a restart" {
  play(() => {
    (team, _) = with_example()
    for reason in ["Rokfall", "Rockfall"] { team.close(team.ann, "The Notch", "Bivouac", reason) }
    tab = team.open(team.ann, "sections")
    tab.click(button("Rokfall"))
    expect is_asked(tab, "You closed Notch couloir for “Rokfall”.")
    expect not is_asked(tab, approval_goes) and not is_asked(tab, "reopen")
    tab.click("Cancel")
    expect team.reasons("The Notch", "Bivouac") == ["Rokfall", "Rockfall"]

    tab.click(button("Rokfall"))
    tab.click("Take back")
    expect tab.has_text(css(".closure"), "Closed by ann: Rockfall")
    kill()
    start([])
    expect team.reasons("The Notch", "Bivouac") == ["Rockfall"]
  })
}

test "the button is beside a person's own reason alone, wherever reasons have authors" {
  set_time_limit(2m)
  play(() => {
    (team, cy) = with_example()
    for guide in [team.ann, cy] { team.close(guide, "The Notch", "Bivouac", "Ice") }
    lists: List<(Str, WaypointId?, Str)> = [
      ("sections", none, ".section"),
      ("retreats", none, ".stretch"),
      ("retreats", team.waypoint("The Notch"), ".waypoint-panel"),
    ]
    for (view_name, chosen, list) in lists {
      for (guide, offered) in [(team.ann, true), (team.bo, false), (team.head, false)] {
        tab = team.open(guide, view_name, waypoint: chosen)
        lines = tab.texts(css("{list} .closure"))
        expect lines.map(line => line.ends_with("Take back")) == [offered, false]
        expect lines[0].starts_with("Closed by ann: Ice")
        tab.close()
      }
    }
  })
}

test "the approval goes, and a timetable has the reasons that are left, with a new one last" {
  play(() => {
    (team, cy) = with_example()
    for (guide, reason) in [(cy, "Rockfall"), (team.ann, "Ice"), (team.bo, "Cornice")] {
      team.close(guide, "The Notch", "Eagle Col", reason)
    }

    team.approve()
    outing = team.open_outing(team.outing())
    arrivals = outing.texts(css(".arrival"))
    expect outing.texts(css(".verdict")) == ["Good to go"]

    tab = team.open(team.ann, "sections")
    tab.click(button("Ice", "The Notch – Eagle Col"))
    expect is_asked(tab, approval_goes) and team.is_approved()
    tab.click("Take back")
    expect becomes_true(2s, () => outing.texts(css(".blocked-leg li")) == ["Rockfall", "Cornice"])
    expect outing.texts(css(".arrival")) == arrivals
    expect outing.texts(css(".verdict")) == ["The plan isn't approved."]

    team.close(team.ann, "The Notch", "Eagle Col", "Ice")
    expect becomes_true(
      2s,
      () => outing.texts(css(".blocked-leg li")) == ["Rockfall", "Cornice", "Ice"],
    )
  })
}

test "a screen that's out of date takes nothing more back, and leaves the approval" {
  play(() => {
    (team, cy) = with_example()
    team.close(cy, "The Notch", "Eagle Col", "Rockfall")
    team.close(team.ann, "The Notch", "Eagle Col", "Ice")
    tab = team.open(team.ann, "sections")
    tab.click(button("Ice", "The Notch – Eagle Col"))
    team.take_back(team.ann, "The Notch", "Eagle Col", 1)
    if each(false, true) { team.close(team.ann, "The Notch", "Eagle Col", "Ice") }
    team.approve()
    before = team.sheet()
    wait(2s)
    expect is_asked(tab, "That reason has already gone.") and not is_asked(tab, approval_goes)
    tab.click("Take back")
    expect team.sheet() == before and team.is_approved()
  })
}

test "the reason that was quoted goes, though the list has moved up meanwhile" {
  play(() => {
    (team, cy) = with_example()
    for (guide, reason) in [(cy, "Snow"), (team.ann, "Ice"), (team.ann, "Rockfall")] {
      team.close(guide, "The Notch", "Bivouac", reason)
    }

    (chosen, other) = each(("Ice", "Rockfall"), ("Rockfall", "Ice"))
    tab = team.open(team.ann, "sections")
    tab.click(button(chosen))
    team.take_back(cy, "The Notch", "Bivouac", 0)
    wait(2s)
    tab.click("Take back")
    expect team.reasons("The Notch", "Bivouac") == [other]
  })
}

test "a guide whose reason is the last in another's section is offered a way to correct it" {
  play(() => {
    (team, _) = with_example()
    team.close(team.ann, "The Notch", "Bivouac", "Rokfall")
    tab = team.open(team.ann, "sections")
    tab.click(button("Rokfall"))
    expect is_asked(
      tab,
      "Taking back “Rokfall” would reopen Notch couloir, and only bo can do that.",
    )
    tab.click("Add a reason")
    tab.type("Why is it unusable?", "Rockfall")
    tab.click("Close the path")
    tab.click(button("Rokfall"))
    tab.click("Take back")
    expect team.reasons("The Notch", "Bivouac") == ["Rockfall"]
  })
}

test "a section's guide reopens a path by taking back its last reason, but only once they're told" {
  play(() => {
    (team, cy) = with_example()
    for guide in [team.bo, cy] { team.close(guide, "The Notch", "Bivouac", "Ice") }
    tab = team.open(team.bo, "sections")
    tab.click(button("Ice"))
    team.take_back(cy, "The Notch", "Bivouac", 1)
    wait(2s)
    tab.click("Take back")
    expect team.reasons("The Notch", "Bivouac") == ["Ice"]
    expect is_asked(tab, "It's the last reason, so the path will reopen")
    tab.click("Take back")
    expect team.reasons("The Notch", "Bivouac") == []
  })
}

test "a reason that the section's guide hasn't seen outlasts their taking back the last one" {
  play(() => {
    (team, cy) = with_example()
    team.close(team.bo, "The Notch", "Bivouac", "Ice")
    tab = team.open(team.bo, "sections")
    tab.click(button("Ice"))
    expect is_asked(tab, "It's the last reason, so the path will reopen")
    tab.set_network(:late_request(5s))
    tab.click("Take back")
    team.close(cy, "The Notch", "Bivouac", "Rockfall")
    wait(10s)
    expect team.reasons("The Notch", "Bivouac") == ["Rockfall"]
  })
}

test "a guide is told if the leg is divided while they're being asked" {
  play(() => {
    (team, cy) = with_example()
    for guide in [team.ann, cy] { team.close(guide, "The Notch", "Eagle Col", "Ice") }
    tab = team.open(team.ann, "sections")
    tab.click(button("Ice", "The Notch – Eagle Col"))
    team.divide(team.bo, "The Notch", "Eagle Col", at: "Pillar")
    wait(2s)
    expect is_asked(tab, "The reason hasn't been taken back")
    tab.click("Look again")
    expect count_buttons(tab) == 2
  })
}

test "the button and its question fit a phone, and the button isn't printed" {
  play(() => {
    (team, _) = with_example()
    long = "W".repeat(300)
    for reason in [long[..], "Ice"] { team.close(team.ann, "The Notch", "Bivouac", reason) }
    tab = team.open(team.ann, each("sections", "retreats"))
    tab.resize(phone_width, 740)
    expect not tab.overflows_horizontally(css("html"))
    expect tab.bounding_boxes(css(".closure button")).map(it => it.x + it.width <= F64(phone_width))
      == [true, true]
    tab.click(button(long))
    expect is_asked(tab, long) and not tab.overflows_horizontally(css("dialog"))
    tab.click("Cancel")

    tab.set_printing(true)
    expect tab.texts(css(".closure")).map(line => line.contains("Take back")) == [false, false]
  })
}

test "a section's guide who has just taken back a reason isn't stopped from reopening" {
  play(() => {
    (team, cy) = with_example()
    for guide in [team.bo, cy] { team.close(guide, "The Notch", "Bivouac", "Ice") }
    tab = team.open(team.bo, "sections")
    for label in [button("Ice"), "Take back", "Reopen: Notch couloir", "Reopen"] {
      tab.click(label)
    }

    expect team.reasons("The Notch", "Bivouac") == []
  })
}
