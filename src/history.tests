import calls { Edit }
import test_tabs { css }
import server/scenarios
import ../share/plan { Place }
import ./company { Company, place, times, with_blank_sections, with_exits, with_plain_example }
import ./main { play }
import ./example
import ./paths { Details }
import ./traverses { Settings }
import ./waypoints

with scenarios

test "the history says who did what, newest first, and what ended an approval" with test_tabs {
  play(() => {
    team = with_exits()
    team.approve()
    team.set_times(team.bo, "Peak", "End", 95, 150)
    team.close(team.bo, "Hut", "Road")
    team.reopen(team.ann, "Hut", "Road")
    tab = team.open(team.ann, "history")
    expect tab.texts(css(".history p"))[..5] == [
      "Reopened Hut track",
      "Closed Hut track: Rockfall",
      "Timed Peak – End at 1 h 35 out and 2 h 30 back, from 1 h 30 out and 2 h 30 back",
      "Approved the plan",
      "Marked End as a safe exit",
    ]

    authors = tab.texts(css(".history small")).map(line => Text(line.cut_text(" · ").0))
    expect authors[..4] == ["ann", "bo", "bo", "Head guide"]
    expect tab.texts(css(".history li:has(.badge) p")) == [tab.texts(css(".history p"))[2]]
  })
}

test "earlier changes start where the newest end, and are of this traverse alone" with test_tabs {
  play(() => {
    team = with_blank_sections()
    _ = team.head.send(Server.example.load())
    for limit in 1..=49 { team.set_limit(team.head, limit) }
    tab = team.open(team.ann, "history")
    expect tab.texts(css(".history p")).last() == "Added the section East, for bo"
    tab.click("Earlier changes")
    expect tab.texts(css(".history p"))
      == ["Added the section West, for ann", "Started the traverse at Start"]
    expect not tab.is_visible("Earlier changes")
  })
}

test "the history shows 50 entries at a time, and comes back to the newest" with test_tabs {
  play(() => {
    (team, _) = with_plain_example()
    for limit in 151..=200 { team.set_limit(team.head, limit) }
    (tab, entries) = (team.open(team.head, "history"), css(".history p"))
    newest = tab.texts(entries)
    expect newest.size == 50 and newest[0] == "Set the retreat limit to 3 h 20, from 3 h 19"
    expect not tab.is_visible("Newest changes")

    tab.click("Earlier changes")
    expect tab.count(entries) == 4 and tab.texts(entries).last() == "Loaded the example"
    tab.click("Newest changes")
    expect tab.texts(entries) == newest
  })
}

test "a section that's renamed as it's handed over has both in the history" {
  play(() => {
    team = with_blank_sections()
    team.edit_section("West", name: "North", guide_id: team.bo_id)
    expect team.last_entry() == "Renamed the section West to North. Handed North from ann to bo"
  })
}

type Form = settings | section | path | waypoint

// Saves a form with a new name, a new second field, or both. Returns what the history has to say
// for each.
fn save_form(team: Company, form: Form, is_renamed: Bool, is_altered: Bool) -> (Text, Text) {
  match form {
    :settings => {
      was = Settings { name: "Ridge", limit: 120 }
      now = Settings {
        name: if is_renamed { "New" } else { "Ridge" },
        limit: if is_altered { 45 } else { 120 },
      }

      _ = team.head.send(Server.traverses.update(team.id, Edit.of(was, now)))
      ("Ridge to New", "45 min")
    }
    :section => {
      team.edit_section(
        "West",
        name: if is_renamed { "New" } else { "West" },
        guide_id: if is_altered { team.bo_id } else { team.ann_id },
      )

      ("West to New", "from ann to bo")
    }
    :path => {
      was = Details { name: "Hut track", times: times(60, 110) }
      now = Details {
        name: if is_renamed { "New" } else { "Hut track" },
        times: times(if is_altered { 45 } else { 60 }, 110),
      }

      _ = team.ann.send(Server.paths.update(team.id, team.path("Hut", "Road"), Edit.of(was, now)))
      ("Hut track to New", "45 min")
    }
    :waypoint => {
      now = Place {
        ..place(if is_renamed { "New" } else { "Col" }),
        note: if is_altered { "Cornice." } else { "" },
      }

      _ = team.ann.send(
        Server.waypoints.update(team.id, team.waypoint("Col"), Edit.of(place("Col"), now))
      )
      ("Col to New", "Edited")
    }
  }
}

test "the history has each thing that a form changed, and nothing else" {
  form = Form.all[each(0..Form.all.size)]
  (is_renamed, is_altered) = each((true, false), (false, true), (true, true))
  play(() => {
    team = with_exits()
    revision = team.sheet().revision
    (renaming, alteration) = save_form(team, form, is_renamed, is_altered)
    lines = team.head.send(Server.history.list(team.id, none)).filter(it => it.number > revision)
    expect lines.any(it => it.summary.contains(renaming)) == is_renamed
    expect lines.any(it => it.summary.contains(alteration)) == is_altered
  })
}
