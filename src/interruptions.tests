// Guides work at the same time. A form has to outlast their changes, and a decision has to stop at
// one that touches its subject.
import calls { Edit }
import test_tabs { css }
import server/scenarios { TestClient }
import ../share/outing { OutingId }
import ../share/plan { Place }
import ./account { sign_in_by_form }
import ./company { Company, place, with_exits, with_plain_example }
import ./main { play }
import ./people
import ./waypoints

with scenarios

// Ann renames a waypoint, divides and joins each of her legs, adds and removes a side path, and
// closes and reopens one. The page has time to draw each change.
fn rework_west(team: Company) {
  renaming = Edit.of(place("Col"), place("Gap"))
  _ = team.ann.send(Server.waypoints.update(team.id, team.waypoint("Col"), renaming))
  for (from, to) in [("Start", "Gap"), ("Gap", "Hut")] {
    team.divide(team.ann, from, to, at: "Tarn")
    scenarios.wait(2s)
    team.remove_waypoint(team.ann, "Tarn")
    scenarios.wait(2s)
  }

  team.add_side_path(team.ann, "Gully", "Gap", :new(place("Farm")))
  team.close(team.ann, "Hut", "Road")
  scenarios.wait(2s)
  team.remove_path(team.ann, "Gap", "Farm")
  team.reopen(team.ann, "Hut", "Road")
  scenarios.wait(2s)
}

test "every form keeps what's typed while another guide reworks their section" with test_tabs {
  set_time_limit(2m)
  (is_head, button, field) = each(
    (true, "Edit Start", "Note"),
    (true, "Edit End", "Note"),
    (true, "Edit or hand over West", "Section name"),
    (true, "Add a section from End", "Section name"),
    (true, "Name and limit", "Name"),
    (false, "Edit Peak", "Note"),
    (false, "Times for Hut – Peak", "Minutes to Peak"),
    (false, "Add a waypoint on Hut – Peak", "Name"),
    (false, "Add a side path to East", "Path name"),
    (false, "Close: Hut track", "Why is it unusable?"),
  )

  play(() => {
    team = with_exits()
    tab = team.open(if is_head { team.head } else { team.bo }, "sections")
    tab.click(button)
    tab.type(field, "123")
    rework_west(team)
    expect tab.count(css("dialog form")) == 1 and tab.value(field) == "123"
  })
}

test "so do the forms for hours and outings" with test_tabs {
  set_time_limit(2m)
  (view_name, button, field) = each(
    ("sections", "Hours for Start", "Opens"),
    ("sections", "Hours for Road", "Opens"),
    ("outings", "New outing", "Start time"),
    ("outings", "Edit outing", "Start time"),
  )

  play(() => {
    team = with_exits()
    id = team.add_outing(team.outing("Start", "End"))
    tab = team.open(team.head, view_name, outing: if button == "Edit outing" { id } else { none })
    tab.click(button)
    tab.type(field, "12:34")
    rework_west(team)
    expect tab.count(css("dialog form")) == 1 and tab.value(field) == "12:34"
  })
}

test "a reason that's being typed outlasts the end of a session, and is saved once" with test_tabs {
  play(() => {
    (team, _) = with_plain_example()
    tab = team.open(team.bo, "sections")
    tab.click("Close: Notch couloir")
    tab.type("Why is it unusable?", "Ice")
    for is_disabled in [true, false] {
      team.head.send(Server.people.set_disabled(team.bo_id, is_disabled))
    }

    // The page may find out by itself first, or only as it sends the form.
    scenarios.wait(each(0s, 1m))
    if not tab.is_visible("Your session has ended.") { tab.click("Close the path") }
    expect tab.is_visible("Your session has ended.")

    sign_in_by_form(tab, "bo", "a-password")
    expect tab.value("Why is it unusable?") == "Ice"
    tab.click("Close the path")
    expect team.reasons("The Notch", "Bivouac") == ["Ice"]
  })
}

type Decision =
  | approve
  | delete
  | set_exit
  | add_section
  | remove_section
  | remove_waypoint
  | remove_path
  | reopen
  | remove_outing

// Who decides, the buttons that lead up to it, and the one that does it.
fn presses(team: Company, decision: Decision) -> (TestClient, List<Text>, Text) {
  match decision {
    :approve => (team.head, ["Approve the plan"], "Approve")
    :delete => (team.head, ["Name and limit", "Delete traverse"], "Delete")
    :set_exit => (team.head, [], "Mark Peak as an exit")
    :add_section => (team.head, ["Add a section from End"], "Add section")
    :remove_section => (team.head, ["Edit or hand over Far"], "Remove section")
    :remove_waypoint => (team.bo, ["Edit Peak"], "Remove waypoint")
    :remove_path => (team.ann, ["Edit path Hut track", "Remove side path"], "Remove")
    :reopen => (team.ann, ["Reopen: Hut track"], "Reopen")
    :remove_outing => (team.ann, ["Outings", "Party", "Edit outing", "Delete outing"], "Delete")
  }
}

fn change_subject(team: Company, decision: Decision) {
  match decision {
    :approve | :delete | :remove_path | :reopen => team.close(team.head, "Hut", "Road")
    :set_exit | :remove_waypoint => {
      noting = Edit.of(place("Peak"), Place { ..place("Peak"), note: "Cornice." })
      _ = team.bo.send(Server.waypoints.update(team.id, team.waypoint("Peak"), noting))
    }
    :remove_outing => team.change_outing(team.head, OutingId(0), team.outing("Start", "Hut"))
    :add_section => team.add_section("Coast", team.bo_id, place("Sea"))
    :remove_section => team.edit_section("Far", guide_id: team.ann_id)
  }
}

test "a decision is saved unless its subject has changed on the screen meanwhile" with test_tabs {
  set_time_limit(2m)
  (decision, is_changed) = (Decision.all[each(0..Decision.all.size)], each(false, true))
  play(() => {
    team = with_exits()
    if decision is :remove_section { team.add_section("Far", team.bo_id, place("Lake")) }
    if decision is :reopen { team.close(team.bo, "Hut", "Road") }
    if decision is :remove_outing { _ = team.add_outing(team.outing("Start", "End")) }
    (guide, buttons, last) = presses(team, decision)
    tab = team.open(guide, "sections")
    for button in buttons { tab.click(button) }
    if decision is :add_section {
      for field in ["Section name", "Ends at", "Altitude (m)"] { tab.type(field, "700") }
      tab.type("Guide", "ann")
    }

    if is_changed { change_subject(team, decision) }
    scenarios.wait(2s)
    before = team.sheet()
    tab.click(last)
    if decision is :delete and not is_changed {
      expect team.sheet() fails e and e.kind is :not_found
    } else {
      expect (team.sheet() == before) == is_changed
    }
  })
}
