import test_tabs { css }
import server/scenarios
import ./company { place, with_blank_sections }
import ./main { play }
import ./people

with scenarios

test "sections follow on from each other, and a blank last one can be removed" {
  play(() => {
    team = with_blank_sections()
    expect team.route_names() == ["Start", "Hut", "End"]
    [west, east] = team.plan().sections else never
    expect team.head.send(Server.sections.remove(team.id, Seen.of(west))) fails e
      and e.message.starts_with("Only the last section")
    team.head.send(Server.sections.remove(team.id, Seen.of(east)))
    expect team.route_names() == ["Start", "Hut"] and team.plan().waypoints.size == 2
  })
}

test "a guide can't add, take or remove a section" {
  play(() => {
    team = with_blank_sections()
    east = team.plan().sections[1]
    anns = assigned("East", team.ann_id)
    expect team.ann.send(
      Server.sections.add(team.id, Seen.of(east.end), anns, place("Far"))
    ) fails e and e.kind is :forbidden
    expect team.ann.send(team.editing_section("East", guide_id: team.ann_id)) fails e
      and e.kind is :forbidden
    expect team.bo.send(Server.sections.remove(team.id, Seen.of(east))) fails e
      and e.kind is :forbidden
  })
}

test "a section needs a guide with an account, an end with a new name, and a fresh screen" {
  play(() => {
    team = with_blank_sections()
    team.head.send(Server.people.set_disabled(team.bo_id, true))
    for guide_id in [team.bo_id[..], "nobody"] {
      expect team.add_section("Far", guide_id, place("Far")) fails e
        and e.message.contains("still has an account")
    }

    expect team.add_section("Far", team.ann_id, place("HUT")) fails e
      and e.message.contains("already has a waypoint")
    late = Server.sections.add(
      team.id,
      Seen.of(team.waypoint("Hut")),
      assigned("Far", team.ann_id),
      place("Far"),
    )
    expect team.head.send(late) fails e and e.message.contains("ends somewhere else")
  })
}

test "an invitation isn't withdrawn from someone who has a section" {
  play(() => {
    team = with_blank_sections()
    team.head.send(Server.people.invite("cy", "cy@example.com", :guide))
    cy = team.head.send(Server.sections.guides()).first_where(guide => guide.name == "cy")
      else never
    team.add_section("Far", cy.id, place("Far"))
    expect team.head.send(Server.people.withdraw(cy.id)) fails e
      and e.message.contains("Hand their")

    team.edit_section("Far", guide_id: team.ann_id)
    team.head.send(Server.people.withdraw(cy.id))
  })
}

test "the head guide adds a section, hands it over and removes it" with test_tabs {
  play(() => {
    team = with_blank_sections()
    (tab, bos) = (team.open(team.head, "sections"), team.open(team.bo, "sections"))
    tab.click("Add a section from End")
    tab.type("Section name", "Far")
    tab.type("Guide", "ann")
    tab.type("Ends at", "Lake")
    tab.type("Altitude (m)", "700")
    tab.click("Add section")
    expect tab.texts(css(".section hgroup")) == ["West ann", "East bo", "Far ann"]

    tab.click("Edit or hand over Far")
    tab.type("Guide", "bo")
    tab.click("Save")
    expect scenarios.becomes_true(2s, () => bos.texts(css(".section.own h2")) == ["East", "Far"])
    expect not bos.is_visible("Edit or hand over Far")
      and not bos.is_visible("Add a section from Lake")

    tab.click("Edit or hand over Far")
    tab.click("Remove section")
    expect team.route_names() == ["Start", "Hut", "End"]
  })
}

test "a section isn't joined to an end that came while its form was being filled in"
    with test_tabs {
  play(() => {
    team = with_blank_sections()
    tab = team.open(team.head, "sections")
    tab.click("Add a section from End")
    tab.type("Section name", "Far")
    tab.type("Guide", "ann")
    tab.type("Ends at", "Lake")
    tab.type("Altitude (m)", "700")
    team.add_section("Coast", team.bo_id, place("Sea"))
    scenarios.wait(2s)
    tab.click("Add section")
    expect team.route_names() == ["Start", "Hut", "End", "Sea"]

    // Once they've been told, they can go ahead.
    expect tab.has_text(css("body"), "changed") and tab.is_visible("New section from Sea")
    scenarios.wait(2s)
    tab.click("Add section")
    expect team.route_names() == ["Start", "Hut", "End", "Sea", "Lake"]
  })
}

fn assigned(name: Str, guide_id: Str) -> Assignment { Assignment { name, guide_id } }
