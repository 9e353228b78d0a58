// What the Retreats tab shows. The figures are worked out from the drawing in company.tests.
import test_tabs { css }
import server/scenarios { becomes_true }
import ./company { with_blank_sections, with_exits, with_plain_example }
import ./main { play }

with scenarios

test "the table has every waypoint's direction, way off and time" with test_tabs {
  play(() => {
    team = with_exits()
    tab = team.open(team.ann)
    expect tab.texts(css(".retreat-table tbody tr")) == [
      "Start Safe exit",
      "Col Back Start 40 min",
      "Hut Side path Road by Hut track 1 h",
      "Peak Forward End 1 h 30",
      "End Safe exit",
      "Road off route Safe exit",
    ]

    expect tab.texts(css(".stats dd")) == ["2 h", "1 h 30", "0 of 5", "0"]
    expect tab.count(css("article.stretch")) == 0
  })
}

test "another guide's closure is highlighted on a screen that's already open" with test_tabs {
  play(() => {
    team = with_exits()
    team.close(team.bo, "Peak", "End", "Ice")
    team.set_limit(team.head, 160)
    tab = team.open(team.bo)
    expect tab.count(css("article.stretch")) == 0

    // Peak was 100 minutes back to Hut and 60 down its track. Now it's 100, 50 and 40.
    team.close(team.ann, "Hut", "Road")
    expect becomes_true(2s, () => tab.is_visible("Peak: 30 min over the limit"))
    expect tab.texts(css("article.stretch p"))
      == ["Another guide's closure has put safety too far away. Guided by bo."]
    expect tab.texts(css("article.stretch li strong")) == ["Peak – End", "Hut track"]
    expect tab.has_text(css("article.stretch"), "Closed by ann")
    expect tab.texts(css(".retreat-table tbody tr"))[3]
      == "Peak Back Hut → Col → Start 3 h 10 too far"
    expect tab.texts(css(".stats dd")) == ["2 h 40", "3 h 10", "1 of 5", "2"]
  })
}

test "a guide's own closure, plain distance and being cut off are told apart" with test_tabs {
  play(() => {
    team = with_exits()
    team.set_limit(team.head, 59)
    team.close(team.ann, "Start", "Col")
    team.close(team.ann, "Col", "Hut")
    tab = team.open(team.head)
    expect tab.texts(css("article.stretch h2"))
      == ["Col: no way off", "Hut to Peak: up to 31 min over the limit"]
    expect tab.texts(css("article.stretch p")) == [
      "Its own guide's closure has put safety too far away. Guided by ann.",
      "Too far from safety even with every path open. Guided by ann and bo.",
    ]

    expect tab.texts(css(".stats dd")) == ["59 min", "No way off", "3 of 5", "2"]
  })
}

test "closures that cut off a waypoint aren't called blameless, though it was already too far"
    with test_tabs {
  play(() => {
    team = with_exits()
    team.set_limit(team.head, 80)
    team.close(team.ann, "Hut", "Peak")
    team.close(team.ann, "Peak", "End")
    tab = team.open(team.bo)
    expect tab.texts(css("article.stretch h2")) == ["Peak: no way off"]
    expect tab.texts(css("article.stretch p"))
      == ["Too far from safety even with every path open. Guided by bo."]
  })
}

test "a stretch that's partly cut off says so, and so do the table and the panel" with test_tabs {
  play(() => {
    (team, _) = with_plain_example()
    team.close(team.ann, "Wind Gap", "Silberhorn")
    team.close(team.ann, "Silberhorn", "The Notch")
    team.close(team.ann, "The Notch", "Bivouac")
    tab = team.open(team.ann)
    expect tab.texts(css("article.stretch h2"))
      == ["Silberhorn to The Notch: no way off from part of it"]
    expect tab.texts(css("article.stretch li strong"))
      == ["Silberhorn – The Notch", "Notch couloir"]
    cells = tab.texts(css(".retreat-table td"))
    expect cells[20..24] == ["Silberhorn Exposed to lightning.", "No way off", "", ""]
    expect cells[24..28]
      == ["The Notch", "Forward", "Eagle Col → Moos Dam by Eagle gully", "2 h 45 too far"]

    tab.press_in("Silberhorn: No way off", "enter")
    expect tab.texts(css(".itinerary p")) == ["No open path with times leads from here to an exit."]
  })
}

test "a leg whose middle is over the limit gets a caution" with test_tabs {
  play(() => {
    // From Hut, turning back starts 80 + 90 - 60 = 110 minutes ahead, and loses 180 over the leg.
    team = with_exits()
    expect team.open(team.ann).texts(css(".caution p"))
      == ["Hut – Peak: about 48 min into the leg, an exit is 2 h 02 away in either direction."]
  })
}

test "the drawing has each waypoint's arrow and time, and marks a chosen one's way off"
    with test_tabs {
  play(() => {
    team = with_exits()
    team.close(team.ann, "Peak", "End")
    tab = team.open(team.bo)
    for label in [
      "Start: Safe exit", "Col: Back", "Hut: Side path", "Peak: Back", "Road: Safe exit",
    ] {
      expect tab.is_visible(label)
    }

    expect tab.texts(css(".bar")) == ["Exit", "40 min", "1 h", "2 h 40", "Exit"]
    expect tab.name_of(css(".line.closed")) == "Peak – End"
    tab.click("Peak: Back")
    expect tab.count(css(".line.taken")) == 2
    expect tab.name_of(css(".line.taken.side")) == "Hut track"
    expect tab.name_of(css(".line.taken:not(.side)")) == "Hut – Peak"
  })
}

test "a chosen waypoint shows its retreat step by step, and what else could be done"
    with test_tabs {
  play(() => {
    team = with_exits()
    team.close(team.ann, "Start", "Col")
    tab = team.open(team.bo)
    tab.click("Col: Forward")
    expect tab.texts(css(".itinerary li"))
      == ["Forward Hut 1 h 10", "Side path Road by Hut track 1 h"]
    expect tab.texts(css(".total.over")) == ["To safety 2 h 10"]

    tab.press_in("Hut: Side path", "enter")
    expect tab.texts(css(".choices .facts")) == [
      "Side path Road by Hut track 1 h to safety",
      "Forward Peak 2 h 50 to safety",
      "Back Col No way off in this direction",
    ]
  })
}

test "the head guide marks an exit from the drawing, and a removed waypoint's panel goes"
    with test_tabs {
  play(() => {
    team = with_exits()
    tab = team.open(team.head)
    tab.click("Peak: Forward")
    tab.click("Mark Peak as an exit")
    expect tab.is_visible("Peak: Safe exit") and tab.is_visible("This is a safe exit.")
    team.approve()
    expect becomes_true(2s, () => tab.is_visible("Withdraw approval"))
    scenarios.wait(1s)
    tab.click("Unmark Peak as an exit")
    expect tab.is_visible("This will remove the approval.") and team.is_approved()
    tab.click("Change")
    team.remove_waypoint(team.bo, "Peak")
    expect becomes_true(2s, () => tab.count(css(".waypoint-panel")) == 0)
    expect tab.texts(css(".bar")) == ["Exit", "40 min", "1 h", "Exit"]
  })
}

test "only what's too far is under the highlight, or has a bar above the limit" with test_tabs {
  play(() => {
    team = with_exits()
    team.close(team.ann, "Peak", "End")
    tab = team.open(team.bo)
    highlight = tab.bounding_box(css(".highlight.cause-another_guide"))
    discs = tab.bounding_boxes(css(".marker .disc"))
    expect discs[..5].map(disc => disc.overlaps(highlight)) == [false, false, false, true, false]
    expect discs[2].y < discs[1].y < discs[0].y  // Hut is higher than Col, and Col than Start.

    limit = tab.bounding_box(css(".limit path:not(.axis)"))
    expect tab.bounding_boxes(css(".bar rect")).map(bar => bar.y < limit.y)
      == [false, false, false, true, false]
  })
}

test "a plan with no exits says what it's waiting for" with test_tabs {
  play(() => {
    team = with_blank_sections()
    tab = team.open(team.ann)
    expect tab.is_visible("There's no way off until the head guide has marked a safe exit.")
    expect tab.texts(css(".retreat-table tbody tr"))
      == ["Start No way off", "Hut No way off", "End No way off"]
  })
}

test "arrows point the way they say, sections show their guides, and at the limit is safe"
    with test_tabs {
  play(() => {
    team = with_exits()
    team.set_limit(team.head, 90)
    tab = team.open(team.bo)
    expect tab.count(css(".over")) == 0
    expect tab.texts(css(".band text")) == ["West", "ann", "East", "bo"]

    // An arrow's shaft is drawn from its tail to its head.
    shafts: List<(Str, Str)> = [
      ("forward", "M-6 0H6"), ("back", "M6 0H-6"), ("side_path", "M0-6V6"),
    ]
    for (direction, shaft) in shafts {
      expect tab.attribute(css(".marker.way-{direction} path"), "d")?.starts_with(shaft) == true
    }
  })
}
