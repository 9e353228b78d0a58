// Any text that the app accepts wraps, whole, on paper and on a phone.
import calls { Edit }
import test_tabs { BrowserTab, css }
import server/scenarios
import ../share/outing { Outing, OutingId }
import ../share/plan { Place }
import ../share/sketch { open_between }
import ./account
import ./company { Company, a4_width, phone_width, place, times, with_example, with_exits }
import ./main { play }
import ./traverses { Settings }

with scenarios, test_tabs

fn expect_four_columns_on_paper(tab: BrowserTab) {
  tab.resize(a4_width, 1_000)
  tab.set_printing(true)
  columns = tab.bounding_boxes(css(".retreat-table th"))
  expect columns.count(it => it.x + it.width <= F64(a4_width)) == 4
  expect not tab.overflows_horizontally(css("html, .retreat-table, .retreat-table td"))

  // Neither the places nor the ways off are squeezed to a few letters a line.
  expect columns[0].width >= 150.0 and columns[2].width >= 150.0
}

test "a long link or name leaves every column on the paper, and fits a phone" {
  set_time_limit(2m)
  play(() => {
    (team, cy) = with_example()
    link = "https://example.com/{"a".repeat(280)}"
    name = "Llanfairpwllgwyngyllgogerychwyrndrobwllllantysiliogogogoch"
    team.edit_waypoint(team.bo, "Silberhorn", Place { ..place("Silberhorn", 3_310), note: link })
    team.rename_waypoint(team.bo, "Wind Gap", name)
    team.close(cy, "Eagle Col", "Moos Dam", link)

    retreats = team.open(team.bo)
    expect_four_columns_on_paper(retreats)
    expect retreats.has_text(css("td"), name) and retreats.has_text(css("td"), link)

    timetable = team.open_outing(team.outing())
    expect_four_columns_on_paper(timetable)
    expect timetable.has_text(css("td"), name) and timetable.is_visible(link)

    phone = team.open(cy, waypoint: team.waypoint("Silberhorn"), outing: OutingId(0))
    phone.resize(phone_width, 740)
    expect phone.has_text(css(".waypoint-panel"), link)
    for view_name in ["Retreats", "Sections", "Outings", "History"] {
      phone.click(view_name)
      expect not phone.overflows_horizontally(css("html"))
    }
  })
}

table Filler | text: Str {
  wide       | "W"
  widest     | "‱"
  link       | "https://example.com/a?b=c%20d"
  words      | "Col du Lac "
  no_breaks  | "Col\u{a0}du\u{2060}Lac"
  hebrew     | "צאלים"
  one_letter | "\u{1100}"  // A browser takes any run of these for a single letter.
}

// The number keeps names apart.
fn Filler.to_length(self, length: Int, number: Int = 0) -> Text {
  var typed = "{number}"
  for letter in @text.repeat(length).chars {
    if typed.char_count() < length { typed.push_char(letter) }
  }

  typed
}

// Everything that anyone can type is as long as it may be. Ann's closures end an approval, cut the
// route, and put one of Bo's waypoints too far, so that each kind of warning shows.
fn with_longest_texts(filler: Filler) -> Company {
  team = with_exits()
  team.add_side_path(team.ann, filler.to_length(60), "Hut", team.known("Road"), times(30, 30))
  team.set_hours(team.head, "Road", open_between("08:30", "16:30"))
  _ = team.add_outing(Outing { ..team.outing("Start", "End"), name: filler.to_length(60) })
  team.approve()
  for (from, to) in [("Peak", "End"), ("Hut", "Road")] {
    team.close(team.ann, from, to, filler.to_length(300))
  }

  plan = team.plan()
  for id, waypoint in plan.waypoints {
    name = filler.to_length(60, Int(id))
    guide = if plan.is_guide_at(team.ann_id, id) { team.ann } else { team.bo }
    team.set_exit(team.head, waypoint.place.name, false)
    team.edit_waypoint(guide, waypoint.place.name, Place {
      ..place(name),
      note: filler.to_length(300),
    })

    team.set_exit(team.head, name, plan.exits.has(id))
  }

  for section in plan.sections { team.edit_section(section.name, name: filler.to_length(60)) }

  for number, guide in [team.head, team.ann, team.bo] {
    was = guide.send(Server.account.me()).name
    _ = guide.send(Server.account.rename(Edit.of(was, filler.to_length(100, number))))
  }

  settings = Settings { name: "Ridge", limit: 120 }
  _ = team.head.send(Server.traverses.update(team.id, Edit.of(settings, Settings {
    ..settings,
    name: filler.to_length(60),
  })))

  team
}

// The drawing may scroll sideways by itself.
fn expect_nothing_spills(tab: BrowserTab) {
  expect not tab.overflows_horizontally(css("html"))
  expect not tab.overflows_horizontally(css("main :is(h1, h2, p, li, section, article), dialog"))
}

test "with every text at its longest, each screen fits a phone and each table fits the paper" {
  set_time_limit(5m)
  play(() => {
    team = with_longest_texts(Filler.all[each(0..Filler.all.size)])
    tab = team.open(team.head, waypoint: team.plan().route()[2], outing: OutingId(0))
    for width in [phone_width, 800] {
      tab.resize(width, 1_000)
      for view_name in ["Retreats", "Sections", "Outings", "History"] {
        tab.click(view_name)
        expect_nothing_spills(tab)
      }
    }

    for view_name in ["Retreats", "Outings"] {
      tab.click(view_name)
      expect_four_columns_on_paper(tab)
      expect_nothing_spills(tab)
      tab.set_printing(false)
    }

    list = team.bo.open_tab("/")
    list.resize(phone_width, 740)
    expect_nothing_spills(list)
  })
}

// The tests above have an outing open, so only this one measures the list of outings.
test "no tab is wider than a phone" {
  play(() => {
    team = with_exits()
    team.close(team.ann, "Peak", "End", "Unbroken".repeat(30))
    team.set_hours(team.head, "Road", open_between("08:30", "16:30"))
    _ = team.add_outing(Outing { ..team.outing("Start", "End"), name: "W".repeat(60) })
    tab = team.open(team.head)
    tab.resize(phone_width, 740)
    tab.press_in("Peak: Back", "enter")
    for view_name in ["Retreats", "Sections", "Outings", "History"] {
      tab.click(view_name)
      expect not tab.overflows_horizontally(css("html"))
    }
  })
}
