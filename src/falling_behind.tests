// A page that knows it's out of date always says so, also on paper.
import test_server { every_time }
import test_tabs { BrowserTab, css }
import server/scenarios { becomes_true, kill, start, wait }
import ./company { with_example, with_exits, with_plain_example }
import ./main { play }

with scenarios, test_tabs

const warning = "This may be out of date"

fn warns(tab: BrowserTab) -> Bool { tab.has_text(css(".approval"), warning) }

test "an outing that has lost its connection says so on paper too, until it has caught up" {
  set_time_limit(2m)
  play(() => {
    (team, cy) = with_example()
    tab = team.open_outing(team.outing())
    expect tab.is_visible("Good to go") and not warns(tab)

    tab.set_network(:offline)
    expect becomes_true(1m, () => tab.is_visible("Dismiss"))
    tab.click("Dismiss")
    team.close(cy, "The Notch", "Bivouac")
    wait(1m)
    expect warns(tab) and not tab.is_visible("Dismiss")
    tab.set_printing(true)
    expect warns(tab)
    tab.set_printing(false)

    tab.set_network(:ok)
    expect becomes_true(1m, () => not warns(tab))
    expect tab.has_text(css(".verdict"), "The plan isn't approved.")
    expect tab.has_text(css(".closed-paths"), "Notch couloir")
  })
}

// Where the guide is when the page falls behind.
type Whereabouts = on_the_traverse | in_a_form | at_a_question | on_the_list | printing

fn go_to(tab: BrowserTab, whereabouts: Whereabouts) {
  match whereabouts {
    :on_the_traverse => {}
    :in_a_form => tab.click("Name and limit")
    :at_a_question => tab.click("Approve the plan")
    :on_the_list => tab.click("Traverses")
    :printing => tab.set_printing(true)
  }
}

fn come_back(tab: BrowserTab, whereabouts: Whereabouts) {
  match whereabouts {
    :on_the_traverse => {}
    :in_a_form | :at_a_question => tab.click("Cancel")
    :on_the_list => tab.back()
    :printing => tab.set_printing(false)
  }
}

test "however the page falls behind, and whatever is dismissed, every tab says so" {
  set_time_limit(5m)
  (whereabouts, is_server_down) =
    (Whereabouts.all[each(0..Whereabouts.all.size)], each(false, true))
  play(() => {
    team = with_exits()
    tab = team.open(team.head)
    go_to(tab, whereabouts)
    if is_server_down { kill() } else { tab.set_network(:offline) }
    wait(45s)

    // Nothing behind a dialog can be pressed.
    dismiss =
      css(if tab.is_visible(css("dialog")) { "dialog button" } else { "button" }, text: "Dismiss")
    if tab.is_visible(dismiss) { tab.click(dismiss) }
    expect tab.is_visible(warning)

    come_back(tab, whereabouts)
    for view_name in ["Sections", "Outings", "History", "Retreats"] {
      tab.click(view_name)
      for is_printing in [true, false] {
        tab.set_printing(is_printing)
        expect warns(tab)
      }

      wait(10s)
      if tab.is_visible("Dismiss") { tab.click("Dismiss") }
    }

    // The warning goes only once the page has the news.
    if is_server_down { start([]) }
    team.approve()
    if not is_server_down { tab.set_network(:ok) }
    expect becomes_true(1m, () => not warns(tab)) and tab.is_visible("Approved")
  })
}

test "the list, the People screen and the Account screen say so until the server is back" {
  play(() => {
    tab = with_plain_example().0.head.open_tab(each("/", "/people", "/account"))
    expect not tab.is_visible(warning)
    kill()
    expect becomes_true(1m, () => tab.is_visible(warning))
    start([])
    expect becomes_true(1m, () => not tab.is_visible(warning))
  })
}

test "a page that can't be sent changes, but can still ask for them, isn't behind" {
  play(() => {
    team = with_exits()
    tab = team.open(team.ann, "sections")
    tab.set_network(:lost_request(every_time), only: "/_calls/live")
    tab.reload()
    team.approve()
    wait(1m)
    expect tab.is_visible("Approved") and not warns(tab)
  })
}
