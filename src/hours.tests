// An exit's hours.
import calls { Edit, Seen }
import server/scenarios { kill, start }
import ../share/sketch { open_between }
import ./approvals
import ./company { status_if_altered, with_blank_sections, with_example }
import ./main { play }
import ./sections

with scenarios

test "each change to an exit's hours is recorded and removes the approval" {
  play(() => {
    (team, _) = with_example()
    team.set_hours(team.head, "Cable car", open_between("08:30", "16:30"))
    expect team.is_approved()

    team.set_hours(team.head, "Cable car", open_between("00:00", "23:59"))
    expect team.last_entry() == "Gave Cable car the hours 00:00 to 23:59. They were 08:30 to 16:30"
    expect not team.is_approved()

    team.approve()
    team.set_hours(team.head, "Cable car", none)
    expect team.last_entry() == "Cleared Cable car's hours. They were 00:00 to 23:59"
    expect team.hours("Cable car") is none and not team.is_approved()
  })
}

test "only a head guide sets or clears hours, and only an exit's" {
  play(() => {
    (team, _) = with_example()
    (before, open) = (team.sheet(), open_between("09:00", "17:00"))
    expect team.set_hours(team.ann, "Cable car", open) fails e and e.kind is :forbidden
    expect team.set_hours(team.ann, "Cable car", none) fails e and e.kind is :forbidden
    expect team.set_hours(team.head, "Falken Hut", open) fails e
      and e.message == "Falken Hut isn't a safe exit, so it can't have hours."
    expect team.sheet() == before
  })
}

test "hours are whole minutes of one day, and open before they close" {
  play(() => {
    (team, _) = with_example()
    before = team.sheet()
    valid = Edit.of(team.hours("Cable car"), some(open_between("01:11", "02:22")))
    call =
      team.head.new_call(Server.approvals.set_hours(team.id, team.waypoint("Cable car"), valid))
    for (opens, closes) in [
      ("16:30", "08:30"), ("08:30", "08:30"), ("08:30", "24:00"), ("08:30:15", "16:30"),
    ] {
      expect status_if_altered(call, [("01:11:00", opens), ("02:22:00", closes)]) == 400
    }

    expect team.sheet() == before
    expect status_if_altered(call, [("01:11:00", "08:30"), ("02:22:00", "08:31")]) == 200
  })
}

test "hours outlast a restart and being marked again, but go when their exit is unmarked" {
  play(() => {
    (team, _) = with_example()
    kill()
    start([])
    team.set_exit(team.head, "Cable car", true)
    expect team.hours("Cable car") == open_between("08:30", "16:30") and team.is_approved()

    team.set_exit(team.head, "Cable car", false)
    expect team.last_entry() == "Unmarked Cable car as a safe exit, which dropped its hours"
    team.set_exit(team.head, "Cable car", true)
    expect team.hours("Cable car") is none
  })
}

test "hours go with the section that ends at their exit" {
  play(() => {
    team = with_blank_sections()
    team.set_exit(team.head, "End", true)
    team.set_hours(team.head, "End", open_between("08:30", "16:30"))
    team.head.send(Server.sections.remove(team.id, Seen.of(team.plan().sections[1])))
    expect team.plan().hours.size == 0
  })
}
