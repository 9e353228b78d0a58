import calls { Edit, Seen }
import server/access_test { Customer }
import server/scenarios { anonymous }
import server/two_worlds
import ../share/sketch { open_between }
import ./company { Company, place }
import ./main { play }
import ./outings
import ./people { invited }
import ./sections
import ./approvals
import ./waypoints

// This finds each export by itself, and fails if a guide can use what's only for a head guide, or a
// visitor or someone who has left can use anything. All guides work on the same traverses.
test "each route is kept to the people that it's for" with scenarios {
  set_time_limit(5m)
  access_test.run(play, set_up_users, [:shared("/*")])
}

// The test above lets a `:shared` route send anything. This one plays a scene twice, changing only
// a secret, and fails if any route then sends an outsider something different.
test "only a head guide can tell what a guide's email address is" with scenarios {
  set_time_limit(5m)
  two_worlds.run(play, worlds => {
    team = company.with_exits()
    (head, bo) = (copy team.head, copy team.bo)
    _ = worlds.secretly_either(
      owner: head,
      outsiders: [bo, anonymous()],
      () => head.post_call(Server.people.invite("Cy", "cy@example.com", :guide)),
      () => head.post_call(Server.people.invite("Cy", "cyd@example.com", :guide)),
    )

    // The test can't make up these calls, whose arguments have to agree.
    peak = team.waypoint("Peak")
    seen = Seen.of(team.plan().place(peak))
    outing = team.outing("Start", "End")
    outing_id = bo.send(Server.outings.add(team.id, outing))
    for outsider in [anonymous(), copy bo] {
      _ = outsider.post_call(Server.outings.add(team.id, outing))
      _ = outsider.post_call(Server.outings.update(team.id, outing_id, Edit.of(outing, outing)))
      _ = outsider.post_call(Server.outings.remove(team.id, outing_id, Seen.of(outing)))
      _ = outsider.post_call(Server.approvals.approve(team.id, Seen.of(team.sheet().revision)))
      _ = outsider.post_call(Server.approvals.set_exit(team.id, peak, seen, true))
      _ = outsider.post_call(Server.waypoints.remove(team.id, peak, seen))
    }
  })
}

// What a guide may use is listed after `except`, so that a route that's added later is refused too.
const only_for_head_guides = """
  /_calls/* except /_calls/account/* /_calls/reset/* /_calls/session /_calls/sign_out
  /_calls/overview/list /_calls/traverses/get /_calls/history/list /_calls/sections/guides
  /_calls/waypoints/* /_calls/paths/* /_calls/closures/* /_calls/outings/*
  """

const only_for_guides = "/_calls/* except /_calls/account/sign_in /_calls/account/join /_calls/reset/* /_calls/session /_calls/sign_out"

// This is called for each of two pairs of guides, on one server.
fn set_up_users(name: Str) -> Customer {
  team = company.with_exits(prefix: "{name}-")
  (leaver, leaver_id) = invited("left-{name}", :head_guide)
  team.head.send(Server.people.set_disabled(leaver_id, true))
  use_each_route(team)
  Customer {
    people: [copy team.ann, copy team.bo],
    staff: [copy team.head],
    staff_only: ["/_calls/people/*"],
    refused: [(leaver, only_for_guides), (copy team.ann, only_for_head_guides)],
  }
}

// The test can't make up requests whose ids have to agree, so it starts from these.
fn use_each_route(team: Company) {
  team.close(team.bo, "Hut", "Road")
  team.close(team.bo, "Hut", "Road", "Ice")
  team.take_back(team.bo, "Hut", "Road", 1)
  team.reopen(team.ann, "Hut", "Road")
  team.set_times(team.ann, "Hut", "Road", 50, 100)
  outing = team.add_outing(team.outing("Start", "End"))
  team.change_outing(team.ann, outing, team.outing("Start", "Hut"))
  team.remove_outing(team.ann, team.add_outing(team.outing("Col", "End")))
  team.remove_waypoint(team.bo, "Peak")
  team.add_section("Far", team.bo_id, place("Far"))
  team.head.send(Server.sections.remove(team.id, Seen.of(team.plan().sections[2])))
  team.set_hours(team.head, "Road", open_between("08:30", "16:30"))
  team.approve()
  team.remove_path(team.ann, "Hut", "Road")
}
