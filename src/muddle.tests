// Three people make generated changes to one traverse, whether or not they're allowed to.
import calls { Edit, Seen }
import server/scenarios { Reply }
import ./approvals
import ./closures
import ./company { Company, place, times, with_exits }
import ./main { play }
import ./paths { Details, SidePath }
import ./sections { Assignment }
import ./traverses { Sheet }
import ./waypoints

type Person = head | ann | bo

type Deed =
  | close
  | reopen
  | time
  | divide
  | remove_waypoint
  | add_side_path
  | remove_path
  | toggle_exit
  | approve
  | add_section
  | take_section
  | remove_section

// `pick` and `other` choose among the paths, waypoints or sections that there are by then.
data Move { by: Person, deed: Deed, pick: u8, other: u8 }

test "no mix of changes breaks a rule, keeps an approval, or opens another's path" (
  moves: [Move; 30],
) with scenarios {
  set_time_limit(5m)
  play(() => {
    team = with_exits()
    for number, move in moves {
      before = sheet_of(team, move.by)
      status = make(team, before, move, "New {number}").status()
      after = sheet_of(team, move.by)

      expect status == 200 or (400 <= status < 500 and after == before)
      if after.plan != before.plan { expect after.approval is none }
      for id, path in before.plan.paths {
        if path.is_closed() and not before.rights.sections.has(path.section) {
          expect after.plan.path(id).is_closed()
        }
      }
    }
  })
}

fn client(team: Company, person: Person) -> scenarios.TestClient {
  match person {
    :head => copy team.head
    :ann => copy team.ann
    :bo => copy team.bo
  }
}

fn sheet_of(team: Company, person: Person) -> Sheet {
  client(team, person).send(Server.traverses.get(team.id))
}

fn choose<T: Copy + Owned>(options: [T], pick: u8) -> T { options[Int(pick) % options.size] }

fn make(team: Company, sheet: Sheet, move: Move, name: Str) -> Reply {
  (who, id, plan) = (client(team, move.by), team.id, sheet.plan)
  path_id = choose(plan.paths.keys(), move.pick)
  at = choose(plan.waypoints.keys(), move.other)
  section = choose(plan.sections, move.other)
  (path, pace) = (plan.path(path_id), times(Int(move.pick) + 1, Int(move.other) + 1))
  mine = Assignment { name: section.name, guide_id: sheet.rights.user_id }

  match move.deed {
    :close => who.post_call(Server.closures.close(id, path_id, "Ice"))
    :reopen => who.post_call(Server.closures.reopen(id, path_id, Seen.of(path.closures)))
    :time => {
      was = Details { name: path.name(), times: path.times }
      who.post_call(Server.paths.update(id, path_id, Edit.of(was, Details { name, times: pace })))
    }
    :divide => who.post_call(Server.waypoints.add(id, path_id, place(name), pace, pace))
    :remove_waypoint => who.post_call(Server.waypoints.remove(id, at, Seen.of(plan.place(at))))
    :add_side_path => {
      side = SidePath { name, from: path.from, to: :known(at), times: pace }
      who.post_call(Server.paths.add(id, path.section, side))
    }
    :remove_path => who.post_call(Server.paths.remove(id, path_id, Seen.of(path)))
    :toggle_exit => {
      who.post_call(
        Server.approvals.set_exit(id, at, Seen.of(plan.place(at)), not plan.exits.has(at))
      )
    }
    :approve => who.post_call(Server.approvals.approve(id, Seen.of(sheet.revision)))
    :add_section => who.post_call(Server.sections.add(id, plan.finish(), mine, place(name)))
    :take_section => {
      was = Assignment { name: section.name, guide_id: section.guide_id }
      who.post_call(Server.sections.update(id, section.id, Edit.of(was, mine)))
    }
    :remove_section => who.post_call(Server.sections.remove(id, Seen.of(section)))
  }
}
