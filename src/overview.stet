// The list of traverses, with how each stands and what needs this guide's attention.
import server/backend { User }
import ../share/outing { OutingId }
import ../share/plan { Plan }
import ../share/readiness
import ../share/retreats
import ../share/stretches { Stretch }
import ../share/timetable { Verdict }
import ../share/shown
import ../share/words
import ./access
import ./state { State, Traverse }

// A waypoint of the route, for a small drawing of its profile.
pub data Dot { altitude: Int, is_too_far: Bool }

pub data OwnOuting { key id: OutingId, name: Text, verdict: Verdict }

// Every name in here is as it's shown, so the page draws it as it is.
pub data Summary {
  key id: Text,
  name: Text,
  outline: Text,
  is_approved: Bool,
  obstacles: List<Text>,
  profile: List<Dot>,
  own_sections: List<Text>,
  alerts: List<Text>,  // What other guides' closures have done to the user's sections.
  own_outings: List<OwnOuting>,
}

// The newest comes first.
export query list(user: User, db: State) -> List<Summary> {
  access.all_traverses(db, user).map(((id, traverse)) => summary(id, traverse, user.id))
}

fn summary(id: Str, traverse: Traverse, user_id: Str) -> Summary {
  plan = traverse.plan
  found = retreats.find(plan)
  Summary {
    id,
    name: shown.name(traverse.name),
    outline: words.outline(plan),
    is_approved: traverse.approval is not none,
    obstacles: readiness.obstacles(plan).map(obstacle => obstacle.sentence()),
    profile: plan.route().map(waypoint => Dot {
      altitude: plan.place(waypoint).altitude,
      is_too_far: plan.exits.size > 0 and stretches.is_too_far(plan, found, waypoint),
    }),
    own_sections: plan.sections.filter(it => it.guide_id == user_id).map(it => shown.name(it.name)),
    alerts: stretches.find_for_guide(plan, found, user_id).map(stretch => alert(plan, stretch)),
    own_outings: own_outings(traverse, user_id),
  }
}

fn own_outings(traverse: Traverse, user_id: Str) -> List<OwnOuting> {
  traverse.outings.keys()
    .sorted()
    .filter(id => traverse.outings[id].author_id == user_id)
    .map(id => {
      outing = traverse.outings[id].outing
      checked = timetable.of(traverse.plan, traverse.approval is not none, outing)
      OwnOuting { id, name: shown.name(outing.name), verdict: checked.verdict() }
    })
}

fn alert(plan: Plan, stretch: Stretch) -> Text {
  paths = stretch.culprits.map(id => plan.title(plan.path(id))).join(" and ")
  span = words.span(plan, stretch.waypoints)
  "Another guide has closed {paths}, which leaves {span} too far from safety."
}
