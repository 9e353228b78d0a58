// The people and the traverse that most scenes start from.
import server/scenarios { TestClient }
import ../share/plan { PathId, Place, Plan, WaypointId }
import ./account { signed_in }
import ./people { invited }
import ./sections { Assignment }
import ./traverses { Sheet }

pub data Company {
  head: TestClient,
  ann: TestClient,
  bo: TestClient,
  ann_id: Text,
  bo_id: Text,
  id: Text,  // The traverse's.
}

pub fn place(name: Str, altitude: Int = 2_000) -> Place { Place { name, altitude } }

// Ann has West, from Start to Hut, and Bo has East, from Hut to End. Neither has entered anything.
// The limit is two hours.
pub fn with_blank_sections() -> Company {
  (head, (ann, ann_id), (bo, bo_id)) = (signed_in("head"), invited("ann"), invited("bo"))
  id = head.send(Server.traverses.create("Ridge", 120, place("Start", 1_000)))
  company = Company { head, ann, bo, ann_id, bo_id, id }
  company.add_section("West", ann_id, place("Hut", 2_400))
  company.add_section("East", bo_id, place("End", 1_200))
  company
}

pub fn Company.add_section(self, name: Str, guide_id: Str, end: Place) {
  @head.send(Server.sections.add(@id, @plan().finish(), Assignment { name, guide_id }, end))
}

pub fn Company.sheet(self) -> Sheet { @head.send(Server.traverses.get(@id)) }
pub fn Company.plan(self) -> Plan { @sheet().plan }

pub fn Company.route_names(self) -> List<Text> {
  plan = @plan()
  plan.route().map(id => Text(plan.place(id).name))
}

pub fn Company.waypoint(self, name: Str) -> WaypointId {
  plan = @plan()
  plan.waypoints.keys().first_where(id => plan.place(id).name == name) else panic("no {name}")
}

pub fn Company.path(self, from: Str, to: Str) -> PathId {
  plan = @plan()
  ends = (@waypoint(from), @waypoint(to))
  plan.paths.keys().first_where(id => (plan.path(id).from, plan.path(id).to) == ends)
    else panic("no path from {from} to {to}")
}
