// The people and the traverse that most scenes start from, and the moves that they make. A move
// such as `divide` sends its call. One such as `dividing` only builds it, for a scene that sends it
// late or in a race, or reads its reply.
import calls { Edit, ExportCall, Seen }
import test_tabs { BrowserTab }
import server/scenarios { Call, TestClient }
import ../share/hours { Hours }
import ../share/outing { Outing, OutingId }
import ../share/plan { Closure, PathId, Place, Plan, Section, Times, WaypointId }
import ../share/sketch { clock_time, open_between }
import ./account { signed_in }
import ./approvals
import ./closures
import ./example
import ./history
import ./outings
import ./paths { Destination, Details, SidePath }
import ./people { invited }
import ./sections { Assignment }
import ./traverses { Settings, Sheet }
import ./waypoints

pub data Company {
  head: TestClient,
  ann: TestClient,
  bo: TestClient,
  ann_id: Text,
  bo_id: Text,
  id: Text,  // The traverse's.
}

// In pixels. A4's is without its margins.
pub const a4_width = 718
pub const phone_width = 360

// Lets a generated number choose among however many options there are by then.
pub fn choose<T: Copy + Owned>(options: [T], pick: u8) -> T { options[Int(pick) % options.size] }

pub fn place(name: Str, altitude: Int = 2_000) -> Place { Place { name, altitude } }

// Ann has West, from Start to Hut, and Bo has East, from Hut to End. Neither has entered anything.
// The limit is two hours. `prefix` goes before the guides' names.
pub fn with_blank_sections(prefix: Str = "") -> Company {
  (head, (ann, ann_id), (bo, bo_id)) =
    (signed_in("head"), invited("{prefix}ann"), invited("{prefix}bo"))
  id = head.send(Server.traverses.create("Ridge", 120, place("Start", 1_000)))
  company = Company { head, ann, bo, ann_id, bo_id, id }
  company.add_section("West", ann_id, place("Hut", 2_400))
  company.add_section("East", bo_id, place("End", 1_200))
  company
}

// The times are out and back, and each side path is timed down and up.
//
//   Start --60/40-- Col --70/50-- Hut --80/100-- Peak --90/150-- End
//                                  |
//                               60/110, by Ann's Hut track
//                                  |
//                                 Road
pub fn with_paths(prefix: Str = "") -> Company {
  team = with_blank_sections(prefix)
  team.divide(team.ann, "Start", "Hut", at: "Col", times(60, 40), times(70, 50))
  team.divide(team.bo, "Hut", "End", at: "Peak", times(80, 100), times(90, 150))
  team.add_side_path(team.ann, "Hut track", "Hut", :new(place("Road", 900)), times(60, 110))
  team
}

// Start, Road and End are exits. Col retreats back in 40 minutes, Hut down its track in 60, and
// Peak forward in 90. With the track closed, Hut goes back in 90.
pub fn with_exits(prefix: Str = "") -> Company {
  team = with_paths(prefix)
  for name in ["Start", "Road", "End"] { team.set_exit(team.head, name, true) }
  team
}

// Ann has the whole route, Start – Hut – End, and each leg takes 30 minutes either way. Start and
// End are exits, and the limit is an hour.
pub fn with_one_section() -> Company {
  (head, (ann, ann_id), (bo, bo_id)) = (signed_in("head"), invited("ann"), invited("bo"))
  id = head.send(Server.traverses.create("Ridge", 60, place("Start", 1_000)))
  team = Company { head, ann, bo, ann_id, bo_id, id }
  team.add_section("West", ann_id, place("End", 1_200))
  team.divide(team.ann, "Start", "End", at: "Hut", times(30, 30), times(30, 30))
  for name in ["Start", "End"] { team.set_exit(team.head, name, true) }
  team
}

// The same, with Dam track from Hut to a third exit, Moos Dam.
pub fn with_dam() -> Company {
  team = with_one_section()
  team.add_side_path(team.ann, "Dam track", "Hut", :new(place("Moos Dam", 1_200)), times(20, 20))
  team.set_exit(team.head, "Moos Dam", true)
  team
}

// The example as it's loaded, with its sections handed to Ann, Bo and Cy. This returns Cy too.
pub fn with_plain_example() -> (Company, TestClient) {
  (head, (ann, ann_id), (bo, bo_id), (cy, cy_id)) =
    (signed_in("head"), invited("ann"), invited("bo"), invited("cy"))
  team = Company { head, ann, bo, ann_id, bo_id, id: head.send(Server.example.load()) }
  for i, section in team.plan().sections {
    team.edit_section(section.name, guide_id: [ann_id, bo_id, cy_id][i])
  }

  (team, cy)
}

// The same, but Cable car is open from 08:30 to 16:30, and the plan is approved.
pub fn with_example() -> (Company, TestClient) {
  (team, cy) = with_plain_example()
  team.set_hours(team.head, "Cable car", open_between("08:30", "16:30"))
  team.approve()
  (team, cy)
}

pub fn Company.set_exit(self, guide: TestClient, name: Str, is_exit: Bool) {
  id = @waypoint(name)
  guide.send(Server.approvals.set_exit(@id, id, Seen.of(@plan().place(id)), is_exit))
}

pub fn Company.hours(self, name: Str) -> Hours? { @plan().hours.get(@waypoint(name)) }

pub fn Company.set_hours(self, guide: TestClient, name: Str, open: Hours?) {
  _ = guide.send(Server.approvals.set_hours(@id, @waypoint(name), Edit.of(@hours(name), open)))
}

pub fn Company.set_limit(self, guide: TestClient, limit: Int) {
  was = Settings { name: @sheet().name, limit: @plan().limit }
  _ = guide.send(Server.traverses.update(@id, Edit.of(was, Settings { ..was, limit })))
}

pub fn Company.approve(self) {
  @head.send(Server.approvals.approve(@id, Seen.of(@sheet().revision)))
}

pub fn Company.is_approved(self) -> Bool { @sheet().approval is not none }

pub fn times(out: Int, back: Int) -> Times { Times { out, back } }

// For a path whose times don't matter to the scene.
const any_times = times(9, 9)

pub fn Company.set_times(self, guide: TestClient, from: Str, to: Str, out: Int, back: Int) {
  id = @path(from, to)
  path = @plan().path(id)
  was = Details { name: path.name(), times: path.times }
  _ = guide.send(Server.paths.update(@id, id, Edit.of(was, Details {
    ..was,
    times: times(out, back),
  })))
}

pub fn Company.close(self, guide: TestClient, from: Str, to: Str, reason: Str = "Rockfall") {
  guide.send(Server.closures.close(@id, @path(from, to), reason))
}

pub fn Company.reopen(self, guide: TestClient, from: Str, to: Str) {
  id = @path(from, to)
  guide.send(Server.closures.reopen(@id, id, Seen.of(@plan().path(id).closures)))
}

pub fn Company.closures(self, from: Str, to: Str) -> List<Closure> {
  @plan().path(@path(from, to)).closures
}

// Takes back the reason at this position in the path's list, from a screen that's up to date.
pub fn Company.take_back(self, guide: TestClient, from: Str, to: Str, position: Int) {
  listed = @closures(from, to)
  is_last = Seen.of(listed.size == 1)
  guide.send(Server.closures.take_back(@id, @path(from, to), listed[position], is_last))
}

// Why the path is closed, which is empty if it's open.
pub fn Company.reasons(self, from: Str, to: Str) -> List<Text> {
  @plan().path(@path(from, to)).closures.map(closure => Text(closure.reason))
}

// Puts a new waypoint called `at` on a leg. `before` and `after` are the two halves' times.
pub fn Company.dividing(
  self,
  from: Str,
  to: Str,
  at: Str,
  before: Times = any_times,
  after: Times? = any_times,
) -> ExportCall<()> {
  Server.waypoints.add(@id, @leg(from, to), place(at), before, after)
}

pub fn Company.divide(
  self,
  guide: TestClient,
  from: Str,
  to: Str,
  at: Str,
  before: Times = any_times,
  after: Times? = any_times,
) {
  guide.send(@dividing(from, to, at, before, after))
}

pub fn Company.edit_waypoint(self, guide: TestClient, name: Str, edited: Place) {
  id = @waypoint(name)
  _ = guide.send(Server.waypoints.update(@id, id, Edit.of(@plan().place(id), edited)))
}

pub fn Company.rename_waypoint(self, guide: TestClient, name: Str, new_name: Str) {
  @edit_waypoint(guide, name, Place { ..@plan().place(@waypoint(name)), name: new_name })
}

pub fn Company.remove_waypoint(self, guide: TestClient, name: Str) {
  id = @waypoint(name)
  guide.send(Server.waypoints.remove(@id, id, Seen.of(@plan().place(id))))
}

// A side path's far end, if that's a waypoint already.
pub fn Company.known(self, name: Str) -> Destination { :known(@waypoint(name)) }

pub fn Company.adding_side_path(
  self,
  section: Str,
  name: Str,
  from: Str,
  to: Destination,
  both_ways: Times = any_times,
) -> ExportCall<()> {
  side = SidePath { name, from: @waypoint(from), to, times: both_ways }
  Server.paths.add(@id, @section(section).id, side)
}

// The guide adds it to the first of their own sections.
pub fn Company.add_side_path(
  self,
  guide: TestClient,
  name: Str,
  from: Str,
  to: Destination,
  both_ways: Times = any_times,
) {
  sheet = guide.send(Server.traverses.get(@id))
  own = sheet.plan.section(sheet.rights.sections[0]) else never
  guide.send(@adding_side_path(own.name, name, from, to, both_ways))
}

pub fn Company.remove_path(self, guide: TestClient, from: Str, to: Str) {
  id = @path(from, to)
  guide.send(Server.paths.remove(@id, id, Seen.of(@plan().path(id))))
}

pub fn Company.times(self, from: Str, to: Str) -> Times? { @plan().path(@path(from, to)).times }

pub fn Company.add_section(self, name: Str, guide_id: Str, end: Place) {
  @head.send(
    Server.sections.add(@id, Seen.of(@plan().finish()), Assignment { name, guide_id }, end)
  )
}

// Gives a section a new name, a new guide, or both.
pub fn Company.editing_section(
  self,
  section: Str,
  name: Str? = none,
  guide_id: Str? = none,
) -> ExportCall<Assignment> {
  saved = @section(section)
  was = Assignment { name: saved.name, guide_id: saved.guide_id }
  now = Assignment { name: name else was.name, guide_id: guide_id else was.guide_id }
  Server.sections.update(@id, saved.id, Edit.of(was, now))
}

// The head guide does it.
pub fn Company.edit_section(self, section: Str, name: Str? = none, guide_id: Str? = none) {
  _ = @head.send(@editing_section(section, name, guide_id))
}

pub fn Company.outing(
  self,
  first: Str = "Oberried",
  last: Str = "Valbella",
  start: Str = "05:00",
  pace: Int = 100,
) -> Outing {
  Outing {
    name: "Party",
    first: @waypoint(first),
    last: @waypoint(last),
    start: clock_time(start),
    pace,
  }
}

// Ann adds it.
pub fn Company.add_outing(self, outing: Outing) -> OutingId {
  @ann.send(Server.outings.add(@id, outing))
}

pub fn Company.change_outing(self, guide: TestClient, id: OutingId, outing: Outing) {
  _ = guide.send(Server.outings.update(@id, id, Edit.of(@sheet().outings[id].outing, outing)))
}

pub fn Company.remove_outing(self, guide: TestClient, id: OutingId) {
  guide.send(Server.outings.remove(@id, id, Seen.of(@sheet().outings[id].outing)))
}

// `waypoint` is the one whose panel is open on the Retreats tab, and `outing` is the one that's
// open on the Outings tab.
pub fn Company.open(
  self,
  guide: TestClient,
  tab: Str = "retreats",
  waypoint: WaypointId? = none,
  outing: OutingId? = none,
) -> BrowserTab {
  var address = "/traverses/{@id}?tab={tab}"
  if waypoint is some(id) { address.add("&waypoint={Int(id)}") }
  if outing is some(id) { address.add("&outing={Int(id)}") }
  guide.open_tab(address)
}

// Ann adds the outing, and opens it.
pub fn Company.open_outing(self, outing: Outing) -> BrowserTab {
  @open(@ann, "outings", outing: @add_outing(outing))
}

pub fn Company.sheet(self) -> Sheet { @head.send(Server.traverses.get(@id)) }
pub fn Company.plan(self) -> Plan { @sheet().plan }

pub fn Company.last_entry(self) -> Text { @head.send(Server.history.list(@id, none))[0].summary }

pub fn Company.route_names(self) -> List<Text> {
  plan = @plan()
  plan.route().map(id => Text(plan.place(id).name))
}

pub fn Company.section(self, name: Str) -> Section {
  @plan().sections.first_where(section => section.name == name) else panic("no {name}")
}

pub fn Company.waypoint(self, name: Str) -> WaypointId {
  plan = @plan()
  plan.waypoints.keys().first_where(id => plan.place(id).name == name) else panic("no {name}")
}

pub fn Company.path(self, from: Str, to: Str) -> PathId {
  plan = @plan()
  ends = (@waypoint(from), @waypoint(to))
  plan.paths.keys().first_where(id => (plan.path(id).from, plan.path(id).to) == ends)
    else panic("no path from {from} to {to}")
}

// Unlike `path`, this never finds a side path that has the same ends.
fn Company.leg(self, from: Str, to: Str) -> PathId {
  plan = @plan()
  ends = (@waypoint(from), @waypoint(to))
  plan.legs().first_where(id => (plan.path(id).from, plan.path(id).to) == ends)
    else panic("no leg from {from} to {to}")
}

// Sends a call with pieces of its body replaced, for values that its types wouldn't allow.
pub fn status_if_altered(take call: Call, replacements: [(Str, Str)]) -> Int {
  for (was, now) in replacements {
    if not call.body.contains(was) { panic("the call has no {was}") }
    call.body = call.body.replace(was, now)
  }

  call.send().status()
}
