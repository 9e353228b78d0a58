// The plan of one traverse, which is all that the head guide's approval covers. Every guide may see
// the whole of it, so the server and the page both use these types.

// A form shows the message that follows each `where`.
pub type Name = Text
  where not it.is_blank() and it.char_count() <= 60, "Enter a name of up to 60 characters."

pub type Note = Text where it.char_count() <= 300, "Keep the note to 300 characters."
pub type Minutes = Int where 1 <= it <= 1_440, "Enter whole minutes, from 1 to 1,440."
pub type Altitude = Int where -500 <= it <= 9_000, "Enter whole metres, from -500 to 9,000."

pub type WaypointId = distinct Int

pub data Place { name: Name, altitude: Altitude, note: Note = "" }
pub data Waypoint { place: Place }

pub data Plan {
  limit: Minutes,  // The longest retreat that the head guide accepts.
  start: WaypointId,
  waypoints: Map<WaypointId, Waypoint>,
}

pub fn Plan.new(start: Place, limit: Minutes) -> Plan {
  var plan = Plan { limit, start: WaypointId(0), waypoints: Map() }
  plan.waypoints[plan.start] = Waypoint { place: start }
  plan
}
