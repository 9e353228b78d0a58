// Where everything goes in the drawing of a traverse. Waypoints of the route are evenly spaced, so
// that their names can be read, and rise with their altitude. The rest hang in rows below them.
import ../../share/plan { PathId, Plan, WaypointId }

pub data Point { x: Int, y: Int }

pub data Layout {
  column: Int,  // The distance from one waypoint of the route to the next.
  width: Int,
  floor: Int,  // Where the mountain ends, and the bars of retreat times begin.
  points: Map<WaypointId, Point>,
}

const usual_width = 1_120
const narrowest_column = 88
const summit_y = 104
const valley_y = 224
const row_height = 58
const hours_height = 13  // An exit's hours are a further line under its name.

pub fn Layout.new(plan: Plan) -> Layout {
  route = plan.route()
  column = max(narrowest_column, usual_width / route.size)
  var layout = Layout { column, width: column * route.size, floor: valley_y + 32, points: Map() }

  altitudes = route.map(id => Int(plan.place(id).altitude))
  (lowest, highest) = (altitudes.min() else 0, altitudes.max() else 0)
  for index, id in route {
    rise = (valley_y - summit_y) * (altitudes[index] - lowest) / max(1, highest - lowest)
    layout.points[id] = Point { x: column * index + column / 2, y: valley_y - rise }
  }

  var waiting = plan.off_route().sorted_by(id => -plan.place(id).altitude)
  while not waiting.is_empty() {
    next = waiting.find_where(id => not layout.neighbours(plan, id).is_empty()) else 0
    layout.hang(plan, waiting.remove(next))
  }

  layout
}

pub fn Layout.at(self, id: WaypointId) -> Point {
  @points.get(id) else panic("every waypoint has a point")
}

// The points of those neighbours that have been placed so far.
fn Layout.neighbours(self, plan: Plan, id: WaypointId) -> List<Point> {
  plan.paths.values().filter(path => path.touches(id)).filter_map(path => {
    @points.get(if path.from == id { path.to } else { path.from })
  })
}

// Puts a waypoint in the row under its neighbours, or a lower one if there's no room near them.
fn Layout.hang(edit self, plan: Plan, id: WaypointId) {
  neighbours = @neighbours(plan, id)
  middle = neighbours.sum(point => point.x) / max(1, neighbours.size)
  wanted = middle + narrowest_column / 2  // A slanting line misses the name above it.
  var y = max(valley_y, neighbours.map(point => point.y).max() else 0)
  height = if plan.hours.size > 0 { row_height + hours_height } else { row_height }
  loop {
    y += height
    point = @free_point(wanted, y) else continue
    @points[id] = point
    @floor = max(@floor, y + height - 6)
    return
  }
}

fn Layout.free_point(self, near_x: Int, y: Int) -> Point? {
  edge = narrowest_column / 2
  for shift in [0, 1, -1, 2, -2] {
    x = (near_x + shift * narrowest_column).clamp(edge, @width - edge)
    if @points.all((_, other) => other.y != y or (other.x - x).abs() >= narrowest_column) {
      return Point { x, y }
    }
  }

  none
}

// A path's line, which bends towards `pull`.
pub data Curve { from: Point, pull: Point, to: Point }

// A side path bends if it would otherwise lie on the route, or on an earlier one with the same
// ends.
pub fn Layout.curve(self, plan: Plan, id: PathId) -> Curve {
  path = plan.path(id)
  (from, to) = (@at(path.from), @at(path.to))
  var pull = Point { x: (from.x + to.x) / 2, y: (from.y + to.y) / 2 }
  if path.kind is :leg { return Curve { from, pull, to } }

  twins = plan.paths.count((other_id, other) => {
    other_id < id and other.kind is not :leg and other.touches(path.from) and other.touches(path.to)
  })

  lowest = max(from.y, to.y)
  if lowest <= valley_y {
    pull.y = lowest + 56 + 32 * twins
  } else {
    pull = Point { x: pull.x + 40 * twins, y: pull.y + 24 * twins }
  }

  Curve { from, pull, to }
}

pub fn Curve.outline(self) -> Text { "M{@from.x} {@from.y}Q{@pull.x} {@pull.y} {@to.x} {@to.y}" }

pub fn Curve.middle(self) -> Point {
  Point { x: (@from.x + 2 * @pull.x + @to.x) / 4, y: (@from.y + 2 * @pull.y + @to.y) / 4 }
}

// An SVG's text doesn't wrap, so a name is broken into two lines at most.
pub fn lines_of(name: Str, width: Int = 13) -> List<Text> {
  var first = "", rest = List<Text>()
  for word in name.words() {
    joined = if first.is_empty() { Text(word) } else { "{first} {word}" }
    fits = first.is_empty() or joined.char_count() <= width
    if fits and rest.is_empty() { first = joined } else { rest.push(word) }
  }

  var lines: List<Text> = [shortened(first, width)]
  if not rest.is_empty() { lines.push(shortened(rest.join(" "), width)) }
  lines
}

pub fn shortened(text: Str, width: Int) -> Text {
  if text.char_count() <= width { return text }
  var kept = ""
  for letter in text.chars {
    if kept.char_count() + 1 < width { kept.push_char(letter) }
  }

  "{kept}…"
}

expect lines_of("Falken Hut") == ["Falken Hut"]
expect lines_of("Col de la Grande Aiguille Noire") == ["Col de la", "Grande Aigui…"]
