import ../../share/sketch { Link, tangle }

test "every waypoint is inside the drawing, and none covers another" (links: [Link; 12]) {
  plan = tangle(links, exits: [])
  layout = Layout(plan)
  for id, _ in plan.waypoints {
    point = layout.at(id)
    expect 0 < point.x < layout.width and summit_y <= point.y < layout.floor
    for other_id, other in layout.points {
      expect other_id == id or (other.x - point.x).abs() >= 30 or (other.y - point.y).abs() >= 30
    }
  }
}
