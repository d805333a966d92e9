// From (42, 162), it's 50 up to the lane, 800 along it, 310 down the cross alley and 58 to the
// gate.
test "a route to the gate follows the lanes" {
  var route = Route.standing(:cubicle(0), 0)
  route.go_to(:gate, 100)
  expect route.arrives == 100 + 406
  expect route.pose_at(100.0).point == Point { x: 42.0, y: 162.0 }
  expect route.pose_at(250.0) == Pose { point: Point { x: 442.0, y: 112.0 }, degrees: 0.0 }
  expect route.pose_at(900.0).point == Spot.gate.point()
}

test "two spots on one lane are joined without going to the cross alley" {
  var route = Route.standing(:cubicle(0), 0)
  route.go_to(:feed(0), 0)
  expect route.arrives == 34
}

test "a change of plan doesn't move the walker" {
  var route = Route.standing(:gate, 0)
  route.go_to(:line(1), 0)
  before = route.pose_at(30.0)
  route.go_to(:robot(0), 30)
  expect route.pose_at(30.0) == before and route.to == :robot(0)
}

// After 150 seconds the walker is at (442, 112). From there it's 400 to the cross alley, 360 down
// that and 243 to the farmhouse, or 140 back and 50 down to cubicle 10.
test "someone who turns round takes the shortest way from where they are" {
  (spot, seconds) = each((Spot.cubicle(0), 150), (Spot.cubicle(10), 64), (Spot.farmhouse, 335))
  var route = Route.standing(:cubicle(0), 0)
  route.go_to(:gate, 0)
  route.turn_to(spot, 150)
  expect route.pose_at(150.0).point == Point { x: 442.0, y: 112.0 }
  expect route.arrives == 150 + seconds
}
