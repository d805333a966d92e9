// Someone's latest route across the barn, which gives their position at any moment.
import ../rules/units { Time }
import ./floor { Point, Spot }

// In floor units a second. Cows dawdle, and the farmer goes at their pace.
const pace = 3.0

pub data Pose { point: Point, degrees: F64 }

pub type Route {
  pub readonly to: Spot,
  pub readonly arrives: Time,
  started: Time,
  corners: List<Point>,
}

pub fn Route.standing(spot: Spot, now: Time) -> Route {
  Route { to: spot, arrives: now, started: now, corners: [spot.point()] }
}

pub fn Route.has_arrived(self, now: Time) -> Bool { now >= @arrives }

// Someone who's still under way finishes that route first, so that nobody jumps.
pub fn Route.go_to(edit self, spot: Spot, now: Time) {
  if spot == @to { return }
  if @has_arrived(now) { (@started, @corners) = (now, []) }
  self = Route.along(@corners + floor.corners_between(@to, spot), spot, @started)
}

// Someone who's still under way turns round on the spot. This is only for routes along the lanes.
pub fn Route.turn_to(edit self, spot: Spot, now: Time) {
  if spot == @to or @has_arrived(now) { return @go_to(spot, now) }
  (here, next) = @place_after(F64(now - @started) * pace)
  long_way = [here] + @corners[next..] + floor.corners_between(@to, spot)
  self = Route.along(floor.without_detours(long_way), spot, now)
}

fn Route.along(take corners: List<Point>, to: Spot, started: Time) -> Route {
  var length = 0.0
  for i in 1..corners.size { length += (corners[i] - corners[i - 1]).length() }
  seconds = (length / pace).ceil().to_int() else panic("a route has no length")
  Route { to, arrives: started + seconds, started, corners }
}

// The time can have a fraction, since the drawing moves between the simulation's ticks.
pub fn Route.pose_at(self, time: F64) -> Pose {
  distance = (time - F64(@started)) * pace

  // Looking a little ahead and behind turns the walker smoothly round a corner.
  heading = @point_after(distance + 14.0) - @point_after(distance - 14.0)
  degrees = if time >= F64(@arrives) { @to.facing() } else { heading.degrees() }
  Pose { point: @point_after(distance), degrees }
}

fn Route.point_after(self, distance: F64) -> Point { @place_after(distance).0 }

// Returns the point that's this far along, and the index of the next corner.
fn Route.place_after(self, distance: F64) -> (Point, Int) {
  var left = max(distance, 0.0)
  for i in 1..@corners.size {
    leg = @corners[i] - @corners[i - 1]
    if left < leg.length() { return (@corners[i - 1] + leg * (left / leg.length()), i) }
    left -= leg.length()
  }

  (@to.point(), @corners.size)
}
