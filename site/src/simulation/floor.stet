// The barn's floor plan, and the routes across it. Its units are those of the drawing, and y points
// down. Three lanes run past the cubicles, and a cross alley joins their right ends.
import math { pi }
import ../rules/cow { CowId }

pub const cubicles_in_row = 30
pub const cubicle_width = 26.0
pub const feed_places = 36

const cross_alley_x = 842.0
const lane_ys = [112.0, 266.0, 422.0]
const row_ys = [162.0, 214.0, 318.0, 370.0]

pub data Point { x: F64, y: F64 }
pub Point is vector

fn at(x: F64, y: F64) -> Point { Point { x, y } }

pub fn Point.length(self) -> F64 { (@x * @x + @y * @y).sqrt() }
pub fn Point.degrees(self) -> F64 { @y.atan2(@x) * 180.0 / pi }

// A place where someone can stand. Each cow has a cubicle of her own.
pub type Spot = cubicle(CowId) | feed(Int) | gate | line(Int) | robot(Int) | farmhouse

pub fn Spot.point(self) -> Point {
  match self {
    :cubicle(cow) =>
      at(42.0 + F64(cow % cubicles_in_row) * cubicle_width, row_ys[cow / cubicles_in_row])
    :feed(place) => at(40.0 + F64(place) * 21.7, 64.0)
    :gate => at(900.0, lane_ys[2])
    :line(place) => at(916.0 + F64(place % 3) * 44.0, 200.0 + F64(place / 3) * 54.0)
    :robot(robot) => at(915.0 + F64(robot) * 80.0, 120.0)
    :farmhouse => at(1085.0, 472.0)
  }
}

// The way that a cow faces while she stands here, in degrees clockwise from the right.
pub fn Spot.facing(self) -> F64 {
  match self {
    :cubicle(cow) if cow / cubicles_in_row % 2 == 0 => 90.0
    :cubicle(_) | :feed(_) | :line(_) | :robot(_) => -90.0
    :gate => 0.0
    :farmhouse => 180.0
  }
}

// The lane from which a spot is reached.
fn Spot.lane_y(self) -> F64 {
  match self {
    :cubicle(cow) => lane_ys[(cow / cubicles_in_row + 1) / 2]
    :feed(_) => lane_ys[0]
    :line(_) => 281.0
    :robot(_) => 68.0
    :gate | :farmhouse => @point().y
  }
}

// A round goes lane by lane from the feed fence, and in each from the end farthest from the gate.
pub fn Spot.place_in_round(self) -> (F64, F64) { (@lane_y(), @point().x) }

// The corners on the way from a spot to the cross alley.
fn Spot.way_out(self) -> List<Point> {
  start = @point()
  [start, at(start.x, @lane_y()), at(cross_alley_x, @lane_y())]
}

pub fn corners_between(from: Spot, to: Spot) -> List<Point> {
  if from is :gate and to is :line(_) {
    return [from.point(), at(960.0, lane_ys[2]), at(960.0, 385.0), to.point()]
  }

  if to is :line(_) | :robot(_) { return [from.point(), to.point()] }
  (out, back) = (from.way_out(), to.way_out())
  if out.last() == back.last() { return [out[0], out[1], back[1], back[0]] }
  out + back.reversed()
}

// The lanes meet at right angles and have no loops. So a way that never doubles back is the
// shortest, and it's found by dropping each corner that's in line with its two neighbors.
pub fn without_detours(corners: [Point]) -> List<Point> {
  var kept = List<Point>()
  for corner in corners {
    while kept.size >= 2 and are_in_line(kept[kept.size - 2], kept[kept.size - 1], corner) {
      _ = kept.pop()
    }

    kept.push(corner)
  }

  kept
}

fn are_in_line(a: Point, b: Point, c: Point) -> Bool {
  (a.x == b.x and b.x == c.x) or (a.y == b.y and b.y == c.y)
}
