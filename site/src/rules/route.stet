// The camera's path through the world. Distances are in meters, with x to the east and y to the
// north, and angles are in radians, counterclockwise from the east.
import math { tau }
import ./spans { Ms }

pub data Point { x: F64, y: F64 }

pub fn Point.distance_to(self, other: Point) -> F64 { (other.x - @x).hypot(other.y - @y) }

pub fn Point.bearing_to(self, other: Point) -> F64 { (other.y - @y).atan2(other.x - @x) }

pub fn Point.moved(self, bearing: F64, distance: F64) -> Point {
  Point { x: @x + bearing.cos() * distance, y: @y + bearing.sin() * distance }
}

pub data Pose { point: Point, facing: F64 }

// With `keeps_facing`, the camera doesn't begin to turn until it reaches the next waypoint.
pub data Waypoint { time: Ms, pose: Pose, keeps_facing: Bool = false }

pub data Route { waypoints: List<Waypoint> }
  where waypoints.size > 0
    and every next in 1..waypoints.size { waypoints[next - 1].time < waypoints[next].time }

// The shorter turn from one bearing to another, which is positive to the left.
pub fn turn(from: F64, to: F64) -> F64 { to - from - tau * ((to - from) / tau).round() }

// The camera moves evenly between waypoints, and stands still before the first and after the last.
pub fn Route.pose_at(self, time: Int) -> Pose {
  passed = @waypoints.partition_point(waypoint => waypoint.time <= time)
  if passed == 0 { return @waypoints[0].pose }
  last = @waypoints[passed - 1]
  next = @waypoints.get(passed) else return last.pose
  share = F64(time - last.time) / F64(next.time - last.time)
  (from, to) = (last.pose.point, next.pose.point)
  swing = if last.keeps_facing { 0.0 } else { turn(last.pose.facing, next.pose.facing) }
  Pose {
    point: Point { x: from.x + (to.x - from.x) * share, y: from.y + (to.y - from.y) * share },
    facing: last.pose.facing + swing * share,
  }
}

// The line that the camera follows between two times.
pub fn Route.points_between(self, from: Int, to: Int) -> List<Point> {
  var points: List<Point> = [@pose_at(from).point]
  for waypoint in @waypoints {
    if from < waypoint.time < to { points.push(waypoint.pose.point) }
  }

  points.push(@pose_at(to).point)
  points
}

// When the camera passes closest to a point. Of equally close passes, it's the first.
pub fn Route.time_nearest(self, point: Point) -> Int {
  var times: List<Int> = [@waypoints[0].time]
  for next in 1..@waypoints.size {
    times.push(time_nearest_on_leg(@waypoints[next - 1], @waypoints[next], point))
  }

  times.min_by(time => @pose_at(time).point.distance_to(point))
    else panic("there's a first waypoint")
}

fn time_nearest_on_leg(start: Waypoint, end: Waypoint, point: Point) -> Int {
  (from, to) = (start.pose.point, end.pose.point)
  (dx, dy) = (to.x - from.x, to.y - from.y)
  if dx == 0.0 and dy == 0.0 { return start.time }
  share = ((point.x - from.x) * dx + (point.y - from.y) * dy) / (dx * dx + dy * dy)
  length = end.time - start.time
  start.time + (share * F64(length)).round().to_int_clamped(0, length)
}
