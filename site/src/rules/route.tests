fn waypoint(time: Ms, x: F64, y: F64, degrees: F64 = 0.0) -> Waypoint {
  Waypoint { time, pose: Pose { point: Point { x, y }, facing: degrees * tau / 360.0 } }
}

fn corner() -> Route {
  Route {
    waypoints: [waypoint(100, 0.0, 0.0), waypoint(200, 40.0, 0.0), waypoint(600, 40.0, 80.0)],
  }
}

test "the camera moves evenly between waypoints, and waits at each end" {
  expect [0, 125, 300, 900].map(time => corner().pose_at(time).point) == [
    Point { x: 0.0, y: 0.0 },
    Point { x: 10.0, y: 0.0 },
    Point { x: 40.0, y: 20.0 },
    Point { x: 40.0, y: 80.0 },
  ]
}

test "the camera turns the short way round" {
  route = Route {
    waypoints: [waypoint(0, 0.0, 0.0, degrees: 350.0), waypoint(10, 0.0, 0.0, degrees: 10.0)],
  }

  expect route.pose_at(5).facing.cos() > 0.999
}

test "a stretch of the route keeps its corners" {
  expect corner().points_between(150, 400).map(point => (point.x, point.y))
    == [(20.0, 0.0), (40.0, 0.0), (40.0, 40.0)]
}

test "a point beside the route gives the time that the camera passes it" {
  expect corner().time_nearest(Point { x: 45.0, y: 60.0 }) == 500
  expect corner().time_nearest(Point { x: -50.0, y: 3.0 }) == 100
}
