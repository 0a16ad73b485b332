// Where the world falls on the plan, which has north at the top.
import ../rules/asset { Place }
import ../rules/recording { Recording }
import ../rules/route { Point }
import ./viewport { number }

pub const width = 400.0
pub const height = 240.0
const margin = 12.0

// `scale` is the plan's units to a meter.
pub data Sheet { middle: Point, scale: F64 }

// The largest plan that has room for the whole route and every place.
pub fn Sheet.fitting(recording: Recording) -> Sheet {
  points = recording.route.waypoints.map(waypoint => waypoint.pose.point)
    + recording.catalog.assets.filter_map(asset => asset.place).flat_map(place => place.corners())
  var (west, south) = (points[0].x, points[0].y)
  var (east, north) = (west, south)
  for point in points {
    (west, east) = (min(west, point.x), max(east, point.x))
    (south, north) = (min(south, point.y), max(north, point.y))
  }

  across = (width - 2.0 * margin) / max(east - west, 10.0)
  down = (height - 2.0 * margin) / max(north - south, 10.0)
  Sheet {
    middle: Point { x: (west + east) / 2.0, y: (south + north) / 2.0 },
    scale: min(across, down),
  }
}

pub fn Sheet.spot(self, point: Point) -> Point {
  Point {
    x: width / 2.0 + (point.x - @middle.x) * @scale,
    y: height / 2.0 - (point.y - @middle.y) * @scale,
  }
}

pub fn Sheet.point_under(self, spot: Point) -> Point {
  Point {
    x: @middle.x + (spot.x - width / 2.0) / @scale,
    y: @middle.y - (spot.y - height / 2.0) / @scale,
  }
}

pub fn Sheet.line(self, points: [Point]) -> Text { path_through(points.map(point => @spot(point))) }

pub fn Sheet.footprint(self, place: Place) -> Text { "{@line(place.corners())}Z" }

// A line of no length, which round ends turn into a dot.
pub fn Sheet.dot(self, point: Point) -> Text { "{@line([point])}h0" }

pub fn path_through(spots: [Point]) -> Text {
  "M" + spots.map(spot => "{number(spot.x)} {number(spot.y)}").join("L")
}
