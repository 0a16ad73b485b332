// Where the world falls on the plan, which has north at the top.
import extra/zoomable/zoom { Zoom }
import ../rules/asset { Place }
import ../rules/recording { Recording }
import ../rules/route { Point }
import ./viewport { number }

pub const width = 400.0
pub const height = 240.0
const margin = 12.0
const least_meters = 10.0

// A close-up aims for this gap between its marks.
const clear_gap = 40.0
const close_margin = 38.0

// `scale` is the plan's units to a meter.
pub data Sheet { middle: Point, scale: F64 }

// The largest plan that has room for the whole route and every place.
pub fn Sheet.fitting(recording: Recording) -> Sheet {
  points = recording.route.waypoints.map(waypoint => waypoint.pose.point)
    + recording.catalog.assets.filter_map(asset => asset.place).flat_map(place => place.corners())
  Sheet.around(points, margin)
}

fn Sheet.around(points: [Point], room: F64) -> Sheet {
  var (west, south) = (points[0].x, points[0].y)
  var (east, north) = (west, south)
  for point in points {
    (west, east) = (min(west, point.x), max(east, point.x))
    (south, north) = (min(south, point.y), max(north, point.y))
  }

  across = (width - 2.0 * room) / max(east - west, least_meters)
  down = (height - 2.0 * room) / max(north - south, least_meters)
  Sheet {
    middle: Point { x: (west + east) / 2.0, y: (south + north) / 2.0 },
    scale: min(across, down),
  }
}

// A zoom of this scale, with a spot of the plan in its middle.
fn zoom_on(spot: Point, scale: F64) -> Zoom {
  Zoom(scale: scale, x: spot.x / width, y: spot.y / height)
}

// The spot of the plan that's in the middle of the frame.
fn middle_of(close: Zoom) -> Point { Point { x: close.x * width, y: close.y * height } }

// It enlarges until the nearest two marks are clearly apart, but never so far as to lose one. No
// zoom would part two that are at the same point.
pub fn Sheet.close_up(self, marks: [Point]) -> Zoom {
  var wanted = 0.0
  for at, mark in marks {
    for other in marks[..at] {
      if mark != other { wanted = max(wanted, clear_gap / mark.distance_to(other)) }
    }
  }

  @close_up_within(marks, wanted / @scale)
}

// A close-up of all the points, which is enlarged by no more than `most`. If it isn't enlarged at
// all, it's the whole plan, which has every point and never slides.
fn Sheet.close_up_within(self, points: [Point], most: F64) -> Zoom {
  closest = Sheet.around(points, close_margin)
  scale = min(most, closest.scale / @scale)
  if scale <= 1.0 { Zoom() } else { zoom_on(@spot(closest.middle), scale) }
}

// Moves a close-up to have all the points, unless it does already. It zooms out only if it must.
pub fn Sheet.taking_in(self, close: Zoom, points: [Point]) -> Zoom {
  if points.all(point => @middle_to_show(close, point) == middle_of(close)) { return close }
  @close_up_within(points, close.scale)
}

// Slides a close-up to have a point clear of its edges, unless it does already.
pub fn Sheet.following(self, close: Zoom, point: Point) -> Zoom {
  zoom_on(@middle_to_show(close, point), close.scale)
}

fn Sheet.middle_to_show(self, close: Zoom, point: Point) -> Point {
  (spot, middle) = (@spot(point), middle_of(close))
  if close.scale <= 1.0 { return middle }
  across = slide(spot.x - middle.x, (width / 2.0 - close_margin) / close.scale)
  down = slide(spot.y - middle.y, (height / 2.0 - close_margin) / close.scale)
  Point { x: middle.x + across, y: middle.y + down }
}

// It slides twice as far as it has to, until the point is in the middle. So there's no jump, and a
// camera that goes on doesn't ride the edge with all that's ahead of it out of sight.
fn slide(offset: F64, reach: F64) -> F64 {
  (2.0 * (offset - offset.clamp(-reach, reach))).clamp(-offset.abs(), offset.abs())
}

// However long the route, the plan can be enlarged until it's only a few meters high.
pub fn Sheet.most_zoom(self) -> F64 { max(height / least_meters / @scale, 8.0) }

pub fn Sheet.spot(self, point: Point) -> Point {
  Point {
    x: width / 2.0 + (point.x - @middle.x) * @scale,
    y: height / 2.0 - (point.y - @middle.y) * @scale,
  }
}

pub fn Sheet.point_under(self, spot: Point) -> Point {
  Point {
    x: @middle.x + (spot.x - width / 2.0) / @scale,
    y: @middle.y - (spot.y - height / 2.0) / @scale,
  }
}

pub fn Sheet.line(self, points: [Point]) -> Text {
  "M" + points.map(point => @written(point)).join("L")
}

// A point's spot, as a path or a transform has it.
pub fn Sheet.written(self, point: Point) -> Text {
  spot = @spot(point)
  "{@number(spot.x)} {@number(spot.y)}"
}

// A length on the plan, to the nearest few centimeters of the world, so that it bears enlarging.
pub fn Sheet.number(self, length: F64) -> Text {
  var text = length.to_fixed((1.0 - @scale.log10()).ceil().to_int_clamped(1, 9))
  while text.ends_with("0") { text.truncate(text.size - 1) }
  text.strip_suffix(".") else text
}

pub fn Sheet.footprint(self, place: Place) -> Text { "{@line(place.corners())}Z" }

// A line of no length, which round ends turn into a dot.
pub fn Sheet.dot(self, point: Point) -> Text { "{@line([point])}h0" }

pub fn path_through(spots: [Point]) -> Text {
  "M" + spots.map(spot => "{number(spot.x)} {number(spot.y)}").join("L")
}
