// Perspective, for a rough picture of what the camera had in front of it.
import ../rules/asset { Place }
import ../rules/route { Point, Pose }
import ./sheet { path_through }

pub const width = 400.0
pub const height = 220.0
pub const horizon = 150.0

// This gives a view that's 90 degrees wide.
const focal_length = 200.0
const eye_height = 5.0
const nearest = 1.0
const story_height = 4.0
const most_stories = 20

// A point on the ground, in meters from the camera.
data Offset { ahead: F64, right: F64 }

fn offset(camera: Pose, point: Point) -> Offset {
  (east, north) = (point.x - camera.point.x, point.y - camera.point.y)
  (cos, sin) = (camera.facing.cos(), camera.facing.sin())
  Offset { ahead: east * cos + north * sin, right: east * sin - north * cos }
}

fn Offset.on_screen(self, elevation: F64) -> Point {
  Point {
    x: width / 2.0 + @right / @ahead * focal_length,
    y: horizon - (elevation - eye_height) / @ahead * focal_length,
  }
}

// The part of a line that's in front of the camera. The rest would be drawn upside down.
fn in_front(camera: Pose, from: Point, to: Point) -> (Offset, Offset)? {
  (start, end) = (offset(camera, from), offset(camera, to))
  if start.ahead >= nearest and end.ahead >= nearest { return (start, end) }
  if start.ahead < nearest and end.ahead < nearest { return none }
  share = (nearest - start.ahead) / (end.ahead - start.ahead)
  cut = Offset { ahead: nearest, right: start.right + (end.right - start.right) * share }
  if start.ahead < nearest { (cut, end) } else { (start, cut) }
}

// `side` counts counterclockwise from the south wall.
pub data Wall { side: Int, outline: Text, floors: Text, faces_camera: Bool }

pub fn walls(camera: Pose, place: Place) -> List<Wall> {
  corners = place.corners()
  var found = List<Wall>()
  for side, corner in corners {
    (start, end) = in_front(camera, corner, corners[(side + 1) % 4]) else continue
    outline = path_through([
      start.on_screen(0.0),
      end.on_screen(0.0),
      end.on_screen(place.height),
      start.on_screen(place.height),
    ])
    faces_camera = start.on_screen(0.0).x < end.on_screen(0.0).x
    found.push(Wall {
      side,
      outline: "{outline}Z",
      floors: floors(start, end, place.height),
      faces_camera,
    })
  }

  found
}

fn floors(start: Offset, end: Offset, wall_height: F64) -> Text {
  stories = (wall_height / story_height).to_int_clamped(1, most_stories)
  var path = ""
  for story in 1..stories {
    elevation = wall_height * F64(story) / F64(stories)
    path.add(path_through([start.on_screen(elevation), end.on_screen(elevation)]))
  }

  path
}

// A line along the ground.
pub fn trail(camera: Pose, points: [Point]) -> Text {
  var path = ""
  for next in 1..points.size {
    (start, end) = in_front(camera, points[next - 1], points[next]) else continue
    path.add(path_through([start.on_screen(0.0), end.on_screen(0.0)]))
  }

  path
}

// Lines on the ground around the camera, which show how fast it's going.
pub fn grid(camera: Pose) -> Text {
  (spacing, reach) = (15.0, 150.0)
  (x, y) =
    ((camera.point.x / spacing).round() * spacing, (camera.point.y / spacing).round() * spacing)
  var path = ""
  for line in -10..=10 {
    step = F64(line) * spacing
    path.add(trail(camera, [
      Point { x: x + step, y: y - reach },
      Point { x: x + step, y: y + reach },
    ]))
    path.add(trail(camera, [
      Point { x: x - reach, y: y + step },
      Point { x: x + reach, y: y + step },
    ]))
  }

  path
}
