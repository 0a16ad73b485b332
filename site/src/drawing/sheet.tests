// A meter is a tenth of a unit, and the origin is drawn at (200, 120).
const paper = Sheet { middle: Point { x: 0.0, y: 0.0 }, scale: 0.1 }

fn times_for(eastings: [F64]) -> Text {
  paper.close_up(eastings.map(x => Point { x, y: 0.0 })).scale.to_fixed(1)
}

test "a close-up enlarges only until the nearest marks are apart" {
  expect times_for([0.0, 100.0, 300.0]) == "4.0"
  expect times_for([0.0, 500.0]) == "1.0"
}

test "a close-up never enlarges so far that a mark is lost" {
  expect times_for([0.0, 1.0, 324.0]) == "10.0"
}

test "marks that are at one point are no reason to enlarge" {
  expect times_for([5.0]) == "1.0" and times_for([5.0, 5.0]) == "1.0"
  expect times_for([0.0, 0.0, 100.0]) == "4.0"
}

test "a long route is written with more places, so that near points stay apart" {
  expect paper.line([Point { x: 0.0, y: 0.0 }, Point { x: 0.1, y: 1.0 }]) == "M200 120L200.01 119.9"
}

// It has 81 units clear to each side of x = 200, which is 810 m.
const doubled = Zoom(scale: 2.0)

test "a close-up stays until a point nears its edge, and then slides until that's in the middle" {
  eastings = [800.0, -800.0, 900.0, -900.0, 1700.0]
  expect eastings.map(x => middle_of(paper.following(doubled, Point { x, y: 0.0 })).x.to_fixed(1))
    == ["200.0", "200.0", "218.0", "182.0", "370.0"]
}

test "the whole plan has no need to slide" {
  expect paper.following(Zoom(), Point { x: 1880.0, y: 0.0 }) == Zoom()
}

fn is_in_sight(close: Zoom, point: Point) -> Bool {
  spot = paper.spot(point)
  (spot.x - middle_of(close).x).abs() * close.scale < 170.0
    and (spot.y - middle_of(close).y).abs() * close.scale < 87.5
}

fn somewhere(at: (i8, i8)) -> Point { Point { x: F64(at.0) * 12.0, y: F64(at.1) * 6.0 } }

test "a point that's followed is in sight, at the same zoom" (
  from: (i8, i8),
  to: (i8, i8),
  more: u8,
) {
  close = zoom_on(paper.spot(somewhere(from)), 1.1 + F64(more) / 8.0)
  slid = paper.following(close, somewhere(to))
  expect is_in_sight(slid, somewhere(to)) and slid.scale == close.scale
}

fn taken_in(eastings: [F64]) -> Text {
  close = paper.taking_in(doubled, eastings.map(x => Point { x, y: 0.0 }))
  "{close.scale.to_fixed(1)} at {middle_of(close).x.to_fixed(0)}"
}

test "to take points in, a close-up moves only if it must, and zooms out only if that won't do" {
  expect taken_in([0.0, 800.0]) == "2.0 at 200"
  expect taken_in([0.0, 1600.0]) == "2.0 at 280"
  expect taken_in([-560.0, 1600.0]) == "1.5 at 252"
}

test "points that are taken in are in sight" (from: (i8, i8), a: (i8, i8), b: (i8, i8), more: u8) {
  close = zoom_on(paper.spot(somewhere(from)), 1.1 + F64(more) / 8.0)
  moved = paper.taking_in(close, [somewhere(a), somewhere(b)])
  expect is_in_sight(moved, somewhere(a)) and is_in_sight(moved, somewhere(b))
  expect moved.scale <= close.scale
}

// Anywhere that a fitted plan can have a point, right up to its margins.
fn anywhere(at: (i8, i8)) -> Point {
  Point { x: F64(at.0) / 128.0 * 1880.0, y: F64(at.1) / 128.0 * 1080.0 }
}

fn is_in_frame(close: Zoom, point: Point) -> Bool {
  spot = paper.spot(point)
  (spot.x - middle_of(close).x).abs() * close.scale < 189.0
    and (spot.y - middle_of(close).y).abs() * close.scale < 109.0
}

type Step = arrival((i8, i8)) | asset((i8, i8)) | move

// "Show all" is gray whenever the plan isn't enlarged.
test "after any steps the camera and the choice are in the frame, and so is all if “Show all” is gray" (
  steps: List<(Step, (i8, i8))>,
) {
  var close = Zoom()
  for (step, at) in steps {
    camera = anywhere(at)
    close = match step {
      :arrival(chosen) =>
        paper.close_up([anywhere(chosen), camera, Point { ..camera, x: camera.x * 0.99 }])
      :asset(chosen) => paper.taking_in(close, [anywhere(chosen), camera])
      :move => paper.following(close, camera)
    }

    expect is_in_frame(close, camera)
    if step is :arrival(chosen) | :asset(chosen) { expect is_in_frame(close, anywhere(chosen)) }
    if close.scale <= 1.0 {
      expect is_in_frame(close, anywhere((-128, -128))) and is_in_frame(close, anywhere((127, 127)))
    }
  }
}
