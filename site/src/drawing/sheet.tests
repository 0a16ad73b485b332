// A meter is a tenth of a unit, and the origin is drawn at (200, 120).
const paper = Sheet { middle: Point { x: 0.0, y: 0.0 }, scale: 0.1 }

fn times_for(eastings: [F64]) -> Text {
  paper.close_up(eastings.map(x => Point { x, y: 0.0 })).times.to_fixed(1)
}

test "a close-up enlarges only until the nearest marks are apart" {
  expect times_for([0.0, 100.0, 300.0]) == "4.0"
  expect times_for([0.0, 500.0]) == "1.0"
}

test "a close-up never enlarges so far that a mark is lost" {
  expect times_for([0.0, 1.0, 324.0]) == "10.0"
}

test "marks that are at one point are no reason to enlarge" {
  expect times_for([5.0]) == "1.0" and times_for([5.0, 5.0]) == "1.0"
  expect times_for([0.0, 0.0, 100.0]) == "4.0"
}

test "a long route is written with more places, so that near points stay apart" {
  expect paper.line([Point { x: 0.0, y: 0.0 }, Point { x: 0.1, y: 1.0 }]) == "M200 120L200.01 119.9"
}
