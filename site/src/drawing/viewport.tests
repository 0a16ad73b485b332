import ../rules/curve { Holding }
import ../rules/fixtures { during }

const whole = Viewport { from: 0.0, to: 10_000.0 }

test "zooming keeps the time under the pointer where it is" {
  expect whole.zoomed(4.0, 0.2) == Viewport.between(1500, 4000)
}

test "no run of zooms and pans leaves the recording, or shrinks to nothing" (
  moves: List<(u8, u8, i8)>,
) {
  var shown = whole
  for (scale, about, shift) in moves {
    shown = shown.zoomed(F64(scale) / 8.0, F64(about) / 255.0)
      .shifted(F64(shift) / 50.0)
      .kept_inside(whole)
    expect shown.from >= 0.0 and shown.to <= 10_000.001 and shown.length() > 19.999
  }
}

// The timeline moves to follow a playhead that it doesn't have, so no pointer may put one there.
test "the time at any point, on the track or off it, is the nearest that's shown" (
  moves: List<(u8, u8, i8)>,
  across: i8,
) {
  var shown = whole
  for (scale, about, shift) in moves {
    shown = shown.zoomed(F64(scale) / 8.0, F64(about) / 255.0)
      .shifted(F64(shift) / 50.0)
      .kept_inside(whole)
    for share in [0.0, 1.0, 0.5 + F64(across) / 100.0] {
      (time, exact) = (shown.time_at(share), shown.from + share * shown.length())
      expect shown.has(time)
      for other in [time - 1, time + 1].filter(it => shown.has(it)) {
        expect (F64(time) - exact).abs() <= (F64(other) - exact).abs()
      }
    }
  }
}

test "ticks fall on round times" {
  expect Viewport.between(1230, 4100).ticks() == [1500, 2000, 2500, 3000, 3500, 4000]
}

test "bars are cut at the edges, and a brief one can still be seen" {
  spans = during([(0, 1000), (1500, 2500), (3000, 3001), (3900, 9000)]).list
  expect Viewport.between(2000, 4000).bars(spans, 7) == "M0 7H250M500 7H501.5M950 7H1000"
}

test "an outline starts at the level that it finds, and keeps a spike that's too thin to draw" {
  curve = Curve.of([
    Holding { bytes: 10, during: during([(0, 8000)]) },
    Holding { bytes: 20, during: during([(6000, 6003)]) },
    Holding { bytes: 50, during: during([(6001, 6002)]) },
  ])
  expect Viewport.between(5000, 10_000).outline(curve, 10_000, 100, 100.0)
    == "M0 90H200V20V90H600V100H1000"
}

test "an outline leaves out a step at the recording's end, however near the one before it is" {
  curve = Curve.of([
    Holding { bytes: 10, during: during([(9999, 10_001)]) },
    Holding { bytes: 50, during: during([(10_000, 10_001)]) },
  ])
  expect whole.outline(curve, 10_000, 100, 100.0) == "M0 100H999.9V90H1000"
}
