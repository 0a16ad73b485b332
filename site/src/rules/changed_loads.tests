import ./fixtures { Sketch, during, from_sketches, last_sketched, load, make }
import ./head_start { memory_with }

const dropped_and_back = [load(0, 0, 1, 90), load(120, 125, 130, 200)]

fn keeping(keep: Amount) -> Treatment { Treatment { keep } }

fn when_held(loads: [Load], given: Treatment) -> Spans { held_spans(make(loads), given) }

fn when_loaded(loads: [Load], given: Treatment) -> Spans { loaded_spans(make(loads), given) }

test "an asset stays only if its next request comes before the put-off drop" {
  expect when_loaded(dropped_and_back, keeping(30)) == during([(1, 120), (130, 230)])
  expect when_held(dropped_and_back, keeping(30)) == during([(0, 120), (125, 230)])
  expect when_loaded(dropped_and_back, keeping(31)) == during([(1, 231)])
}

test "the next request counts at its recorded time, however much earlier it's made" {
  given = Treatment { earlier: 5, keep: 30 }
  expect when_loaded(dropped_and_back, given) == during([(0, 120), (125, 230)])
  expect when_held(dropped_and_back, given) == during([(0, 230)])
}

test "a cancel isn't put off, unless its request found the asset there" {
  loads = [load(0, 0, 1, 40), load(50, 90, 98, 98), load(100, 100, 110, 200)]
  expect when_held(loads, keeping(10)) == during([(0, 50), (90, 98), (100, 210)])
  expect when_loaded(loads, keeping(10)) == during([(1, 50), (110, 210)])
  expect when_loaded(loads, keeping(11)) == during([(1, 211)])
}

test "a drop comes sooner, but not before its load finished in the recording" {
  expect when_held(dropped_and_back, Treatment { sooner: 69 }) == during([(0, 21), (125, 131)])
  given = Treatment { earlier: 4, sooner: Int.max_value() }
  expect when_held(dropped_and_back, given) == during([(0, 1), (121, 130)])
  expect when_loaded(dropped_and_back, given) == during([(0, 1), (126, 130)])
}

test "a cancel doesn't come sooner, and a load that's never dropped stays so" {
  loads = [load(0, 5, 40, 40), Load { ..load(50, 50, 60, 100), is_never_dropped: true }]
  expect when_held(loads, Treatment { sooner: 10 }) == during([(5, 40), (50, 100)])
}

test "a skip removes every load" {
  given = Treatment { is_skipped: true }
  expect when_held(dropped_and_back, given).is_empty()
  expect when_loaded(dropped_and_back, given).is_empty()
}

test "no amount is too large" {
  given = Treatment { earlier: Int.max_value(), keep: Int.max_value() }
  expect when_held(dropped_and_back, given) == during([(0, end_of_time)])
}

test "requesting earlier holds an asset just when “Ask earlier?” does" (
  sketches: List<Sketch>,
  few: u8,
) {
  for asset in from_sketches(sketches) {
    held = when_held(asset.loads, Treatment { earlier: few % 12 })
    asked = memory_with([Asset { ..asset, bytes: 1 }], few % 12)
    for time in 0..=last_sketched { expect held.has(time) == (asked.at(time) == 1) }
  }
}
