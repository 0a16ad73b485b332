import ./fixtures { Sketch, during, from_sketches, last_sketched, load }
import ./head_start { memory_with }

const dropped_and_back = [load(0, 0, 1, 90), load(120, 125, 130, 200)]

fn keeping(keep: Amount) -> Treatment { Treatment { keep } }

test "an asset stays only if its next request comes before the put-off drop" {
  expect loaded_spans(dropped_and_back, keeping(30)) == during([(1, 120), (130, 230)])
  expect held_spans(dropped_and_back, keeping(30)) == during([(0, 120), (125, 230)])
  expect loaded_spans(dropped_and_back, keeping(31)) == during([(1, 231)])
}

test "the next request counts at its recorded time, however much earlier it's made" {
  given = Treatment { earlier: 5, keep: 30 }
  expect loaded_spans(dropped_and_back, given) == during([(0, 120), (125, 230)])
  expect held_spans(dropped_and_back, given) == during([(0, 230)])
}

test "a cancel isn't put off, unless its request found the asset there" {
  loads = [load(0, 0, 1, 40), load(50, 90, 98, 98), load(100, 100, 110, 200)]
  expect held_spans(loads, keeping(10)) == during([(0, 50), (90, 98), (100, 210)])
  expect loaded_spans(loads, keeping(10)) == during([(1, 50), (110, 210)])
  expect loaded_spans(loads, keeping(11)) == during([(1, 211)])
}

test "a skip removes every load" {
  given = Treatment { is_skipped: true }
  expect held_spans(dropped_and_back, given).is_empty()
  expect loaded_spans(dropped_and_back, given).is_empty()
}

test "no amount is too large" {
  given = Treatment { earlier: Int.max_value(), keep: Int.max_value() }
  expect held_spans(dropped_and_back, given) == during([(0, end_of_time)])
}

test "requesting earlier holds an asset just when “Ask earlier?” does" (
  sketches: List<Sketch>,
  few: u8,
) {
  for asset in from_sketches(sketches) {
    held = held_spans(asset.loads, Treatment { earlier: few % 12 })
    asked = memory_with([Asset { ..asset, bytes: 1 }], few % 12)
    for time in 0..=last_sketched { expect held.has(time) == (asked.at(time) == 1) }
  }
}
