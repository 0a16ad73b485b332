type Early = Int where 0 <= it <= 12

fn set_of(pairs: [(Early, Early)]) -> Spans {
  Spans.of(pairs.map(((from, to)) => Span { from, to }))
}

test "spans that touch or overlap become one, and empty ones go" {
  expect set_of([(7, 9), (1, 3), (3, 5), (6, 6), (8, 12), (4, 2)]).list
    == [Span { from: 1, to: 5 }, Span { from: 7, to: 12 }]
}

test "a span has its start but not its end" {
  set = set_of([(2, 4)])
  expect [1, 2, 3, 4].map(time => set.has(time)) == [false, true, true, false]
}

test "a set is clear from the end of its last span before a limit" {
  set = set_of([(2, 4), (7, 9)])
  limits: List<Ms> = [2, 3, 4, 7, 8, 12]
  expect limits.map(limit => set.clear_from(limit)) == [0, 3, 4, 4, 8, 9]
}

test "sets combine instant by instant" (left: List<(Early, Early)>, right: List<(Early, Early)>) {
  (both, only_left) = (set_of(left).within(set_of(right)), set_of(left).without(set_of(right)))
  for time in 0..=13 {
    in_left = left.any(((from, to)) => from <= time < to)
    in_right = right.any(((from, to)) => from <= time < to)
    expect both.has(time) == (in_left and in_right)
    expect only_left.has(time) == (in_left and not in_right)
  }
}
