// Stretches of time, and sets of them. Most questions about a recording come down to these: an
// asset is late during the times when it's visible, less those when it's ready.

// Times are whole milliseconds from the start of the recording. The limit, of some 30 years, only
// keeps sums of them from overflowing.
pub const end_of_time = 1_000_000_000_000
pub type Ms = Int where 0 <= it <= end_of_time

// A span includes its start and leaves out its end, so it's empty unless `from < to`.
pub data Span { from: Ms, to: Ms }

pub fn Span.has(self, time: Int) -> Bool { @from <= time < @to }

pub fn Span.length(self) -> Int { max(@to - @from, 0) }

pub fn Span.overlap(self, other: Span) -> Span {
  Span { from: max(@from, other.from), to: min(@to, other.to) }
}

pub fn covers(spans: [Span], time: Int) -> Bool { spans.any(span => span.has(time)) }

// A set of instants. Its spans are in order and never touch, so each is as long as it can be.
pub type Spans { pub readonly list: List<Span> }
  claim every span in @list { span.from < span.to }
  claim every later in 0..@list.size {
    every earlier in 0..later { @list[earlier].to < @list[later].from }
  }

// The spans may be empty, out of order or overlapping.
pub fn Spans.of(spans: [Span]) -> Spans {
  claim every time: Int { result.has(time) == covers(spans, time) }

  sorted = spans.sorted_by(span => span.from)
  var merged = Spans { list: [] }
  for done, span in sorted {
    invariant every time: Int { merged.has(time) == covers(sorted[..done], time) }

    merged.add_last(span)
  }

  merged
}

fn Spans.add_last(edit self, span: Span) {
  proved require every other in @list { other.from <= span.from }
  claim every time: Int { @has(time) == ((old self).has(time) or span.has(time)) }
  claim every other in @list { other.from <= span.from }

  if span.from >= span.to { return }
  if @list.last() is some(last) and span.from <= last.to {
    @list[@list.size - 1] = Span { from: last.from, to: max(last.to, span.to) }
  } else {
    @list.push(span)
  }
}

pub fn Spans.has(self, time: Int) -> Bool { covers(@list, time) }

pub fn Spans.is_empty(self) -> Bool { @list.is_empty() }

// How many instants it has.
pub fn Spans.length(self) -> Int { @list.sum(span => span.length()) }

// The time from which it has no instant until `limit`.
pub fn Spans.clear_from(self, limit: Ms) -> Ms {
  claim result <= limit and every time in result..limit { not @has(time) }
  claim result == 0 or @has(result - 1)

  begun = @list.partition_point(span => span.from < limit)
  if begun == 0 { 0 } else { min(@list[begun - 1].to, limit) }
}

// The instants that are in both sets.
pub fn Spans.within(self, other: Spans) -> Spans {
  claim every time: Int { result.has(time) == (@has(time) and other.has(time)) }

  Spans.of(@list.flat_map(mine => other.inside(mine)))
}

fn Spans.inside(self, window: Span) -> List<Span> {
  claim every time: Int { covers(result, time) == (@has(time) and window.has(time)) }

  @list.map(span => span.overlap(window)).filter(span => span.from < span.to)
}

// The instants that are in this set and not in the other.
pub fn Spans.without(self, other: Spans) -> Spans {
  claim every time: Int { result.has(time) == (@has(time) and not other.has(time)) }

  @within(other.gaps())
}

fn Spans.gaps(self) -> Spans {
  claim every time: Int {
    result.has(time) == (0 <= time < end_of_time and not @has(time))
  }

  var gaps = List<Span>(), from: Ms = 0
  for done, span in @list {
    invariant from == if done == 0 { 0 } else { @list[done - 1].to }
    invariant every time: Int { covers(gaps, time) == (0 <= time < from and not @has(time)) }

    gaps.push(Span { from, to: span.from })
    from = span.to
  }

  gaps.push(Span { from, to: end_of_time })
  Spans.of(gaps)
}
