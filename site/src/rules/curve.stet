// A total of bytes that rises and falls over time.
import ./asset { ByteCount }
import ./spans { Ms, Span, Spans, covers }

// So many bytes, which count toward the total at these times.
pub data Holding { bytes: ByteCount, during: Spans }

// The total is `bytes` from this time until the next step.
pub data Step { time: Ms, bytes: Int }

// All that happens in one millisecond is one step, so a swap of two assets makes no false spike.
pub type Curve { pub readonly steps: List<Step> }
  claim every later in 0..@steps.size {
    every earlier in 0..later { @steps[earlier].time < @steps[later].time }
  }

data Change { time: Ms, bytes: Int }

pub spec fn total(holdings: [Holding], time: Int) -> Int {
  holdings.sum(holding => if holding.during.has(time) { holding.bytes } else { 0 })
}

spec fn net(changes: [Change], time: Int) -> Int {
  changes.sum(change => if change.time <= time { change.bytes } else { 0 })
}

pub spec fn level(steps: [Step], time: Int) -> Int {
  last = steps.last() else return 0
  if last.time <= time { last.bytes } else { level(steps[..steps.size - 1], time) }
}

pub fn Curve.of(holdings: [Holding]) -> Curve {
  claim every time: Int { level(result.steps, time) == total(holdings, time) }

  var changes = List<Change>()
  for holding in holdings { add_changes(edit changes, holding) }

  accumulate(changes.sorted_by(change => change.time))
}

fn add_changes(edit changes: List<Change>, holding: Holding) {
  claim every time: Int {
    net(changes, time)
      == net(old changes, time) + if holding.during.has(time) { holding.bytes } else { 0 }
  }

  for done, span in holding.during.list {
    invariant every time: Int {
      net(changes, time)
        == net(old changes, time)
          + if covers(holding.during.list[..done], time) { holding.bytes } else { 0 }
    }

    changes.push(Change { time: span.from, bytes: holding.bytes })
    changes.push(Change { time: span.to, bytes: -holding.bytes })
  }
}

fn accumulate(changes: [Change]) -> Curve {
  proved require every later in 0..changes.size {
    every earlier in 0..later { changes[earlier].time <= changes[later].time }
  }

  claim every time: Int { level(result.steps, time) == net(changes, time) }

  var curve = Curve { steps: [] }
  for change in changes { curve.add_last(change) }

  curve
}

fn Curve.add_last(edit self, change: Change) {
  proved require every step in @steps { step.time <= change.time }
  claim every step in @steps { step.time <= change.time }
  claim every time: Int {
    level(@steps, time)
      == level(old @steps, time) + if change.time <= time { change.bytes } else { 0 }
  }

  last = @steps.last() else Step { time: 0, bytes: 0 }
  step = Step { time: change.time, bytes: last.bytes + change.bytes }
  if last.time == change.time { _ = @steps.pop() }
  @steps.push(step)
}

pub fn Curve.at(self, time: Int) -> Int {
  claim result == level(@steps, time)

  passed = @steps.partition_point(step => step.time <= time)
  if passed == 0 { 0 } else { @steps[passed - 1].bytes }
}

// The first time in a span that the total is at its highest.
pub fn Curve.peak(self, during: Span) -> Step {
  require during.from < during.to
  claim every time in during.from..during.to { level(@steps, time) <= result.bytes }
  claim during.has(result.time) and level(@steps, result.time) == result.bytes

  var peak = Step { time: during.from, bytes: @at(during.from) }
  for done, step in @steps {
    invariant level(@steps, during.from) <= peak.bytes
    invariant every seen in @steps[..done] {
      if during.has(seen.time) { seen.bytes <= peak.bytes }
    }

    if during.has(step.time) and step.bytes > peak.bytes { peak = step }
  }

  peak
}
