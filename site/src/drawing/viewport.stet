// The stretch of time that the timeline shows, and where things fall across it.
import ../rules/curve { Curve }
import ../rules/spans { Span }

// Every track is drawn this many units wide, and stretched to fit.
pub const width = 1000.0
const shortest_ms = 20.0

pub data Viewport { from: F64, to: F64 }

pub fn Viewport.between(from: Int, to: Int) -> Viewport {
  Viewport { from: F64(from), to: F64(to) }
}

pub fn Viewport.length(self) -> F64 { @to - @from }

pub fn Viewport.has(self, time: Int) -> Bool { @from <= F64(time) <= @to }

pub fn Viewport.x(self, time: Int) -> F64 { (F64(time) - @from) / @length() * width }

// Of the whole milliseconds that are shown, the nearest to this share of the way across.
pub fn Viewport.time_at(self, share: F64) -> Int {
  whole_ms((@from + share * @length()).clamp(@from.ceil(), @to.floor()))
}

pub fn whole_ms(time: F64) -> Int { time.round().to_int_clamped(-(1 << 50), 1 << 50) }

// The nearest viewport to this one that's inside the whole recording.
pub fn Viewport.kept_inside(self, whole: Viewport) -> Viewport {
  if @length() >= whole.length() { return whole }
  from = max(min(@from, whole.to - @length()), whole.from)
  Viewport { from, to: from + @length() }
}

// Magnifies by `scale` about a point, which is a share of the way across and stays where it is.
pub fn Viewport.zoomed(self, scale: F64, about: F64) -> Viewport {
  length = max(@length() / max(scale, 1e-12), shortest_ms)
  from = @from + about * (@length() - length)
  Viewport { from, to: from + length }
}

pub fn Viewport.shifted(self, share: F64) -> Viewport {
  Viewport { from: @from + share * @length(), to: @to + share * @length() }
}

// Round times to label, at most about ten of them.
pub fn Viewport.ticks(self) -> List<Int> {
  step = round_step(@length() / 9.0)
  var ticks = List<Int>(), time = whole_ms(@from.ceil()).ceil_div(step) * step
  while F64(time) <= @to {
    ticks.push(time)
    time += step
  }

  ticks
}

// The smallest of 1, 2, 5, 10, 20 and so on that's at least this.
pub fn round_step(least: F64) -> Int {
  var power = 1
  loop {
    for factor in [1, 2, 5] {
      if F64(factor * power) >= least { return factor * power }
    }

    power *= 10
  }
}

// A path with a level line for each span. Even the briefest is given a width that can be seen.
pub fn Viewport.bars(self, spans: [Span], y: Int) -> Text {
  var path = ""
  for span in spans {
    (left, right) = (@x(span.from), @x(span.to))
    if span.length() == 0 or right <= 0.0 or left >= width { continue }
    start = max(left, 0.0)
    path.add("M{number(start)} {y}H{number(max(min(right, width), start + 1.5))}")
  }

  path
}

// A path that steps along a curve, in a box of this height whose top stands for `most` bytes.
// Where many steps fall in one unit of width, it goes to their highest, so no spike is hidden.
// Steps from `end` on are left out.
pub fn Viewport.outline(self, curve: Curve, end: Int, most: Int, height: F64) -> Text {
  steps = curve.steps[..curve.steps.partition_point(step => step.time < end)]
  first = whole_ms(@from.floor())
  var path = "M0 {level(curve.at(first), most, height)}"
  var next = steps.partition_point(step => step.time <= first)
  while steps.get(next) is some(step) and @has(step.time) {
    left = @x(step.time)
    var highest = step.bytes, last = step.bytes
    while steps.get(next) is some(close) and @x(close.time) < left + 1.0 and @has(close.time) {
      (highest, last) = (max(highest, close.bytes), close.bytes)
      next += 1
    }

    path.add("H{number(left)}V{level(highest, most, height)}")
    if last != highest { path.add("V{level(last, most, height)}") }
  }

  "{path}H{number(width)}"
}

pub fn level(bytes: Int, most: Int, height: F64) -> Text {
  number(height - F64(bytes) / F64(most) * height)
}

// A coordinate, to a tenth.
pub fn number(value: F64) -> Text {
  text = if value.abs() < 0.05 { "0" } else { value.to_fixed(1) }
  text.strip_suffix(".0") else text
}
