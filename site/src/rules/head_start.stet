// What would change if every request were made earlier by the same amount. Each is supposed to wait
// and load for as long as it did, and to be dropped when it was.
import ./arrivals { Arrival }
import ./asset { Asset }
import ./curve { Curve, Holding }
import ./spans { Ms, Span, Spans }

// The head start that each arrival needed, shortest first. Those that can't be measured are left
// out.
pub fn needed_by(arrivals: [Arrival]) -> List<Int> {
  arrivals.filter_map(arrival => arrival.head_start()).sorted()
}

pub fn count_saved(needed: [Int], head_start: Int) -> Int { needed.count(ms => ms <= head_start) }

// The least head start that saves this many, if any does. `needed` is from `needed_by`.
pub fn least_to_save(needed: [Int], count: Int) -> Int? {
  if count <= 0 { 0 } else { needed.get(count - 1) }
}

// A load that would then begin before the last was dropped finds the asset there, and adds nothing.
pub fn memory_with(assets: [Asset], head_start: Ms) -> Curve {
  Curve.of(assets.map(asset => {
    held = asset.held_spans().list
      .map(span => Span { from: max(span.from - head_start, 0), to: span.to })
    Holding { bytes: asset.bytes, during: Spans.of(held) }
  }))
}
