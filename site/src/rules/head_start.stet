// What would change if every request were made earlier by the same amount. Each is supposed to wait
// and load for as long as it did, and to be dropped when it was. One that never started, or never
// finished, still doesn't.
import ./arrivals { Arrival, find_arrivals, is_fair }
import ./asset { Asset }
import ./catalog { Catalog, is_part }
import ./curve { Curve, Holding, level }
import ./memory { held_bytes }
import ./recording { Recording }
import ./spans { Ms, Span, Spans }

pub spec fn is_loaded_if_earlier(asset: Asset, earlier: Int, time: Int) -> Bool {
  any load in asset.loads {
    load.loaded < load.dropped and load.loaded - earlier <= time < load.dropped
  }
}

pub spec fn is_ready_if_earlier(assets: [Asset], id: Int, earlier: Int, time: Int) -> Bool {
  every part, asset in assets {
    if is_part(assets, part, id) { is_loaded_if_earlier(asset, earlier, time) }
  }
}

// With an arrival's head start or more, the asset is ready when it's needed, and with less it
// isn't. If it has no head start, no amount would do.
pub proof fn head_start_is_just_enough(assets: [Asset], arrival: Arrival, grace: Ms, earlier: Ms) {
  require is_fair(assets, arrival, grace)
  claim is_ready_if_earlier(assets, arrival.id, earlier, arrival.missing.from)
    == (arrival.head_start() is some(ms) and ms <= earlier)
}

// The head start that each arrival needed, shortest first. Those that can't be measured are left
// out.
pub fn needed_by(arrivals: [Arrival]) -> List<Int> {
  claim result.size == arrivals.count(arrival => arrival.head_start() is not none)
  claim every later in 0..result.size {
    every earlier in 0..later { result[earlier] <= result[later] }
  }

  claim every earlier: Ms {
    count_saved(result, earlier)
      == arrivals.count(arrival => arrival.head_start() is some(ms) and ms <= earlier)
  }

  arrivals.filter_map(arrival => arrival.head_start()).sorted()
}

pub fn count_saved(needed: [Int], head_start: Int) -> Int { needed.count(ms => ms <= head_start) }

// The count that the trial shows is of just the arrivals that would be ready when they're needed.
pub proof fn saved_are_those_in_time(catalog: Catalog, grace: Ms, earlier: Ms) {
  claim if find_arrivals(catalog, grace) returns arrivals {
    if needed_by(arrivals) returns needed {
      count_saved(needed, earlier) == arrivals.count(
        it => is_ready_if_earlier(catalog.assets, it.id, earlier, it.missing.from)
      )
    }
  }

  if find_arrivals(catalog, grace) returns arrivals {
    prove every it in arrivals {
      is_ready_if_earlier(catalog.assets, it.id, earlier, it.missing.from)
        == (it.head_start() is some(ms) and ms <= earlier)
    } by {
      head_start_is_just_enough(catalog.assets, it, grace, earlier)
    }
  }
}

// The least head start that saves this many, if any does. `needed` is from `needed_by`.
pub fn least_to_save(needed: [Int], count: Int) -> Int? {
  if count <= 0 { 0 } else { needed.get(count - 1) }
}

// A goal's head start saves as many as it says, and a millisecond less doesn't.
pub proof fn goals_are_just_met(arrivals: [Arrival], count: Int) {
  require count > 0
  claim if needed_by(arrivals) returns needed {
    match least_to_save(needed, count) {
      some(ms) => needed.count(it => it < ms) < count <= count_saved(needed, ms)
      none => needed.size < count
    }
  }
}

pub spec fn is_held_if_earlier(asset: Asset, earlier: Int, time: Int) -> Bool {
  any load in asset.loads {
    load.started < load.dropped and load.started - earlier <= time < load.dropped
  }
}

// A load that would then begin before the last was dropped finds the asset there, and adds nothing.
pub spec fn held_bytes_if_earlier(assets: [Asset], earlier: Int, time: Int) -> Int {
  assets.sum(asset => if is_held_if_earlier(asset, earlier, time) { asset.bytes } else { 0 })
}

pub fn memory_with(assets: [Asset], head_start: Ms) -> Curve {
  claim every time: Ms {
    level(result.steps, time) == held_bytes_if_earlier(assets, head_start, time)
  }

  Curve.of(assets.map(asset => Holding {
    bytes: asset.bytes,
    during: held_with(asset, head_start),
  }))
}

fn held_with(asset: Asset, head_start: Ms) -> Spans {
  claim every time: Int {
    result.has(time) == (time >= 0 and is_held_if_earlier(asset, head_start, time))
  }

  Spans.of(asset.loads
    .filter(load => load.started < load.dropped)
    .map(load => Span { from: max(load.started - head_start, 0), to: load.dropped }))
}

// The peak that the trial gives is reached at an instant of the recording, and is passed at none.
// Asking earlier is never shown as saving memory.
pub proof fn cost_is_the_true_peak(recording: Recording, earlier: Ms, time: Int) {
  require recording.start <= time < recording.end

  spec assets = recording.catalog.assets
  claim if memory_with(assets, earlier) returns curve {
    peak = recording.peak_of(curve)
    held_bytes(assets, time) <= held_bytes_if_earlier(assets, earlier, time) <= peak.bytes
      and recording.start <= peak.time < recording.end
      and held_bytes_if_earlier(assets, earlier, peak.time) == peak.bytes
  }
}
