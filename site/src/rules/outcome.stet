// What a set of fixes would do to the memory total, and to the late arrivals.
import ./arrivals { Arrival }
import ./asset { Asset, AssetId }
import ./catalog { Catalog, is_part, is_ready }
import ./changed_loads { held_spans, is_held_if_changed, is_loaded_if_changed, loaded_spans }
import ./curve { Curve, Holding, level }
import ./fixes { Fix, amounts_given, is_skipped, treatments }
import ./memory { held_bytes }
import ./spans { Span, Spans, end_of_time }

pub spec fn is_held_with(assets: [Asset], fixes: [Fix], id: Int, time: Int) -> Bool {
  not is_skipped(assets, fixes, id)
    and is_held_if_changed(assets[id], amounts_given(assets, fixes, id), time)
}

pub spec fn is_loaded_with(assets: [Asset], fixes: [Fix], id: Int, time: Int) -> Bool {
  not is_skipped(assets, fixes, id)
    and is_loaded_if_changed(assets[id], amounts_given(assets, fixes, id), time)
}

pub spec fn is_ready_with(assets: [Asset], fixes: [Fix], id: Int, time: Int) -> Bool {
  every part in 0..assets.size {
    if is_part(assets, part, id) { is_loaded_with(assets, fixes, part, time) }
  }
}

// Each asset counts once, however many of its changed loads hold it.
pub spec fn held_bytes_with(assets: [Asset], fixes: [Fix], time: Int) -> Int {
  range_list(0, assets.size)
    .sum(id => if is_held_with(assets, fixes, id, time) { assets[id].bytes } else { 0 })
}

pub fn memory_with_fixes(catalog: Catalog, fixes: [Fix]) -> Curve {
  claim every time in 0..end_of_time {
    level(result.steps, time) == held_bytes_with(catalog.assets, fixes, time)
  }

  given = treatments(catalog, fixes)
  Curve.of(List.filled_by(catalog.assets.size, id => {
    Holding { bytes: catalog.assets[id].bytes, during: held_spans(catalog.assets[id], given[id]) }
  }))
}

// For each arrival, the instants of its recorded wait at which it would still be missing.
pub fn waits_left(catalog: Catalog, arrivals: [Arrival], fixes: [Fix]) -> List<Spans> {
  require every arrival in arrivals { arrival.id < catalog.assets.size }
  claim result.size == arrivals.size
  claim every at, arrival in arrivals {
    every time: Int {
      result[at].has(time)
        == (arrival.missing.has(time)
          and not is_ready_with(catalog.assets, fixes, arrival.id, time))
    }
  }

  given = treatments(catalog, fixes)
  loaded = List.filled_by(given.size, id => loaded_spans(catalog.assets[id], given[id]))
  prove every id, spans in loaded {
    every time in 0..end_of_time {
      spans.has(time) == is_loaded_with(catalog.assets, fixes, id, time)
    }
  }

  arrivals.map(arrival => wait_left(arrival.missing, catalog.parts[arrival.id], loaded))
}

fn wait_left(wait: Span, parts: Set<AssetId>, loaded: [Spans]) -> Spans {
  proved require every part in parts { part < loaded.size }
  claim every time: Int {
    result.has(time) == (wait.has(time) and any part in parts { not loaded[part].has(time) })
  }

  whole = Spans.of([wait])
  var ready = whole
  for part in parts {
    invariant every time: Int {
      ready.has(time)
        == (wait.has(time) and every done in parts { _rest.has(done) or loaded[done].has(time) })
    }

    ready = ready.within(loaded[part])
  }

  whole.without(ready)
}

// An arrival is cured if its asset is ready for the whole of the recorded wait.
pub spec fn is_cured(assets: [Asset], fixes: [Fix], arrival: Arrival) -> Bool {
  every time in arrival.missing.from..arrival.missing.to {
    is_ready_with(assets, fixes, arrival.id, time)
  }
}

pub fn count_cured(waits: [Spans]) -> Int { waits.count(wait => wait.is_empty()) }

pub proof fn cured_are_those_ready_throughout(catalog: Catalog, arrivals: [Arrival], fixes: [Fix]) {
  require every arrival in arrivals { arrival.id < catalog.assets.size }
  claim if waits_left(catalog, arrivals, fixes) returns waits {
    count_cured(waits) == arrivals.count(arrival => is_cured(catalog.assets, fixes, arrival))
  }

  if waits_left(catalog, arrivals, fixes) returns waits {
    prove every at, wait in waits {
      wait.is_empty() == is_cured(catalog.assets, fixes, arrivals[at])
    } by {
      if not wait.is_empty() { prove wait.has(wait.list[0].from) }
    }
  }
}

// No set of fixes makes an asset missing at an instant when it was in view and ready.
pub proof fn fixes_do_no_harm(assets: [Asset], fixes: [Fix], id: AssetId, time: Int) {
  require id < assets.size and assets[id].visible.has(time) and is_ready(assets, id, time)
  claim is_ready_with(assets, fixes, id, time)
}

// Dropping sooner never raises the total at any instant, wherever it comes among the other fixes.
pub proof fn dropping_sooner_raises_no_total(assets: [Asset], fixes: [Fix], at: Size, time: Int) {
  require at < fixes.size and fixes[at].action == :sooner

  spec others = fixes[..at] + fixes[at + 1..]
  claim held_bytes_with(assets, fixes, time) <= held_bytes_with(assets, others, time)
}

// A cure is never had for free. All through the wait, the asset and all that it depends on are
// loaded, and are among those that the total counts.
pub proof fn a_cure_has_all_its_parts(assets: [Asset], fixes: [Fix], arrival: Arrival, time: Int) {
  require is_cured(assets, fixes, arrival) and arrival.missing.has(time)
  claim every part in 0..assets.size {
    if is_part(assets, part, arrival.id) {
      is_loaded_with(assets, fixes, part, time) and is_held_with(assets, fixes, part, time)
    }
  }
}

// With no fixes, the total and what's ready are as they were recorded.
pub proof fn no_fixes_change_nothing(assets: [Asset], id: AssetId, time: Int) {
  claim held_bytes_with(assets, [], time) == held_bytes(assets, time)
  claim is_ready_with(assets, [], id, time) == is_ready(assets, id, time)
}
