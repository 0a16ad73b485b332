// What a set of fixes would do to the memory total, and to the late arrivals.
import ./arrivals { Arrival }
import ./asset { Asset, AssetId }
import ./catalog { Catalog, is_part }
import ./changed_loads { held_spans, is_held_if_changed, is_loaded_if_changed, loaded_spans }
import ./curve { Curve, Holding, level }
import ./fixes { Fix, is_skipped, largest, treatments }
import ./spans { Span, Spans, end_of_time }

pub spec fn is_held_with(assets: [Asset], fixes: [Fix], id: Int, time: Int) -> Bool {
  (earlier, keep) = (largest(assets, fixes, :earlier, id), largest(assets, fixes, :keep, id))
  not is_skipped(assets, fixes, id) and is_held_if_changed(assets[id].loads, earlier, keep, time)
}

pub spec fn is_loaded_with(assets: [Asset], fixes: [Fix], id: Int, time: Int) -> Bool {
  (earlier, keep) = (largest(assets, fixes, :earlier, id), largest(assets, fixes, :keep, id))
  not is_skipped(assets, fixes, id) and is_loaded_if_changed(assets[id].loads, earlier, keep, time)
}

pub spec fn is_ready_with(assets: [Asset], fixes: [Fix], id: Int, time: Int) -> Bool {
  every part in 0..assets.size {
    if is_part(assets, part, id) { is_loaded_with(assets, fixes, part, time) }
  }
}

// Each asset counts once, however many of its changed loads hold it.
pub spec fn held_bytes_with(assets: [Asset], fixes: [Fix], time: Int) -> Int {
  range_list(0, assets.size)
    .sum(id => if is_held_with(assets, fixes, id, time) { assets[id].bytes } else { 0 })
}

pub fn memory_with_fixes(catalog: Catalog, fixes: [Fix]) -> Curve {
  claim every time in 0..end_of_time {
    level(result.steps, time) == held_bytes_with(catalog.assets, fixes, time)
  }

  given = treatments(catalog, fixes)
  Curve.of(List.filled_by(catalog.assets.size, id => {
    asset = catalog.assets[id]
    Holding { bytes: asset.bytes, during: held_spans(asset.loads, given[id]) }
  }))
}

// For each arrival, the instants of its recorded wait at which it would still be missing.
pub fn waits_left(catalog: Catalog, arrivals: [Arrival], fixes: [Fix]) -> List<Spans> {
  require every arrival in arrivals { arrival.id < catalog.assets.size }
  claim result.size == arrivals.size
  claim every at, arrival in arrivals {
    every time: Int {
      result[at].has(time)
        == (arrival.missing.has(time)
          and not is_ready_with(catalog.assets, fixes, arrival.id, time))
    }
  }

  given = treatments(catalog, fixes)
  loaded = List.filled_by(given.size, id => loaded_spans(catalog.assets[id].loads, given[id]))
  arrivals.map(arrival => wait_left(arrival.missing, catalog.parts[arrival.id], loaded))
}

fn wait_left(wait: Span, parts: Set<AssetId>, loaded: [Spans]) -> Spans {
  whole = Spans.of([wait])
  var ready = whole
  for part in parts { ready = ready.within(loaded[part]) }

  whole.without(ready)
}

// An arrival is cured if its asset is ready for the whole of the recorded wait.
pub spec fn is_cured(assets: [Asset], fixes: [Fix], arrival: Arrival) -> Bool {
  every time in arrival.missing.from..arrival.missing.to {
    is_ready_with(assets, fixes, arrival.id, time)
  }
}

pub fn count_cured(waits: [Spans]) -> Int { waits.count(wait => wait.is_empty()) }
