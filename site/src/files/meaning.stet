// What a file means, as README.md describes it. These only look at the file's own fields, and the
// reader's claims are stated in terms of them.
import ./format { AssetEntry, LoadEntry, RecordingFile, RoutePoint }
import ./ordering { has_every_need, has_loop, has_unique_names }

// A load that has `loaded` but no `started` is taken to have started at once.
spec fn start_of(load: LoadEntry) -> Int? {
  if load.started is some(started) { return started }
  if load.loaded is none { none } else { load.requested }
}

// An event that's left out never happened.
spec fn is_dropped(load: LoadEntry, time: Int) -> Bool { load.dropped is some(at) and at <= time }

pub spec fn holds(load: LoadEntry, time: Int) -> Bool {
  start_of(load) is some(at) and at <= time and not is_dropped(load, time)
}

pub spec fn provides(load: LoadEntry, time: Int) -> Bool {
  load.loaded is some(at) and at <= time and not is_dropped(load, time)
}

// Whether this load would have been there at that time, had it started as soon as it was requested.
// One that's dropped in the millisecond that it loads never finished.
pub spec fn provides_without_queue(load: LoadEntry, time: Int) -> Bool {
  load.loaded is some(loaded)
    and start_of(load) is some(started)
    and load.requested + (loaded - started) <= time
    and not is_dropped(load, loaded)
    and not is_dropped(load, time)
}

pub spec fn is_held(entry: AssetEntry, time: Int) -> Bool {
  any load in entry.loads { holds(load, time) }
}

pub spec fn is_loaded(entry: AssetEntry, time: Int) -> Bool {
  any load in entry.loads { provides(load, time) }
}

pub spec fn is_loaded_without_queue(entry: AssetEntry, time: Int) -> Bool {
  any load in entry.loads { provides_without_queue(load, time) }
}

pub spec fn is_visible(entry: AssetEntry, time: Int) -> Bool {
  any span in entry.visible { span.0 <= time < span.1 }
}

pub spec fn held_bytes(entries: [AssetEntry], time: Int) -> Int {
  entries.sum(entry => if is_held(entry, time) { entry.bytes } else { 0 })
}

pub spec fn load_mentions(load: LoadEntry, time: Int) -> Bool {
  load.requested == time or load.started == time or load.loaded == time or load.dropped == time
}

pub spec fn asset_mentions(entry: AssetEntry, time: Int) -> Bool {
  (any span in entry.visible { span.0 == time or span.1 == time })
    or any load in entry.loads { load_mentions(load, time) }
}

pub spec fn mentions(file: RecordingFile, time: Int) -> Bool {
  (any point in file.route { point.time == time })
    or any entry in file.assets { asset_mentions(entry, time) }
}

// The events that are given come in the order requested, started, loaded, dropped.
pub spec fn has_events_in_order(load: LoadEntry) -> Bool {
  started = load.started else load.requested
  loaded = load.loaded else started
  load.requested <= started <= loaded <= (load.dropped else loaded)
}

// An asset isn't requested again until it has been dropped. The loads may be listed in any order.
pub spec fn has_valid_loads(entry: AssetEntry) -> Bool {
  (every load in entry.loads { has_events_in_order(load) }) and every later, b in entry.loads {
    every a in entry.loads[..later] { is_dropped(a, b.requested) or is_dropped(b, a.requested) }
  }
}

pub spec fn is_valid_asset(entry: AssetEntry) -> Bool {
  has_valid_loads(entry) and every span in entry.visible { span.0 <= span.1 }
}

pub spec fn is_valid_route(points: [RoutePoint]) -> Bool {
  points.size > 0 and every next in 1..points.size { points[next - 1].time < points[next].time }
}

pub spec fn has_countable_bytes(entries: [AssetEntry]) -> Bool {
  entries.sum(entry => Int(entry.bytes)) <= 1 << 60
}

// A file has none of the faults that it may be refused for.
pub spec fn is_valid(file: RecordingFile) -> Bool {
  is_valid_route(file.route)
    and (any first: Int {
      any last: Int {
        first < last and mentions(file, first) and mentions(file, last)
      }
    })
    and has_countable_bytes(file.assets)
    and has_unique_names(file.assets)
    and has_every_need(file.assets)
    and not has_loop(file.assets)
    and every entry in file.assets { is_valid_asset(entry) }
}
