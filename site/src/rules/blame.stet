// Why one asset wasn't loaded at the moment that it was needed.
import ./asset { Asset, AssetId, Load }
import ./spans { Ms }

// `unfinished` is for a request that was canceled or cut off before it could show how long it
// takes. It can't be known whether loading at once would have been in time, so nothing is blamed.
pub table Cause | label: Str           | short_label: Str {
  late_request  | "Requested too late" | "Request"
  queue         | "Stuck in the queue" | "Queue"
  early_drop    | "Dropped too soon"   | "Drop"
  unfinished    | "Never finished"     | "Unfinished"
}

pub data Delay {
  id: AssetId,
  cause: Cause,
  // The load that was under way, or else the next one. It's none if there never was another.
  load: Load?,
  // The load that ended the wait, if any did. It's a later one than `load` if that was canceled.
  finished_load: Load?,
  // When the asset was last dropped, if it had ever been loaded.
  dropped: Ms?,
  // The last request to have ended by the need, if it never finished and ended within the grace.
  canceled: Load?,
} where if finished_load is some(it) { it.loaded < it.dropped } else { true }

// Whether the asset would have been loaded at this time, had no request of its ever waited.
pub spec fn is_loaded_without_queue(asset: Asset, time: Int) -> Bool {
  any load in asset.loads {
    load.loaded < load.dropped
      and load.requested + (load.loaded - load.started) <= time < load.dropped
  }
}

// Whether no request that was still open, or was yet to come, could have been in time with no
// queue.
pub spec fn is_hopeless(asset: Asset, time: Int) -> Bool {
  every load in asset.loads {
    load.dropped <= time or load.requested + (load.loaded - load.started) > time
  }
}

// Whether the asset had been loaded, and was dropped no more than `grace` before this time.
pub spec fn was_just_dropped(asset: Asset, time: Int, grace: Int) -> Bool {
  any load in asset.loads {
    load.loaded < load.dropped and time - grace <= load.dropped <= time
  }
}

// When each cause may be named for an asset that was missing. Just one of them fits any case.
pub spec fn is_just(delay: Delay, asset: Asset, needed: Int, grace: Int) -> Bool {
  could_have_made_it = is_loaded_without_queue(asset, needed)
  match delay.cause {
    :early_drop => was_just_dropped(asset, needed, grace)
    :queue => could_have_made_it and not was_just_dropped(asset, needed, grace)
    :late_request => is_hopeless(asset, needed) and not was_just_dropped(asset, needed, grace)
    :unfinished => not could_have_made_it
      and not is_hopeless(asset, needed)
      and not was_just_dropped(asset, needed, grace)
  }
}

// The delay's finished load is the first to bring the asset in after it was needed. It has none
// only if the asset was never loaded again.
pub spec fn ends_the_wait(delay: Delay, asset: Asset, needed: Int) -> Bool {
  first = delay.finished_load
    else return every load in asset.loads { load.loaded == load.dropped or load.dropped <= needed }

  asset.loads.has(first) and needed < first.loaded < first.dropped and every load in asset.loads {
    load.loaded == load.dropped or load.dropped <= needed or first.loaded <= load.loaded
  }
}

// The delay's load is the first request that was still open, or was yet to come.
spec fn is_next_request(delay: Delay, asset: Asset, needed: Int) -> Bool {
  next = delay.load else return every load in asset.loads { load.dropped <= needed }
  asset.loads.has(next) and needed < next.dropped and every load in asset.loads {
    load.dropped <= needed or next.dropped <= load.dropped and next.requested <= load.requested
  }
}

// The delay's drop is the one that ended the asset's last stay in memory.
spec fn is_last_drop(delay: Delay, asset: Asset, needed: Int) -> Bool {
  last = delay.dropped
    else return every load in asset.loads { load.loaded == load.dropped or needed < load.dropped }

  last <= needed
    and (any load in asset.loads { load.loaded < load.dropped and load.dropped == last })
    and every load in asset.loads {
      load.loaded == load.dropped or not last < load.dropped <= needed
    }
}

// The delay has a canceled request just if the last to have ended was a recent cancel.
spec fn is_recent_cancel(delay: Delay, asset: Asset, needed: Int, grace: Int) -> Bool {
  if every load in asset.loads { needed < load.dropped } { return delay.canceled is none }
  every at, load in asset.loads {
    if load.dropped <= needed and every later in asset.loads[at + 1..] { needed < later.dropped } {
      was_just_canceled = load.loaded == load.dropped and needed - grace <= load.dropped
      delay.canceled == if was_just_canceled { some(load) } else { none }
    }
  }
}

// All that a delay says about a missing asset is true.
pub spec fn explains(delay: Delay, asset: Asset, needed: Int, grace: Int) -> Bool {
  opaque

  not asset.is_loaded(needed)
    and is_just(delay, asset, needed, grace)
    and ends_the_wait(delay, asset, needed)
    and is_next_request(delay, asset, needed)
    and is_last_drop(delay, asset, needed)
    and is_recent_cancel(delay, asset, needed, grace)
}

// A recent drop comes before the other causes, since without it there'd have been nothing to load.
pub fn find_delay(id: AssetId, asset: Asset, needed: Ms, grace: Ms) -> Delay {
  proved require not asset.is_loaded(needed)
  claim result.id == id
  claim explains(result, asset, needed, grace)
  claim if result.cause == :queue { result.load is some(it) and not it.is_start_assumed }

  // The loads are in order, so the first that fits in the list is the first in time.
  prove every later in 0..asset.loads.size {
    every earlier in 0..later { asset.loads[earlier].dropped <= asset.loads[later].requested }
  }

  load = asset.loads.first_where(it => it.dropped > needed)
  finished_load = asset.loads.first_where(it => it.is_finished() and it.dropped > needed)
  dropped = asset.loads.last_where(it => it.is_finished() and it.dropped <= needed)?.dropped
  is_recent = dropped is some(time) and needed - time <= grace
  cause: Cause = if is_recent { :early_drop } else { judge(load, needed) }
  Delay { id, cause, load, finished_load, dropped, canceled: recent_cancel(asset, needed, grace) }
}

fn recent_cancel(asset: Asset, needed: Ms, grace: Ms) -> Load? {
  last = try asset.loads.last_where(it => it.dropped <= needed)
  if not last.is_finished() and needed - last.dropped <= grace { last } else { none }
}

fn judge(request: Load?, needed: Ms) -> Cause {
  load = request else return :late_request
  if load.loaded_without_queue() > needed { return :late_request }
  if load.is_finished() { :queue } else { :unfinished }
}

// How long after it was needed the asset came, if it ever did.
pub fn Delay.lateness(self, needed: Ms) -> Int? { @finished_load.map(load => load.loaded - needed) }
