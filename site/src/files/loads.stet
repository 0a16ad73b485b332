// Reads an asset's loads, and fills in the events that were left out.
import ../rules/asset { Load, Loads }
import ../rules/spans { Ms }
import ./format { AssetEntry, LoadEntry, Time, Unreadable }
import ./meaning { has_valid_loads, has_events_in_order }

// The load has each time that the file gives, and at every instant up to the recording's end it's
// held, loaded, or loaded but for the queue, just when the file says so.
pub spec fn is_read_from(load: Load, entry: LoadEntry, end: Int) -> Bool {
  opaque

  load.requested == entry.requested
    and load.started == (entry.started else load.started)
    and load.is_start_assumed == (entry.loaded is not none and entry.started is none)
    and load.loaded == (entry.loaded else load.loaded)
    and load.dropped == (entry.dropped else (end + 1))
    and load.is_never_dropped == (entry.dropped is none)
    and every time in 0..=end {
      (load.started <= time < load.dropped) == meaning.holds(entry, time)
        and (load.loaded <= time < load.dropped) == meaning.provides(entry, time)
        and (load.loaded < load.dropped
            and load.requested + (load.loaded - load.started) <= time < load.dropped)
          == meaning.provides_without_queue(entry, time)
    }
}

// No load is lost, and none is made up.
pub spec fn are_read_from(loads: [Load], entries: [LoadEntry], end: Int) -> Bool {
  loads.size == entries.size
    and (every load in loads {
      any entry in entries { is_read_from(load, entry, end) }
    })
    and every entry in entries {
      any load in loads { is_read_from(load, entry, end) }
    }
}

pub spec fn is_over_by(load: LoadEntry, end: Int) -> Bool {
  load.requested <= end
    and (load.started else 0) <= end
    and (load.loaded else 0) <= end
    and (load.dropped else 0) <= end
}

pub fn read_loads(entry: AssetEntry, end: Time) -> Loads {
  claim if succeeds and every load in entry.loads { is_over_by(load, end) } {
    are_read_from(result, entry.loads, end)
  }

  claim if every load in entry.loads { is_over_by(load, end) } {
    succeeds == has_valid_loads(entry)
  }

  loads = entry.loads
    .map(load => read_load(entry.name, load, end))
    .sorted_by(load => (load.requested, load.dropped))
  for next in 1..loads.size {
    if loads[next].requested < loads[next - 1].dropped {
      fail Unreadable {
        reason: "“{entry.name}” is requested at {loads[next].requested}, before its request at {loads[next - 1].requested} was dropped.",
      }
    }
  }

  loads
}

// What was never dropped is held until after the recording's end. A load with no start began
// at once, so the queue is never blamed for it.
fn read_load(name: Str, load: LoadEntry, end: Time) -> Load {
  claim if is_over_by(load, end) { succeeds == has_events_in_order(load) }
  claim if succeeds and is_over_by(load, end) { is_read_from(result, load, end) }

  requested: Ms = load.requested
  dropped: Ms = load.dropped else (end + 1)
  loaded: Ms = load.loaded else dropped
  started: Ms = load.started else (if load.loaded is none { dropped } else { requested })
  if not requested <= started <= loaded <= dropped {
    fail Unreadable {
      reason: "“{name}” has a request at {requested} whose times aren't in the order requested, started, loaded, dropped.",
    }
  }

  is_start_assumed = load.started is none and load.loaded is not none
  is_never_dropped = load.dropped is none
  Load { requested, started, loaded, dropped, is_start_assumed, is_never_dropped }
}
