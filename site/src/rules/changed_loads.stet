// When one asset is held and loaded, once its loads are requested earlier and kept longer.
import ./asset { Load }
import ./fixes { Amount, Treatment }
import ./spans { Ms, Span, Spans, end_of_time }

// Whether a request, at its recorded time, comes before the put-off drop of the one before. The
// asset then just stays loaded, and the request counts as finished, even if it was canceled.
pub spec fn finds_it_kept(loads: [Load], keep: Int, at: Int) -> Bool {
  decreases at

  if not 0 < at < loads.size { return false }
  last = loads[at - 1]
  loads[at].requested < last.dropped + keep
    and (last.loaded < last.dropped or finds_it_kept(loads, keep, at - 1))
}

pub spec fn is_loaded_if_changed(loads: [Load], earlier: Int, keep: Int, time: Int) -> Bool {
  any at, load in loads {
    if finds_it_kept(loads, keep, at) {
      load.requested - earlier <= time < load.dropped + keep
    } else {
      load.loaded < load.dropped and load.loaded - earlier <= time < load.dropped + keep
    }
  }
}

// A cancel isn't put off, and a request that never started still doesn't.
pub spec fn is_held_if_changed(loads: [Load], earlier: Int, keep: Int, time: Int) -> Bool {
  any at, load in loads {
    if finds_it_kept(loads, keep, at) {
      load.requested - earlier <= time < load.dropped + keep
    } else if load.loaded < load.dropped {
      load.started - earlier <= time < load.dropped + keep
    } else {
      load.started < load.dropped and load.started - earlier <= time < load.dropped
    }
  }
}

pub fn loaded_spans(loads: [Load], given: Treatment) -> Spans {
  claim every time in 0..end_of_time {
    result.has(time)
      == (not given.is_skipped and is_loaded_if_changed(loads, given.earlier, given.keep, time))
  }

  Spans.of(kept(loads, given).map(load => begun_earlier(load.usable(), given.earlier)))
}

pub fn held_spans(loads: [Load], given: Treatment) -> Spans {
  claim every time in 0..end_of_time {
    result.has(time)
      == (not given.is_skipped and is_held_if_changed(loads, given.earlier, given.keep, time))
  }

  Spans.of(kept(loads, given).map(load => begun_earlier(load.held(), given.earlier)))
}

// A phase that was never reached is empty, and stays so.
fn begun_earlier(phase: Span, earlier: Amount) -> Span {
  if phase.from >= phase.to { return phase }
  Span { from: max(phase.from - earlier, 0), to: phase.to }
}

// The loads that aren't skipped, with their drops put off. They may now overlap.
fn kept(loads: [Load], given: Treatment) -> List<Load> {
  if given.is_skipped { return [] }
  var changed = List<Load>(), is_last_finished = false
  for at, load in loads {
    stays = is_last_finished and load.requested - loads[at - 1].dropped < given.keep
    is_last_finished = stays or load.is_finished()
    dropped = if is_last_finished { put_off(load.dropped, given.keep) } else { load.dropped }
    changed.push(
      if stays {
        Load { requested: load.requested, started: load.requested, loaded: load.requested, dropped }
      } else {
        Load { ..load, dropped }
      }
    )
  }

  changed
}

// No recording reaches the end of time, so a drop needn't be put off past it.
fn put_off(drop: Ms, keep: Amount) -> Ms { drop + min(keep, end_of_time - drop) }
