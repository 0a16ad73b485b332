// When one asset is held and loaded, once its loads are requested earlier and kept longer.
import ./asset { Asset, Load }
import ./fixes { Amount, Treatment }
import ./head_start { is_held_if_earlier, is_loaded_if_earlier }
import ./spans { Ms, Span, Spans, end_of_time }

// Whether a request, at its recorded time, comes before the put-off drop of the one before. The
// asset then just stays loaded, and the request counts as finished, even if it was canceled.
pub spec fn finds_it_kept(loads: [Load], keep: Int, at: Int) -> Bool {
  decreases at

  if not 0 < at < loads.size { return false }
  last = loads[at - 1]
  loads[at].requested < last.dropped + keep
    and (last.loaded < last.dropped or finds_it_kept(loads, keep, at - 1))
}

pub spec fn is_loaded_if_changed(loads: [Load], earlier: Int, keep: Int, time: Int) -> Bool {
  any at, load in loads {
    if finds_it_kept(loads, keep, at) {
      load.requested - earlier <= time < load.dropped + keep
    } else {
      load.loaded < load.dropped and load.loaded - earlier <= time < load.dropped + keep
    }
  }
}

// A cancel isn't put off, and a request that never started still doesn't.
pub spec fn is_held_if_changed(loads: [Load], earlier: Int, keep: Int, time: Int) -> Bool {
  any at, load in loads {
    if finds_it_kept(loads, keep, at) {
      load.requested - earlier <= time < load.dropped + keep
    } else if load.loaded < load.dropped {
      load.started - earlier <= time < load.dropped + keep
    } else {
      load.started < load.dropped and load.started - earlier <= time < load.dropped
    }
  }
}

pub fn loaded_spans(loads: [Load], given: Treatment) -> Spans {
  claim every time in 0..end_of_time {
    result.has(time)
      == (not given.is_skipped and is_loaded_if_changed(loads, given.earlier, given.keep, time))
  }

  Spans.of(changed(loads, given).map(load => load.loaded))
}

pub fn held_spans(loads: [Load], given: Treatment) -> Spans {
  claim every time in 0..end_of_time {
    result.has(time)
      == (not given.is_skipped and is_held_if_changed(loads, given.earlier, given.keep, time))
  }

  Spans.of(changed(loads, given).map(load => load.held))
}

// When one changed load has the asset held, and loaded. It may overlap another.
data Changed { held: Span, loaded: Span }

fn changed(loads: [Load], given: Treatment) -> List<Changed> {
  if given.is_skipped { return [] }
  var found = List<Changed>(), is_last_finished = false
  for at, load in loads {
    invariant found.size == at
    invariant is_last_finished
      == (at > 0 and (loads[at - 1].is_finished() or finds_it_kept(loads, given.keep, at - 1)))
    invariant every done, it in found {
      it == change(loads[done], finds_it_kept(loads, given.keep, done), given)
    }

    stays = is_last_finished and load.requested - loads[at - 1].dropped < given.keep
    found.push(change(load, stays, given))
    is_last_finished = stays or load.is_finished()
  }

  found
}

fn change(load: Load, stays: Bool, given: Treatment) -> Changed {
  // No recording reaches the end of time, so a drop needn't be put off past it.
  put_off = load.dropped + min(given.keep, end_of_time - load.dropped)
  if stays {
    whole = moved(load.requested, put_off, given)
    return Changed { held: whole, loaded: whole }
  }

  if load.is_finished() {
    return Changed {
      held: moved(load.started, put_off, given),
      loaded: moved(load.loaded, put_off, given),
    }
  }

  // A phase that was never reached is empty, and stays so.
  has_started = load.started < load.dropped
  Changed {
    held: if has_started { moved(load.started, load.dropped, given) } else { load.held() },
    loaded: load.usable(),
  }
}

fn moved(from: Ms, to: Ms, given: Treatment) -> Span {
  Span { from: max(from - given.earlier, 0), to }
}

// With nothing kept longer, the loads are moved just as "Ask earlier?" moves them.
pub proof fn earlier_is_as_in_the_trial(asset: Asset, earlier: Amount, time: Int) {
  claim is_loaded_if_changed(asset.loads, earlier, 0, time)
    == is_loaded_if_earlier(asset, earlier, time)
  claim is_held_if_changed(asset.loads, earlier, 0, time)
    == is_held_if_earlier(asset, earlier, time)
}

// More of either action takes nothing away.
pub proof fn more_takes_nothing_away(loads: [Load], less: (Int, Int), more: (Int, Int), time: Int) {
  require 0 <= less.0 <= more.0 and 0 <= less.1 <= more.1
  claim if is_loaded_if_changed(loads, less.0, less.1, time) {
    is_loaded_if_changed(loads, more.0, more.1, time)
  }

  claim if is_held_if_changed(loads, less.0, less.1, time) {
    is_held_if_changed(loads, more.0, more.1, time)
  }

  prove every at in 0..loads.size {
    if finds_it_kept(loads, less.1, at) { finds_it_kept(loads, more.1, at) }
  }
}
