// When one asset is held and loaded, once its loads are requested earlier, and kept longer or
// dropped sooner. It goes by the asset's row of the spreadsheet, and by nothing else.
import ./asset { Asset, Load }
import ./head_start { is_held_if_earlier, is_loaded_if_earlier }
import ./sooner { is_let_go }
import ./spans { Ms, Span, Spans, end_of_time }
import ./treatment { Amount, Amounts, Treatment }

// Whether a request, at its recorded time, comes before the put-off drop of the one before. The
// asset then just stays loaded, and the request counts as finished, even if it was canceled.
pub spec fn finds_it_kept(loads: [Load], keep: Int, at: Int) -> Bool {
  decreases at

  if not 0 < at < loads.size { return false }
  last = loads[at - 1]
  loads[at].requested < last.dropped + keep
    and (last.loaded < last.dropped or finds_it_kept(loads, keep, at - 1))
}

pub spec fn is_loaded_if_changed(asset: Asset, amounts: Amounts, time: Int) -> Bool {
  (loads, earlier, keep) = (asset.loads, amounts.earlier, amounts.keep)
  any at, load in loads {
    if finds_it_kept(loads, keep, at) {
      load.requested - earlier <= time < load.dropped + keep
    } else {
      load.loaded < load.dropped
        and load.loaded - earlier <= time < load.dropped + keep
        and not is_let_go(load, amounts.sooner, time)
    }
  }
}

// A cancel doesn't move, and a request that never started still doesn't.
pub spec fn is_held_if_changed(asset: Asset, amounts: Amounts, time: Int) -> Bool {
  (loads, earlier, keep) = (asset.loads, amounts.earlier, amounts.keep)
  any at, load in loads {
    if finds_it_kept(loads, keep, at) {
      load.requested - earlier <= time < load.dropped + keep
    } else if load.loaded < load.dropped {
      load.started - earlier <= time < load.dropped + keep
        and not is_let_go(load, amounts.sooner, time)
    } else {
      load.started < load.dropped and load.started - earlier <= time < load.dropped
    }
  }
}

pub fn loaded_spans(asset: Asset, given: Treatment) -> Spans {
  claim every time in 0..end_of_time {
    result.has(time)
      == (not given.is_skipped and is_loaded_if_changed(asset, given.amounts(), time))
  }

  Spans.of(changed(asset.loads, given).map(load => load.loaded))
}

pub fn held_spans(asset: Asset, given: Treatment) -> Spans {
  claim every time in 0..end_of_time {
    result.has(time) == (not given.is_skipped and is_held_if_changed(asset, given.amounts(), time))
  }

  spans = changed(asset.loads, given).map(load => load.held)
  prove every at, span in spans {
    span == change(asset.loads[at], finds_it_kept(asset.loads, given.keep, at), given).held
  }

  Spans.of(spans)
}

// When one changed load has the asset held, and loaded. It may overlap another.
data Changed { held: Span, loaded: Span }

fn changed(loads: [Load], given: Treatment) -> List<Changed> {
  if given.is_skipped { return [] }
  var found = List<Changed>(), is_last_finished = false
  for at, load in loads {
    invariant found.size == at
    invariant is_last_finished
      == (at > 0 and (loads[at - 1].is_finished() or finds_it_kept(loads, given.keep, at - 1)))
    invariant every done, it in found {
      it == change(loads[done], finds_it_kept(loads, given.keep, done), given)
    }

    stays = is_last_finished and load.requested - loads[at - 1].dropped < given.keep
    found.push(change(load, stays, given))
    is_last_finished = stays or load.is_finished()
  }

  found
}

fn change(load: Load, stays: Bool, given: Treatment) -> Changed {
  // No recording reaches the end of time, so a drop needn't be put off past it.
  put_off = load.dropped + min(given.keep, end_of_time - load.dropped)
  if stays {
    whole = moved(load.requested, put_off, given)
    return Changed { held: whole, loaded: whole }
  }

  if load.is_finished() {
    is_sooner = given.sooner > 0 and not load.is_never_dropped
    dropped = if is_sooner { max(load.dropped - given.sooner, load.loaded) } else { put_off }
    return Changed {
      held: moved(load.started, dropped, given),
      loaded: moved(load.loaded, dropped, given),
    }
  }

  // A phase that was never reached is empty, and stays so.
  has_started = load.started < load.dropped
  Changed {
    held: if has_started { moved(load.started, load.dropped, given) } else { load.held() },
    loaded: load.usable(),
  }
}

fn moved(from: Ms, to: Ms, given: Treatment) -> Span {
  Span { from: max(from - given.earlier, 0), to }
}

// With no drop moved, the loads are moved just as "Ask earlier?" moves them.
pub proof fn earlier_is_as_in_the_trial(asset: Asset, earlier: Amount, time: Int) {
  claim is_loaded_if_changed(asset, Amounts { earlier }, time)
    == is_loaded_if_earlier(asset, earlier, time)
  claim is_held_if_changed(asset, Amounts { earlier }, time)
    == is_held_if_earlier(asset, earlier, time)
}

// Requesting earlier or keeping longer takes nothing away, and nor does dropping less soon.
pub proof fn more_takes_nothing_away(asset: Asset, less: Amounts, more: Amounts, time: Int) {
  require 0 <= less.earlier <= more.earlier and 0 <= less.keep <= more.keep
  require more.sooner <= less.sooner
  claim if is_loaded_if_changed(asset, less, time) { is_loaded_if_changed(asset, more, time) }

  claim if is_held_if_changed(asset, less, time) { is_held_if_changed(asset, more, time) }

  loads = asset.loads
  prove every at in 0..loads.size {
    if finds_it_kept(loads, less.keep, at) { finds_it_kept(loads, more.keep, at) }
  }
}
