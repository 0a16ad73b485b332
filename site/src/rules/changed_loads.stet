// When one asset is held and loaded, once its loads are requested earlier, and kept longer or
// dropped sooner.
import ./asset { Asset, AssetId, Load }
import ./catalog { Catalog, is_on_screen }
import ./fixes { Amount, Amounts, Treatment, amounts_of }
import ./head_start { is_held_if_earlier, is_loaded_if_earlier }
import ./spans { Ms, Span, Spans, end_of_time }

// Whether a request, at its recorded time, comes before the put-off drop of the one before. The
// asset then just stays loaded, and the request counts as finished, even if it was canceled.
pub spec fn finds_it_kept(loads: [Load], keep: Int, at: Int) -> Bool {
  decreases at

  if not 0 < at < loads.size { return false }
  last = loads[at - 1]
  loads[at].requested < last.dropped + keep
    and (last.loaded < last.dropped or finds_it_kept(loads, keep, at - 1))
}

// Whether dropping sooner has let go of a finished load. It waits until the load has finished, and
// won't be on screen again.
spec fn is_let_go(assets: [Asset], id: Int, load: Load, sooner: Int, time: Int) -> Bool {
  sooner > 0
    and not load.is_never_dropped
    and time >= load.dropped - sooner
    and time >= load.loaded
    and every later in time..load.dropped { not is_on_screen(assets, id, later) }
}

pub spec fn is_loaded_if_changed(assets: [Asset], id: Int, amounts: Amounts, time: Int) -> Bool {
  (loads, earlier, keep) = (assets[id].loads, amounts.earlier, amounts.keep)
  any at, load in loads {
    if finds_it_kept(loads, keep, at) {
      load.requested - earlier <= time < load.dropped + keep
    } else {
      load.loaded < load.dropped
        and load.loaded - earlier <= time < load.dropped + keep
        and not is_let_go(assets, id, load, amounts.sooner, time)
    }
  }
}

// A cancel doesn't move, and a request that never started still doesn't.
pub spec fn is_held_if_changed(assets: [Asset], id: Int, amounts: Amounts, time: Int) -> Bool {
  (loads, earlier, keep) = (assets[id].loads, amounts.earlier, amounts.keep)
  any at, load in loads {
    if finds_it_kept(loads, keep, at) {
      load.requested - earlier <= time < load.dropped + keep
    } else if load.loaded < load.dropped {
      load.started - earlier <= time < load.dropped + keep
        and not is_let_go(assets, id, load, amounts.sooner, time)
    } else {
      load.started < load.dropped and load.started - earlier <= time < load.dropped
    }
  }
}

pub fn loaded_spans(catalog: Catalog, id: AssetId, given: Treatment) -> Spans {
  require id < catalog.assets.size
  claim every time in 0..end_of_time {
    result.has(time)
      == (not given.is_skipped
        and is_loaded_if_changed(catalog.assets, id, amounts_of(given), time))
  }

  proof is_let_go_from_the_new_drop(catalog, id, given.sooner)
  Spans.of(changed(catalog.assets[id].loads, catalog.on_screen[id], given).map(load => load.loaded))
}

pub fn held_spans(catalog: Catalog, id: AssetId, given: Treatment) -> Spans {
  require id < catalog.assets.size
  claim every time in 0..end_of_time {
    result.has(time)
      == (not given.is_skipped and is_held_if_changed(catalog.assets, id, amounts_of(given), time))
  }

  proof is_let_go_from_the_new_drop(catalog, id, given.sooner)
  Spans.of(changed(catalog.assets[id].loads, catalog.on_screen[id], given).map(load => load.held))
}

// When one changed load has the asset held, and loaded. It may overlap another.
data Changed { held: Span, loaded: Span }

fn changed(loads: [Load], on_screen: Spans, given: Treatment) -> List<Changed> {
  if given.is_skipped { return [] }
  var found = List<Changed>(), is_last_finished = false
  for at, load in loads {
    invariant found.size == at
    invariant is_last_finished
      == (at > 0 and (loads[at - 1].is_finished() or finds_it_kept(loads, given.keep, at - 1)))
    invariant every done, it in found {
      it == change(loads[done], finds_it_kept(loads, given.keep, done), on_screen, given)
    }

    stays = is_last_finished and load.requested - loads[at - 1].dropped < given.keep
    found.push(change(load, stays, on_screen, given))
    is_last_finished = stays or load.is_finished()
  }

  found
}

fn change(load: Load, stays: Bool, on_screen: Spans, given: Treatment) -> Changed {
  // No recording reaches the end of time, so a drop needn't be put off past it.
  put_off = load.dropped + min(given.keep, end_of_time - load.dropped)
  if stays {
    whole = moved(load.requested, put_off, given)
    return Changed { held: whole, loaded: whole }
  }

  if load.is_finished() {
    is_sooner = given.sooner > 0 and not load.is_never_dropped
    dropped = if is_sooner { brought_forward(load, on_screen, given.sooner) } else { put_off }
    return Changed {
      held: moved(load.started, dropped, given),
      loaded: moved(load.loaded, dropped, given),
    }
  }

  // A phase that was never reached is empty, and stays so.
  has_started = load.started < load.dropped
  Changed {
    held: if has_started { moved(load.started, load.dropped, given) } else { load.held() },
    loaded: load.usable(),
  }
}

// The drop stops short of the load's last instant on screen, since no fix may make an asset vanish.
fn brought_forward(load: Load, on_screen: Spans, sooner: Amount) -> Ms {
  max(load.dropped - sooner, max(load.loaded, on_screen.clear_from(load.dropped)))
}

proof fn is_let_go_from_the_new_drop(catalog: Catalog, id: AssetId, sooner: Amount) {
  require id < catalog.assets.size
  claim every load in catalog.assets[id].loads {
    dropped = brought_forward(load, catalog.on_screen[id], sooner)
    every time in 0..end_of_time {
      is_let_go(catalog.assets, id, load, sooner, time)
        == (sooner > 0 and not load.is_never_dropped and time >= dropped)
    }
  }
}

fn moved(from: Ms, to: Ms, given: Treatment) -> Span {
  Span { from: max(from - given.earlier, 0), to }
}

// With no drop moved, the loads are moved just as "Ask earlier?" moves them.
pub proof fn earlier_is_as_in_the_trial(assets: [Asset], id: AssetId, earlier: Amount, time: Int) {
  require id < assets.size
  claim is_loaded_if_changed(assets, id, Amounts { earlier }, time)
    == is_loaded_if_earlier(assets[id], earlier, time)
  claim is_held_if_changed(assets, id, Amounts { earlier }, time)
    == is_held_if_earlier(assets[id], earlier, time)
}

// Requesting earlier or keeping longer takes nothing away, and nor does dropping less soon.
pub proof fn more_takes_nothing_away(
  assets: [Asset],
  id: AssetId,
  less: Amounts,
  more: Amounts,
  time: Int,
) {
  require id < assets.size
  require 0 <= less.earlier <= more.earlier and 0 <= less.keep <= more.keep
  require more.sooner <= less.sooner
  claim if is_loaded_if_changed(assets, id, less, time) {
    is_loaded_if_changed(assets, id, more, time)
  }

  claim if is_held_if_changed(assets, id, less, time) { is_held_if_changed(assets, id, more, time) }

  loads = assets[id].loads
  prove every at in 0..loads.size {
    if finds_it_kept(loads, less.keep, at) { finds_it_kept(loads, more.keep, at) }
  }
}
