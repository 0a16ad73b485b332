// The times when an asset should have been on the screen and wasn't, and what's to blame for each.
import ./asset { Asset, AssetId }
import ./blame { Cause, Delay, explains, find_delay, is_loaded_without_queue }
import ./catalog { Catalog, is_part, is_ready }
import ./setback { Setback, find_setbacks, is_set_back, lists_each_setback }
import ./spans { Ms, Span, covers, end_of_time }

pub data Arrival {
  id: AssetId,
  // From when it was needed, until it was ready or went out of view.
  missing: Span,
  has_appeared: Bool,
  // One for each part that wasn't loaded when it was needed, with the one that's blamed first.
  delays: List<Delay>,
  // One for each time that a part was dropped while the wait went on.
  setbacks: List<Setback>,
} where delays.size > 0

pub fn Arrival.culprit(self) -> read Delay { @delays[0] }

pub fn Arrival.cause(self) -> Cause { @delays[0].cause }

// Whether this is the asset that was late, or one that it was waiting for.
pub fn Arrival.involves(self, id: AssetId) -> Bool {
  @id == id or @delays.any(delay => delay.id == id) or @setbacks.any(setback => setback.id == id)
}

// All the assets that it involves, some of them more than once.
pub fn Arrival.involved(self) -> List<AssetId> {
  [@id] + @delays.map(delay => delay.id) + @setbacks.map(setback => setback.id)
}

// What goes on an asset's own lifeline: its share of the wait, and each setback of its own.
pub fn Arrival.marks_on(self, id: AssetId) -> List<(Cause, Span)> {
  var marks = List<(Cause, Span)>()
  if @share_of(id) is some(share) { marks.push(share) }
  for setback in @setbacks {
    if setback.id == id { marks.push((:early_drop, setback.gone)) }
  }

  marks
}

// The stretch from the start of the wait that an asset has a part in, and its cause.
fn Arrival.share_of(self, id: AssetId) -> (Cause, Span)? {
  if id == @id { return (@cause(), @missing) }
  delay = try @delays.first_where(it => it.id == id)
  to = min(@missing.to, delay.finished_load?.loaded else @missing.to)
  (delay.cause, Span { from: @missing.from, to })
}

// From the first event that led to this, until the asset appeared or left the view.
pub fn Arrival.story(self) -> Span {
  var from = @missing.from
  for delay in @delays {
    if delay.load is some(load) { from = min(from, load.requested) }
    if delay.cause == :early_drop and delay.dropped is some(dropped) { from = min(from, dropped) }
  }

  Span { from, to: @missing.to }
}

// With no queue, the asset and all that it depends on would have been loaded at this time.
pub spec fn is_ready_without_queue(assets: [Asset], id: Int, time: Int) -> Bool {
  every part, asset in assets {
    if is_part(assets, part, id) { is_loaded_without_queue(asset, time) }
  }
}

// The queue is blamed only if loading at once would have been in time.
pub spec fn is_fair_to_queue(assets: [Asset], arrival: Arrival) -> Bool {
  arrival.cause() != :queue or is_ready_without_queue(assets, arrival.id, arrival.missing.from)
}

// Every part that was missing is named with its rightful cause, and no other asset is.
pub spec fn names_the_missing(
  assets: [Asset],
  id: Int,
  needed: Int,
  grace: Int,
  delays: [Delay],
) -> Bool {
  has_each_part = every part, asset in assets {
    if is_part(assets, part, id) and not asset.is_loaded(needed) {
      any delay in delays { delay.id == part }
    }
  }

  has_each_part and every delay in delays {
    is_part(assets, delay.id, id) and explains(delay, assets[delay.id], needed, grace)
  }
}

// A part that never came counts as the last.
spec fn came_no_later(delay: Delay, other: Delay) -> Bool {
  last = other.finished_load else return true
  delay.finished_load is some(load) and load.loaded <= last.loaded
}

// The blame goes to the part that came last, leaving out those that were only queued unless they
// all were. The page is given that part, and its cause.
pub spec fn blames_the_last(arrival: Arrival) -> Bool {
  blamed = arrival.delays[0]
  is_all_queue = every delay in arrival.delays { delay.cause == :queue }
  arrival.culprit() == blamed
    and arrival.cause() == blamed.cause
    and (blamed.cause == :queue) == is_all_queue
    and every delay in arrival.delays {
      if is_all_queue or delay.cause != :queue { came_no_later(delay, blamed) }
    }
}

pub spec fn is_fair(assets: [Asset], arrival: Arrival, grace: Int) -> Bool {
  opaque

  is_fair_to_queue(assets, arrival)
    and names_the_missing(assets, arrival.id, arrival.missing.from, grace, arrival.delays)
    and arrival.delays.all_distinct(delay => delay.id)
    and blames_the_last(arrival)
}

// The queue isn't let off either. If loading at once would have been in time, only a drop can take
// the blame from it.
pub proof fn queue_is_blamed_when_it_should_be(assets: [Asset], arrival: Arrival, grace: Ms) {
  require is_fair(assets, arrival, grace)
  claim if is_ready_without_queue(assets, arrival.id, arrival.missing.from) {
    arrival.cause() is :queue | :early_drop
  }
}

pub spec fn is_listed(arrivals: [Arrival], id: Int, time: Int) -> Bool {
  any arrival in arrivals { arrival.id == id and arrival.missing.has(time) }
}

pub spec fn is_late(assets: [Asset], id: Int, time: Int) -> Bool {
  0 <= id < assets.size and assets[id].visible.has(time) and not is_ready(assets, id, time)
}

// The wait runs from the first late instant to the last, and the asset appeared only if it was
// then both in view and ready.
pub spec fn is_whole_wait(assets: [Asset], arrival: Arrival) -> Bool {
  (id, from, to) = (arrival.id, arrival.missing.from, arrival.missing.to)
  id < assets.size
    and from < to
    and not is_late(assets, id, from - 1)
    and not is_late(assets, id, to)
    and arrival.has_appeared == (assets[id].visible.has(to) and is_ready(assets, id, to))
}

// Whether the arrival says that this part was missing at this instant of the wait.
pub spec fn is_named(arrival: Arrival, part: Int, time: Int) -> Bool {
  is_delayed = any delay in arrival.delays {
    delay.id == part and if delay.finished_load is some(load) { time < load.loaded }
  }

  is_delayed or is_set_back(arrival.setbacks, part, time)
}

// At every instant of the wait, and not only its first, just the parts that were missing are named.
pub spec fn accounts_for_the_wait(assets: [Asset], arrival: Arrival) -> Bool {
  opaque

  every part, asset in assets {
    every time in arrival.missing.from..arrival.missing.to {
      is_named(arrival, part, time)
        == (is_part(assets, part, arrival.id) and not asset.is_loaded(time))
    }
  }
}

// Arrivals go by when they were needed, and then by asset. No arrival comes before itself.
pub spec fn comes_before(first: Arrival, second: Arrival) -> Bool {
  first.missing.from < second.missing.from
    or (first.missing.from == second.missing.from and first.id < second.id)
}

// Two waits of one asset neither overlap nor touch.
pub spec fn are_apart(a: Arrival, b: Arrival) -> Bool {
  a.id != b.id or a.missing.to < b.missing.from or b.missing.to < a.missing.from
}

// The late arrivals, in order of time. A drop is too soon if it's within `grace` of the need.
pub fn find_arrivals(catalog: Catalog, grace: Ms) -> List<Arrival> {
  claim every id, asset in catalog.assets {
    every time: Int {
      is_listed(result, id, time)
        == (asset.visible.has(time) and not is_ready(catalog.assets, id, time))
    }
  }

  claim every arrival in result { is_fair(catalog.assets, arrival, grace) }
  claim every arrival in result { is_whole_wait(catalog.assets, arrival) }
  claim every arrival in result { accounts_for_the_wait(catalog.assets, arrival) }
  claim every later in 0..result.size {
    every earlier in 0..later { comes_before(result[earlier], result[later]) }
  }

  // No instant of an asset's lateness is counted twice.
  claim every later in 0..result.size {
    every earlier in 0..later { are_apart(result[earlier], result[later]) }
  }

  var found = List<Arrival>()
  for id in 0..catalog.assets.size {
    invariant every arrival in found { arrival.id < id and is_fair(catalog.assets, arrival, grace) }
    invariant every later in 0..found.size {
      every earlier in 0..later { are_apart(found[earlier], found[later]) }
    }

    found.append(arrivals_of(catalog, id, grace))
  }

  found.sorted_by(arrival => (arrival.missing.from, arrival.id))
}

fn arrivals_of(catalog: Catalog, id: AssetId, grace: Ms) -> List<Arrival> {
  require id < catalog.assets.size
  claim every arrival in result { arrival.id == id and is_fair(catalog.assets, arrival, grace) }
  claim every arrival in result { is_whole_wait(catalog.assets, arrival) }
  claim every arrival in result { accounts_for_the_wait(catalog.assets, arrival) }
  claim every later in 0..result.size {
    every earlier in 0..later { result[earlier].missing.to < result[later].missing.from }
  }

  claim every time: Int {
    is_listed(result, id, time)
      == (catalog.assets[id].visible.has(time) and not is_ready(catalog.assets, id, time))
  }

  gaps = catalog.assets[id].visible.without(catalog.ready[id])
  var found = List<Arrival>()
  for missing in gaps.list { found.push(explain(catalog, id, missing, grace)) }

  found
}

fn explain(catalog: Catalog, id: AssetId, missing: Span, grace: Ms) -> Arrival {
  proved require id < catalog.assets.size and not is_ready(catalog.assets, id, missing.from)
  claim result.id == id and result.missing == missing
  claim result.has_appeared == catalog.assets[id].visible.has(missing.to)
  claim is_fair(catalog.assets, result, grace)
  claim accounts_for_the_wait(catalog.assets, result)

  delays = find_delays(catalog, id, missing.from, grace).sorted_by(delay => blame_order(delay))
  arrival = Arrival {
    id,
    missing,
    has_appeared: catalog.assets[id].visible.has(missing.to),
    delays,
    setbacks: find_setbacks(catalog, id, missing),
  }

  proof delays_and_setbacks_are_all(catalog.assets, arrival, grace)
  prove arrival.delays.all_distinct(delay => delay.id)
  proof order_blames_the_last(arrival)
  prove every delay in arrival.delays {
    if delay.cause == :queue {
      is_loaded_without_queue(catalog.assets[delay.id], missing.from)
    }
  }

  arrival
}

// A part that's missing has either been so since the wait began, or been dropped during it.
proof fn delays_and_setbacks_are_all(assets: [Asset], arrival: Arrival, grace: Ms) {
  require names_the_missing(assets, arrival.id, arrival.missing.from, grace, arrival.delays)
  require lists_each_setback(assets, arrival.id, arrival.missing, arrival.setbacks)
  claim accounts_for_the_wait(assets, arrival)
}

fn find_delays(catalog: Catalog, id: AssetId, needed: Ms, grace: Ms) -> List<Delay> {
  proved require id < catalog.assets.size
  claim names_the_missing(catalog.assets, id, needed, grace, result)
  claim result.all_distinct(delay => delay.id)

  var delays = List<Delay>()
  parts = catalog.parts[id]
  for part in parts {
    invariant every other: AssetId {
      not parts.has(other)
        or _rest.has(other)
        or catalog.assets[other].is_loaded(needed)
        or any delay in delays { delay.id == other }
    }

    invariant every delay in delays {
      not _rest.has(delay.id)
        and is_part(catalog.assets, delay.id, id)
        and explains(delay, catalog.assets[delay.id], needed, grace)
    }

    asset = catalog.assets[part]
    if not asset.is_loaded(needed) { delays.push(find_delay(part, asset, needed, grace)) }
  }

  delays
}

// The blame goes to the part that came last, but to the queue only if nothing else went wrong:
// emptying it wouldn't have helped while another part was requested too late.
fn blame_order(delay: Delay) -> (Bool, Int) {
  arrived: Int = delay.finished_load?.loaded else end_of_time
  (delay.cause == :queue, -arrived)
}

proof fn order_blames_the_last(arrival: Arrival) {
  require every delay in arrival.delays {
    not (blame_order(delay) < blame_order(arrival.delays[0]))
  }

  claim blames_the_last(arrival)
}

// How much earlier the requests had to be, with each taking as long as it did. It's none if some
// part never loaded, since there's then nothing to measure.
pub fn Arrival.head_start(self) -> Int? {
  claim (result is none) == any delay in @delays { delay.finished_load is none }
  claim if result is some(earlier) {
    every delay in @delays {
      if delay.finished_load is some(load) { load.loaded - earlier <= @missing.from }
    }
  }

  claim if result is some(earlier) and earlier > 0 {
    any delay in @delays {
      delay.finished_load is some(load) and load.loaded - earlier == @missing.from
    }
  }

  head_start_for(@delays, @missing.from)
}

pub fn head_start_for(delays: [Delay], needed: Ms) -> Int? {
  claim (result is none) == any delay in delays { delay.finished_load is none }
  claim if result is some(earlier) {
    0 <= earlier
      and (every delay in delays { delay.lateness(needed) is some(late) and late <= earlier })
      and (earlier == 0 or any delay in delays { delay.lateness(needed) == earlier })
  }

  var earlier = 0
  for delay in delays { earlier = max(earlier, try delay.lateness(needed)) }

  earlier
}
