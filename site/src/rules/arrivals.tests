import ./asset { Load }
import ./fixtures { Sketch, from_sketches, last_sketched, load, make, slow_is_ready }

const grace = 50

// The late arrivals of an asset that's in view from 100 until 200.
fn late(loads: List<Load>) -> List<Arrival> {
  find_arrivals(Catalog([make(loads, visible: [(100, 200)])]), grace)
}

fn causes(loads: List<Load>) -> List<Cause> { late(loads).map(arrival => arrival.cause()) }

test "an asset that loads in the very millisecond that it's needed isn't late" {
  expect causes([load(0, 90, 100, 200)]) == []
  expect causes([load(0, 90, 101, 200)]) == [:queue]
}

test "the queue is blamed up to the last millisecond that loading at once would have made it" {
  expect causes([load(70, 95, 125, 300)]) == [:queue]
  expect causes([load(71, 95, 125, 300)]) == [:late_request]
}

test "an asset that's requested after it's needed, or never, is requested too late" {
  expect causes([load(120, 120, 120, 300)]) == [:late_request]
  expect causes([]) == [:late_request]
  expect late([])[0].head_start() is none and not late([])[0].has_appeared
}

test "a drop is too soon only within the grace" {
  expect causes([load(0, 0, 5, 50), load(99, 99, 130, 300)]) == [:early_drop]
  expect causes([load(0, 0, 5, 49), load(99, 99, 130, 300)]) == [:late_request]
}

test "canceling a load isn't dropping an asset" {
  expect causes([load(0, 0, 90, 90), load(99, 99, 130, 300)]) == [:late_request]
}

test "an asset that's dropped while it's in view is late a second time" {
  arrivals = late([load(90, 90, 110, 150), load(155, 155, 170, 300)])
  expect arrivals.map(it => (it.missing.from, it.missing.to, it.cause()))
    == [(100, 110, :late_request), (150, 170, :early_drop)]
}

test "a request that never finished blames nothing, unless it had already run too long" {
  expect causes([load(10, 250, 250, 250)]) == [:unfinished]
  expect causes([load(10, 150, 240, 240)]) == [:unfinished]
  expect causes([load(10, 150, 241, 241)]) == [:late_request]
}

test "the head start runs to the load, even after the asset has left the view" {
  arrival = late([load(90, 200, 260, 300)])[0]
  expect arrival.missing.to == 200 and not arrival.has_appeared and arrival.head_start() == 160
}

test "the queue isn't blamed for the last part while another was requested too late" {
  queued = make([load(0, 170, 180, 300)])
  building = make([load(95, 95, 120, 300)], visible: [(100, 200)], needs: [0])
  arrival = find_arrivals(Catalog([queued, building]), grace)[0]
  expect arrival.delays.map(delay => (delay.id, delay.cause)) == [(1, :late_request), (0, :queue)]
  expect arrival.head_start() == 80
  expect arrival.share_of(0) == (Cause.queue, Span { from: 100, to: 180 })
}

test "of two parts that were requested too late, the one that came last is blamed" {
  (first, last) = (make([load(99, 99, 110, 300)]), make([load(98, 110, 140, 300)]))
  building = make([load(0, 0, 1, 300)], visible: [(100, 200)], needs: [0, 1])
  arrival = find_arrivals(Catalog([first, last, building]), grace)[0]
  expect arrival.culprit().id == 1
  expect arrival.share_of(0) == (Cause.late_request, Span { from: 100, to: 110 })
}

test "a part's lifeline is marked late only while the asset was in view" {
  building = make([load(0, 0, 1, 300)], visible: [(100, 200)], needs: [0])
  arrival = find_arrivals(Catalog([make([load(99, 99, 250, 300)]), building]), grace)[0]
  expect arrival.share_of(0) == (Cause.late_request, Span { from: 100, to: 200 })
}

test "a part that never came is blamed before one that did" {
  building = make([load(99, 99, 190, 300)], visible: [(100, 200)], needs: [0])
  expect find_arrivals(Catalog([make([]), building]), grace)[0].culprit().id == 0
}

test "of parts that came together, the asset itself is blamed, and then the first that it needs" {
  (requested_late, dropped) = (load(99, 99, 130, 300), load(0, 0, 5, 90))
  textures = [make([requested_late]), make([dropped, requested_late])]
  blamed = [
    (requested_late, [0, 1]),
    (load(0, 0, 1, 300), [0, 1]),
    (load(0, 0, 1, 300), [1, 0]),
  ].map(((own, needs)) => {
    building = make([own], visible: [(100, 200)], needs: needs.map(need => AssetId(need)))
    arrival = find_arrivals(Catalog(textures + [building]), grace)[0]
    (Int(arrival.culprit().id), arrival.cause())
  })

  expect blamed == [(2, :late_request), (0, :late_request), (1, :early_drop)]
}

test "a part that was canceled and requested again is measured by the load that finished" {
  retried = make([load(90, 110, 110, 110), load(115, 115, 130, 300)], visible: [(100, 200)])
  arrival = find_arrivals(Catalog([retried]), grace)[0]
  expect arrival.cause() == :unfinished and arrival.has_appeared and arrival.head_start() == 30
}

test "a part that was canceled and requested again isn't blamed if another came after it" {
  retried = make([load(90, 110, 110, 110), load(115, 115, 130, 300)])
  building = make([load(99, 99, 180, 300)], visible: [(100, 200)], needs: [0])
  arrival = find_arrivals(Catalog([retried, building]), grace)[0]
  expect arrival.culprit().id == 1 and arrival.cause() == :late_request
  expect arrival.share_of(0) == (Cause.unfinished, Span { from: 100, to: 130 })
}

fn without_queue(asset: Asset) -> Asset {
  finished = asset.loads.filter(it => it.is_finished())
  loads = finished.map(
    it => load(it.requested, it.requested, it.requested + it.loaded - it.started, it.dropped)
  )
  Asset { ..asset, loads }
}

test "a replay with no queue is ready wherever the queue is blamed" (sketches: List<Sketch>) {
  assets = from_sketches(sketches)
  replay = Catalog(assets.map(without_queue))
  for arrival in find_arrivals(Catalog(assets), 2) {
    is_in_time = replay.ready[arrival.id].has(arrival.missing.from)
    if arrival.cause() != :early_drop { expect is_in_time == (arrival.cause() == :queue) }
  }
}

test "a wait isn't cut where two sightings meet, or where one missing part follows another" {
  texture = make([load(0, 0, 1, 120), load(125, 125, 170, 300)])
  building = make([load(90, 90, 130, 300)], visible: [(100, 150), (150, 200)], needs: [0])
  arrivals = find_arrivals(Catalog([texture, building]), grace)
  expect arrivals.map(it => it.missing) == [Span { from: 100, to: 170 }]
}

test "an asset that loads in the millisecond that it leaves the view never appeared" {
  expect late([load(90, 90, 199, 300)])[0].has_appeared
  expect not late([load(90, 90, 200, 300)])[0].has_appeared
}

// Watches each millisecond in turn, and notes each asset that has just become late.
fn slow_waits(assets: [Asset]) -> List<(Int, Int, Int, Bool)> {
  var waits = List<(Int, Int, Int, Bool)>()
  for from in 0..=last_sketched {
    for id in 0..assets.size {
      if not slow_is_late(assets, id, from) or slow_is_late(assets, id, from - 1) { continue }
      var to = from
      while slow_is_late(assets, id, to) { to += 1 }
      waits.push((id, from, to, assets[id].visible.has(to)))
    }
  }

  waits
}

fn slow_is_late(assets: [Asset], id: AssetId, time: Int) -> Bool {
  assets[id].visible.has(time) and not slow_is_ready(assets, id, time)
}

// The chosen arrival is kept by its position, so the grace mustn't move any.
test "the waits match watching each millisecond, whatever the grace" (
  sketches: List<Sketch>,
  any_grace: Ms,
) {
  assets = from_sketches(sketches)
  waits = find_arrivals(Catalog(assets), any_grace)
    .map(it => (Int(it.id), Int(it.missing.from), Int(it.missing.to), it.has_appeared))
  expect waits == slow_waits(assets)
}
