import ./arrivals { find_arrivals }
import ./catalog { Catalog }
import ./fixtures { Sketch, from_sketches, last_sketched, load, make }

test "a head start saves an arrival that needed exactly that much" {
  expect [99, 100, 300].map(ms => count_saved([100, 100, 300], ms)) == [0, 2, 3]
  expect [0, 2, 3, 4].map(count => least_to_save([100, 100, 300], count)) == [0, 100, 300, none]
}

test "an asset isn't counted twice where its early load meets its last one" {
  asset = make([load(5, 5, 6, 20), load(25, 25, 26, 40), load(50, 60, 60, 60)], bytes: 7)
  early = memory_with([asset], 10)
  expect [0, 17, 22, 39, 40, 55].map(time => early.at(time)) == [7, 7, 7, 7, 0, 0]
}

fn is_ready_with(catalog: Catalog, arrival: Arrival, head_start: Int) -> Bool {
  catalog.parts[arrival.id].all(
    part => catalog.assets[part].loads.any(
      it => it.is_finished() and it.loaded - head_start <= arrival.missing.from < it.dropped
    )
  )
}

test "an arrival's head start is enough, and a millisecond less isn't" (sketches: List<Sketch>) {
  catalog = Catalog(from_sketches(sketches))
  for arrival in find_arrivals(catalog, 2) {
    ms = arrival.head_start() else {
      expect not is_ready_with(catalog, arrival, last_sketched)
      continue
    }

    expect is_ready_with(catalog, arrival, ms) and not is_ready_with(catalog, arrival, ms - 1)
  }
}

test "a head start is for the moment of need, and a part that's dropped later is a setback" {
  texture = make([load(0, 0, 1, 110), load(115, 115, 190, 300)])
  building = make([load(90, 90, 120, 300)], visible: [(100, 200)], needs: [0])
  arrival = find_arrivals(Catalog([texture, building]), 2)[0]
  expect arrival.missing.length() == 90 and arrival.head_start() == 20
  expect arrival.setbacks.map(it => (it.id, it.gone)) == [(0, Span { from: 110, to: 190 })]
}

test "the memory with a head start matches adding up each millisecond" (
  sketches: List<Sketch>,
  few: u8,
) {
  (assets, earlier) = (from_sketches(sketches), Int(few % 12))
  early = memory_with(assets, earlier)
  for time in 0..=last_sketched {
    held =
      assets.filter(asset => List.filled_by(earlier + 1, ms => asset.is_held(time + ms)).has(true))
    expect early.at(time) == held.sum(asset => Int(asset.bytes))
  }
}
