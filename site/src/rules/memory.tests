import ./curve { Step }
import ./fixtures { Sketch, from_sketches, last_sketched, load, make }
import ./spans { Span }

const whole = Span { from: 0, to: 100 }

test "memory is taken when a load starts, and freed at the drop" {
  total = total_curve([make([load(1, 3, 5, 8)], bytes: 70)])
  expect [2, 3, 7, 8].map(time => total.at(time)) == [0, 70, 70, 0]
}

test "a request that's canceled in the queue takes no memory" {
  expect total_curve([make([load(1, 6, 6, 6)], bytes: 70)]).peak(whole).bytes == 0
}

test "one asset that replaces another in the same millisecond makes no spike" {
  total = total_curve([make([load(5, 5, 6, 9)], bytes: 30), make([load(0, 0, 1, 5)], bytes: 20)])
  expect total.peak(whole) == Step { time: 5, bytes: 30 }
}

test "a peak that's reached twice is given at the first time" {
  total = total_curve([make([load(2, 2, 3, 4), load(7, 7, 8, 9)], bytes: 30)])
  expect total.peak(whole) == Step { time: 2, bytes: 30 }
}

test "a span's peak counts what's held as it begins, and not what's taken as it ends" {
  total = total_curve([make([load(2, 2, 3, 9)], bytes: 30), make([load(0, 7, 8, 9)], bytes: 20)])
  expect total.peak(Span { from: 4, to: 7 }) == Step { time: 4, bytes: 30 }
  expect total.peak(Span { from: 4, to: 8 }) == Step { time: 7, bytes: 50 }
}

test "the texture of a visible building isn't unseen, and the others say when they're used" {
  held = [load(0, 0, 1, 100)]
  catalog = Catalog([
    make(held, bytes: 1),
    make(held, visible: [(40, 60)], needs: [0], bytes: 2),
    make(held, visible: [(10, 20), (70, 80), (90, 95)], bytes: 4),
    make(held, visible: [(5, 8), (10, 50)], bytes: 8),
    make(held, bytes: 16),
    make([load(0, 51, 60, 100)], bytes: 32),
  ])
  expect unseen_at(catalog, 50) == [
    Unseen { id: 2, bytes: 4, prospect: :used_next(70) },
    Unseen { id: 3, bytes: 8, prospect: :last_used(50) },
    Unseen { id: 4, bytes: 16, prospect: :never_used },
  ]
  expect in_use_curve(catalog).at(50) == 3
}

test "the total is what's in use plus what's unseen" (sketches: List<Sketch>) {
  catalog = Catalog(from_sketches(sketches))
  (total, in_use) = (total_curve(catalog.assets), in_use_curve(catalog))
  for time in 0..=last_sketched {
    held = catalog.assets.filter(asset => asset.loads.any(load => load.held().has(time)))
    expect total.at(time) == held.sum(asset => Int(asset.bytes))
    unseen = unseen_at(catalog, time).sum(unseen => Int(unseen.bytes))
    expect total.at(time) == in_use.at(time) + unseen
  }
}
