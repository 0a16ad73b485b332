import ./asset { Load }
import ./fixtures { load, make }

test "only the part of a load that falls in the wait counts against it" {
  assets: List<Asset> = [
    make([load(0, 0, 12, 99)]),
    make([load(0, 12, 50, 99)]),
    make([load(0, 0, 10, 99)]),
    make([load(10, 20, 30, 99)]),
  ]
  expect loading_during(assets, Span { from: 10, to: 20 })
    == [Rival { id: 1, overlap: 8 }, Rival { id: 0, overlap: 2 }]
}

test "an asset that loaded twice during a wait counts both times" {
  twice = make([load(0, 10, 12, 13), load(14, 15, 18, 99)])
  expect loading_during([twice], Span { from: 10, to: 20 }) == [Rival { id: 0, overlap: 5 }]
}

test "a rival's time is in doubt only if a load with no recorded start falls in the wait" {
  asset = make([Load { ..load(0, 0, 10, 12), is_start_assumed: true }, load(12, 15, 18, 99)])
  expect loading_during([asset], Span { from: 10, to: 20 }) == [Rival { id: 0, overlap: 3 }]
  expect loading_during([asset], Span { from: 9, to: 20 })
    == [Rival { id: 0, overlap: 4, may_be_less: true }]
}
