import ./arrivals { find_arrivals }
import ./fixtures { Sketch, from_sketches, load, make }

fn named(name: Str, take asset: Asset, kind: Str = "") -> Asset { Asset { ..asset, name, kind } }

fn town() -> Catalog {
  Catalog([
    named("brick", make([load(9, 9, 15, 99)]), kind: "texture"),
    named("town/east/house", make([load(9, 9, 12, 99)], visible: [(10, 20)], needs: [0])),
    named("township/hut", make([load(9, 9, 13, 99)], visible: [(10, 20)])),
    named("/moss", make([])),
  ])
}

test "a folder has the names that begin with it and a slash, and a fix covers what they need" {
  targets: List<Target> = [
    :everything, :folder("town"), :folder("town/east"), :folder("town/ea"), :kind("texture"),
  ]
  expect targets.map(target => covered_by(town(), target).map(id => Int(id)).sorted())
    == [[0, 1, 2, 3], [0, 1], [0, 1], [], [0]]
  expect targets.map(target => target.is_in(town().assets)) == [true, true, true, false, true]
}

test "each target is offered once, with the most arrivals first" {
  expect offers(town().assets, find_arrivals(town(), 2)).map(it => (it.target, it.arrivals)) == [
    (:everything, 2),
    (:kind("texture"), 1),
    (:folder("town"), 1),
    (:folder("town/east"), 1),
    (:folder("township"), 1),
    (:asset("brick"), 1),
    (:asset("town/east/house"), 1),
    (:asset("township/hut"), 1),
    (:asset("/moss"), 0),
  ]
}

test "everything is a target even where there are no assets" {
  expect offers([], []) == [Offer { target: :everything, arrivals: 0 }]
  expect Target.everything.is_in([])
}

test "a target counts each arrival in which one of its own assets was late or missing, once" (
  sketches: List<Sketch>,
) {
  names = ["a/b/c", "a/b", "a/é/d", "ab/c", "a//e", "a"]
  var assets = from_sketches(sketches)
  for id, edit asset in assets { (asset.name, asset.kind) = (names[id], "{id % 2}") }

  catalog = Catalog(assets)
  arrivals = find_arrivals(catalog, 2)
  for offer in offers(assets, arrivals) {
    expect offer.target.is_in(assets)
    expect offer.arrivals == arrivals.count(it => {
      instants = List.filled_by(it.missing.length(), ms => it.missing.from + ms)
      offer.target.has(assets[it.id])
        or catalog.parts[it.id].any(
          part => offer.target.has(assets[part])
            and instants.any(time => not assets[part].is_loaded(time))
        )
    })
  }
}
