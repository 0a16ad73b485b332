// A part that's dropped while its asset is already late. The wait goes on as one, but whatever
// began it isn't the whole story.
import ./asset { Asset, AssetId }
import ./catalog { Catalog, is_part }
import ./spans { Span, Spans, covers }

// `gone` runs from the drop until the part was back, or the wait was over.
pub data Setback { id: AssetId, gone: Span }

// Whether the asset is missing at this instant of a wait, after it had been there during it.
pub spec fn is_gone(asset: Asset, wait: Span, time: Int) -> Bool {
  wait.has(time) and not asset.is_loaded(time) and any load in asset.loads {
    load.loaded < load.dropped and wait.from < load.dropped <= time
  }
}

pub spec fn is_set_back(setbacks: [Setback], part: Int, time: Int) -> Bool {
  any setback in setbacks { setback.id == part and setback.gone.has(time) }
}

pub spec fn lists_each_setback(assets: [Asset], id: Int, wait: Span, setbacks: [Setback]) -> Bool {
  every part, asset in assets {
    every time: Int {
      is_set_back(setbacks, part, time)
        == (is_part(assets, part, id) and is_gone(asset, wait, time))
    }
  }
}

// The setbacks in one asset's wait, earliest first.
pub fn find_setbacks(catalog: Catalog, id: AssetId, wait: Span) -> List<Setback> {
  require id < catalog.assets.size
  claim lists_each_setback(catalog.assets, id, wait, result)

  var found = List<Setback>()
  parts = catalog.parts[id]
  for part in parts {
    invariant every other: AssetId {
      every time: Int {
        is_set_back(found, other, time)
          == (parts.has(other)
            and not _rest.has(other)
            and is_gone(catalog.assets[other], wait, time))
      }
    }

    found.append(times_gone(catalog.assets[part], wait).map(gone => Setback { id: part, gone }))
  }

  found.sorted_by(setback => setback.gone.from)
}

fn times_gone(asset: Asset, wait: Span) -> List<Span> {
  claim every time: Int { covers(result, time) == is_gone(asset, wait, time) }

  first = asset.loads.first_where(it => it.is_finished() and wait.from < it.dropped < wait.to)
    else return []
  Spans.of([Span { from: first.dropped, to: wait.to }]).without(asset.loaded_spans()).list
}
