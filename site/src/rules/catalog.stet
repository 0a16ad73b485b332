// A recording's assets, with what follows from their dependencies: when each one is ready, when
// it's in use, and when it's on screen.
import ./asset { Asset, AssetId }
import ./spans { Span, Spans, covers }

// Each asset comes after those that it needs, which rules out a loop.
pub fn needs_come_first(assets: [Asset]) -> Bool {
  claim result == every id, asset in assets {
    every need in asset.needs { need < id }
  }

  for id, asset in assets {
    if asset.needs.any(need => need >= id) { return false }
  }

  true
}

// Whether `part` is the asset itself, or something that it needs, however indirectly.
pub spec fn is_part(assets: [Asset], part: Int, id: Int) -> Bool {
  claim if result { 0 <= part <= id < assets.size }
  decreases id

  if not 0 <= id < assets.size { return false }
  part == id or any need in assets[id].needs { need < id and is_part(assets, part, need) }
}

// An asset is ready when it's loaded, and so is everything that it depends on.
pub spec fn is_ready(assets: [Asset], id: Int, time: Int) -> Bool {
  every part, asset in assets {
    if is_part(assets, part, id) { asset.is_loaded(time) }
  }
}

pub type Catalog {
  pub readonly assets: List<Asset>,
  pub readonly parts: List<Set<AssetId>>,
  pub readonly ready: List<Spans>,
  // When the asset is visible, or something that depends on it is. Nobody sees a texture by itself.
  pub readonly in_use: List<Spans>,
  // When the asset is visible and ready, or something that depends on it is.
  pub readonly on_screen: List<Spans>,
}
  claim @parts.size == @assets.size and @ready.size == @assets.size and @in_use.size == @assets.size
  claim @on_screen.size == @assets.size
  claim every id, asset in @assets {
    every need in asset.needs { need < id }
  }
  claim every id, parts in @parts {
    every part: AssetId { parts.has(part) == is_part(@assets, part, id) }
  }
  claim every id, ready in @ready {
    every time: Int { ready.has(time) == is_ready(@assets, id, time) }
  }
  claim every part, in_use in @in_use {
    every time: Int { in_use.has(time) == is_in_use(@assets, part, time) }
  }
  claim every part, on_screen in @on_screen {
    every time: Int { on_screen.has(time) == is_on_screen(@assets, part, time) }
  }

pub spec fn is_in_use(assets: [Asset], part: Int, time: Int) -> Bool {
  any id, asset in assets { is_part(assets, part, id) and asset.visible.has(time) }
}

pub spec fn is_on_screen(assets: [Asset], part: Int, time: Int) -> Bool {
  any id, asset in assets {
    is_part(assets, part, id) and asset.visible.has(time) and is_ready(assets, id, time)
  }
}

pub fn Catalog.new(take assets: List<Asset>) -> Catalog {
  require needs_come_first(assets)
  claim identical(result.assets, old assets)

  parts = find_parts(assets)
  ready = find_ready(assets)
  visible = assets.map(asset => asset.visible)
  drawn = List.filled_by(assets.size, id => visible[id].within(ready[id]))
  Catalog {
    in_use: share_with_parts(visible, parts),
    on_screen: share_with_parts(drawn, parts),
    ready,
    parts,
    assets,
  }
}

// The brief's rule, in its own words, about the very spans that the page draws.
pub proof fn ready_only_when_its_needs_are(catalog: Catalog, id: AssetId, time: Int) {
  require id < catalog.assets.size
  claim catalog.ready[id].has(time)
    == (catalog.assets[id].is_loaded(time)
      and every need in catalog.assets[id].needs { catalog.ready[need].has(time) })
}

fn find_parts(assets: [Asset]) -> List<Set<AssetId>> {
  proved require every id, asset in assets {
    every need in asset.needs { need < id }
  }

  claim result.size == assets.size
  claim every id, parts in result {
    every part: AssetId { parts.has(part) == is_part(assets, part, id) }
  }

  var found = List<Set<AssetId>>()
  for id, asset in assets {
    invariant found.size == id

    var parts = Set<AssetId>()
    parts.add(id)
    for done, need in asset.needs {
      invariant every part: AssetId {
        parts.has(part)
          == (part == id or any other in asset.needs[..done] { found[other].has(part) })
      }

      parts.add_all(found[need])
    }

    found.push(parts)
  }

  found
}

fn find_ready(assets: [Asset]) -> List<Spans> {
  proved require every id, asset in assets {
    every need in asset.needs { need < id }
  }

  claim result.size == assets.size
  claim every id, ready in result {
    every time: Int { ready.has(time) == is_ready(assets, id, time) }
  }

  var found = List<Spans>()
  for id, asset in assets {
    invariant found.size == id

    // An asset's needs come before it, so their spans are already right.
    invariant every earlier, ready in found {
      every time: Int { ready.has(time) == is_ready(assets, earlier, time) }
    }

    var ready = asset.loaded_spans()
    for done, need in asset.needs {
      invariant every time: Int {
        ready.has(time)
          == (asset.is_loaded(time)
            and every other in asset.needs[..done] { found[other].has(time) })
      }

      ready = ready.within(found[need])
    }

    found.push(ready)
  }

  found
}

// Gives each asset its own times, and those of all that depend on it.
fn share_with_parts(times: [Spans], parts: [Set<AssetId>]) -> List<Spans> {
  proved require parts.size == times.size
  proved require every own in parts {
    every part in own { part < times.size }
  }

  claim result.size == times.size
  claim every part, shared in result {
    every time: Int {
      shared.has(time) == any id, spans in times { parts[id].has(part) and spans.has(time) }
    }
  }

  var found = List.filled(times.size, List<Span>())
  for id, spans in times {
    invariant found.size == times.size
    invariant every part, list in found {
      every time: Int {
        covers(list, time) == any user in 0..id { parts[user].has(part) and times[user].has(time) }
      }
    }

    own = parts[id]
    spec before = found
    for part in own {
      invariant found.size == times.size
      invariant every other, list in found {
        every time: Int {
          covers(list, time)
            == (covers(before[other], time)
              or (own.has(other) and not _rest.has(other) and spans.has(time)))
        }
      }

      found[part].extend(spans.list)
    }
  }

  found.map(list => Spans.of(list))
}
