// What's in memory, and how much of it nobody is looking at.
import ./asset { Asset, AssetId, ByteCount }
import ./catalog { Catalog, is_in_use }
import ./curve { Curve, Holding, level }
import ./spans { Ms }

// The sizes of the assets that are held at an instant.
pub spec fn held_bytes(assets: [Asset], time: Int) -> Int {
  assets.sum(asset => if asset.is_held(time) { asset.bytes } else { 0 })
}

pub fn total_curve(assets: [Asset]) -> Curve {
  claim every time: Int { level(result.steps, time) == held_bytes(assets, time) }

  Curve.of(assets.map(asset => Holding { bytes: asset.bytes, during: asset.held_spans() }))
}

// The part of the total that's in view, or is needed by something that is.
pub spec fn in_use_bytes(assets: [Asset], time: Int) -> Int {
  range_list(0, assets.size).sum(id => share_in_use(assets, id, time))
}

spec fn share_in_use(assets: [Asset], id: Int, time: Int) -> Int {
  if is_in_use(assets, id, time) and assets[id].is_held(time) { assets[id].bytes } else { 0 }
}

pub fn in_use_curve(catalog: Catalog) -> Curve {
  claim every time: Int {
    level(result.steps, time) == in_use_bytes(catalog.assets, time)
  }

  Curve.of(List.filled_by(catalog.assets.size, id => {
    asset = catalog.assets[id]
    Holding { bytes: asset.bytes, during: asset.held_spans().within(catalog.in_use[id]) }
  }))
}

// An unseen asset is used again at some time, was last used at some time, or is never used at all.
pub type Prospect = used_next(Ms) | last_used(Ms) | never_used

pub data Unseen { id: AssetId, bytes: ByteCount, prospect: Prospect }

pub spec fn is_its_prospect(assets: [Asset], id: Int, time: Int, prospect: Prospect) -> Bool {
  match prospect {
    :used_next(next) => time < next
      and is_in_use(assets, id, next)
      and every sooner in time..next { not is_in_use(assets, id, sooner) }
    :last_used(last) => last <= time
      and is_in_use(assets, id, last - 1)
      and every later: Int { later < last or not is_in_use(assets, id, later) }
    :never_used => every other: Int { not is_in_use(assets, id, other) }
  }
}

// The assets that take up memory at an instant, though nothing in view needs them.
pub fn unseen_at(catalog: Catalog, time: Int) -> List<Unseen> {
  claim result.map(unseen => Int(unseen.id)) == range_list(0, catalog.assets.size)
    .filter(id => catalog.assets[id].is_held(time) and not is_in_use(catalog.assets, id, time))
  claim every unseen in result {
    unseen.id < catalog.assets.size and unseen.bytes == catalog.assets[unseen.id].bytes
  }

  claim every unseen in result {
    is_its_prospect(catalog.assets, unseen.id, time, unseen.prospect)
  }

  claim result.sum(unseen => Int(unseen.bytes))
    == held_bytes(catalog.assets, time) - in_use_bytes(catalog.assets, time)

  var found = List<Unseen>()
  for id, asset in catalog.assets {
    invariant found.sum(unseen => Int(unseen.bytes))
      == held_bytes(catalog.assets[..id], time)
        - range_list(0, id).sum(done => share_in_use(catalog.assets, done, time))

    if asset.is_held(time) and not catalog.in_use[id].has(time) {
      found.push(Unseen { id, bytes: asset.bytes, prospect: prospect(catalog, id, time) })
    }
  }

  found
}

fn prospect(catalog: Catalog, id: AssetId, time: Int) -> Prospect {
  proved require id < catalog.assets.size and not is_in_use(catalog.assets, id, time)
  claim is_its_prospect(catalog.assets, id, time, result)

  uses = catalog.in_use[id].list
  if uses.first_where(span => span.from > time) is some(next) { return :used_next(next.from) }
  if uses.last() is some(last) { :last_used(last.to) } else { :never_used }
}
