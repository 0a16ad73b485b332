// How much sooner an asset can be dropped, without taking anything off the screen.
import ./asset { Asset, AssetId, Load }
import ./catalog { Catalog, is_on_screen }
import ./treatment { Amount }

// Whether dropping sooner has let go of a finished load. Like an engine that follows the
// spreadsheet, this goes by the amount, and knows nothing of what's on screen.
pub spec fn is_let_go(load: Load, sooner: Int, time: Int) -> Bool {
  sooner > 0 and not load.is_never_dropped and time >= load.dropped - sooner and time >= load.loaded
}

// Whether an amount takes nothing away while the asset was on screen, by itself or as a part.
pub spec fn is_safe(assets: [Asset], id: Int, sooner: Int) -> Bool {
  asset = assets.get(id) else return true
  every load in asset.loads { is_safe_for(assets, id, load, sooner) }
}

spec fn is_safe_for(assets: [Asset], id: Int, load: Load, sooner: Int) -> Bool {
  every time in load.loaded..load.dropped {
    not (is_let_go(load, sooner, time) and is_on_screen(assets, id, time))
  }
}

// The most that's safe, up to the amount that was asked for.
pub spec fn most_safe(assets: [Asset], id: Int, asked: Int) -> Int {
  claim 0 <= result <= max(asked, 0) and is_safe(assets, id, result)
  claim every more in result + 1..=asked { not is_safe(assets, id, more) }
  decreases asked

  if asked <= 0 { return 0 }
  if is_safe(assets, id, asked) { asked } else { most_safe(assets, id, asked - 1) }
}

pub fn safe_amount(catalog: Catalog, id: AssetId, asked: Amount) -> Amount {
  require id < catalog.assets.size
  claim result == most_safe(catalog.assets, id, asked)

  if asked == 0 { return 0 }
  loads = catalog.assets[id].loads
  var amount = asked
  for done, load in loads {
    invariant every other in loads[..done] { is_safe_for(catalog.assets, id, other, amount) }

    // It has come down no further than some load required.
    invariant amount == asked or not is_safe(catalog.assets, id, amount + 1)

    if room_before_drop(catalog, id, load) is some(room) { amount = min(amount, room) }
  }

  amount
}

// How long before its drop a load was last on screen. One that never was sets no limit, since its
// drop stops where it finished.
fn room_before_drop(catalog: Catalog, id: AssetId, load: Load) -> Amount? {
  proved require id < catalog.assets.size
  claim every sooner: Int {
    is_safe_for(catalog.assets, id, load, sooner) == (sooner <= (result else sooner))
  }

  clear = catalog.on_screen[id].clear_from(load.dropped)
  if clear > load.loaded and not load.is_never_dropped { load.dropped - clear } else { none }
}
