// How much sooner an asset can be dropped, without taking anything off the screen.
import ./asset { Asset, Load }
import ./catalog { is_on_screen }

// Whether dropping sooner has let go of a finished load. Like an engine that follows the
// spreadsheet, this goes by the amount, and knows nothing of what's on screen.
pub spec fn is_let_go(load: Load, sooner: Int, time: Int) -> Bool {
  sooner > 0 and not load.is_never_dropped and time >= load.dropped - sooner and time >= load.loaded
}

// Whether an amount takes nothing away while the asset was on screen, by itself or as a part.
pub spec fn is_safe(assets: [Asset], id: Int, sooner: Int) -> Bool {
  every load in assets[id].loads {
    every time in load.loaded..load.dropped {
      not (is_let_go(load, sooner, time) and is_on_screen(assets, id, time))
    }
  }
}
