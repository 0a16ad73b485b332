// Where an asset stands at one instant.
import ./asset { AssetId }
import ./catalog { Catalog, is_ready }

pub table Phase | label: Str {
  absent        | "Not in memory"
  queued        | "Queued"
  loading       | "Loading"
  blocked       | "Waiting on a dependency"
  ready         | "Ready"
}

pub fn phase_at(catalog: Catalog, id: AssetId, time: Int) -> Phase {
  require id < catalog.assets.size
  claim (result == :ready) == is_ready(catalog.assets, id, time)
  claim (result is :loading | :blocked | :ready) == catalog.assets[id].is_held(time)

  asset = catalog.assets[id]
  if catalog.ready[id].has(time) { return :ready }
  if asset.is_loaded(time) { return :blocked }
  if asset.is_held(time) { return :loading }
  if asset.loads.any(load => load.queued().has(time)) { :queued } else { :absent }
}
