// The brief's three rules, about the file's own entries. Each starts from what `reader.check`
// claims.
import ../rules/arrivals { Arrival, is_fair }
import ../rules/asset { Asset, AssetId }
import ../rules/blame { is_loaded_without_queue }
import ../rules/catalog { is_part, ready_only_when_its_needs_are }
import ../rules/memory { held_bytes }
import ../rules/recording { Recording }
import ../rules/spans { Ms }
import ./format { AssetEntry, RecordingFile }
import ./meaning
import ./reader { are_read_in_order, has_the_assets_of, is_read_from }

pub proof fn memory_total_is_the_files(recording: Recording, file: RecordingFile, time: Ms) {
  require has_the_assets_of(recording, file) and time <= recording.end
  claim recording.memory_at(time) == meaning.held_bytes(file.assets, time)

  assets = recording.catalog.assets
  prove every entries: List<AssetEntry> {
    if is_permutation(entries, file.assets) and are_read_in_order(assets, entries, recording.end) {
      held_bytes(assets, time) == meaning.held_bytes(file.assets, time)
    }
  } by {
    totals_agree(assets, entries, recording.end, time, assets.size)
  }
}

pub proof fn readiness_is_the_files(
  recording: Recording,
  file: RecordingFile,
  position: Size,
  id: AssetId,
  time: Ms,
) {
  require has_the_assets_of(recording, file) and time <= recording.end
  require position < file.assets.size and id < recording.catalog.assets.size
  require recording.catalog.assets[id].name == file.assets[position].name
  claim recording.catalog.ready[id].has(time)
    == (meaning.is_loaded(file.assets[position], time)
      and every need in file.assets[position].needs { is_ready_by_name(recording, need, time) })

  namesakes_match(recording, file, position, id)
  instants_agree(
    recording.catalog.assets[id],
    file.assets[position],
    recording.catalog.assets,
    recording.end,
    time,
  )
  ready_only_when_its_needs_are(recording.catalog, id, time)
}

spec fn is_ready_by_name(recording: Recording, name: Str, time: Int) -> Bool {
  any id, asset in recording.catalog.assets {
    asset.name == name and recording.catalog.ready[id].has(time)
  }
}

pub proof fn queue_is_blamed_by_the_file(
  recording: Recording,
  file: RecordingFile,
  arrival: Arrival,
  grace: Ms,
  position: Size,
  part: AssetId,
) {
  require has_the_assets_of(recording, file) and arrival.missing.from <= recording.end
  require is_fair(recording.catalog.assets, arrival, grace) and arrival.cause() == :queue
  require position < file.assets.size and is_part(recording.catalog.assets, part, arrival.id)
  require recording.catalog.assets[part].name == file.assets[position].name
  claim meaning.is_loaded_without_queue(file.assets[position], arrival.missing.from)

  instants_agree(
    recording.catalog.assets[part],
    file.assets[position],
    recording.catalog.assets,
    recording.end,
    arrival.missing.from,
  )
}

// An asset is read from the entry that has its name, and no other asset has that name.
proof fn namesakes_match(recording: Recording, file: RecordingFile, position: Size, id: AssetId) {
  require has_the_assets_of(recording, file)
  require position < file.assets.size and id < recording.catalog.assets.size
  require recording.catalog.assets[id].name == file.assets[position].name
  claim is_read_from(
    recording.catalog.assets[id],
    file.assets[position],
    recording.catalog.assets,
    recording.end,
  )
  claim every later, asset in recording.catalog.assets {
    every earlier in 0..later { recording.catalog.assets[earlier].name != asset.name }
  }
}

proof fn instants_agree(asset: Asset, entry: AssetEntry, assets: [Asset], end: Int, time: Ms) {
  require is_read_from(asset, entry, assets, end) and time <= end
  claim asset.is_held(time) == meaning.is_held(entry, time)
  claim asset.is_loaded(time) == meaning.is_loaded(entry, time)
  claim is_loaded_without_queue(asset, time) == meaning.is_loaded_without_queue(entry, time)
}

proof fn totals_agree(assets: [Asset], entries: [AssetEntry], end: Int, time: Ms, count: Int) {
  require are_read_in_order(assets, entries, end) and time <= end and 0 <= count <= assets.size
  claim held_bytes(assets[..count], time) == meaning.held_bytes(entries[..count], time)
  decreases count

  if count > 0 {
    totals_agree(assets, entries, end, time, count - 1)
    instants_agree(assets[count - 1], entries[count - 1], assets, end, time)
  }
}
