// How early a request needed to be, and what it was waiting behind.
import ./asset { Asset, AssetId, Load }
import ./spans { Span }

// The latest that this load could have been requested, if it waited and took as long as it did.
// It's negative if that's before the recording began.
pub fn latest_request(load: Load, needed: Int) -> Int {
  claim result + (load.started - load.requested) + (load.loaded - load.started) == needed

  needed - (load.loaded - load.requested)
}

// Another asset, and how much of a wait it spent loading.
pub data Rival { id: AssetId, overlap: Int }

// The assets that were loading during a wait, longest first.
pub fn loading_during(assets: [Asset], wait: Span) -> List<Rival> {
  var rivals = List<Rival>()
  for id, asset in assets {
    overlap = asset.loads.sum(load => load.loading().overlap(wait).length())
    if overlap > 0 { rivals.push(Rival { id, overlap }) }
  }

  rivals.sorted_by(rival => -rival.overlap)
}
