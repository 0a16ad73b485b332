// What else was loading while a request waited in the queue.
import ./asset { Asset, AssetId }
import ./spans { Span }

// Another asset, and how much of a wait it spent loading. If a start wasn't recorded, it may have
// spent some of that in the queue.
pub data Rival { id: AssetId, overlap: Int, may_be_less: Bool = false }

// The assets that were loading during a wait, longest first.
pub fn loading_during(assets: [Asset], wait: Span) -> List<Rival> {
  var rivals = List<Rival>()
  for id, asset in assets {
    overlap = asset.loads.sum(load => load.loading().overlap(wait).length())
    if overlap == 0 { continue }
    may_be_less =
      asset.loads.any(load => load.is_start_assumed and load.loading().overlap(wait).length() > 0)
    rivals.push(Rival { id, overlap, may_be_less })
  }

  rivals.sorted_by(rival => -rival.overlap)
}
