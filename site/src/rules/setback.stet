// A part that's dropped while its asset is already late. The wait goes on as one, but whatever
// began it isn't the whole story.
import ./asset { AssetId }
import ./spans { Span }

// `gone` runs from the drop until the part was back, or the wait was over.
pub data Setback { id: AssetId, gone: Span }
