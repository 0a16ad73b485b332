// How the page names a target, and finds one from a few letters.
import unicode
import ../rules/targets { Offer, Target }

const most_listed = 100

pub fn label(target: Target) -> Text {
  match target {
    :everything => "Everything"
    :kind(kind) => "Kind: {kind}"
    :folder(folder) => "Folder: {folder}"
    :asset(asset) => "Asset: {asset}"
  }
}

// The matches to list, in the order of the offers, and how many more there are.
pub data Matches { listed: List<Offer> = [], left_out: Int = 0 }

// A target whose whole name is typed is always listed, so that every one can be reached.
pub fn search(offers: [Offer], typed: Str) -> Matches {
  words = unicode.lower(typed.trim())
  var matches = Matches {}
  for offer in offers {
    if not words.is_empty() and not is_match(offer.target, words) { continue }
    if matches.listed.size < most_listed or offer.target.name() == typed {
      matches.listed.push(offer)
    } else {
      matches.left_out += 1
    }
  }

  matches
}

fn is_match(target: Target, words: Str) -> Bool {
  unicode.lower(target.name()).contains(words) or unicode.lower(label(target)).starts_with(words)
}
