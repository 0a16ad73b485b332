// What a fix can be aimed at. A target goes by name, so that it carries over to another recording.
import ./arrivals { Arrival }
import ./asset { Asset, AssetId }
import ./catalog { Catalog, is_part }

pub type Target = everything | kind(Text) | folder(Text) | asset(Text)

pub fn Target.name(self) -> Str {
  match self {
    :everything => "everything"
    :kind(name) | :folder(name) | :asset(name) => name
  }
}

// Whether this is one of the target's own assets.
pub fn Target.has(self, asset: Asset) -> Bool {
  claim if self is :folder(folder) { result == asset.name.starts_with("{folder}/") }

  match self {
    :everything => true
    :kind(kind) => asset.kind == kind
    :folder(folder) => asset.name.strip_prefix(folder) is some(rest) and rest.starts_with("/")
    :asset(name) => asset.name == name
  }
}

pub fn Target.is_in(self, assets: [Asset]) -> Bool {
  self == :everything or assets.any(asset => @has(asset))
}

// A fix covers its target's assets, and all that they depend on.
pub spec fn is_covered(assets: [Asset], target: Target, part: Int) -> Bool {
  any id, asset in assets { target.has(asset) and is_part(assets, part, id) }
}

pub fn covered_by(catalog: Catalog, target: Target) -> Set<AssetId> {
  claim every part: AssetId { result.has(part) == is_covered(catalog.assets, target, part) }

  var covered = Set<AssetId>()
  for id, asset in catalog.assets {
    invariant every part: AssetId {
      covered.has(part) == any done in 0..id {
        target.has(catalog.assets[done]) and is_part(catalog.assets, part, done)
      }
    }

    if target.has(asset) { covered.add_all(catalog.parts[id]) }
  }

  covered
}

// A target, and how many arrivals had one of its own assets late or missing.
pub data Offer { target: Target, arrivals: Int }

// All of a recording's targets, with the most arrivals first.
pub fn offers(assets: [Asset], arrivals: [Arrival]) -> List<Offer> {
  var counts = Map<Target, Int>()
  counts[:everything] = 0
  for asset in assets {
    for target in targets_of(asset) { counts[target] = 0 }
  }

  for arrival in arrivals {
    for target in Set.of(arrival.involved().flat_map(id => targets_of(assets[id]))) {
      counts.get_or_insert(target, 0) += 1
    }
  }

  counts
    .map((target, count) => Offer { target, arrivals: count })
    .sorted_by(offer => (-offer.arrivals, tie_order(offer.target), offer.target.name()))
}

// A kind or a folder with no name isn't one.
fn targets_of(asset: Asset) -> List<Target> {
  var targets: List<Target> = [:everything, :asset(asset.name)]
  if not asset.kind.is_empty() { targets.push(:kind(asset.kind)) }
  for at, byte in asset.name.bytes {
    if byte == '/' and at > 0 { targets.push(:folder(asset.name.first_bytes(at))) }
  }

  targets
}

fn tie_order(target: Target) -> Int {
  match target {
    :everything => 0
    :kind(_) => 1
    :folder(_) => 2
    :asset(_) => 3
  }
}
