// Which lifelines are listed, and in what order.
import unicode
import ../rules/asset { Asset, AssetId }
import ../rules/spans { end_of_time }
import ./session

pub table Scope | label: Str {
  every_asset   | "All"
  late          | "Late"
  never_seen    | "Never seen"
}

pub var scope = Scope.every_asset
pub var search = ""

// In the order that they first turn up, the lifelines run down the page as the route does.
live ordered: List<AssetId> = List
  .filled_by(session.recording.catalog.assets.size, id => AssetId(id))
  .sorted_by(id => first_mention(session.recording.asset(id)))

live late_ids = Set.of(session.arrivals.flat_map(arrival => arrival.involved()))

pub live listed = @ordered.filter(id => is_in_scope(id) and matches(session.recording.asset(id)))

pub fn set_scope(chosen: Scope) { @scope = chosen }

pub fn set_search(text: Str) { @search = text }

pub fn list_all() { (@scope, @search) = (:every_asset, "") }

fn first_mention(asset: Asset) -> Int {
  min(
    asset.loads.first()?.requested else end_of_time,
    asset.visible.list.first()?.from else end_of_time,
  )
}

fn is_in_scope(id: AssetId) -> Bool {
  match @scope {
    :every_asset => true
    :late => @late_ids.has(id)
    :never_seen => session.recording.catalog.in_use[id].is_empty()
  }
}

fn matches(asset: Asset) -> Bool {
  @search.is_blank()
    or unicode.lower("{asset.name} {asset.kind}").contains(unicode.lower(@search.trim()))
}
