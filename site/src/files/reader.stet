// Turns a file into a Recording, or says what's wrong with it. Nothing is repaired by guessing,
// since a wrong guess would come out as a confident verdict.
import json
import math { tau }
import ../rules/asset { Asset, AssetId, Place }
import ../rules/catalog { Catalog }
import ../rules/recording { LoadCounts, Recording }
import ../rules/route { Point, Pose, Route, Waypoint }
import ../rules/spans { Span, Spans }
import ./format { AssetEntry, RecordingFile, RoutePoint, Time, Unreadable }
import ./loads { read_loads }
import ./meaning { mentions }
import ./ordering

// An unknown field is refused, or a misspelled "dropped" would hold its asset forever.
pub fn read(text: Str, file_name: Str) -> Recording fails Unreadable {
  claim if json.decode_strict<RecordingFile>(text) returns decoded {
    if succeeds {
      has_the_assets_of(result, decoded) and has_the_bounds_of(result, decoded)
    } else {
      not meaning.is_valid(decoded)
    }
  }

  var file = json.decode_strict<RecordingFile>(text) catch error {
    fail Unreadable { reason: "{error}" }
  }

  if file.name.is_blank() { file.name = file_name }
  check(file)
}

// The asset has the entry's name, size, sightings and loads, and needs the assets that it names.
pub spec fn is_read_from(asset: Asset, entry: AssetEntry, assets: [Asset], end: Int) -> Bool {
  has_own_facts(asset, entry, end)
    and asset.needs.size == entry.needs.size
    and every at, need in asset.needs {
      need < assets.size and assets[need].name == entry.needs[at]
    }
}

spec fn has_own_facts(asset: Asset, entry: AssetEntry, end: Int) -> Bool {
  opaque

  asset.name == entry.name
    and asset.kind == entry.kind
    and asset.bytes == entry.bytes
    and loads.are_read_from(asset.loads, entry.loads, end)
    and every time: Int { asset.visible.has(time) == meaning.is_visible(entry, time) }
}

// The assets are the file's entries, one for one, in some order.
pub spec fn has_the_assets_of(recording: Recording, file: RecordingFile) -> Bool {
  any entries: List<AssetEntry> {
    is_permutation(entries, file.assets)
      and are_read_in_order(recording.catalog.assets, entries, recording.end)
  }
}

pub spec fn are_read_in_order(assets: [Asset], entries: [AssetEntry], end: Int) -> Bool {
  assets.size == entries.size
    and ordering.has_unique_names(entries)
    and every id, asset in assets { is_read_from(asset, entries[id], assets, end) }
}

// It has the file's budget, and runs from the first time that the file mentions to the last.
pub spec fn has_the_bounds_of(recording: Recording, file: RecordingFile) -> Bool {
  recording.budget == file.budget
    and mentions(file, recording.start)
    and mentions(file, recording.end)
    and every time: Int {
      if mentions(file, time) { recording.start <= time <= recording.end }
    }
}

pub fn check(file: RecordingFile) -> Recording fails Unreadable {
  claim if meaning.is_valid(file) { succeeds }
  claim if succeeds { has_the_assets_of(result, file) }
  claim if succeeds { has_the_bounds_of(result, file) }

  route = read_route(file.route)
  times = mentioned_times(file)
  (start, end) = (times.min() else 0, times.max() else 0)
  if start >= end {
    fail Unreadable { reason: "No time passes in this recording." }
  }

  if not can_be_added_up(file.assets) {
    fail Unreadable { reason: "The assets' sizes add up to more than an exabyte." }
  }

  proof is_over_by_the_last_mention(file, end)
  entries = ordering.needs_first(file.assets)
  assets = read_assets(entries, end)
  Recording(file.name, start, end, file.budget, route, Catalog(assets), count_loads(entries))
}

fn count_loads(entries: [AssetEntry]) -> LoadCounts {
  loaded = entries.flat_map(entry => entry.loads.filter(load => load.loaded is not none))
  LoadCounts { loaded: loaded.size, without_start: loaded.count(load => load.started is none) }
}

spec fn is_over_by(entry: AssetEntry, end: Int) -> Bool {
  every load in entry.loads { loads.is_over_by(load, end) }
}

proof fn is_over_by_the_last_mention(file: RecordingFile, end: Time) {
  require every time: Int {
    if mentions(file, time) { time <= end }
  }

  claim every entry in file.assets { is_over_by(entry, end) }

  prove every entry in file.assets {
    every load in entry.loads { loads.is_over_by(load, end) }
  } by {
    prove mentions(file, load.requested)
    if load.started is some(time) { prove mentions(file, time) }
    if load.loaded is some(time) { prove mentions(file, time) }
    if load.dropped is some(time) { prove mentions(file, time) }
  }
}

// No total can be more than this one, and the limit leaves the chart room to scale it.
fn can_be_added_up(entries: [AssetEntry]) -> Bool {
  claim result == meaning.has_countable_bytes(entries)

  var total = 0
  for entry in entries {
    total += entry.bytes
    if total > 1 << 60 { return false }
  }

  true
}

fn mentioned_times(file: RecordingFile) -> List<Int> {
  claim every time: Int { result.has(time) == mentions(file, time) }

  file.route.map(point => Int(point.time)) + file.assets.flat_map(entry => times_in(entry))
}

fn times_in(entry: AssetEntry) -> List<Int> {
  claim every time: Int { result.has(time) == meaning.asset_mentions(entry, time) }

  var times = List<Int>()
  for (from, to) in entry.visible { times.extend([from, to]) }
  for load in entry.loads {
    times.push(load.requested)
    if load.started is some(time) { times.push(time) }
    if load.loaded is some(time) { times.push(time) }
    if load.dropped is some(time) { times.push(time) }
  }

  times
}

fn read_route(points: [RoutePoint]) -> Route {
  claim succeeds == meaning.is_valid_route(points)

  if points.is_empty() {
    fail Unreadable { reason: "The route needs at least one point." }
  }

  var waypoints = List<Waypoint>(), heading = 0.0
  for index, point in points {
    here = Point { x: point.x, y: point.y }
    if points.get(index + 1) is some(next) {
      if next.time <= point.time {
        fail Unreadable {
          reason: "The route's times must rise, but {next.time} comes after {point.time}.",
        }
      }

      there = Point { x: next.x, y: next.y }
      if there != here { heading = here.bearing_to(there) }
    }

    facing = point.facing.map(degrees => degrees * tau / 360.0) else heading
    keeps_facing = point.facing is none and points.get(index + 1)?.facing is none
    waypoints.push(Waypoint { time: point.time, pose: Pose { point: here, facing }, keeps_facing })
  }

  Route { waypoints }
}

fn read_assets(entries: [AssetEntry], end: Time) -> List<Asset> {
  proved require ordering.has_unique_names(entries) and ordering.has_needs_first(entries)
  proved require every entry in entries { is_over_by(entry, end) }
  claim succeeds == every entry in entries { meaning.is_valid_asset(entry) }
  claim if succeeds { are_read_in_order(result, entries, end) }
  claim if succeeds {
    every id, asset in result {
      every need in asset.needs { need < id }
    }
  }

  var ids = Map<Text, AssetId>()
  for id, entry in entries {
    invariant every name, at in ids { at < id and entries[at].name == name }

    ids[entry.name] = id
  }

  entries.map(entry => read_asset(entry, ids, end))
}

fn read_asset(entry: AssetEntry, ids: Map<Text, AssetId>, end: Time) -> Asset {
  proved require is_over_by(entry, end)
  claim succeeds == meaning.is_valid_asset(entry)
  claim if succeeds {
    has_own_facts(result, entry, end) and result.name == entry.name
  }

  claim if succeeds {
    result.needs.size == entry.needs.size
      and every at, need in result.needs { ids.get(entry.needs[at]) == need }
  }

  if entry.visible.first_where(((from, to)) => to < from) is some((from, to)) {
    fail Unreadable {
      reason: "“{entry.name}” is visible from {from} to {to}, which runs backward.",
    }
  }

  Asset {
    name: entry.name,
    kind: entry.kind,
    bytes: entry.bytes,
    needs: entry.needs.map(need => ids.get(need) else panic("ordering found each need")),
    loads: read_loads(entry, end),
    visible: Spans.of(entry.visible.map(((from, to)) => Span { from, to })),
    place: entry.place.map(it => Place {
      x: it.x,
      y: it.y,
      width: it.width,
      depth: it.depth,
      height: it.height,
    }),
  }
}
