// Turns a file into a Recording, or says what's wrong with it. Nothing is repaired by guessing,
// since a wrong guess would come out as a confident verdict.
import json
import math { tau }
import ../rules/asset { Asset, AssetId, Place }
import ../rules/catalog { Catalog }
import ../rules/recording { Recording }
import ../rules/route { Point, Pose, Route, Waypoint }
import ../rules/spans { Span, Spans }
import ./format { AssetEntry, RecordingFile, RoutePoint, Time, Unreadable }
import ./loads { read_loads }
import ./ordering

// An unknown field is refused, or a misspelled "dropped" would hold its asset forever.
pub fn read(text: Str, file_name: Str) -> Recording fails Unreadable {
  var file = json.decode_strict<RecordingFile>(text) catch error {
    fail Unreadable { reason: "{error}" }
  }

  if file.name.is_blank() { file.name = file_name }
  check(file)
}

pub fn check(file: RecordingFile) -> Recording fails Unreadable {
  route = read_route(file.route)
  times = mentioned_times(file)
  (start, end) = (times.min() else 0, times.max() else 0)
  if start >= end {
    fail Unreadable { reason: "No time passes in this recording." }
  }

  entries = ordering.needs_first(file.assets)
  var ids = Map<Text, AssetId>()
  for id, entry in entries { ids[entry.name] = id }
  assets = entries.map(entry => read_asset(entry, ids, end))
  Recording(file.name, start, end, file.budget, route, Catalog(assets))
}

fn mentioned_times(file: RecordingFile) -> List<Int> {
  var times = file.route.map(point => Int(point.time))
  for entry in file.assets {
    for (from, to) in entry.visible { times.extend([from, to]) }
    for load in entry.loads {
      for event in [some(load.requested), load.started, load.loaded, load.dropped] {
        if event is some(time) { times.push(time) }
      }
    }
  }

  times
}

fn read_route(points: [RoutePoint]) -> Route {
  if points.is_empty() {
    fail Unreadable { reason: "The route needs at least one point." }
  }

  var waypoints = List<Waypoint>(), heading = 0.0
  for index, point in points {
    here = Point { x: point.x, y: point.y }
    if points.get(index + 1) is some(next) {
      if next.time <= point.time {
        fail Unreadable {
          reason: "The route's times must rise, but {next.time} comes after {point.time}.",
        }
      }

      there = Point { x: next.x, y: next.y }
      if there != here { heading = here.bearing_to(there) }
    }

    facing = point.facing.map(degrees => degrees * tau / 360.0) else heading
    waypoints.push(Waypoint { time: point.time, pose: Pose { point: here, facing } })
  }

  Route { waypoints }
}

fn read_asset(entry: AssetEntry, ids: Map<Text, AssetId>, end: Time) -> Asset {
  if entry.visible.first_where(((from, to)) => to < from) is some((from, to)) {
    fail Unreadable {
      reason: "“{entry.name}” is visible from {from} to {to}, which runs backward.",
    }
  }

  Asset {
    name: entry.name,
    kind: entry.kind,
    bytes: entry.bytes,
    needs: entry.needs.map(need => ids.get(need) else panic("ordering found each need")),
    loads: read_loads(entry, end),
    visible: Spans.of(entry.visible.map(((from, to)) => Span { from, to })),
    place: entry.place.map(it => Place {
      x: it.x,
      y: it.y,
      width: it.width,
      depth: it.depth,
      height: it.height,
    }),
  }
}
