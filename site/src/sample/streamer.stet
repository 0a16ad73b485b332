// A toy streaming engine, which records the sample. It has the usual faults: it requests by
// distance alone, loads one thing at a time in order, and soon drops what's behind the camera.
import math { tau }
import ../files/format { AssetEntry, LoadEntry, PlaceEntry, RecordingFile, RoutePoint }
import ../rules/route { Point, Pose, turn }
import ./town { tick_ms }

const request_radius = 150.0
const keep_radius = 32.0
const linger_ms = 700
const bytes_per_ms = 52_000
const seek_ms = 12

type Streamer { assets: List<AssetEntry>, last_wanted: List<Int>, disk_free_at: Int = 0 }

pub fn record() -> RecordingFile {
  poses = town.flight()
  assets = town.assets(poses)
  var streamer = Streamer { last_wanted: List.filled(assets.size, 0), assets }
  var route = List<RoutePoint>()
  for tick, pose in poses {
    time = tick * tick_ms
    streamer.step(pose, time)
    if tick % 4 == 0 or tick == poses.size - 1 { route.push(route_point(pose, time)) }
  }

  RecordingFile {
    name: "Port Merrow (simulated sample)",
    budget: 350 << 20,
    route,
    assets: streamer.assets,
  }
}

fn route_point(pose: Pose, time: Int) -> RoutePoint {
  RoutePoint {
    time,
    x: tenths(pose.point.x),
    y: tenths(pose.point.y),
    facing: tenths(pose.facing * 360.0 / tau),
  }
}

fn tenths(number: F64) -> F64 { (number * 10.0).round() / 10.0 }

fn Streamer.step(edit self, pose: Pose, time: Int) {
  wanted = wanted_names(@assets, pose)
  for id in 0..@assets.size {
    if wanted.has(@assets[id].name) { @want(id, time) } else { @release(id, time) }
    if time > 0 and is_in_view(@assets[id], pose) { note_sighting(edit @assets[id], time) }
  }
}

fn wanted_names(assets: [AssetEntry], pose: Pose) -> Set<Text> {
  var wanted = Set<Text>()
  for _, asset in reverse assets {
    if asset.place is some(place) and is_in_range(place, pose) { wanted.add(asset.name) }
    if wanted.has(asset.name) { wanted.extend(asset.needs) }
  }

  wanted
}

fn Streamer.want(edit self, id: Int, time: Int) {
  @last_wanted[id] = time
  if @assets[id].loads.last() is some(load) and load.dropped is none { return }

  // What's wanted at the very start was loaded behind the loading screen.
  started = max(time, @disk_free_at)
  if time > 0 {
    @disk_free_at = started + seek_ms + @assets[id].bytes / bytes_per_ms
  }

  @assets[id].loads.push(LoadEntry { requested: time, started, loaded: @disk_free_at })
}

fn Streamer.release(edit self, id: Int, time: Int) {
  if time - @last_wanted[id] < linger_ms { return }
  for edit load in @assets[id].loads {
    if load.dropped is none and load.loaded is some(loaded) and loaded < time {
      load.dropped = time
    }
  }
}

// The sighting covers the tick that ends at this time.
fn note_sighting(edit asset: AssetEntry, time: Int) {
  var from = time - tick_ms
  if asset.visible.last() is some((start, end)) and end == from {
    from = start
    _ = asset.visible.pop()
  }

  asset.visible.push((from, time))
}

fn is_in_range(place: PlaceEntry, pose: Pose) -> Bool {
  (distance, angle) = sight_line(place, pose)
  distance < keep_radius or (distance < request_radius and angle < 1.35)
}

// A tall building stands out of the haze from farther away.
fn is_in_view(asset: AssetEntry, pose: Pose) -> Bool {
  place = asset.place else return false
  (distance, angle) = sight_line(place, pose)
  half_width = (place.width * 0.7).atan2(distance)
  asset.kind == "building" and distance < 90.0 + 1.5 * place.height and angle - half_width < 0.8
}

// How far away a place is, and how far it is from straight ahead.
fn sight_line(place: PlaceEntry, pose: Pose) -> (F64, F64) {
  middle = Point { x: place.x, y: place.y }
  (pose.point.distance_to(middle), turn(pose.facing, pose.point.bearing_to(middle)).abs())
}
