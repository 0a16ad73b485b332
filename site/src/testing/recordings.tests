// The one way in which the page tests write a small recording.
import ../files/format { AssetEntry, LoadEntry, PlaceEntry, RecordingFile, RoutePoint, Time }

// A load is written as "requested/started/loaded/dropped", with a dash for what's left out.
fn load(written: Str) -> LoadEntry {
  [requested, started, loaded, dropped] =
    written.split('/').list() else panic("a load has four events")

  LoadEntry {
    requested: time_of(requested) else panic("a load has a request"),
    started: time_of(started),
    loaded: time_of(loaded),
    dropped: time_of(dropped),
  }
}

fn time_of(event: Str) -> Time? {
  if event == "-" { return none }
  Time(event.to_int() else panic("an event is a time or a dash"))
}

pub fn asset(
  name: Str,
  loads: [Str],
  mebibytes: Int = 1,
  kind: Str = "",
  needs: [Str] = [],
  visible: [(Time, Time)] = [],
  place: PlaceEntry? = none,
) -> AssetEntry {
  AssetEntry {
    name,
    kind,
    bytes: mebibytes << 20,
    needs: needs.map(need => "{need}"),
    place,
    loads: loads.map(load),
    visible,
  }
}

pub const in_view: List<(Time, Time)> = [(10_000, 20_000)]

// It takes 1 MiB, and is in view from 10 s until 20 s.
pub fn house(loads: [Str], needs: [Str] = []) -> AssetEntry {
  asset("house", loads, needs: needs, visible: in_view)
}

pub fn place_at(x: Int, y: Int) -> PlaceEntry { PlaceEntry { x: F64(x), y: F64(y) } }

// Each stop is a time, and the camera's x and y then.
pub fn route_through(stops: [(Time, Int, Int)]) -> List<RoutePoint> {
  stops.map(((time, x, y)) => RoutePoint { time, x: F64(x), y: F64(y) })
}

// The camera goes east for a minute, at 10 m a second.
pub fn minute_of(assets: [AssetEntry], budget_mebibytes: Int? = none) -> RecordingFile {
  RecordingFile {
    budget: budget_mebibytes.map(size => size << 20),
    route: route_through([(0, 0, 0), (60_000, 600, 0)]),
    assets,
  }
}

// Each of these makes a copy that differs in one field of one asset, which has to be there.

pub fn with_loads(take file: RecordingFile, name: Str, loads: [Str]) -> RecordingFile {
  named(edit file, name).loads = loads.map(load)
  file
}

pub fn with_needs(take file: RecordingFile, name: Str, needs: [Str]) -> RecordingFile {
  named(edit file, name).needs = needs.map(need => "{need}")
  file
}

pub fn with_visible(take file: RecordingFile, name: Str, visible: [(Time, Time)]) -> RecordingFile {
  named(edit file, name).visible = visible
  file
}

pub fn with_place(take file: RecordingFile, name: Str, place: PlaceEntry) -> RecordingFile {
  named(edit file, name).place = place
  file
}

fn named(file: RecordingFile, name: Str) -> edit AssetEntry {
  file.assets[file.assets.find_where(it => it.name == name) else panic("no asset has that name")]
}
