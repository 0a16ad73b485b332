const route_json = `"route": [{"time": 0, "x": 0, "y": 0}, {"time": 100, "x": 0, "y": 50}]`

fn with_assets(assets: Str) -> Text { "\{{route_json}, \"assets\": [{assets}]}" }

fn complaint(text: Str) -> Text {
  _ = read(text, "run.json") catch error { return error.reason }
  "It was read."
}

fn loads_of(loads: Str) -> List<(Int, Int, Int, Int)> {
  recording = read(with_assets(`{"name": "a", "bytes": 1, "loads": [` + loads + "]}"), "run.json")
  recording.asset(0).loads
    .map(it => (Int(it.requested), Int(it.started), Int(it.loaded), Int(it.dropped)))
}

test "events that are left out are read as never having happened" {
  expect loads_of(`{"requested": 1, "started": 2, "loaded": 3}`) == [(1, 2, 3, 101)]
  expect loads_of(`{"requested": 1, "loaded": 3, "dropped": 4}`) == [(1, 1, 3, 4)]
  expect loads_of(`{"requested": 1, "dropped": 4}`) == [(1, 4, 4, 4)]
  expect loads_of(`{"requested": 1, "started": 2, "dropped": 4}`) == [(1, 2, 4, 4)]
  expect loads_of(`{"requested": 1}`) == [(1, 101, 101, 101)]
}

test "loads may be listed in any order" {
  expect loads_of(`{"requested": 4}, {"requested": 1, "dropped": 4}`)
    == [(1, 4, 4, 4), (4, 101, 101, 101)]
}

test "an asset may be listed before what it needs, and name it twice" {
  text = with_assets(`{"name": "a", "bytes": 1, "needs": ["b", "b"]}, {"name": "b", "bytes": 2}`)
  assets = read(text, "run.json").catalog.assets
  expect assets.map(asset => asset.name) == ["b", "a"] and assets[1].needs == [0, 0]
}

test "a recording runs from its first time to its last, and takes the file's name" {
  recording = read(
    `{"route": [{"time": 50, "x": 0, "y": 0}], "assets": [{"name": "a", "bytes": 1, "loads": [{"requested": 20}], "visible": [[60, 900]]}]}`,
    "run.json",
  )
  expect (recording.name, recording.start, recording.end) == ("run.json", 20, 900)
}

test "the camera faces the way that it's going" {
  expect read(with_assets(""), "run.json").route.pose_at(100).facing.sin() > 0.999
}

test "a facing is in degrees from the east, and a camera that stops keeps looking the same way" {
  route = read(
    `{"route": [{"time": 0, "x": 3, "y": 4, "facing": 270}, {"time": 1, "x": 3, "y": 5}, {"time": 2, "x": 2, "y": 5}, {"time": 3, "x": 2, "y": 5}], "assets": []}`,
    "run.json",
  ).route
  expect route.pose_at(0).point == Point { x: 3.0, y: 4.0 }
  expect [0, 1, 2, 3].map(time => (route.pose_at(time).facing * 360.0 / tau).to_fixed(0))
    == ["270", "180", "180", "180"]
}

test "the camera turns evenly to and from a facing that's given" {
  route = read(
    `{"route": [{"time": 0, "x": 0, "y": 0}, {"time": 2, "x": 1, "y": 0, "facing": 90}, {"time": 4, "x": 2, "y": 0}], "assets": []}`,
    "run.json",
  ).route
  expect [0, 1, 2, 3, 4].map(time => (route.pose_at(time).facing * 360.0 / tau).to_fixed(0))
    == ["0", "45", "90", "45", "0"]
}

test "with no facings, the camera looks along each step that it takes" (stops: List<(i8, i8)>) {
  corners = [(i8(0), i8(0)), (i8(1), i8(0))] + stops
  points = List.filled_by(corners.size, n => RoutePoint {
    time: n * 4,
    x: F64(corners[n].0),
    y: F64(corners[n].1),
  })

  route = check(RecordingFile { route: points, assets: [] }).route
  for time in 0..corners.size * 4 {
    (pose, next) = (route.pose_at(time), route.pose_at(time + 1).point)
    expect pose.point.moved(pose.facing, pose.point.distance_to(next)).distance_to(next) < 1e-6
  }
}

test "a place keeps each of its measures, and those that are left out are 10" {
  full = `{"name": "a", "bytes": 1, "place": {"x": 1, "y": 2, "width": 3, "depth": 4, "height": 5}}`
  plain = `{"name": "b", "bytes": 1, "place": {"x": 6, "y": 7}}`
  expect read(with_assets("{full}, {plain}"), "run.json").catalog.assets.filter_map(it => it.place)
    == [
      Place { x: 1.0, y: 2.0, width: 3.0, depth: 4.0, height: 5.0 },
      Place { x: 6.0, y: 7.0, width: 10.0, depth: 10.0, height: 10.0 },
    ]
}

test "a loop is named, without the assets that only lead to it" {
  expect complaint(
    with_assets(
      `{"name": "a", "bytes": 1, "needs": ["b"]}, {"name": "b", "bytes": 1, "needs": ["c"]}, {"name": "c", "bytes": 1, "needs": ["b"]}`
    )
  ) == "These assets need each other in a loop: “b” → “c” → “b”."
}

// Assets from a0 on, which each need the next, and the last of which needs a0.
fn with_loop_of(count: Int) -> Text {
  assets = List.filled_by(
    count,
    n => "\{\"name\": \"a{n}\", \"bytes\": 1, \"needs\": [\"a{(n + 1) % count}\"]}",
  )
  with_assets(assets.join(", "))
}

test "a loop of ten is named in full, and a longer one by its first ten and its length" {
  ten = "These assets need each other in a loop: "
    + "“a0” → “a1” → “a2” → “a3” → “a4” → “a5” → “a6” → “a7” → “a8” → “a9”"
  expect complaint(with_loop_of(10)) == "{ten} → “a0”."
  expect complaint(with_loop_of(2000)) == "{ten}, and so on. The loop has 2,000 assets."
}

test "each mistake in an asset is refused by name" {
  expect complaint(with_assets(`{"name": "a", "bytes": 1}, {"name": "a", "bytes": 2}`))
    == "Two assets are named “a”."
  expect complaint(with_assets(`{"name": "a", "bytes": 1, "needs": ["z"]}`))
    == "“a” needs “z”, which isn't in the recording."
  expect complaint(with_assets(`{"name": "a", "bytes": 1, "visible": [[5, 4]]}`))
    == "“a” is visible from 5 to 4, which runs backward."
  expect complaint(
    with_assets(`{"name": "a", "bytes": 1, "loads": [{"requested": 5, "loaded": 4}]}`)
  ) == "“a” has a request at 5 whose times aren't in the order requested, started, loaded, dropped."
  expect complaint(
    with_assets(`{"name": "a", "bytes": 1, "loads": [{"requested": 5}, {"requested": 9}]}`)
  ) == "“a” is requested at 9, before its request at 5 was dropped."
  expect complaint(with_assets(`{"name": "a", "bytes": -1}`)).contains("assets[0].bytes")
  expect complaint(
    with_assets(`{"name": "a", "bytes": 1, "loads": [{"requested": 5, "droped": 9}]}`)
  ).contains("droped")
}

test "a route has to have points, in order, and take some time" {
  expect complaint(`{"route": [], "assets": []}`) == "The route needs at least one point."
  expect complaint(`{"route": [{"time": 5, "x": 0, "y": 0}], "assets": []}`)
    == "No time passes in this recording."
  expect complaint(
    `{"route": [{"time": 5, "x": 0, "y": 0}, {"time": 5, "x": 1, "y": 0}], "assets": []}`
  ) == "The route's times must rise, but 5 comes after 5."
}

type Few = Int where 0 <= it <= 3

test "any file is read or refused, and never panics" (file: RecordingFile) {
  _ = check(file) catch _ { return }
}

test "dependencies survive the reordering, unless they loop" (needs: [List<Few>; 4]) {
  assets = List.filled_by(4, n => AssetEntry {
    name: "{n}",
    bytes: n,
    needs: needs[n].map(need => "{need}"),
  })

  route: List<RoutePoint> = [
    RoutePoint { time: 0, x: 0.0, y: 0.0 },
    RoutePoint { time: 1, x: 0.0, y: 0.0 },
  ]
  recording = check(RecordingFile { route, assets }) catch error {
    expect error.reason.contains("in a loop")
    return
  }

  expect recording.catalog.assets.size == 4
  for asset in recording.catalog.assets {
    expect asset.needs.map(need => recording.asset(need).name) == assets[asset.bytes].needs
  }
}
