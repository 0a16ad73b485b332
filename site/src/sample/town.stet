// Port Merrow, the made-up town of the sample recording, and a flight through it.
import random
import ../files/format { AssetEntry, PlaceEntry }
import ../rules/route { Point, Pose, turn }

pub const tick_ms = 50
const megabyte = 1 << 20
const lot_width = 30.0

// The camera steers toward each of these in turn, at so many meters a second. It doubles back at
// the citadel, which catches the streamer out.
const legs: List<(F64, F64, F64)> = [
  (240.0, 0.0, 22.0),
  (240.0, 180.0, 20.0),
  (630.0, 180.0, 30.0),
  (510.0, 180.0, 15.0),
  (510.0, 30.0, 20.0),
  (720.0, 30.0, 24.0),
]

table District | building: Str | surface: Str | tallest: Int | largest_megabytes: Int {
  harbor       | "warehouse"   | "brick"      | 16           | 7
  market       | "arcade"      | "stucco"     | 44           | 15
  citadel      | "barracks"    | "granite"    | 28           | 9
  gardens      | "villa"       | "timber"     | 18           | 6
}

fn district_at(point: Point) -> District {
  if point.x < 390.0 {
    if point.y < 75.0 { :harbor } else { :market }
  } else if point.y > 105.0 {
    :citadel
  } else {
    :gardens
  }
}

// The camera's pose at each tick.
pub fn flight() -> List<Pose> {
  seconds = F64(tick_ms) / 1000.0
  most_turn = 2.2 * seconds
  var pose = Pose { point: Point { x: 0.0, y: 0.0 }, facing: 0.0 }
  var poses: List<Pose> = [pose]
  for (x, y, speed) in legs {
    goal = Point { x, y }
    while pose.point.distance_to(goal) > 16.0 {
      facing =
        pose.facing + turn(pose.facing, pose.point.bearing_to(goal)).clamp(-most_turn, most_turn)
      pose = Pose { point: pose.point.moved(facing, speed * seconds), facing }
      poses.push(pose)
    }
  }

  poses
}

// Everything in the town, with nothing loaded or seen yet. Each asset follows those that it needs.
pub fn assets(poses: [Pose]) -> List<AssetEntry> {
  District.all.flat_map(district => surfaces(district))
    + landmarks()
    + interiors()
    + buildings(poses)
}

fn surfaces(district: District) -> List<AssetEntry> {
  stem = "{district.name}/{district.surface}"
  color = AssetEntry { name: "{stem}_color", kind: "texture", bytes: 43 * megabyte }
  normals = AssetEntry { name: "{stem}_normals", kind: "texture", bytes: 21 * megabyte }
  [
    color,
    normals,
    AssetEntry { name: stem, kind: "material", bytes: 96_000, needs: [color.name, normals.name] },
  ]
}

fn landmarks() -> List<AssetEntry> {
  landmark("market/clock_tower", 225.0, 255.0, height: 64.0)
    + landmark("citadel/keep", 690.0, 185.0, height: 72.0)
    + landmark("gardens/lighthouse", 790.0, 45.0, height: 58.0)
}

fn landmark(name: Str, x: F64, y: F64, height: F64 = 0.0) -> List<AssetEntry> {
  texture = AssetEntry { name: "{name}_facade", kind: "texture", bytes: 32 * megabyte }
  place = PlaceEntry { x, y, width: 20.0, depth: 20.0, height }
  [
    texture,
    AssetEntry { name, kind: "building", bytes: 18 * megabyte, needs: [texture.name], place },
  ]
}

// These are streamed in as the camera passes, though it never goes inside.
fn interiors() -> List<AssetEntry> {
  [
    interior("harbor/smugglers_cellar", 150.0, -75.0, 38),
    interior("market/bathhouse_interior", 165.0, 135.0, 58),
    interior("market/catacombs", 315.0, 105.0, 71),
    interior("citadel/dungeon", 585.0, 255.0, 44),
  ]
}

fn interior(name: Str, x: F64, y: F64, megabytes: Int) -> AssetEntry {
  place = PlaceEntry { x, y, width: 24.0, depth: 24.0, height: 4.0 }
  AssetEntry { name, kind: "interior", bytes: megabytes * megabyte, place }
}

// A building stands on each lot that's beside the road.
fn buildings(poses: [Pose]) -> List<AssetEntry> {
  var dice = random.new(7), built = List<AssetEntry>()
  for column in 0..25 {
    for row in -1..=7 {
      lot = Point { x: F64(column) * lot_width, y: F64(row) * lot_width }
      if not poses.any(pose => pose.point.distance_to(lot) < 44.0) { continue }
      if poses.any(pose => pose.point.distance_to(lot) < 20.0) { continue }
      if lot.x > 660.0 and lot.y > 105.0 { continue }  // The keep stands here.
      district = district_at(lot)
      number = built.count(other => other.name.starts_with(district.name)) + 1
      built.push(building(district, number, lot, edit dice))
    }
  }

  built
}

fn building(district: District, number: Int, lot: Point, edit dice: random.Rng) -> AssetEntry {
  (width, depth) = (F64(17 + dice.below(9)), F64(17 + dice.below(9)))
  height = F64(8 + dice.below(district.tallest - 7))
  AssetEntry {
    name: "{district.name}/{district.building}_{number.zero_pad(2)}",
    kind: "building",
    bytes: 2 * megabyte + dice.below((district.largest_megabytes - 2) * megabyte),
    needs: ["{district.name}/{district.surface}"],
    place: PlaceEntry { x: lot.x, y: lot.y, width, depth, height },
  }
}
