// The worlds of the slow model, and what's so in one at an instant.
//
// The tests in this folder follow the whole way from a file's text to the figures that are shown,
// and compare those with a slow model of README.md. The model shares no code with the reader or the
// rules. The text is written by hand, so that it also covers the JSON, where the proofs stop.
import random

pub const last_instant = 59
pub const grace = 3

// This stands for the time of an event that never happened.
pub const never_ms = 1000

// A trip whose start is left out of the file counts as having started when it was requested.
pub data Trip { requested: Int, started: Int, loaded: Int, dropped: Int, lacks_start: Bool = false }
pub data Thing { bytes: Int, needs: List<Int>, trips: List<Trip>, sightings: List<(Int, Int)> }

// Five assets, with so few milliseconds between them that their events often coincide.
pub fn make_world(edit rng: random.Rng) -> List<Thing> {
  var world = List<Thing>()
  for number in 0..5 {
    var thing = Thing { bytes: 1 << number, needs: [], trips: make_trips(edit rng), sightings: [] }
    for _ in 0..min(number, rng.below(3)) { thing.needs.push(rng.below(number)) }
    for _ in 0..rng.below(4) {
      from = rng.below(35)
      thing.sightings.push((from, from + rng.below(12)))
    }

    world.push(thing)
  }

  world
}

fn make_trips(edit rng: random.Rng) -> List<Trip> {
  var trips = List<Trip>(), time = 0
  for _ in 0..3 {
    requested = time + rng.below(4)
    started = requested + rng.below(7)
    loaded = started + rng.below(4)
    time = if rng.below(5) == 0 { never_ms } else { loaded + rng.below(7) }
    trips.push(match rng.below(8) {
      0 => Trip { requested, started: never_ms, loaded: never_ms, dropped: time }
      1 => Trip { requested, started, loaded: never_ms, dropped: time }
      2 | 3 => Trip { requested, started: requested, loaded, dropped: time, lacks_start: true }
      else => Trip { requested, started, loaded, dropped: time }
    })

    if time == never_ms { return trips }

    // A cancel has to be quick to fall between a recent drop and the need.
    if rng.below(6) == 0 {
      dropped = time + rng.below(2)
      trips.push(Trip { requested: time, started: never_ms, loaded: never_ms, dropped })
      time = dropped
    }
  }

  // This one starts in the recording's last instant, or at its last time, which it leaves out.
  if rng.below(2) == 0 {
    started = last_instant + rng.below(2)
    trips.push(Trip { requested: time, started, loaded: never_ms, dropped: never_ms })
  }

  trips
}

// The assets and their loads are written in any order.
pub fn write(world: [Thing], edit rng: random.Rng, budget: Int? = none) -> Text {
  var assets = List<Text>()
  for number, thing in world {
    var loads = thing.trips.map(write_trip)
    rng.shuffle(edit loads)
    needs = thing.needs.map(need => "\"{need}\"").join(",")
    visible = thing.sightings.map(((from, to)) => "[{from},{to}]").join(",")
    assets.push(
      "\{\"name\":\"{number}\",\"bytes\":{thing.bytes},\"needs\":[{needs}],"
        + "\"visible\":[{visible}],\"loads\":[{loads.join(",")}]}"
    )
  }

  rng.shuffle(edit assets)
  route = `[{"time":0,"x":0,"y":0},{"time":60,"x":1,"y":0}]`
  limit = budget.map(bytes => "\"budget\":{bytes},") else ""
  "\{{limit}\"route\":{route},\"assets\":[{assets.join(",")}]}"
}

fn write_trip(trip: Trip) -> Text {
  var text = "\{\"requested\":{trip.requested}"
  if trip.started != never_ms and not trip.lacks_start { text.add(",\"started\":{trip.started}") }
  if trip.loaded != never_ms { text.add(",\"loaded\":{trip.loaded}") }
  if trip.dropped != never_ms { text.add(",\"dropped\":{trip.dropped}") }
  "{text}}"
}

// The asset and all that it needs, in the order that breaks a tie for the blame.
pub fn parts(world: [Thing], number: Int) -> List<Int> {
  [number] + world[number].needs.flat_map(need => parts(world, need))
}

pub fn is_held(thing: Thing, time: Int, earlier: Int = 0) -> Bool {
  thing.trips.any(it => it.started < it.dropped and it.started - earlier <= time < it.dropped)
}

pub fn is_loaded(thing: Thing, time: Int, earlier: Int = 0) -> Bool {
  thing.trips.any(it => it.loaded < it.dropped and it.loaded - earlier <= time < it.dropped)
}

pub fn is_ready(world: [Thing], number: Int, time: Int, earlier: Int = 0) -> Bool {
  parts(world, number).all(part => is_loaded(world[part], time, earlier: earlier))
}

pub fn is_visible(thing: Thing, time: Int) -> Bool {
  thing.sightings.any(((from, to)) => from <= time < to)
}

pub fn is_late(world: [Thing], number: Int, time: Int) -> Bool {
  is_visible(world[number], time) and not is_ready(world, number, time)
}

pub fn first_time(from: Int, test_time: fn(Int) -> Bool) -> Int? {
  for time in from..=last_instant {
    if test_time(time) { return time }
  }

  none
}

pub fn total(world: [Thing], time: Int, earlier: Int = 0) -> Int {
  world.filter(it => is_held(it, time, earlier: earlier)).sum(it => it.bytes)
}

pub fn peak(world: [Thing], earlier: Int) -> Int {
  var most = 0
  for time in 0..=last_instant { most = max(most, total(world, time, earlier: earlier)) }

  most
}
