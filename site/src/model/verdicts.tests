// The late arrivals and the memory figures, as the slow model judges them.
import random
import ../drawing/wording
import ../files/reader
import ../rules/advice { advise }
import ../rules/arrivals { find_arrivals }
import ../rules/blame { Cause }
import ../rules/head_start { count_saved, memory_with, needed_by }
import ./worlds {
  Thing, Trip, first_time, grace, is_held, is_late, is_loaded, is_ready, is_visible, last_instant,
  make_world, never_ms, parts, peak, total, write,
}

// What's said of a late arrival: its asset, its wait, the part that's blamed, and how early to ask.
pub data Verdict {
  name: Text,
  from: Int,
  to: Int,
  blamed: Text,
  cause: Cause,
  head_start: Int?,
  is_replayed_without_queue: Bool,
  tells_of_a_cancel: Bool,
  // When each part that was dropped during the wait went, its name, and how long it was gone for.
  setbacks: List<(Int, Text, Int)>,
}

pub fn cause_of(thing: Thing, needed: Int) -> Cause {
  if thing.trips.any(it => it.loaded < it.dropped and 0 <= needed - it.dropped <= grace) {
    return :early_drop
  }

  for trip in thing.trips {
    stopped = min(trip.dropped, last_instant + 2)
    work = min(trip.loaded, stopped) - min(trip.started, stopped)
    if trip.requested + work <= needed < trip.dropped {
      return if trip.loaded < trip.dropped { :queue } else { :unfinished }
    }
  }

  :late_request
}

// The last request to have ended by the need, if it never finished and ended within the grace.
pub fn recent_cancel(thing: Thing, needed: Int) -> Trip? {
  last = try thing.trips.filter(it => it.dropped <= needed).last()
  if last.loaded >= last.dropped and needed - last.dropped <= grace { last } else { none }
}

fn setbacks(world: [Thing], number: Int, from: Int, to: Int) -> List<(Int, Text, Int)> {
  var found = List<(Int, Text, Int)>()
  for time in from + 1..to {
    for part, thing in world {
      if not parts(world, number).has(part) { continue }
      if is_loaded(thing, time) or not is_loaded(thing, time - 1) { continue }
      back = first_time(time, later => is_loaded(thing, later)) else never_ms
      found.push((time, "{part}", min(back, to) - time))
    }
  }

  found
}

fn judge(world: [Thing], number: Int, from: Int) -> Verdict {
  missing = parts(world, number).filter(part => not is_loaded(world[part], from))
  at_fault = missing.filter(part => cause_of(world[part], from) != :queue)
  blamed = (if at_fault.is_empty() { missing } else { at_fault }).sorted_by(
    part => -(first_time(from, time => is_loaded(world[part], time)) else never_ms)
  )[0]
  to = first_time(from, time => not is_late(world, number, time)) else never_ms
  head_start = first_time(0, earlier => is_ready(world, number, from, earlier: earlier))
  replayed = world[blamed].trips.first_where(it => from < it.loaded < it.dropped)
  Verdict {
    name: "{number}",
    from,
    to,
    blamed: "{blamed}",
    cause: cause_of(world[blamed], from),
    head_start,
    is_replayed_without_queue: head_start is not none and replayed?.lacks_start == false,
    tells_of_a_cancel: recent_cancel(world[blamed], from) is not none,
    setbacks: setbacks(world, number, from, to),
  }
}

pub fn model_verdicts(world: [Thing]) -> List<Verdict> {
  var verdicts = List<Verdict>()
  for time in 0..=last_instant {
    for number in 0..world.size {
      if is_late(world, number, time) and not is_late(world, number, time - 1) {
        verdicts.push(judge(world, number, time))
      }
    }
  }

  verdicts
}

fn is_unseen(world: [Thing], part: Int, time: Int) -> Bool {
  for number, thing in world {
    if is_visible(thing, time) and parts(world, number).has(part) { return false }
  }

  is_held(world[part], time)
}

// Compares every figure for one world, and returns its verdicts.
fn compare(seed: Int) -> List<Verdict> {
  var rng = random.new(seed)
  world = make_world(edit rng)
  recording = reader.read(write(world, edit rng), "world.json")
  arrivals = find_arrivals(recording.catalog, grace)
  verdicts = model_verdicts(world)
  expect verdicts
    == arrivals
      .map(it => Verdict {
        name: recording.asset(it.id).name,
        from: it.missing.from,
        to: it.missing.to,
        blamed: recording.asset(it.culprit().id).name,
        cause: it.cause(),
        head_start: advise(it).map(advice => max(advice.earlier, advice.others_earlier)),
        is_replayed_without_queue: advise(it)?.without_queue is not none,
        tells_of_a_cancel: wording.why(recording, it).text.contains("letting it finish"),
        setbacks: it.setbacks
          .map(
            setback => (
              Int(setback.gone.from),
              recording.asset(setback.id).name,
              setback.gone.length(),
            )
          )
          .sorted(),
      })
      .sorted_by(it => (it.from, it.name[..]))

  trips = world.flat_map(thing => thing.trips)
  expect recording.load_counts.loaded == trips.count(it => it.loaded != never_ms)
  expect recording.load_counts.without_start == trips.count(it => it.lacks_start)

  earlier = rng.below(12)
  expect count_saved(needed_by(arrivals), earlier)
    == verdicts.count(it => (it.head_start else never_ms) <= earlier)

  early = memory_with(recording.catalog.assets, earlier)
  expect recording.peak().bytes == peak(world, 0)
  expect recording.peak_of(early).bytes == peak(world, earlier)
  for time in 0..=last_instant {
    expect recording.memory_at(time) == total(world, time)
    expect early.at(time) == total(world, time, earlier: earlier)
    unseen = [0, 1, 2, 3, 4].filter(part => is_unseen(world, part, time))
    expect recording.unseen_bytes_at(time) == unseen.sum(part => world[part].bytes)
  }

  verdicts
}

test "a file's figures match the model's" (seed: u32) { _ = compare(seed) }

// The worlds of the seeds below this are known to have each kind of late arrival.
pub const known_worlds = 300

test "the worlds often have each cause, a part that's blamed for another, and one that never came" {
  var verdicts = List<Verdict>()
  for seed in 0..known_worlds { verdicts.append(compare(seed)) }

  for cause in Cause.all {
    expect verdicts.count(it => it.cause == cause) >= 60
    expect verdicts.count(it => it.cause == cause and it.tells_of_a_cancel) >= 10
  }

  expect verdicts.count(it => it.blamed != it.name) >= 60
  expect verdicts.count(it => it.head_start is none) >= 60
  expect verdicts.count(it => it.head_start is not none and not it.is_replayed_without_queue) >= 60
  expect verdicts.count(it => it.setbacks.size > 1) >= 60
  expect verdicts.count(it => it.cause == :unfinished and it.head_start is not none) >= 60
}
