// The whole way from a file's text to the figures that are shown, against a slow model of
// README.md. The model shares no code with the reader or the rules. The text is written by hand, so
// that it also covers the JSON, where the proofs stop.
import random
import ./drawing/wording
import ./files/reader
import ./files/report
import ./rules/arrivals { find_arrivals }
import ./rules/blame { Cause }
import ./rules/fit { fit }
import ./rules/fixes { Action, Fix, count_given_less }
import ./rules/head_start { count_saved, memory_with, needed_by }
import ./rules/lead { advise }
import ./rules/outcome { memory_with_fixes, waits_left }
import ./rules/targets { Target }

const last_instant = 59
const grace = 3

// This stands for the time of an event that never happened.
const never_ms = 1000

// A trip whose start is left out of the file counts as having started when it was requested.
data Trip { requested: Int, started: Int, loaded: Int, dropped: Int, lacks_start: Bool = false }
data Thing { bytes: Int, needs: List<Int>, trips: List<Trip>, sightings: List<(Int, Int)> }

// What's said of a late arrival: its asset, its wait, the part that's blamed, and how early to ask.
data Verdict {
  name: Text,
  from: Int,
  to: Int,
  blamed: Text,
  cause: Cause,
  head_start: Int?,
  is_replayed_without_queue: Bool,
  tells_of_a_cancel: Bool,
  // When each part that was dropped during the wait went, its name, and how long it was gone for.
  setbacks: List<(Int, Text, Int)>,
}

// Five assets, with so few milliseconds between them that their events often coincide.
fn make_world(edit rng: random.Rng) -> List<Thing> {
  var world = List<Thing>()
  for number in 0..5 {
    var thing = Thing { bytes: 1 << number, needs: [], trips: make_trips(edit rng), sightings: [] }
    for _ in 0..min(number, rng.below(3)) { thing.needs.push(rng.below(number)) }
    for _ in 0..rng.below(4) {
      from = rng.below(35)
      thing.sightings.push((from, from + rng.below(12)))
    }

    world.push(thing)
  }

  world
}

fn make_trips(edit rng: random.Rng) -> List<Trip> {
  var trips = List<Trip>(), time = 0
  for _ in 0..3 {
    requested = time + rng.below(4)
    started = requested + rng.below(7)
    loaded = started + rng.below(4)
    time = if rng.below(5) == 0 { never_ms } else { loaded + rng.below(7) }
    trips.push(match rng.below(8) {
      0 => Trip { requested, started: never_ms, loaded: never_ms, dropped: time }
      1 => Trip { requested, started, loaded: never_ms, dropped: time }
      2 | 3 => Trip { requested, started: requested, loaded, dropped: time, lacks_start: true }
      else => Trip { requested, started, loaded, dropped: time }
    })

    if time == never_ms { return trips }

    // A cancel has to be quick to fall between a recent drop and the need.
    if rng.below(6) == 0 {
      dropped = time + rng.below(2)
      trips.push(Trip { requested: time, started: never_ms, loaded: never_ms, dropped })
      time = dropped
    }
  }

  // This one starts in the recording's last instant, or at its last time, which it leaves out.
  if rng.below(2) == 0 {
    started = last_instant + rng.below(2)
    trips.push(Trip { requested: time, started, loaded: never_ms, dropped: never_ms })
  }

  trips
}

// The assets and their loads are written in any order.
fn write(world: [Thing], edit rng: random.Rng) -> Text {
  var assets = List<Text>()
  for number, thing in world {
    var loads = thing.trips.map(write_trip)
    rng.shuffle(edit loads)
    needs = thing.needs.map(need => "\"{need}\"").join(",")
    visible = thing.sightings.map(((from, to)) => "[{from},{to}]").join(",")
    assets.push(
      "\{\"name\":\"{number}\",\"bytes\":{thing.bytes},\"needs\":[{needs}],"
        + "\"visible\":[{visible}],\"loads\":[{loads.join(",")}]}"
    )
  }

  rng.shuffle(edit assets)
  route = `[{"time":0,"x":0,"y":0},{"time":60,"x":1,"y":0}]`
  "\{\"route\":{route},\"assets\":[{assets.join(",")}]}"
}

fn write_trip(trip: Trip) -> Text {
  var text = "\{\"requested\":{trip.requested}"
  if trip.started != never_ms and not trip.lacks_start { text.add(",\"started\":{trip.started}") }
  if trip.loaded != never_ms { text.add(",\"loaded\":{trip.loaded}") }
  if trip.dropped != never_ms { text.add(",\"dropped\":{trip.dropped}") }
  "{text}}"
}

// The asset and all that it needs, in the order that breaks a tie for the blame.
fn parts(world: [Thing], number: Int) -> List<Int> {
  [number] + world[number].needs.flat_map(need => parts(world, need))
}

fn is_held(thing: Thing, time: Int, earlier: Int = 0) -> Bool {
  thing.trips.any(it => it.started < it.dropped and it.started - earlier <= time < it.dropped)
}

fn is_loaded(thing: Thing, time: Int, earlier: Int = 0) -> Bool {
  thing.trips.any(it => it.loaded < it.dropped and it.loaded - earlier <= time < it.dropped)
}

fn is_ready(world: [Thing], number: Int, time: Int, earlier: Int = 0) -> Bool {
  parts(world, number).all(part => is_loaded(world[part], time, earlier: earlier))
}

fn is_visible(thing: Thing, time: Int) -> Bool {
  thing.sightings.any(((from, to)) => from <= time < to)
}

fn is_late(world: [Thing], number: Int, time: Int) -> Bool {
  is_visible(world[number], time) and not is_ready(world, number, time)
}

fn first_time(from: Int, test_time: fn(Int) -> Bool) -> Int? {
  for time in from..=last_instant {
    if test_time(time) { return time }
  }

  none
}

fn cause_of(thing: Thing, needed: Int) -> Cause {
  if thing.trips.any(it => it.loaded < it.dropped and 0 <= needed - it.dropped <= grace) {
    return :early_drop
  }

  for trip in thing.trips {
    stopped = min(trip.dropped, last_instant + 2)
    work = min(trip.loaded, stopped) - min(trip.started, stopped)
    if trip.requested + work <= needed < trip.dropped {
      return if trip.loaded < trip.dropped { :queue } else { :unfinished }
    }
  }

  :late_request
}

// The last request to have ended by the need, if it never finished and ended within the grace.
fn recent_cancel(thing: Thing, needed: Int) -> Trip? {
  last = try thing.trips.filter(it => it.dropped <= needed).last()
  if last.loaded >= last.dropped and needed - last.dropped <= grace { last } else { none }
}

fn setbacks(world: [Thing], number: Int, from: Int, to: Int) -> List<(Int, Text, Int)> {
  var found = List<(Int, Text, Int)>()
  for time in from + 1..to {
    for part, thing in world {
      if not parts(world, number).has(part) { continue }
      if is_loaded(thing, time) or not is_loaded(thing, time - 1) { continue }
      back = first_time(time, later => is_loaded(thing, later)) else never_ms
      found.push((time, "{part}", min(back, to) - time))
    }
  }

  found
}

fn judge(world: [Thing], number: Int, from: Int) -> Verdict {
  missing = parts(world, number).filter(part => not is_loaded(world[part], from))
  at_fault = missing.filter(part => cause_of(world[part], from) != :queue)
  blamed = (if at_fault.is_empty() { missing } else { at_fault }).sorted_by(
    part => -(first_time(from, time => is_loaded(world[part], time)) else never_ms)
  )[0]
  to = first_time(from, time => not is_late(world, number, time)) else never_ms
  head_start = first_time(0, earlier => is_ready(world, number, from, earlier: earlier))
  replayed = world[blamed].trips.first_where(it => from < it.loaded < it.dropped)
  Verdict {
    name: "{number}",
    from,
    to,
    blamed: "{blamed}",
    cause: cause_of(world[blamed], from),
    head_start,
    is_replayed_without_queue: head_start is not none and replayed?.lacks_start == false,
    tells_of_a_cancel: recent_cancel(world[blamed], from) is not none,
    setbacks: setbacks(world, number, from, to),
  }
}

fn model_verdicts(world: [Thing]) -> List<Verdict> {
  var verdicts = List<Verdict>()
  for time in 0..=last_instant {
    for number in 0..world.size {
      if is_late(world, number, time) and not is_late(world, number, time - 1) {
        verdicts.push(judge(world, number, time))
      }
    }
  }

  verdicts
}

fn is_unseen(world: [Thing], part: Int, time: Int) -> Bool {
  for number, thing in world {
    if is_visible(thing, time) and parts(world, number).has(part) { return false }
  }

  is_held(world[part], time)
}

fn peak(world: [Thing], earlier: Int) -> Int {
  var most = 0
  for time in 0..=last_instant {
    most = max(most, world.filter(it => is_held(it, time, earlier: earlier)).sum(it => it.bytes))
  }

  most
}

// The milliseconds that follow a phrase, if the sentence has it.
fn figure_after(phrase: Str, said: Str) -> Int? {
  (try said.cut_text(phrase).1).cut(' ').0.to_int()
}

// Whatever a sentence says of the blamed part has to be so in the world.
fn check_sentence(said: Str, thing: Thing, needed: Int) {
  if recent_cancel(thing, needed) is some(it) {
    expect said.contains(
      "made at 0.{it.requested.zero_pad(3)} s was canceled at 0.{it.dropped.zero_pad(3)} s"
    )
  }

  is_back = first_time(needed, time => is_loaded(thing, time)) is not none
  if said.contains("loading it again") { expect is_back }
  if said.contains("never loaded") { expect not is_back }

  trip = thing.trips.first_where(it => needed < it.dropped) else return
  expect not said.contains("never requested") and not said.contains("no request")
  if said.contains("wasn't requested") {
    expect said.contains("requested again") == thing.trips.any(it => it.dropped <= needed)
  }

  is_in_doubt =
    trip.lacks_start and trip.requested < needed and cause_of(thing, needed) == :late_request
  expect said.contains("start wasn't recorded") == is_in_doubt
  expect said.contains("from request to loaded") == is_in_doubt
  if trip.lacks_start { expect said.contains("queue") == is_in_doubt }

  figures: List<(Str, Int)> = [
    ("was requested ", needed - trip.requested),
    ("was requested only ", needed - trip.requested),
    ("until ", trip.requested - needed),
    ("took ", trip.loaded - trip.requested),
  ]
  work = min(min(trip.loaded, trip.dropped), last_instant + 1) - trip.started
  by_the_start: List<(Str, Int)> = [
    ("waited ", trip.started - trip.requested),
    ("loads in ", work),
    ("after loading for ", work),
    ("would have left ", needed - trip.requested - work),
    ("would have been ", trip.requested + work - needed),
  ]
  if trip.lacks_start {
    for (phrase, _) in by_the_start { expect not said.contains(phrase) }
  }

  for (phrase, ms) in figures + by_the_start { expect (figure_after(phrase, said) else ms) == ms }
}

// The canceled requests that a sentence speaks of, by the time of their cancel or as the next one.
fn cancels_told(said: Str, thing: Thing, needed: Int) -> List<(Int, Int)> {
  ended = thing.trips.filter(it => it.dropped <= needed).last()
  next = thing.trips.first_where(it => needed < it.dropped)
  told = [
    if said.contains("was canceled at") { ended } else { none },
    if said.contains("was requested") or said.contains("wasn't requested") { next } else { none },
  ]
  told
    .filter_map(it => it)
    .filter(it => it.loaded >= it.dropped and it.dropped != never_ms)
    .map(it => (it.requested, it.dropped))
}

// Compares every figure for one world, and returns its verdicts.
fn compare(seed: Int) -> List<Verdict> {
  var rng = random.new(seed)
  world = make_world(edit rng)
  recording = reader.read(write(world, edit rng), "world.json")
  arrivals = find_arrivals(recording.catalog, grace)
  verdicts = model_verdicts(world)
  expect verdicts
    == arrivals
      .map(it => Verdict {
        name: recording.asset(it.id).name,
        from: it.missing.from,
        to: it.missing.to,
        blamed: recording.asset(it.culprit().id).name,
        cause: it.cause(),
        head_start: advise(it).map(advice => max(advice.earlier, advice.others_earlier)),
        is_replayed_without_queue: advise(it)?.without_queue is not none,
        tells_of_a_cancel: wording.why(recording, it).contains("letting it finish"),
        setbacks: it.setbacks
          .map(
            setback => (
              Int(setback.gone.from),
              recording.asset(setback.id).name,
              setback.gone.length(),
            )
          )
          .sorted(),
      })
      .sorted_by(it => (it.from, it.name[..]))

  for it in arrivals {
    blamed = recording.asset(it.culprit().id).name.to_int() else panic("each name is a number")
    said = wording.why(recording, it)
    check_sentence(said, world[blamed], it.missing.from)
    expect Set.of(wording.named_cancels(recording, it).map(span => (Int(span.from), Int(span.to))))
      == Set.of(cancels_told(said, world[blamed], it.missing.from))
  }

  trips = world.flat_map(thing => thing.trips)
  expect recording.load_counts.loaded == trips.count(it => it.loaded != never_ms)
  expect recording.load_counts.without_start == trips.count(it => it.lacks_start)

  earlier = rng.below(12)
  expect count_saved(needed_by(arrivals), earlier)
    == verdicts.count(it => (it.head_start else never_ms) <= earlier)

  early = memory_with(recording.catalog.assets, earlier)
  expect recording.peak().bytes == peak(world, 0)
  expect recording.peak_of(early).bytes == peak(world, earlier)
  for time in 0..=last_instant {
    expect recording.memory_at(time) == world.filter(it => is_held(it, time)).sum(it => it.bytes)
    expect early.at(time)
      == world.filter(it => is_held(it, time, earlier: earlier)).sum(it => it.bytes)
    unseen = [0, 1, 2, 3, 4].filter(part => is_unseen(world, part, time))
    expect recording.unseen_bytes_at(time) == unseen.sum(part => world[part].bytes)
  }

  verdicts
}

test "a file's figures match the model's" (seed: u32) { _ = compare(seed) }

test "the worlds often have each cause, a part that's blamed for another, and one that never came" {
  var verdicts = List<Verdict>()
  for seed in 0..300 { verdicts.append(compare(seed)) }

  for cause in Cause.all {
    expect verdicts.count(it => it.cause == cause) >= 60
    expect verdicts.count(it => it.cause == cause and it.tells_of_a_cancel) >= 10
  }

  expect verdicts.count(it => it.blamed != it.name) >= 60
  expect verdicts.count(it => it.head_start is none) >= 60
  expect verdicts.count(it => it.head_start is not none and not it.is_replayed_without_queue) >= 60
  expect verdicts.count(it => it.setbacks.size > 1) >= 60
  expect verdicts.count(it => it.cause == :unfinished and it.head_start is not none) >= 60
}

// A fix of one asset, or of everything if it has no number. There's no asset 5.
data Remedy { number: Int?, action: Action, amount: Int }

fn make_remedies(edit rng: random.Rng) -> List<Remedy> {
  List.filled_by(rng.below(5), _ => Remedy {
    number: if rng.below(3) == 0 { none } else { rng.below(6) },
    action: Action.all[rng.below(4)],
    amount: rng.below(9),
  })
}

fn as_fix(remedy: Remedy) -> Fix {
  target: Target = if remedy.number is some(number) { :asset("{number}") } else { :everything }
  Fix { target, action: remedy.action, amount: remedy.amount }
}

fn amounts(world: [Thing], remedies: [Remedy], action: Action, part: Int) -> List<Int> {
  remedies
    .filter(it => it.action == action and it.number != 5)
    .filter(it => parts(world, it.number else part).has(part))
    .map(it => it.amount)
}

fn is_ever_needed(world: [Thing], part: Int) -> Bool {
  for number, thing in world {
    if parts(world, number).has(part) and thing.sightings.any(((from, to)) => from < to) {
      return true
    }
  }

  false
}

// A request that finds the asset there makes no trip of its own, and only lengthens the last one.
fn kept_longer(trips: [Trip], keep: Int) -> List<Trip> {
  var kept = List<Trip>()
  for trip in trips {
    if kept.last() is some(last) and last.loaded < last.dropped and trip.requested < last.dropped {
      kept[kept.size - 1].dropped = trip.dropped + keep
    } else if trip.loaded < trip.dropped {
      kept.push(Trip { ..trip, dropped: trip.dropped + keep })
    } else {
      kept.push(trip)
    }
  }

  kept
}

fn moved(trip: Trip, earlier: Int) -> Trip {
  Trip {
    ..trip,
    started: if trip.started < trip.dropped { trip.started - earlier } else { trip.started },
    loaded: if trip.loaded < trip.dropped { trip.loaded - earlier } else { trip.loaded },
  }
}

fn is_on_screen(world: [Thing], part: Int, time: Int) -> Bool {
  [0, 1, 2, 3, 4].any(
    number => parts(world, number).has(part)
      and is_visible(world[number], time)
      and is_ready(world, number, time)
  )
}

// What a row of the spreadsheet tells an engine to do with one asset.
data Orders { earlier: Int = 0, keep: Int = 0, is_skipped: Bool = false, sooner: Int = 0 }

fn read_orders(sheet: Str, part: Int) -> Orders {
  row = sheet.lines().first_where(line => line.starts_with("{part},")) else return Orders {}
  cells = row.split(',').list()
  ms = [1, 2, 4].map(at => cells[at].to_int() else panic("each amount is a number"))
  Orders { earlier: ms[0], keep: ms[1], is_skipped: cells[3] == "yes", sooner: ms[2] }
}

// The engine has only the asset's own trips to go by, and not what's on screen.
fn followed(thing: Thing, orders: Orders) -> Thing {
  trips = kept_longer(thing.trips, orders.keep).map(trip => Trip {
    ..moved(trip, orders.earlier),
    dropped: if trip.loaded < trip.dropped < never_ms {
      max(trip.dropped - orders.sooner, trip.loaded)
    } else {
      trip.dropped
    },
  })

  Thing { ..thing, trips: if orders.is_skipped { [] } else { trips } }
}

// The amount comes down a millisecond at a time, until it takes nothing off the screen.
fn harmless_sooner(world: [Thing], part: Int, asked: Int) -> Int {
  for sooner in reverse 1..=asked {
    dropped = followed(world[part], Orders { sooner })
    lost = first_time(0, time => not is_loaded(dropped, time) and is_on_screen(world, part, time))
    if lost is none { return sooner }
  }

  0
}

fn orders_for(world: [Thing], remedies: [Remedy], part: Int) -> Orders {
  if not amounts(world, remedies, :skip, part).is_empty() and not is_ever_needed(world, part) {
    return Orders { is_skipped: true }
  }

  earlier = amounts(world, remedies, :earlier, part).max() else 0
  keep = amounts(world, remedies, :keep, part).max() else 0
  asked = amounts(world, remedies, :sooner, part).max() else 0
  Orders { earlier, keep, sooner: if keep > 0 { 0 } else { harmless_sooner(world, part, asked) } }
}

fn remedied(world: [Thing], remedies: [Remedy]) -> List<Thing> {
  List.filled_by(world.size, part => followed(world[part], orders_for(world, remedies, part)))
}

fn time_missing(world: [Thing], name: Str, from: Int, to: Int) -> Int {
  number = name.to_int() else panic("each name is a number")
  List.filled_by(to - from, ms => from + ms).count(time => not is_ready(world, number, time))
}

// Compares what some fixes do in one world, and returns how long each wait was and would be.
fn compare_fixes(seed: Int) -> List<(Int, Int)> {
  var rng = random.new(seed)
  world = make_world(edit rng)
  recording = reader.read(write(world, edit rng), "world.json")
  remedies = make_remedies(edit rng)
  (fixed, chosen) = (remedied(world, remedies), remedies.map(as_fix))

  memory = memory_with_fixes(recording.catalog, chosen)
  undropped = memory_with_fixes(recording.catalog, chosen.filter(fix => fix.action != :sooner))
  expect recording.peak_of(memory).bytes == peak(fixed, 0)
  for time in 0..=last_instant {
    expect memory.at(time) <= undropped.at(time)
    expect memory.at(time) == fixed.filter(it => is_held(it, time)).sum(it => it.bytes)
    for number in 0..world.size {
      if is_late(fixed, number, time) { expect is_late(world, number, time) }
    }
  }

  arrivals = find_arrivals(recording.catalog, grace)
  left = waits_left(recording.catalog, arrivals, chosen).map(wait => wait.length())
  expect left == arrivals.map(
    it => time_missing(fixed, recording.asset(it.id).name, it.missing.from, it.missing.to)
  )
  List.filled_by(left.size, at => (arrivals[at].missing.length(), left[at]))
}

test "what a set of fixes does matches the model" (seed: u32) { _ = compare_fixes(seed) }

test "doing just what the spreadsheet says makes nothing vanish, and gives the page's figures" (
  seed: u32,
) {
  var rng = random.new(seed)
  world = make_world(edit rng)
  recording = reader.read(write(world, edit rng), "world.json")
  remedies = make_remedies(edit rng)
  chosen = remedies.map(as_fix)
  sheet = report.fixes_as_csv(recording, chosen)
  orders = List.filled_by(world.size, part => read_orders(sheet, part))
  expect orders == List.filled_by(world.size, part => orders_for(world, remedies, part))
  expect count_given_less(recording.catalog, chosen) == [0, 1, 2, 3, 4].count(part => {
    asked = amounts(world, remedies, :sooner, part).max() else 0
    orders[part].sooner < asked and orders[part].keep == 0 and not orders[part].is_skipped
  })

  fixed = List.filled_by(world.size, part => followed(world[part], orders[part]))

  memory = memory_with_fixes(recording.catalog, chosen)
  for time in 0..=last_instant {
    for number in 0..world.size {
      if is_late(fixed, number, time) { expect is_late(world, number, time) }
    }

    expect memory.at(time) == fixed.filter(it => is_held(it, time)).sum(it => it.bytes)
  }

  arrivals = find_arrivals(recording.catalog, grace)
  expect waits_left(recording.catalog, arrivals, chosen).map(wait => wait.length()) == arrivals.map(
    it => time_missing(fixed, recording.asset(it.id).name, it.missing.from, it.missing.to)
  )
}

test "the fixes often cure a wait, shorten one, and leave one as it was" {
  waits = List.filled_by(300, seed => compare_fixes(seed)).flat_map(it => it)
  expect waits.count(((_, left)) => left == 0) >= 60
  expect waits.count(((recorded, left)) => 0 < left < recorded) >= 60
  expect waits.count(((recorded, left)) => left == recorded) >= 60
}

test "a sooner drop often goes all the way, stops where its load finished, and stops for the screen" {
  var (whole, at_loaded, for_screen) = (0, 0, 0)
  for seed in 0..300 {
    var rng = random.new(seed)
    world = make_world(edit rng)
    for part, thing in world {
      sooner = harmless_sooner(world, part, 4)
      for trip in thing.trips.filter(it => it.loaded < it.dropped < never_ms) {
        if trip.dropped - sooner < trip.loaded {
          at_loaded += 1
        } else if sooner == 4 {
          whole += 1
        } else if sooner > 0 {
          for_screen += 1
        }
      }
    }
  }

  expect whole >= 60 and at_loaded >= 60 and for_screen >= 60
}

// Tries every amount that could matter for the last fix, and returns the one that Fit should set.
fn slow_fit(world: [Thing], take remedies: List<Remedy>, budget: Int?) -> Int? {
  verdicts = model_verdicts(world)
  var best: Int? = none, most_cured = -1
  for amount in 0..=last_instant + 2 {
    remedies[remedies.size - 1].amount = amount
    fixed = remedied(world, remedies)
    if budget is some(bytes) and peak(fixed, 0) > bytes { continue }
    cured = verdicts.count(it => time_missing(fixed, it.name, it.from, it.to) == 0)
    if cured > most_cured { (best, most_cured) = (amount, cured) }
  }

  best
}

// Compares Fit in one world, and returns its amount with the world's budget and with none.
fn compare_fit(seed: Int) -> (Int?, Int?) {
  var rng = random.new(seed)

  // With one trip left to some of the assets, they're seldom all held at once.
  var world = make_world(edit rng)
  for edit thing in world {
    if rng.below(2) == 0 { thing.trips = thing.trips[thing.trips.size / 2..][..1] }
  }

  last = Remedy { number: none, action: Action.all[rng.below(2)], amount: rng.below(9) }
  remedies = make_remedies(edit rng).filter(it => it.amount < 3) + [last]
  budgets: List<Int?> = [max(peak(world, 0) - 1 + rng.below(4), 0), none]
  text = write(world, edit rng)
  found = budgets.map(budget => {
    field = budget.map(bytes => "\"budget\":{bytes},") else ""
    recording = reader.read(text.replace(`"route"`, "{field}\"route\""), "world.json")
    arrivals = find_arrivals(recording.catalog, grace)
    amount = fit(recording, arrivals, remedies.map(as_fix), remedies.size - 1).map(ms => Int(ms))
    expect amount == slow_fit(world, remedies, budget)
    amount
  })

  (found[0], found[1])
}

test "Fit gives the amount that trying every amount does" (seed: u32) {
  set_time_limit(120s)
  _ = compare_fit(seed)
}

test "the budget often rules out every amount, holds one back, and makes no difference" {
  set_time_limit(120s)
  amounts_found = List.filled_by(1000, seed => compare_fit(seed))
  expect amounts_found.count(((within, _)) => within is none) >= 60
  expect amounts_found.count(((within, free)) => (within else 0) > 0 and within != free) >= 20
  expect amounts_found.count(((within, free)) => (within else 0) > 0 and within == free) >= 60
}
