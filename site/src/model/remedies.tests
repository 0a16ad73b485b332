// What a set of fixes does, and what its spreadsheet says, as the slow model has them.
import random
import ../files/reader
import ../files/report
import ../rules/arrivals { find_arrivals }
import ../rules/fixes { Action, Fix, count_given_less }
import ../rules/outcome { memory_with_fixes, waits_left }
import ../rules/recording { Recording }
import ../rules/targets { Target }
import ./worlds {
  Thing, Trip, first_time, grace, is_late, is_loaded, is_ready, is_visible, last_instant,
  make_world, never_ms, parts, peak, total, write,
}

// A fix of one asset, or of everything if it has no number. There's no asset 5.
pub data Remedy { number: Int?, action: Action, amount: Int }

pub fn make_remedies(edit rng: random.Rng) -> List<Remedy> {
  List.filled_by(rng.below(5), _ => Remedy {
    number: if rng.below(3) == 0 { none } else { rng.below(6) },
    action: Action.all[rng.below(Action.all.size)],
    amount: rng.below(9),
  })
}

pub fn as_fix(remedy: Remedy) -> Fix {
  target: Target = if remedy.number is some(number) { :asset("{number}") } else { :everything }
  Fix { target, action: remedy.action, amount: remedy.amount }
}

fn amounts(world: [Thing], remedies: [Remedy], action: Action, part: Int) -> List<Int> {
  remedies
    .filter(it => it.action == action and it.number != 5)
    .filter(it => parts(world, it.number else part).has(part))
    .map(it => it.amount)
}

fn is_ever_needed(world: [Thing], part: Int) -> Bool {
  for number, thing in world {
    if parts(world, number).has(part) and thing.sightings.any(((from, to)) => from < to) {
      return true
    }
  }

  false
}

// A request that finds the asset there makes no trip of its own, and only lengthens the last one.
fn kept_longer(trips: [Trip], keep: Int) -> List<Trip> {
  var kept = List<Trip>()
  for trip in trips {
    if kept.last() is some(last) and last.loaded < last.dropped and trip.requested < last.dropped {
      kept[kept.size - 1].dropped = trip.dropped + keep
    } else if trip.loaded < trip.dropped {
      kept.push(Trip { ..trip, dropped: trip.dropped + keep })
    } else {
      kept.push(trip)
    }
  }

  kept
}

fn moved(trip: Trip, earlier: Int) -> Trip {
  Trip {
    ..trip,
    started: if trip.started < trip.dropped { trip.started - earlier } else { trip.started },
    loaded: if trip.loaded < trip.dropped { trip.loaded - earlier } else { trip.loaded },
  }
}

fn is_on_screen(world: [Thing], part: Int, time: Int) -> Bool {
  [0, 1, 2, 3, 4].any(
    number => parts(world, number).has(part)
      and is_visible(world[number], time)
      and is_ready(world, number, time)
  )
}

// What a row of the spreadsheet tells an engine to do with one asset.
data Orders { earlier: Int = 0, keep: Int = 0, is_skipped: Bool = false, sooner: Int = 0 }

fn read_orders(sheet: Str, part: Int) -> Orders {
  row = sheet.lines().first_where(line => line.starts_with("{part},")) else return Orders {}
  cells = row.split(',').list()
  ms = [1, 2, 4].map(at => cells[at].to_int() else panic("each amount is a number"))
  Orders { earlier: ms[0], keep: ms[1], is_skipped: cells[3] == "yes", sooner: ms[2] }
}

// The engine has only the asset's own trips to go by, and not what's on screen.
fn followed(thing: Thing, orders: Orders) -> Thing {
  trips = kept_longer(thing.trips, orders.keep).map(trip => Trip {
    ..moved(trip, orders.earlier),
    dropped: if trip.loaded < trip.dropped < never_ms {
      max(trip.dropped - orders.sooner, trip.loaded)
    } else {
      trip.dropped
    },
  })

  Thing { ..thing, trips: if orders.is_skipped { [] } else { trips } }
}

// The amount comes down a millisecond at a time, until it takes nothing off the screen.
fn harmless_sooner(world: [Thing], part: Int, asked: Int) -> Int {
  for sooner in reverse 1..=asked {
    dropped = followed(world[part], Orders { sooner })
    lost = first_time(0, time => not is_loaded(dropped, time) and is_on_screen(world, part, time))
    if lost is none { return sooner }
  }

  0
}

fn orders_for(world: [Thing], remedies: [Remedy], part: Int) -> Orders {
  if not amounts(world, remedies, :skip, part).is_empty() and not is_ever_needed(world, part) {
    return Orders { is_skipped: true }
  }

  earlier = amounts(world, remedies, :earlier, part).max() else 0
  keep = amounts(world, remedies, :keep, part).max() else 0
  asked = amounts(world, remedies, :sooner, part).max() else 0
  Orders { earlier, keep, sooner: if keep > 0 { 0 } else { harmless_sooner(world, part, asked) } }
}

pub fn remedied(world: [Thing], remedies: [Remedy]) -> List<Thing> {
  List.filled_by(world.size, part => followed(world[part], orders_for(world, remedies, part)))
}

pub fn time_missing(world: [Thing], name: Str, from: Int, to: Int) -> Int {
  number = name.to_int() else panic("each name is a number")
  List.filled_by(to - from, ms => from + ms).count(time => not is_ready(world, number, time))
}

// The spreadsheet has just the model's orders, so to follow the one is to follow the other. The tab
// counts those that were cut short.
fn compare_orders(world: [Thing], remedies: [Remedy], recording: Recording) {
  chosen = remedies.map(as_fix)
  sheet = report.fixes_as_csv(recording, chosen)
  orders = List.filled_by(world.size, part => read_orders(sheet, part))
  expect orders == List.filled_by(world.size, part => orders_for(world, remedies, part))
  expect count_given_less(recording.catalog, chosen) == [0, 1, 2, 3, 4].count(part => {
    asked = amounts(world, remedies, :sooner, part).max() else 0
    orders[part].sooner < asked and orders[part].keep == 0 and not orders[part].is_skipped
  })
}

// Compares what some fixes do in one world, and returns how long each wait was and would be.
fn compare_fixes(seed: Int) -> List<(Int, Int)> {
  var rng = random.new(seed)
  world = make_world(edit rng)
  recording = reader.read(write(world, edit rng), "world.json")
  remedies = make_remedies(edit rng)
  compare_orders(world, remedies, recording)
  (fixed, chosen) = (remedied(world, remedies), remedies.map(as_fix))

  memory = memory_with_fixes(recording.catalog, chosen)
  undropped = memory_with_fixes(recording.catalog, chosen.filter(fix => fix.action != :sooner))
  expect recording.peak_of(memory).bytes == peak(fixed, 0)
  for time in 0..=last_instant {
    expect memory.at(time) <= undropped.at(time)
    expect memory.at(time) == total(fixed, time)
    for number in 0..world.size {
      if is_late(fixed, number, time) { expect is_late(world, number, time) }
    }
  }

  arrivals = find_arrivals(recording.catalog, grace)
  left = waits_left(recording.catalog, arrivals, chosen).map(wait => wait.length())
  expect left == arrivals.map(
    it => time_missing(fixed, recording.asset(it.id).name, it.missing.from, it.missing.to)
  )
  List.filled_by(left.size, at => (arrivals[at].missing.length(), left[at]))
}

test "doing just what the spreadsheet says makes nothing vanish, and gives the page's figures" (
  seed: u32,
) {
  _ = compare_fixes(seed)
}

test "the fixes often cure a wait, shorten one, and leave one as it was" {
  waits = List.filled_by(300, seed => compare_fixes(seed)).flat_map(it => it)
  expect waits.count(((_, left)) => left == 0) >= 60
  expect waits.count(((recorded, left)) => 0 < left < recorded) >= 60
  expect waits.count(((recorded, left)) => left == recorded) >= 60
}

test "a sooner drop often goes all the way, stops where its load finished, and stops for the screen" {
  var (whole, at_loaded, for_screen) = (0, 0, 0)
  for seed in 0..300 {
    var rng = random.new(seed)
    world = make_world(edit rng)
    for part, thing in world {
      sooner = harmless_sooner(world, part, 4)
      for trip in thing.trips.filter(it => it.loaded < it.dropped < never_ms) {
        if trip.dropped - sooner < trip.loaded {
          at_loaded += 1
        } else if sooner == 4 {
          whole += 1
        } else if sooner > 0 {
          for_screen += 1
        }
      }
    }
  }

  expect whole >= 60 and at_loaded >= 60 and for_screen >= 60
}
