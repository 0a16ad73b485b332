// "Fit the budget", against trying every amount in the slow model.
import random
import ../files/reader
import ../rules/arrivals { find_arrivals }
import ../rules/fit { fit }
import ../rules/fixes { Action }
import ./remedies { Remedy, as_fix, make_remedies, remedied, time_missing }
import ./verdicts { model_verdicts }
import ./worlds { Thing, grace, last_instant, make_world, peak, write }

// Tries every amount that could matter for the last fix, and returns the one that Fit should set.
fn slow_fit(world: [Thing], take remedies: List<Remedy>, budget: Int?) -> Int? {
  verdicts = model_verdicts(world)
  var best: Int? = none, most_cured = -1
  for amount in 0..=last_instant + 2 {
    remedies[remedies.size - 1].amount = amount
    fixed = remedied(world, remedies)
    if budget is some(bytes) and peak(fixed, 0) > bytes { continue }
    cured = verdicts.count(it => time_missing(fixed, it.name, it.from, it.to) == 0)
    if cured > most_cured { (best, most_cured) = (amount, cured) }
  }

  best
}

// These are the actions that have a Fit.
const fitted_actions = [Action.earlier, Action.keep]

// Compares Fit in one world, and returns its amount with the world's budget and with none.
fn compare_fit(seed: Int) -> (Int?, Int?) {
  var rng = random.new(seed)

  // With one trip left to some of the assets, they're seldom all held at once.
  var world = make_world(edit rng)
  for edit thing in world {
    if rng.below(2) == 0 { thing.trips = thing.trips[thing.trips.size / 2..][..1] }
  }

  last = Remedy {
    number: none,
    action: fitted_actions[rng.below(fitted_actions.size)],
    amount: rng.below(9),
  }

  remedies = make_remedies(edit rng).filter(it => it.amount < 3) + [last]
  budgets: List<Int?> = [max(peak(world, 0) - 1 + rng.below(4), 0), none]
  var found = List<Int?>()
  for budget in budgets {
    recording = reader.read(write(world, edit rng, budget: budget), "world.json")
    arrivals = find_arrivals(recording.catalog, grace)
    amount = fit(recording, arrivals, remedies.map(as_fix), remedies.size - 1).map(ms => Int(ms))
    expect amount == slow_fit(world, remedies, budget)
    found.push(amount)
  }

  (found[0], found[1])
}

test "Fit gives the amount that trying every amount does" (seed: u32) {
  set_time_limit(120s)
  _ = compare_fit(seed)
}

test "the budget often rules out every amount, holds one back, and makes no difference" {
  set_time_limit(120s)
  amounts_found = List.filled_by(1000, seed => compare_fit(seed))
  expect amounts_found.count(((within, _)) => within is none) >= 60
  expect amounts_found.count(((within, free)) => (within else 0) > 0 and within != free) >= 20
  expect amounts_found.count(((within, free)) => (within else 0) > 0 and within == free) >= 60
}
