// "Fit the budget". Requesting earlier or keeping longer never cures fewer arrivals or holds less
// memory, so the amount can be found by halving. Dropping sooner works the other way, and has no
// Fit.
import ./arrivals { Arrival }
import ./asset { Asset }
import ./changed_loads { more_takes_nothing_away }
import ./fixes { Fix, amounts_given }
import ./outcome {
  count_cured, cured_are_those_ready_throughout, held_bytes_with, is_cured, is_held_with,
  is_loaded_with, memory_with_fixes, waits_left,
}
import ./recording { Recording }
import ./treatment { Amount }

const most_amount: Amount = Int.max_value()

// The fixes, with only the amount of the one at `at` changed.
spec fn amended(fixes: [Fix], at: Int, amount: Amount) -> [Fix] {
  fixes[..at] + [Fix { ..fixes[at], amount }] + fixes[at + 1..]
}

spec fn is_in_budget(recording: Recording, fixes: [Fix]) -> Bool {
  budget = recording.budget else return true
  every time in recording.start..recording.end {
    held_bytes_with(recording.catalog.assets, fixes, time) <= budget
  }
}

spec fn cures(recording: Recording, arrivals: [Arrival], fixes: [Fix]) -> Int {
  arrivals.count(arrival => is_cured(recording.catalog.assets, fixes, arrival))
}

// The least amount for the fix at `at` that cures as many arrivals as any can within the budget.
// It's none if even 0 is over.
pub fn fit(recording: Recording, arrivals: [Arrival], fixes: [Fix], at: Size) -> Amount? {
  require at < fixes.size and fixes[at].action != :sooner
  require every arrival in arrivals { arrival.id < recording.catalog.assets.size }
  claim (result is none) == not is_in_budget(recording, amended(fixes, at, 0))
  claim if result is some(amount) { is_in_budget(recording, amended(fixes, at, amount)) }
  claim if result is some(amount) {
    best = cures(recording, arrivals, amended(fixes, at, amount))
    every other: Amount {
      tried = amended(fixes, at, other)
      (if is_in_budget(recording, tried) { cures(recording, arrivals, tried) <= best })
        and (if other < amount { cures(recording, arrivals, tried) < best })
    }
  }

  ceiling = try most_that_fits(recording, fixes, at)
  least = least_to_cure(recording, arrivals, fixes, at, ceiling)
  prove every low: Amount {
    every high: Amount {
      if low <= high {
        are_in_step(recording, arrivals, amended(fixes, at, low), amended(fixes, at, high))
      }
    }
  } by {
    more_cures_more_and_costs_more(recording, arrivals, fixes, at, low, high)
  }

  least
}

// The least amount that cures as many as the ceiling does.
fn least_to_cure(
  recording: Recording,
  arrivals: [Arrival],
  fixes: [Fix],
  at: Size,
  ceiling: Amount,
) -> Amount {
  proved require at < fixes.size
  proved require every arrival in arrivals { arrival.id < recording.catalog.assets.size }
  spec most = cures(recording, arrivals, amended(fixes, at, ceiling))
  claim result <= ceiling and cures(recording, arrivals, amended(fixes, at, result)) >= most
  claim result == 0 or cures(recording, arrivals, amended(fixes, at, result - 1)) < most

  goal = cured(recording, arrivals, fixes, at, ceiling)
  if cured(recording, arrivals, fixes, at, 0) >= goal { return 0 }
  var too_little: Amount = 0, enough = ceiling
  while enough - too_little > 1 {
    // The answer stays above the one.
    invariant cures(recording, arrivals, amended(fixes, at, too_little)) < goal

    // And it's never above the other.
    invariant cures(recording, arrivals, amended(fixes, at, enough)) >= goal

    guess = guess_between(too_little, enough)
    if cured(recording, arrivals, fixes, at, guess) >= goal {
      enough = guess
    } else {
      too_little = guess
    }
  }

  enough
}

fn most_that_fits(recording: Recording, fixes: [Fix], at: Size) -> Amount? {
  proved require at < fixes.size
  claim (result is none) == not is_in_budget(recording, amended(fixes, at, 0))
  claim if result is some(most) {
    is_in_budget(recording, amended(fixes, at, most))
      and (most == most_amount or not is_in_budget(recording, amended(fixes, at, most + 1)))
  }

  if not fits(recording, fixes, at, 0) { return none }
  if fits(recording, fixes, at, most_amount) { return most_amount }
  var within: Amount = 0, over = most_amount
  while over - within > 1 {
    // The budget is crossed between the two.
    invariant is_in_budget(recording, amended(fixes, at, within))
    invariant not is_in_budget(recording, amended(fixes, at, over))

    guess = guess_between(within, over)
    if fits(recording, fixes, at, guess) { within = guess } else { over = guess }
  }

  within
}

// The answer is seldom more than seconds, so the guesses begin at a second and double from there.
fn guess_between(low: Amount, high: Amount) -> Amount {
  low + min((high - low) / 2, max(low, 1000))
}

fn fits(recording: Recording, fixes: [Fix], at: Size, amount: Amount) -> Bool {
  proved require at < fixes.size
  claim result == is_in_budget(recording, amended(fixes, at, amount))

  budget = recording.budget else return true
  memory = memory_with_fixes(recording.catalog, with_amount(fixes, at, amount))
  recording.peak_of(memory).bytes <= budget
}

fn cured(recording: Recording, arrivals: [Arrival], fixes: [Fix], at: Size, amount: Amount) -> Int {
  proved require at < fixes.size
  proved require every arrival in arrivals { arrival.id < recording.catalog.assets.size }
  claim result == cures(recording, arrivals, amended(fixes, at, amount))

  tried = with_amount(fixes, at, amount)
  proof cured_are_those_ready_throughout(recording.catalog, arrivals, tried)
  count_cured(waits_left(recording.catalog, arrivals, tried))
}

fn with_amount(take fixes: List<Fix>, at: Size, amount: Amount) -> List<Fix> {
  proved require at < fixes.size
  claim result == amended(old fixes, at, amount)

  fixes[at].amount = amount
  fixes
}

// The second set of fixes cures as many as the first, and fits only if the first does.
spec fn are_in_step(recording: Recording, arrivals: [Arrival], less: [Fix], more: [Fix]) -> Bool {
  cures(recording, arrivals, less) <= cures(recording, arrivals, more)
    and if is_in_budget(recording, more) { is_in_budget(recording, less) }
}

proof fn more_cures_more_and_costs_more(
  recording: Recording,
  arrivals: [Arrival],
  fixes: [Fix],
  at: Size,
  low: Amount,
  high: Amount,
) {
  require at < fixes.size and fixes[at].action != :sooner

  spec less = amended(fixes, at, low)
  spec more = amended(fixes, at, high)
  claim if low <= high { are_in_step(recording, arrivals, less, more) }

  if low > high { return }
  assets = recording.catalog.assets
  prove every id in 0..assets.size {
    every time: Int { gains(assets, less, more, id, time) }
  } by {
    each_asset_gains(assets, less, more, id, time)
  }

  prove every arrival in arrivals {
    if is_cured(assets, less, arrival) { is_cured(assets, more, arrival) }
  }
}

spec fn gains(assets: [Asset], less: [Fix], more: [Fix], id: Int, time: Int) -> Bool {
  (if is_held_with(assets, less, id, time) { is_held_with(assets, more, id, time) })
    and if is_loaded_with(assets, less, id, time) { is_loaded_with(assets, more, id, time) }
}

proof fn each_asset_gains(assets: [Asset], less: [Fix], more: [Fix], id: Size, time: Int) {
  require id < assets.size and less.size == more.size
  require every at, fix in less {
    fix.target == more[at].target
      and fix.action == more[at].action
      and if fix.action == :sooner {
        fix.amount >= more[at].amount
      } else {
        fix.amount <= more[at].amount
      }
  }

  claim gains(assets, less, more, id, time)

  proof more_takes_nothing_away(
    assets[id],
    amounts_given(assets, less, id),
    amounts_given(assets, more, id),
    time,
  )
}
