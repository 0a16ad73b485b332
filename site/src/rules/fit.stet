// "Fit the budget". More of an action never cures fewer arrivals or holds less memory, so the
// amount can be found by halving.
import ./arrivals { Arrival }
import ./fixes { Amount, Fix }
import ./outcome { count_cured, memory_with_fixes, waits_left }
import ./recording { Recording }

const most_amount: Amount = Int.max_value()

// The least amount for the fix at `at` that cures as many arrivals as any can within the budget.
// It's none if even 0 is over.
pub fn fit(recording: Recording, arrivals: [Arrival], fixes: [Fix], at: Size) -> Amount? {
  require at < fixes.size
  require every arrival in arrivals { arrival.id < recording.catalog.assets.size }

  ceiling = try most_that_fits(recording, fixes, at)
  goal = cured(recording, arrivals, fixes, at, ceiling)
  if cured(recording, arrivals, fixes, at, 0) >= goal { return 0 }
  var too_little: Amount = 0, enough = ceiling
  while enough - too_little > 1 {
    guess = guess_between(too_little, enough)
    if cured(recording, arrivals, fixes, at, guess) >= goal {
      enough = guess
    } else {
      too_little = guess
    }
  }

  enough
}

fn most_that_fits(recording: Recording, fixes: [Fix], at: Size) -> Amount? {
  if not fits(recording, fixes, at, 0) { return none }
  if fits(recording, fixes, at, most_amount) { return most_amount }
  var within: Amount = 0, over = most_amount
  while over - within > 1 {
    guess = guess_between(within, over)
    if fits(recording, fixes, at, guess) { within = guess } else { over = guess }
  }

  within
}

// The answer is seldom more than seconds, so the guesses begin at a second and double from there.
fn guess_between(low: Amount, high: Amount) -> Amount {
  low + min((high - low) / 2, max(low, 1000))
}

fn fits(recording: Recording, fixes: [Fix], at: Size, amount: Amount) -> Bool {
  budget = recording.budget else return true
  memory = memory_with_fixes(recording.catalog, with_amount(fixes, at, amount))
  recording.peak_of(memory).bytes <= budget
}

fn cured(recording: Recording, arrivals: [Arrival], fixes: [Fix], at: Size, amount: Amount) -> Int {
  count_cured(waits_left(recording.catalog, arrivals, with_amount(fixes, at, amount)))
}

fn with_amount(take fixes: List<Fix>, at: Size, amount: Amount) -> List<Fix> {
  fixes[at].amount = amount
  fixes
}
