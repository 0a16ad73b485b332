// What each explanation says, against what was so in the slow model's world.
import random
import ../drawing/wording
import ../files/reader
import ../rules/arrivals { find_arrivals }
import ./verdicts { cause_of, known_worlds, recent_cancel }
import ./worlds { Thing, first_time, grace, is_loaded, last_instant, make_world, never_ms, write }

// The milliseconds that follow a phrase, if the sentence has it.
fn figure_after(phrase: Str, said: Str) -> Int? {
  (try said.cut_text(phrase).1).cut(' ').0.to_int()
}

// Whatever a sentence says of the blamed part has to be so in the world.
fn check_sentence(said: Str, thing: Thing, needed: Int) {
  if recent_cancel(thing, needed) is some(it) {
    expect said.contains(
      "made at 0.{it.requested.zero_pad(3)} s was canceled at 0.{it.dropped.zero_pad(3)} s"
    )
  }

  is_back = first_time(needed, time => is_loaded(thing, time)) is not none
  if said.contains("loading it again") { expect is_back }
  if said.contains("never loaded") { expect not is_back }

  trip = thing.trips.first_where(it => needed < it.dropped) else return
  expect not said.contains("never requested") and not said.contains("no request")
  if said.contains("wasn't requested") {
    expect said.contains("requested again") == thing.trips.any(it => it.dropped <= needed)
  }

  is_in_doubt =
    trip.lacks_start and trip.requested < needed and cause_of(thing, needed) == :late_request
  expect said.contains("start wasn't recorded") == is_in_doubt
  expect said.contains("from request to loaded") == is_in_doubt
  if trip.lacks_start { expect said.contains("queue") == is_in_doubt }

  figures: List<(Str, Int)> = [
    ("was requested ", needed - trip.requested),
    ("was requested only ", needed - trip.requested),
    ("until ", trip.requested - needed),
    ("took ", trip.loaded - trip.requested),
  ]
  work = min(min(trip.loaded, trip.dropped), last_instant + 1) - trip.started
  by_the_start: List<(Str, Int)> = [
    ("waited ", trip.started - trip.requested),
    ("loads in ", work),
    ("after loading for ", work),
    ("would have left ", needed - trip.requested - work),
    ("would have been ", trip.requested + work - needed),
  ]
  if trip.lacks_start {
    for (phrase, _) in by_the_start { expect not said.contains(phrase) }
  }

  for (phrase, ms) in figures + by_the_start { expect (figure_after(phrase, said) else ms) == ms }
}

// The canceled requests that a sentence speaks of, by the time of their cancel or as the next one.
fn cancels_told(said: Str, thing: Thing, needed: Int) -> List<(Int, Int)> {
  ended = thing.trips.filter(it => it.dropped <= needed).last()
  next = thing.trips.first_where(it => needed < it.dropped)
  told = [
    if said.contains("was canceled at") { ended } else { none },
    if said.contains("was requested") or said.contains("wasn't requested") { next } else { none },
  ]
  told
    .filter_map(it => it)
    .filter(it => it.loaded >= it.dropped and it.dropped != never_ms)
    .map(it => (it.requested, it.dropped))
}

fn check_sentences(seed: Int) {
  var rng = random.new(seed)
  world = make_world(edit rng)
  recording = reader.read(write(world, edit rng), "world.json")
  for it in find_arrivals(recording.catalog, grace) {
    blamed = recording.asset(it.culprit().id).name.to_int() else panic("each name is a number")
    said = wording.why(recording, it).text
    check_sentence(said, world[blamed], it.missing.from)
    expect Set.of(wording.named_cancels(recording, it).map(span => (Int(span.from), Int(span.to))))
      == Set.of(cancels_told(said, world[blamed], it.missing.from))
  }
}

test "each explanation is true of the world, and names just the cancels that it speaks of" (
  seed: u32,
) {
  check_sentences(seed)
}

test "the explanations are true in the worlds that are known to have each kind of late arrival" {
  for seed in 0..known_worlds { check_sentences(seed) }
}
