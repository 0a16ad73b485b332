// The sentences that explain a late arrival.
import ../rules/advice { Advice }
import ../rules/arrivals { Arrival }
import ../rules/asset { Asset, Load }
import ../rules/blame { Delay }
import ../rules/recording { Recording }
import ../rules/spans { Span }
import ./units { duration, instant, meters }

pub fn what_happened(arrival: Arrival) -> Text {
  (needed, length) = (instant(arrival.missing.from), duration(arrival.missing.length()))
  if arrival.has_appeared { return "Needed at {needed}, and appeared {length} later." }
  "Needed at {needed}, and missing for all of the {length} that it had left in view."
}

// Some words, and the requests that they speak of. Whatever writes the one gives the other.
pub data Reason { text: Text, requests: List<Load> = [] }

fn Reason.add(edit self, request: Load, sentence: Str) {
  @text.add(" {sentence}")
  @requests.push(request)
}

pub fn why(recording: Recording, arrival: Arrival) -> Reason {
  delay = arrival.culprit()
  var reason = what_went_wrong(recording, delay, arrival.missing.from)
  if delay.finished_load is some(retry) and delay.load != retry {
    reason.add(retry, "The request that did finish was made at {instant(retry.requested)}.")
  }

  if delay.canceled is some(request) {
    reason.add(
      request,
      "A request made at {instant(request.requested)} was canceled at {instant(request.dropped)}, and letting it finish might have been enough.",
    )
  }

  subject = if delay.id == arrival.id {
    "It"
  } else {
    "It needs {recording.asset(delay.id).name}, which"
  }

  Reason { ..reason, text: "{subject} {reason.text}" }
}

// The canceled requests that `why` speaks of, in order, each from when it was made until its
// cancel.
pub fn named_cancels(recording: Recording, arrival: Arrival) -> List<Span> {
  why(recording, arrival).requests
    .filter(load => not load.is_finished() and load.dropped <= recording.end)
    .map(load => Span { from: load.requested, to: load.dropped })
    .sorted_by(span => span.to)
}

fn what_went_wrong(recording: Recording, delay: Delay, needed: Int) -> Reason {
  if delay.cause == :early_drop and delay.dropped is some(dropped) {
    return Reason { text: dropped_too_soon(delay, dropped, needed) }
  }

  asset = recording.asset(delay.id)
  load = delay.load else return given_up(asset, delay)
  text = match delay.cause {
    :queue => stuck_in_queue(load, needed)
    :unfinished => "was requested {duration(needed - load.requested)} ahead, but that request never finished, so there's no telling whether loading at once would have been in time."
    :late_request | :early_drop => requested_late(recording, asset, load, needed)
  }

  Reason { text, requests: [load] }
}

fn dropped_too_soon(delay: Delay, dropped: Int, needed: Int) -> Text {
  if dropped == needed { return "was dropped at the very moment that it was needed." }
  too_soon = "was dropped only {duration(needed - dropped)} before it was needed"
  if delay.finished_load is none { return "{too_soon}, and never loaded again." }
  "{too_soon}. Keeping it would have saved loading it again."
}

fn given_up(asset: Asset, delay: Delay) -> Reason {
  dropped = delay.dropped
    else return Reason { text: "was never loaded, and had no request open then or later." }
  gone = "was dropped at {instant(dropped)}"

  // A recent cancel gets a sentence of its own.
  if delay.canceled is not none { return Reason { text: "{gone}, and never loaded again." } }
  if asset.loads.last() is some(last) and not last.is_finished() {
    return Reason {
      text: "{gone}, and its last request was canceled at {instant(last.dropped)}.",
      requests: [last],
    }
  }

  Reason { text: "{gone}, and never requested again." }
}

fn stuck_in_queue(load: Load, needed: Int) -> Text {
  spare = needed - load.loaded_without_queue()
  margin = if spare == 0 { "been just in time" } else { "left {duration(spare)} to spare" }
  "was requested {duration(needed - load.requested)} ahead and loads in {duration(load.loading().length())}, "
    + "but waited {duration(load.queued().length())} in the queue. Loading at once would have {margin}."
}

fn requested_late(recording: Recording, asset: Asset, load: Load, needed: Int) -> Text {
  until = if asset.loads.first() == load { "until" } else { "again until" }
  if load.requested == needed {
    return "wasn't requested {until} the moment that it was needed."
  }

  if load.requested > needed {
    return "wasn't requested {until} {duration(load.requested - needed)} after it was needed."
  }

  if load.is_start_assumed { return start_unknown(load, needed) }

  ahead = "was requested only {duration(needed - load.requested)} ahead"
  work = duration(recording.recorded_part(load.loading()).length())
  if not load.is_finished() {
    return "{ahead}, and still hadn't finished after loading for {work}."
  }

  "{ahead} and loads in {work}, so even with no queue it would have been {duration(load.loaded_without_queue() - needed)} late."
}

fn start_unknown(load: Load, needed: Int) -> Text {
  lost = if load.is_finished() { "" } else { " It was dropped the moment that it loaded." }
  "was requested {duration(needed - load.requested)} ahead, and took {duration(load.loaded - load.requested)} from request to loaded. "
    + "Its start wasn't recorded, so some of that may have been in the queue.{lost}"
}

pub fn remedy(recording: Recording, arrival: Arrival, advice: Advice) -> Text {
  delay = arrival.culprit()
  subject = if delay.id == arrival.id { "it" } else { recording.asset(delay.id).name }
  earlier = duration(advice.earlier)
  if delay.cause == :early_drop {
    return "Keep {subject} in memory, or request it {earlier} earlier."
  }

  "Request {subject} {earlier} earlier."
}

// The blamed part alone wouldn't make the asset ready, if others were missing.
pub fn remedy_for_others(recording: Recording, arrival: Arrival, advice: Advice) -> Text? {
  others = arrival.delays[1..]
  first = try others.first()
  subject = if others.size == 1 {
    recording.asset(first.id).name
  } else {
    "the {others.size} other missing parts"
  }

  "Also request {subject} {duration(advice.others_earlier)} earlier."
}

// However early the requests were, the asset would vanish again with a part that's dropped.
pub fn remedy_for_setbacks(recording: Recording, arrival: Arrival) -> Text? {
  first = try arrival.setbacks.first()
  count = Set.of(arrival.setbacks.map(setback => setback.id)).size
  if count > 1 {
    return "Also keep the {count} parts that were dropped during the wait in memory."
  }

  "Also keep {recording.asset(first.id).name} in memory, since it was dropped during the wait."
}

// When and where the blamed request had to be made.
pub fn deadline(recording: Recording, arrival: Arrival, advice: Advice) -> Text {
  latest = advice.in_time.requested
  ahead = "That's {duration(advice.needed - latest)} ahead of the need"
  if latest < recording.start { return "{ahead}, which is before the recording began." }
  place = recording.asset(arrival.id).place else return "{ahead}, at {instant(latest)}."
  middle = place.middle()
  wanted = meters(recording.route.pose_at(latest).point.distance_to(middle))
  actual = meters(recording.route.pose_at(advice.recorded.requested).point.distance_to(middle))
  difference = if wanted == actual { "" } else { " in place of {actual}" }
  "{ahead}, at {instant(latest)}, with the camera {wanted} away{difference}."
}

// One load's events. `end` is the recording's.
pub fn history(load: Load, end: Int) -> Text {
  var events: List<Text> = ["Requested at {instant(load.requested)}"]
  if load.requested < load.started <= end {
    events.push("queued for {duration(load.queued().length())}")
  }

  if load.is_finished() { events.push("loaded at {instant(load.loaded)}") }
  events.push(ending(load, end))
  "{events.join(", ")}."
}

fn ending(load: Load, end: Int) -> Text {
  if load.started > end { return "still queued at the end" }
  if load.loaded > end { return "still loading at the end" }
  if load.dropped > end { return "held to the end" }
  "{if load.is_finished() { "dropped" } else { "canceled" }} at {instant(load.dropped)}"
}

// Joins each number to its unit, so that a line never breaks between them.
pub fn typeset(text: Str) -> Text {
  var joined = "", follows_number = false
  for word in text.split(' ') {
    if not joined.is_empty() {
      joined.add(if follows_number { "\u{a0}" } else { " " })
    }

    joined.add(word)
    follows_number = word.to_float() is not none
  }

  joined
}
