// How early a request needed to be, and how its load would then have gone.
import ./arrivals { Arrival, accounts_for_the_wait, head_start_for, is_fair }
import ./asset { Asset, Load }
import ./catalog { is_part }
import ./head_start { is_loaded_if_earlier }
import ./spans { Ms }

// The times of a load, as it went or as it might have gone.
pub data Replay { requested: Int, started: Int, loaded: Int }

// What to do about a late arrival. The advice box, the replay bars and the plan all show this.
pub data Advice {
  needed: Ms,
  // How much earlier the blamed part had to be requested.
  earlier: Int,
  // The same for the other missing parts, taken together. It's 0 if there were none.
  others_earlier: Int,
  // The blamed part's load, three ways. Only a recorded start tells the queue from the loading.
  recorded: Replay,
  without_queue: Replay?,
  in_time: Replay,
}

// There's advice just when the table has a head start, and that's the larger of its two figures.
pub fn advise(arrival: Arrival) -> Advice? {
  claim (result is none) == (arrival.head_start() is none)
  claim if result is some(advice) {
    arrival.head_start() == max(advice.earlier, advice.others_earlier)
  }

  claim if result is some(advice) {
    advice.needed == arrival.missing.from
      and arrival.delays[0].finished_load is some(load)
      and replays(advice, load)
  }

  needed = arrival.missing.from
  load = try arrival.culprit().finished_load
  (wait, work) = (load.queued().length(), load.loading().length())
  Advice {
    needed,
    earlier: try arrival.culprit().lateness(needed),
    others_earlier: try head_start_for(arrival.delays[1..], needed),
    recorded: replay(load.requested, wait, work),
    without_queue: if load.is_start_assumed { none } else { replay(load.requested, 0, work) },
    in_time: replay(latest_request(load, needed), wait, work),
  }
}

fn replay(requested: Int, wait: Int, work: Int) -> Replay {
  Replay { requested, started: requested + wait, loaded: requested + wait + work }
}

// The first replay is the load itself. The second has no wait, and is there just if the start was
// recorded. The third is the first, moved by the advised figure, and it lands in the very
// millisecond of the need.
pub spec fn replays(advice: Advice, load: Load) -> Bool {
  (recorded, in_time) = (advice.recorded, advice.in_time)
  recorded == Replay { requested: load.requested, started: load.started, loaded: load.loaded }
    and (advice.without_queue is none) == load.is_start_assumed
    and (if advice.without_queue is some(unqueued) {
      unqueued.requested == load.requested
        and unqueued.started == load.requested
        and unqueued.loaded - unqueued.started == load.loaded - load.started
    })
    and in_time.requested == load.requested - advice.earlier
    and in_time.started == load.started - advice.earlier
    and in_time.loaded == load.loaded - advice.earlier
    and in_time.loaded == advice.needed
}

// Someone who does just what the advice says, and moves no other request, has every part in time.
pub proof fn advice_is_enough(assets: [Asset], arrival: Arrival, grace: Ms) {
  require is_fair(assets, arrival, grace)
  claim if advise(arrival) is some(advice) {
    every part, asset in assets {
      if is_part(assets, part, arrival.id) {
        earlier = if part == arrival.delays[0].id { advice.earlier } else { advice.others_earlier }
        asset.is_loaded(advice.needed) or is_loaded_if_earlier(asset, earlier, advice.needed)
      }
    }
  }
}

// Nor does the asset vanish again before its wait would have ended, unless for a part that the
// advice says to keep.
pub proof fn advice_lasts(assets: [Asset], arrival: Arrival, grace: Ms, time: Ms) {
  require is_fair(assets, arrival, grace) and accounts_for_the_wait(assets, arrival)
  require arrival.missing.has(time)
  claim if advise(arrival) is some(advice) {
    every part, asset in assets {
      if is_part(assets, part, arrival.id) {
        earlier = if part == arrival.delays[0].id { advice.earlier } else { advice.others_earlier }
        asset.is_loaded(time)
          or is_loaded_if_earlier(asset, earlier, time)
          or any setback in arrival.setbacks { setback.id == part }
      }
    }
  }
}

// A millisecond less wouldn't do for the blamed part, or for one of the others.
pub proof fn advice_is_least(assets: [Asset], arrival: Arrival, grace: Ms) {
  require is_fair(assets, arrival, grace)
  claim if advise(arrival) is some(advice) {
    advice.earlier > 0
      and not is_loaded_if_earlier(assets[arrival.delays[0].id], advice.earlier - 1, advice.needed)
  }

  claim if advise(arrival) is some(advice) and arrival.delays.size > 1 {
    advice.others_earlier > 0 and any delay in arrival.delays[1..] {
      not is_loaded_if_earlier(assets[delay.id], advice.others_earlier - 1, advice.needed)
    }
  }
}

// The replay with no queue never contradicts the cause that's named above it.
pub proof fn replay_agrees_with_the_cause(assets: [Asset], arrival: Arrival, grace: Ms) {
  require is_fair(assets, arrival, grace)
  claim if advise(arrival) is some(advice) and arrival.cause() != :early_drop {
    if advice.without_queue is some(unqueued) {
      (unqueued.loaded <= advice.needed) == (arrival.cause() == :queue)
    }
  }
}

// The latest that this load could have been requested, if it waited and took as long as it did.
// It's negative if that's before the recording began.
fn latest_request(load: Load, needed: Int) -> Int {
  claim result + (load.started - load.requested) + (load.loaded - load.started) == needed

  needed - (load.loaded - load.requested)
}
