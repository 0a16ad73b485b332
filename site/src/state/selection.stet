// The late arrival or the asset that's being looked into.
import ../drawing/wording
import ../rules/arrivals { Arrival }
import ../rules/asset { AssetId }
import ../rules/blame { Cause }
import ../rules/spans { Span }
import ./plan_zoom
import ./playhead
import ./rows
import ./session

// An arrival goes by its position in `session.arrivals`, which a change of grace doesn't move.
pub type Selection = nothing | asset(AssetId) | arrival(Size)

pub var chosen = Selection.nothing

// The table and the steps to the next arrival keep to this cause, if there is one.
pub var only_cause: Cause? = none

// This counts the times that a choice has asked for its lifeline to be scrolled into view.
pub var reveals = 0

pub live arrival: Arrival? = if @chosen is :arrival(index) { session.arrivals[index] } else { none }

pub live asset_id: AssetId? = match @chosen {
  :nothing => none
  :asset(id) => id
  :arrival(index) => session.arrivals[index].id
}

pub live listed: List<Size> = List
  .filled_by(session.arrivals.size, index => Size(index))
  .filter(index => @only_cause is none or @only_cause == session.arrivals[index].cause())

// The next and previous arrivals count from the chosen one, or else from the playhead.
pub live next: Size? = @listed.first_where(index => if @chosen is :arrival(current) {
  index > current
} else {
  needed_at(index) >= playhead.now
})

pub live previous: Size? = @listed.last_where(index => if @chosen is :arrival(current) {
  index < current
} else {
  needed_at(index) < playhead.now
})

fn needed_at(index: Size) -> Int { session.arrivals[index].missing.from }

// A recording opens at the asset that was missing longest.
fn worst() -> Selection {
  longest = session.arrivals.map(it => it.missing.length()).max() else return :nothing
  index = session.arrivals.find_where(it => it.missing.length() == longest) else return :nothing
  :arrival(index)
}

task open_sample_at_worst { reset() }

pub fn reset() {
  (@chosen, @only_cause) = (:nothing, none)
  if worst() is :arrival(index) { pick_arrival(index) }
  plan_zoom.show_all()
  @reveals += 1
}

pub fn toggle_cause(cause: Cause) {
  @only_cause = if @only_cause == cause { none } else { cause }
}

// Picking is for a click on the timeline, which mustn't move under the pointer, except to take in
// a canceled request that the explanation names.
pub fn pick_arrival(index: Size) {
  @chosen = :arrival(index)
  plan_zoom.frame(session.arrivals[index])
  playhead.go_to(needed_at(index))
  for request in wording.named_cancels(session.recording, session.arrivals[index]) {
    playhead.take_in(request)
  }
}

pub fn pick_asset(id: AssetId) {
  @chosen = :asset(id)
  plan_zoom.take_in(id, playhead.now)
}

// The playhead goes first, so that the asset is brought in beside the camera's new place.
pub fn pick_asset_at(id: AssetId, time: Int) {
  playhead.go_to(time)
  pick_asset(id)
}

// An asset that's clicked on the plan is in sight already, and mustn't move from under the pointer.
pub fn pick_on_plan(id: AssetId) {
  @chosen = :asset(id)
  show_lifeline(id)
}

// Going to an arrival also zooms to its story, and brings its lifeline into view.
pub fn go_to_arrival(index: Size) {
  playhead.frame(session.arrivals[index].story())
  pick_arrival(index)
  show_lifeline(session.arrivals[index].id)
}

// This undoes any zoom, of the timeline and of the plan.
pub fn show_whole_route() {
  playhead.show_all()
  plan_zoom.show_all()
}

pub fn go_to_asset(id: AssetId) {
  pick_asset(id)
  show_lifeline(id)
}

pub fn show_lifeline(id: AssetId) {
  if not rows.listed.has(id) { rows.list_all() }
  @reveals += 1
}

// The arrival with the nearest mark to a time, if one is within reach. Of those that are under it,
// it's the one that began nearest.
pub fn arrival_near(time: Int, reach: Int, marks_of: fn(Arrival) -> List<Span>) -> Size? {
  var close = List<(Int, Int, Size)>()
  for index, it in session.arrivals {
    for mark in marks_of(it) {
      distance = max(max(mark.from - time, time - mark.to), 0)
      if distance <= reach { close.push((distance, (mark.from - time).abs(), index)) }
    }
  }

  close.min()?.2
}
