// The instant that the page is showing, and the stretch of time around it.
import ../drawing/viewport { Viewport }
import ../rules/spans { Ms, Span }
import ./plan_zoom
import ./session

pub table Speed | factor: F64 | label: Str {
  crawl         | 0.1         | "0.1×"
  slow          | 0.5         | "0.5×"
  normal        | 1.0         | "1×"
  fast          | 4.0         | "4×"
}

pub var now: Ms = session.recording.start
pub var shown = whole()

pub var speed = Speed.normal

// While the route is playing, this is the time that it will stop at.
var stop_at: Ms? = none

pub live is_playing = @stop_at is not none
pub live is_zoomed = @shown != whole()

fn whole() -> Viewport {
  Viewport.between(session.recording.start, session.recording.end)
}

pub fn reset() {
  show_all()
  go_to(session.recording.start)
}

pub fn go_to(time: Int) {
  @stop_at = none
  move_to(time)
}

// The plan follows the camera whenever the playhead moves, and the timeline follows the playhead if
// that would leave it.
fn move_to(time: Int) {
  instant = session.recording.nearest_instant(time)
  if instant != @now { plan_zoom.follow_camera(instant) }
  @now = instant
  if not @shown.has(@now) { pan(@shown.x(@now) / viewport.width - 0.2) }
}

pub fn play(from: Int, to: Int) {
  move_to(from)
  @stop_at = session.recording.nearest_instant(to)
}

pub fn toggle_play() {
  if @is_playing { return go_to(@now) }
  play(
    if @now == session.recording.last_instant() { session.recording.start } else { @now },
    session.recording.end,
  )
}

pub fn set_speed(chosen: Speed) { @speed = chosen }

task advance {
  run while @is_playing

  // The playhead moves in whole milliseconds, so what's left over is carried to the next frame.
  var last_frame = await Window.next_frame(), owed = 0.0
  loop {
    frame_time = await Window.next_frame()

    // A hidden tab gets no frames, so a long gap counts as a short one.
    owed += min(frame_time - last_frame, 200.0) * @speed.factor
    last_frame = frame_time
    step = viewport.whole_ms(owed.floor())
    owed -= F64(step)
    end = @stop_at else return
    if @now + step >= end { return go_to(end) }
    move_to(@now + step)
  }
}

pub fn show_all() { @shown = whole() }

// Shows a span with some room on each side.
pub fn frame(span: Span) {
  room = max(span.length() / 2, 1000)
  @shown = Viewport.between(span.from - room, span.to + room).kept_inside(whole())
}

// Widens what's shown to have all of a span, unless it does already.
pub fn take_in(span: Span) {
  if @shown.has(span.from) and @shown.has(span.to) { return }
  both = Viewport { from: min(@shown.from, F64(span.from)), to: max(@shown.to, F64(span.to)) }
  @shown = both.zoomed(0.9, 0.5).kept_inside(whole())
}

// The edges are applied once, at the end. A pinch often pans past one and then zooms back inside
// it.
pub fn pan_and_zoom(share: F64, scale: F64, about: F64) {
  @shown = @shown.shifted(share).zoomed(scale, about).kept_inside(whole())
}

pub fn pan(share: F64) { pan_and_zoom(share, 1.0, 0.0) }

pub fn zoom_at_playhead(scale: F64) {
  pan_and_zoom(0.0, scale, if @shown.has(@now) { @shown.x(@now) / viewport.width } else { 0.5 })
}
