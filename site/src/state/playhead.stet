// The instant that the page is showing, and the stretch of time around it.
import ../drawing/viewport { Viewport }
import ../rules/spans { Ms, Span }
import ./session

pub var now: Ms = session.recording.start
pub var shown = whole()

pub live is_zoomed = @shown != whole()

fn whole() -> Viewport {
  Viewport.between(session.recording.start, session.recording.end)
}

pub fn reset() {
  @now = session.recording.start
  show_all()
}

// The timeline follows if the playhead would leave it.
pub fn seek(time: Int) {
  @now = session.recording.nearest_instant(time)
  if not @shown.has(@now) { pan(@shown.x(@now) / viewport.width - 0.2) }
}

pub fn show_all() { @shown = whole() }

// Shows a span with some room on each side.
pub fn frame(span: Span) {
  room = max(span.length() / 2, 1000)
  @shown = Viewport.between(span.from - room, span.to + room).kept_inside(whole())
}

pub fn pan(share: F64) { @shown = @shown.shifted(share).kept_inside(whole()) }

pub fn zoom(scale: F64, about: F64) { @shown = @shown.zoomed(scale, about).kept_inside(whole()) }

pub fn zoom_at_playhead(scale: F64) {
  zoom(scale, if @shown.has(@now) { @shown.x(@now) / viewport.width } else { 0.5 })
}
