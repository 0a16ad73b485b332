// The two kinds of strip that the timeline is made of. Each draws its children across the stretch
// of time that's shown, with the playhead over them.
import extra/gestures
import ../drawing/viewport
import ../state/playhead

// Dragging moves the playhead, and the wheel zooms.
pub view ScrubTrack(height: Int, children: view(), ...svg) {
  var is_held = false

  <svg
    class="track scrub"
    viewBox="0 0 {viewport.width} {height}"
    preserveAspectRatio="none"
    on.pointerdown={
      @is_held = event.button == 0
      if @is_held { scrub(event) }
    }
    on.pointermove={if @is_held { scrub(event) }}
    on.pointerup={@is_held = false}
    on.pointercancel={@is_held = false}
    on.wheel.prevent={turn_wheel(
      event,
      always_zooms: event.dy.abs() > event.dx.abs() and not event.shift,
    )}
    ...
  >
    children()
    <PlayheadLine height={height}/>
  </svg>
}

view PlayheadLine(height: Int) {
  if playhead.shown.has(playhead.now) {
    <path class="playhead" d="M{viewport.number(playhead.shown.x(playhead.now))} 0V{height}"/>
  }
}

fn scrub(event: PointerEvent) {
  playhead.seek(playhead.shown.time_at((event.x / event.width).clamp(0.0, 1.0)))
}

fn turn_wheel(event: PointerEvent, always_zooms: Bool = false) {
  motion = gestures.wheel(event, always_zooms: always_zooms)

  // Some browsers report Shift and the wheel as a turn downward, and others as one sideways.
  follow(
    gestures.Motion { ..motion, dx: motion.dx + if event.shift { motion.dy } else { 0.0 } },
    event.width,
  )
}

fn follow(motion: gestures.Motion, width: F64) {
  playhead.pan(-motion.dx / width)
  playhead.zoom(motion.scale, motion.x / width)
}
