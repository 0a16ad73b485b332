// The two kinds of strip that the timeline is made of. Each draws its children across the stretch
// of time that's shown, with the playhead over them.
import extra/gestures
import ../drawing/viewport
import ../state/playhead

// Dragging moves the playhead, and the wheel zooms.
pub view ScrubTrack(height: Int, children: view(), ...svg) {
  var is_held = false

  <svg
    class="track scrub"
    viewBox="0 0 {viewport.width} {height}"
    preserveAspectRatio="none"
    on.pointerdown={
      @is_held = event.button == 0
      if @is_held { scrub(event) }
    }
    on.pointermove={if @is_held { scrub(event) }}
    on.pointerup={@is_held = false}
    on.pointercancel={@is_held = false}
    on.wheel.prevent={turn_wheel(
      event,
      always_zooms: event.dy.abs() > event.dx.abs() and not event.shift,
    )}
    ...
  >
    children()
    <PlayheadLine height={height}/>
  </svg>
}

// A click, and how many milliseconds to each side of it are close enough to count as hit. `y` is
// in the track's own units.
pub data Tap { time: Int, reach: Int, y: F64 }

// The tracks share this, so that the two fingers of a pinch can be on different rows.
var pointers = gestures.Pointers.new()

// Dragging pans, and a pinch or Ctrl and the wheel zooms. The wheel alone scrolls the rows.
pub view PanTrack(height: Int, children: view(), on.tap: Tap, ...svg) {
  <svg
    class="track"
    viewBox="0 0 {viewport.width} {height}"
    preserveAspectRatio="none"
    on.pointerdown={@pointers.press(leveled(event))}
    on.pointermove={
      if @pointers.move(leveled(event)) is some(motion) { follow(motion, event.width) }
    }
    on.pointerup={if @pointers.lift(leveled(event)) { on.tap(tap_at(event, height)) }}
    on.pointercancel={@pointers.cancel(leveled(event))}
    on.wheel={
      if event.ctrl or event.meta or event.shift or event.dx.abs() > event.dy.abs() {
        event.prevent_default()
        turn_wheel(event)
      }
    }
    ...
  >
    children()
    <PlayheadLine height={height}/>
  </svg>
}

// Each row measures from its own top, so only the distance across means anything.
fn leveled(event: PointerEvent) -> PointerEvent { PointerEvent { ..event, y: 0.0 } }

fn tap_at(event: PointerEvent, height: Int) -> Tap {
  pixels = if event.touch { 14.0 } else { 5.0 }
  reach = viewport.whole_ms(pixels / event.width * playhead.shown.length())
  y = event.y / event.height * F64(height)
  Tap { time: playhead.shown.time_at(event.x / event.width), reach, y }
}

view PlayheadLine(height: Int) {
  if playhead.shown.has(playhead.now) {
    <path class="playhead" d="M{viewport.number(playhead.shown.x(playhead.now))} 0V{height}"/>
  }
}

fn scrub(event: PointerEvent) {
  playhead.go_to(playhead.shown.time_at(event.x / event.width))
}

fn turn_wheel(event: PointerEvent, always_zooms: Bool = false) {
  motion = gestures.wheel(event, always_zooms: always_zooms)

  // Some browsers report Shift and the wheel as a turn downward, and others as one sideways.
  follow(
    gestures.Motion { ..motion, dx: motion.dx + if event.shift { motion.dy } else { 0.0 } },
    event.width,
  )
}

fn follow(motion: gestures.Motion, width: F64) {
  playhead.pan_and_zoom(-motion.dx / width, motion.scale, motion.x / width)
}
