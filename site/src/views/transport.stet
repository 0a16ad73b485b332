// The controls that play the route and move through it.
import icons { Icon }
import ../drawing/units
import ../state/playhead { Speed }
import ../state/session

pub view Transport() {
  <button class="primary small play" on.click={playhead.toggle_play()}>
    if playhead.is_playing {
      <Icon name={icons.pause}/>"Pause"
    } else {
      <Icon name={icons.play}/>"Play"
    }
  </button>
  <select aria-label="Speed" value={playhead.speed} on.change={playhead.set_speed(value)}>
    for speed in Speed.all { <option value={speed.name}>{speed.label}</option> }
  </select>
  <output class="clock" aria-live="off">{units.instant(playhead.now)}</output>
  <input
    type="range"
    aria-label="Time"
    aria-valuetext={units.instant(playhead.now)}
    min={session.recording.start}
    max={session.recording.last_instant()}
    value={Int(playhead.now)}
    on.input={playhead.go_to(value)}
  />
}
