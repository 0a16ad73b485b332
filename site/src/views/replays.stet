// One load drawn three times against the moment that it was needed: as it went, as it would have
// gone with no queue, and as it would have gone if requested in time.
import ../drawing/units
import ../drawing/viewport { Viewport, number }
import ../rules/asset { Load }
import ../rules/lead { latest_request }

data Replay { label: Text, requested: Int, wait: Int }

pub view Replays(load: Load, needed: Int) {
  live wait = load.queued().length()
  live earliest = latest_request(load, needed)
  live shown = Viewport.between(@earliest, load.loaded)
  live replays = [
    Replay { label: "As recorded", requested: load.requested, wait: @wait },
    Replay { label: "With no queue", requested: load.requested, wait: 0 },
    Replay { label: "Asked in time", requested: @earliest, wait: @wait },
  ]

  <div class="replays">
    for replay in @replays key replay.label {
      started = replay.requested + replay.wait
      loaded = started + load.loading().length()
      <span class="quiet">{replay.label}</span>
      <svg viewBox="0 0 {viewport.width} 18" preserveAspectRatio="none" aria-hidden="true">
        if loaded > needed { <path class="overdue" d={line(@shown, needed, loaded)}/> }
        <path class="queued" d={line(@shown, replay.requested, started)}/>
        <path class="loading" d={line(@shown, started, loaded)}/>
        <path class="needed" d="M{number(@shown.x(needed))} 0V18"/>
      </svg>
      <span class="outcome" class.late={loaded > needed}>
        if loaded > needed { "{units.duration(loaded - needed)} late" } else { "in time" }
      </span>
    }
    <span class="axis">
      <span style.--at="{@shown.x(needed) / viewport.width * 100.0}%">"needed"</span>
    </span>
  </div>
}

fn line(shown: Viewport, from: Int, to: Int) -> Text {
  "M{number(shown.x(from))} 9H{number(shown.x(to))}"
}
