// One load drawn against the moment that it was needed: as it went, as it would have gone with no
// queue if that's known, and as it would have gone if requested in time.
import ../drawing/units
import ../drawing/viewport { Viewport, number }
import ../rules/advice { Advice, Replay }

pub view Replays(advice: Advice) {
  live shown = Viewport.between(advice.in_time.requested, advice.recorded.loaded)
  live replays: List<(Str, Replay?)> = [
    ("As recorded", advice.recorded),
    ("With no queue", advice.without_queue),
    ("Asked in time", advice.in_time),
  ]

  needed = advice.needed

  <div class="replays">
    for (label, known) in @replays key label {
      replay = known else continue
      (started, loaded) = (replay.started, replay.loaded)
      <span class="quiet">{label}</span>
      <svg viewBox="0 0 {viewport.width} 18" preserveAspectRatio="none" aria-hidden="true">
        if loaded > needed { <path class="overdue" d={line(@shown, needed, loaded)}/> }
        <path class="queued" d={line(@shown, replay.requested, started)}/>
        <path class="loading" d={line(@shown, started, loaded)}/>
        <path class="needed" d="M{number(@shown.x(needed))} 0V18"/>
      </svg>
      <span class="outcome" class.late={loaded > needed}>
        if loaded > needed { "{units.duration(loaded - needed)} late" } else { "in time" }
      </span>
    }
    <span class="axis">
      <span style.--at="{@shown.x(needed) / viewport.width * 100.0}%">"needed"</span>
    </span>
  </div>
}

fn line(shown: Viewport, from: Int, to: Int) -> Text {
  "M{number(shown.x(from))} 9H{number(shown.x(to))}"
}
