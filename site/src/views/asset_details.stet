// The chosen asset: its loads, what it depends on, and when it was late.
import ../drawing/units { instant }
import ../drawing/wording
import ../rules/asset { AssetId }
import ../rules/phase { phase_at }
import ../state/playhead
import ../state/selection
import ../state/session
import ./causes { CauseLabel }
import ./links { AssetLink }
import ./name { Name }

pub view AssetDetails(id: AssetId) {
  live asset = session.recording.asset(id)
  live uses = session.recording.catalog.in_use[id].list

  <article class="asset-details">
    <header>
      <h2>{@asset.name}</h2>
      <PhaseNow id={id}/>
    </header>
    <p class="summary">
      "{units.size(@asset.bytes)} {if @asset.kind.is_blank() { "asset" } else { @asset.kind }}. "
      if @uses.first() is some(first) {
        "First needed at {instant(first.from)}, and for {units.duration(@uses.sum(span => span.length()))} in all."
      } else {
        <span class="wasted">"Never seen on this route."</span>
      }
    </p>
    <LateTimes id={id}/>
    <Dependencies id={id}/>
    <h3>"Loads"</h3>
    <ul class="lines loads">
      for i, load in @asset.loads key i {
        <li>{wording.typeset(wording.history(load, session.recording.end))}</li>
      }
      if @asset.loads.is_empty() { <li>"It was never requested."</li> }
    </ul>
  </article>
}

view PhaseNow(id: AssetId) {
  live phase = phase_at(session.recording.catalog, id, playhead.now)

  <span class="phase phase-{@phase.name}">{@phase.label}</span>
}

// An asset has a part in its own late arrivals, and in those that it held up.
view LateTimes(id: AssetId) {
  live indexes = List
    .filled_by(session.arrivals.size, index => Size(index))
    .filter(index => session.arrivals[index].involves(id))

  if not @indexes.is_empty() {
    <h3>"Late arrivals"</h3>
    <ul class="lines late-times">
      for index in @indexes {
        arrival = session.arrivals[index]
        <li>
          <button class="link" on.click={selection.go_to_arrival(index)}>
            <Name
              name={session.recording.asset(arrival.id).name}
              after=", {instant(arrival.missing.from)}"
            />
          </button>
          <CauseLabel cause={arrival.cause()}/>
        </li>
      }
    </ul>
  }
}

view Dependencies(id: AssetId) {
  live parts = session.recording.catalog.parts[id]

  if @parts.size > 1 {
    <h3>"Depends on"</h3>
    <ul class="lines dependencies">
      for part in @parts key part {
        if part != id { <li><AssetLink id={part}/><PhaseNow id={part}/></li> }
      }
    </ul>
  }
}
