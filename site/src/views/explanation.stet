// Why the chosen arrival was late, and how early its request needed to be.
import icons { Icon }
import ../drawing/units
import ../drawing/wording { typeset }
import ../rules/advice { advise }
import ../rules/arrivals { Arrival }
import ../rules/asset { Load }
import ../rules/blame { Delay }
import ../rules/rivals { loading_during }
import ../rules/setback { Setback }
import ../rules/spans { Ms }
import ../state/playhead
import ../state/session
import ./causes { CauseLabel }
import ./links { AssetLink }
import ./replays { Replays }

const most_rivals = 5

pub view Explanation(arrival: Arrival) {
  <article class="explanation cause-{arrival.cause().name}">
    <header>
      <h2><AssetLink id={arrival.id} is_heading/></h2>
      <strong><CauseLabel cause={arrival.cause()}/></strong>
      <button class="small" on.click={watch(arrival)}>
        <Icon name={icons.eye}/>"Watch"
      </button>
    </header>
    <p class="story">
      {typeset("{wording.what_happened(arrival)} {wording.why(session.recording, arrival).text}")}
    </p>
    if advise(arrival) is some(advice) {
      <Replays advice={advice}/>
      <p class="advice">
        <strong>"{typeset(wording.remedy(session.recording, arrival, advice))} "</strong>
        {typeset(wording.deadline(session.recording, arrival, advice))}
        if wording.remedy_for_others(session.recording, arrival, advice) is some(more) {
          <strong>" {typeset(more)}"</strong>
        }
        if wording.remedy_for_setbacks(session.recording, arrival) is some(more) {
          <strong>" {typeset(more)}"</strong>
        }
      </p>
    }
    if arrival.delays.size > 1 {
      <OtherDelays delays={arrival.delays[1..]} needed={arrival.missing.from}/>
    }
    if not arrival.setbacks.is_empty() { <Setbacks setbacks={arrival.setbacks}/> }
    if arrival.culprit().load is some(load) { <Rivals load={load}/> }
  </article>
}

fn watch(arrival: Arrival) {
  playhead.play(arrival.missing.from - 1500, arrival.missing.to + 1000)
  Window.scroll_into_view("camera")
}

view OtherDelays(delays: [Delay], needed: Ms) {
  <h3>"Also missing"</h3>
  <ul class="lines other-delays">
    for delay in delays key delay.id {
      <li>
        <AssetLink id={delay.id}/>
        <CauseLabel cause={delay.cause}/>
        <span class="quiet">
          if delay.lateness(needed) is some(ms) {
            "{units.duration(ms)} late"
          } else {
            "didn't load"
          }
        </span>
      </li>
    }
  </ul>
}

view Setbacks(setbacks: [Setback]) {
  <h3>"Dropped during the wait"</h3>
  <ul class="lines setbacks">
    for i, setback in setbacks key i {
      <li>
        <AssetLink id={setback.id}/>
        <span class="quiet">
          "at {units.instant(setback.gone.from)}, for {units.duration(setback.gone.length())} of it"
        </span>
      </li>
    }
  </ul>
}

view Rivals(load: Load) {
  live wait = session.recording.recorded_part(load.queued())
  live rivals = loading_during(session.recording.catalog.assets, @wait)

  if not @rivals.is_empty() {
    <h3>"Loading while it waited"</h3>
    <ul class="lines rivals">
      for rival in @rivals[..min(@rivals.size, most_rivals)] key rival.id {
        <li>
          <AssetLink id={rival.id}/>
          if session.recording.catalog.in_use[rival.id].is_empty() {
            <span class="wasted">"never seen"</span>
          }
          <span class="quiet">
            if rival.may_be_less { "up to " }
            {units.duration(rival.overlap)}
          </span>
        </li>
      }
      if @rivals.size > most_rivals {
        <li class="quiet">"and {@rivals.size - most_rivals} more"</li>
      }
    </ul>
  }
}
