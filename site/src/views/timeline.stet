// The timeline: a ruler, the memory total and each asset's lifeline, all on one axis.
import icons { Icon }
import ../drawing/units
import ../drawing/viewport
import ../state/plan_zoom
import ../state/playhead
import ../state/selection
import ./late_strip { LateSteps, LateStrip }
import ./lifelines { Legend, Lifelines, RowFilters }
import ./memory_chart { MemoryChart, MemoryReadout }
import ./track { ScrubTrack }
import ./transport { Transport }

pub view Timeline() {
  <section class="panel timeline" aria-label="Timeline">
    <div class="toolbar">
      <Transport/>
      <ZoomButtons/>
      <RowFilters/>
    </div>
    <div class="axis">
      <div></div>
      <Ruler/>
      <MemoryReadout/>
      <MemoryChart/>
      <LateSteps/>
      <LateStrip/>
    </div>
    <Lifelines/>
    <Legend/>
  </section>
}

view ZoomButtons() {
  <div class="cluster">
    <button
      class="ghost icon small"
      aria-label="Zoom out of the timeline"
      data-tip="Zoom out"
      disabled={not playhead.is_zoomed}
      on.click={playhead.zoom_at_playhead(0.5)}
    >
      <Icon name={icons.zoom_out}/>
    </button>
    <button
      class="ghost icon small"
      aria-label="Zoom in on the timeline"
      data-tip="Zoom in"
      on.click={playhead.zoom_at_playhead(2.0)}
    >
      <Icon name={icons.zoom_in}/>
    </button>
    <button
      class="ghost icon small"
      aria-label="Whole route"
      data-tip="Whole route"
      disabled={not playhead.is_zoomed and not plan_zoom.is_zoomed}
      on.click={selection.show_whole_route()}
    >
      <Icon name={icons.move_horizontal}/>
    </button>
  </div>
}

view Ruler() {
  live ticks = playhead.shown.ticks()

  <div class="ruler">
    <ScrubTrack height={20} aria-hidden="true">
      <path
        class="ticks"
        d={@ticks.map(time => "M{viewport.number(playhead.shown.x(time))} 4V20").join("")}
      />
    </ScrubTrack>
    for time in @ticks {
      <span style.left="{playhead.shown.x(time) / viewport.width * 100.0}%">
        {units.seconds(time)}
      </span>
    }
  </div>
}
