// The memory total over time, split into what's in use and what's unseen.
import ../drawing/units
import ../drawing/viewport
import ../rules/curve { Curve }
import ../state/findings_tab
import ../state/fixing
import ../state/playhead
import ../state/session
import ../state/trial
import ./over_budget { OverBudget }
import ./track { ScrubTrack }

const height = 100

// The bytes that the top of the chart stands for. It doesn't change with the zoom.
live most = max(@highest * 5 / 4, 1)

live highest: Int =
  max(max(trial.peak, session.recording.budget else 0), if @shows_fixes { fixing.peak } else { 0 })

live shows_fixes = findings_tab.chosen == :fixes

pub view MemoryReadout() {
  live total = session.recording.memory_at(playhead.now)
  live in_use = session.recording.memory_in_use.at(playhead.now)
  live unseen = session.recording.unseen_bytes_at(playhead.now)
  live excess = @total - (session.recording.budget else @total)

  <div class="memory-readout">
    <p class="total" tabindex="0" data-tip="{@total.with_commas()} bytes">
      <strong>{units.size(@total)}</strong>" held"
    </p>
    <p class="in-use">"{units.size(@in_use)} in use"</p>
    <p class="unseen">"{units.size(@unseen)} unseen"</p>
    if @excess > 0 { <p><OverBudget excess={@excess}/></p> }
  </div>
}

pub view MemoryChart() {
  live total = outline(session.recording.memory)
  live floor = "V{height}H0Z"

  <div class="memory-chart">
    <ScrubTrack height={height} role="img" aria-label="Memory over time">
      <path class="unseen-area" d={@total + @floor}/>
      <path class="in-use-area" d={outline(session.recording.memory_in_use) + @floor}/>
      <path class="total-line" d={@total}/>
      if trial.memory is some(early) { <path class="trial-line" d={outline(early)}/> }
      if @shows_fixes { <path class="fixes-line" d={outline(fixing.memory)}/> }
      if session.recording.budget is some(budget) {
        <path
          class="budget-line"
          d="M0 {viewport.level(budget, @most, F64(height))}H{viewport.width}"
        />
      }
    </ScrubTrack>
    <div class="keys">
      if trial.earlier > 0 {
        <span class="trial-key">"With requests {units.duration(trial.earlier)} earlier"</span>
      }
      if @shows_fixes { <span class="fixes-key">"With the fixes"</span> }
    </div>
    if session.recording.budget is some(budget) {
      <span class="budget" style.bottom="{F64(budget) / F64(@most) * 100.0}%">
        "Budget {units.size(budget)}"
      </span>
    }
  </div>
}

fn outline(curve: Curve) -> Text {
  playhead.shown.outline(curve, session.recording.end, @most, F64(height))
}
