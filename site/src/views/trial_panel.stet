// How many late arrivals an earlier request would save, and what it would cost in memory.
import ../drawing/units
import ../drawing/viewport { Viewport, number }
import ../rules/head_start
import ../state/session
import ../state/trial
import ./over_budget { OverBudget }

table Goal | label: Str | tenths: Int {
  half     | "Half"     | 5
  most     | "9 in 10"  | 9
  each     | "All"      | 10
}

pub view TrialPanel() {
  live total = session.arrivals.size
  live unknown = @total - trial.needed.size
  live set_back = session.arrivals.count(arrival => not arrival.setbacks.is_empty())

  <div class="trial">
    if trial.needed.last() is some(longest) {
      <p class="verdict">
        "With every request " <strong>"{units.duration(trial.earlier)} earlier"</strong> ", "
        <strong class="saved">"{trial.saved} of {@total}"</strong> " would be in time."
      </p>
      <SavedChart longest={longest} total={@total}/>
      <input
        type="range"
        aria-label="Head start"
        aria-valuetext={units.duration(trial.earlier)}
        min="0"
        max={longest}
        value={Int(trial.earlier)}
        on.input={trial.set_earlier(value)}
      />
      <div class="goals">
        for goal in Goal.all { <GoalButton goal={goal} total={@total}/> }
        <button class="small ghost" disabled={trial.earlier == 0} on.click={trial.set_earlier(0)}>
          "Reset"
        </button>
      </div>
      <Cost/>
      <p class="quiet">
        "This supposes that each load waits and takes as long as it did. "
        if @unknown > 0 {
          "It leaves out the {@unknown} with no finished load to measure. "
        }
        if @set_back > 0 { "It leaves out the drops during {@set_back} of the waits." }
      </p>
    } else {
      <p class="empty">
        if @total == 0 {
          "Nothing arrived late."
        } else {
          "No late arrival has a finished load to measure."
        }
      </p>
    }
  </div>
}

view GoalButton(goal: Goal, total: Int) {
  if head_start.least_to_save(trial.needed, (total * goal.tenths).ceil_div(10)) is some(ms) {
    <button class="small" on.click={trial.set_earlier(ms)}>
      "{goal.label}: {units.duration(ms)}"
    </button>
  }
}

// A staircase that rises by one at each head start that saves another arrival.
view SavedChart(longest: Int, total: Int) {
  live across = Viewport.between(0, longest)

  <svg
    viewBox="0 0 {viewport.width} 100"
    preserveAspectRatio="none"
    role="img"
    aria-label="Arrivals saved by each head start"
  >
    <path class="possible" d={stairs(@across, longest, total)}/>
    <path class="reached" d={stairs(@across, trial.earlier, total)}/>
  </svg>
}

fn stairs(across: Viewport, up_to: Int, total: Int) -> Text {
  var path = "M0 100"
  for index, ms in trial.needed {
    if ms <= up_to {
      path.add("H{number(across.x(ms))}V{viewport.level(index + 1, total, 100.0)}")
    }
  }

  "{path}H{number(across.x(up_to))}V100Z"
}

view Cost() {
  live recorded = session.recording.peak().bytes
  live excess = trial.peak - (session.recording.budget else trial.peak)

  <p class="cost">
    if trial.peak > @recorded {
      "Peak memory would rise by {units.size(trial.peak - @recorded)}, to {units.size(trial.peak)}"
    } else {
      "Peak memory would stay at {units.size(trial.peak)}"
    }
    if @excess > 0 { ", " <OverBudget excess={@excess}/> }
    "."
  </p>
}
