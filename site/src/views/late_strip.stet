// Every late arrival on one strip, so that clusters show at a glance.
import icons { Icon }
import ../rules/arrivals { Arrival }
import ../rules/blame { Cause }
import ../rules/spans { Span }
import ../state/playhead
import ../state/selection
import ../state/session
import ./track { PanTrack, Tap }

pub view LateSteps() {
  <div class="late-steps">
    <span class="quiet">"Late arrivals"</span>
    <Step label="Previous late arrival" index={selection.previous}>
      <Icon name={icons.chevron_left}/>
    </Step>
    <Step label="Next late arrival" index={selection.next}><Icon name={icons.chevron_right}/></Step>
  </div>
}

view Step(label: Str, index: Size?, children: view()) {
  <button
    class="ghost icon small"
    aria-label={label}
    data-tip={label}
    disabled={index is none}
    on.click={selection.go_to_arrival(index else return)}
  >
    children()
  </button>
}

pub view LateStrip() {
  <div class="late-strip">
    <PanTrack height={20} role="img" aria-label="Late arrivals over time" on.tap={pick(value)}>
      for cause in Cause.all {
        <path class="cause-{cause.name}" d={playhead.shown.bars(spans_of(cause), row_y(cause))}/>
      }
    </PanTrack>
  </div>
}

fn row_y(cause: Cause) -> Int { 4 + 4 * Int(cause) }

fn bars_in_row(cause: Cause, arrival: Arrival) -> List<Span> {
  if arrival.cause() == cause { [arrival.missing] } else { [] }
}

fn spans_of(cause: Cause) -> List<Span> {
  session.arrivals.flat_map(arrival => bars_in_row(cause, arrival))
}

// The rows are thin, so a click that misses in its own row tries the next nearest.
fn pick(tap: Tap) {
  var rows: List<Cause> = Cause.all
  rows.sort_with((a, b) => (F64(row_y(a)) - tap.y).abs() < (F64(row_y(b)) - tap.y).abs())
  for cause in rows {
    index = selection.arrival_near(tap.time, tap.reach, it => bars_in_row(cause, it)) else continue
    selection.pick_arrival(index)
    return selection.show_lifeline(session.arrivals[index].id)
  }

  playhead.go_to(tap.time)
}
