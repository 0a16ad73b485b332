// Every late arrival on one strip, so that clusters show at a glance.
import icons { Icon }
import ../rules/blame { Cause }
import ../rules/spans { Span }
import ../state/playhead
import ../state/selection
import ../state/session
import ./track { PanTrack, Tap }

pub view LateSteps() {
  <div class="late-steps">
    <span class="quiet">"Late arrivals"</span>
    <Step label="Previous late arrival" index={selection.previous}>
      <Icon name={icons.chevron_left}/>
    </Step>
    <Step label="Next late arrival" index={selection.next}><Icon name={icons.chevron_right}/></Step>
  </div>
}

view Step(label: Str, index: Size?, children: view()) {
  <button
    class="ghost icon small"
    aria-label={label}
    data-tip={label}
    disabled={index is none}
    on.click={selection.go_to_arrival(index else return)}
  >
    children()
  </button>
}

pub view LateStrip() {
  <div class="late-strip">
    <PanTrack height={20} role="img" aria-label="Late arrivals over time" on.tap={pick(value)}>
      for cause in Cause.all {
        <path
          class="cause-{cause.name}"
          d={playhead.shown.bars(spans_of(cause), 4 + 4 * Int(cause))}
        />
      }
    </PanTrack>
  </div>
}

fn spans_of(cause: Cause) -> List<Span> {
  session.arrivals.filter_map(arrival => if arrival.cause() == cause {
    arrival.missing
  } else {
    none
  })
}

fn pick(tap: Tap) {
  index = selection.arrival_near(tap.time, tap.reach) else return playhead.go_to(tap.time)
  selection.pick_arrival(index)
  selection.show_lifeline(session.arrivals[index].id)
}
