// The head start that's being tried on every request, and what it would do.
import ../rules/curve { Curve }
import ../rules/head_start
import ../rules/spans { Ms }
import ./session

pub var earlier: Ms = 0

pub live needed = head_start.needed_by(session.arrivals)
pub live saved = head_start.count_saved(@needed, @earlier)

pub live memory: Curve? = if @earlier == 0 {
  none
} else {
  head_start.memory_with(session.recording.catalog.assets, @earlier)
}

// With no head start, this is the recorded peak.
pub live peak = session.recording.peak_of(@memory else session.recording.memory).bytes

pub fn set_earlier(ms: Int) { @earlier = ms }
