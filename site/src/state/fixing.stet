// The fixes that are being tried, and what they would do. They stay when a recording is opened.
import ../rules/fit { fit }
import ../rules/fixes { Fix, count_given_less }
import ../rules/outcome
import ../rules/targets
import ../rules/treatment { Amount }
import ./session

pub data Row { key id: Int, fix: Fix }

pub var rows: List<Row> = []
var last_id = 0

// The fix that was over the budget even at 0, for as long as nothing has changed since.
pub var unfit_id: Int? = none

pub live offers = targets.offers(session.recording.catalog.assets, session.arrivals)

pub live chosen = @rows.map(row => row.fix)

pub live memory = outcome.memory_with_fixes(session.recording.catalog, @chosen)
pub live peak = session.recording.peak_of(@memory).bytes
pub live waits = outcome.waits_left(session.recording.catalog, session.arrivals, @chosen)
pub live given_less = count_given_less(session.recording.catalog, @chosen)

pub fn add() {
  @last_id += 1
  @rows.push(Row { id: @last_id, fix: Fix { target: :everything, action: :earlier } })
}

pub fn change(id: Int, fix: Fix) {
  @rows[position_of(id)].fix = fix
  forget_unfit()
}

pub fn remove(id: Int) {
  @rows.retain(row => row.id != id)
  forget_unfit()
}

// Returns the amount that it set, if any.
pub fn fit_budget(id: Int) -> Amount? {
  at = position_of(id)
  amount = fit(session.recording, session.arrivals, @chosen, at) else {
    @unfit_id = id
    return none
  }

  change(id, Fix { ..@rows[at].fix, amount })
  amount
}

pub fn forget_unfit() { @unfit_id = none }

fn position_of(id: Int) -> Size {
  @rows.find_where(row => row.id == id) else panic("only a listed fix has controls")
}
