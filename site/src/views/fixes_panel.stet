// A set of fixes to try against the budget, and what they would do.
import fields
import icons { Icon }
import extra/data_table { column }
import ../drawing/units
import ../files/report
import ../rules/outcome { count_cured }
import ../state/fixing
import ../state/playhead
import ../state/session
import ./fix_row { FixRow }
import ./links { ArrivalLink }
import ./over_budget { OverBudget }

pub view FixesPanel() {
  <Result/>
  <div class="fixes">
    <ul aria-label="Your fixes" tabindex="-1">
      for at, row in fixing.rows { <FixRow id={row.id} name="fix {at + 1}" fix={row.fix}/> }
    </ul>
    <div class="buttons">
      <button class="small" on.click={fixing.add()}><Icon name={icons.plus}/>"Add a fix"</button>
      <button class="small" aria-label="Download the fixes as a spreadsheet" on.click={download()}>
        <Icon name={icons.download}/>"Spreadsheet"
      </button>
      <p class="quiet">"The queue isn't simulated: each load waits and takes as long as it did."</p>
    </div>
    <ArrivalsLeft/>
  </div>

  // This is outside what scrolls, so that no number of fixes can push it out of sight.
  if fixing.waits.all(wait => wait.is_empty()) {
    <p class="none-left">
      if session.arrivals.is_empty() { "Nothing arrived late." } else { "All are cured." }
    </p>
  }
}

fn download() {
  text = report.fixes_as_csv(session.recording, fixing.chosen)
  Files.download(Files.from_bytes("fixes.csv", "text/csv", text))
}

view Result() {
  live recorded = session.arrivals.sum(arrival => arrival.missing.length())
  live left = fixing.waits.sum(wait => wait.length())
  live held = fixing.memory.at(playhead.now)

  <div class="result">
    <p role="status">
      <strong class="cured">
        "{count_cured(fixing.waits).with_commas()} of {session.arrivals.size.with_commas()} cured. "
      </strong>
      <span class="time-missing">
        "Missing {units.duration(@recorded)} as recorded, {units.duration(@left)} with the fixes."
      </span>
    </p>
    <p class="peak">
      "Peak " <strong>{units.size(fixing.peak)}</strong>
      if session.recording.budget is some(budget) { ", " <Margin spare={budget - fixing.peak}/> }
      "."
    </p>
    <p class="at-playhead">
      "At {units.instant(playhead.now)}, "
      <strong>{units.size(@held)}</strong>
      " would be held ({@held.with_commas()} bytes)."
    </p>
    if fixing.given_less > 0 {
      <p class="given-less" role="status">
        "{fixing.given_less.with_noun("asset gets", "assets get")} less than was asked, since dropping that soon would take something off the screen while it's in view."
      </p>
    }
  </div>
}

view Margin(spare: Int) {
  if spare < 0 {
    <OverBudget excess={-spare}/>
  } else if spare > 0 {
    "{units.size(spare)} under budget"
  } else {
    "exactly the budget"
  }
}

data LeftRow { index: Size, needed: Int, name: Text, missing: Int }
LeftRow is fields.Fields

view ArrivalsLeft() {
  live columns = [
    column("needed", "Needed", width: 78),
    column("name", "Asset", width: 140),
    column("missing", "Still missing", width: 104),
  ]
  live records =
    List.filled_by(session.arrivals.size, index => row_for(index)).filter(row => row.missing > 0)
  live table = data_table.table(
    @records,
    row => "{row.index}",
    @columns,
    default_sort: "-missing",
    is_paged: false,
  )

  if @records.is_empty() { return }
  <data_table.Table
    table={@table}
    label="Arrivals that are left"
    class="compact left"
    cards={false}
  >
    view cell(row, field) {
      match field {
        "needed" => "{units.instant(row.needed)}"
        "name" => <ArrivalLink index={row.index} name={row.name} needed={row.needed}/>
        else => <span class="still-missing">{units.duration(row.missing)}</span>
      }
    }
  </data_table.Table>
}

fn row_for(index: Size) -> LeftRow {
  arrival = session.arrivals[index]
  LeftRow {
    index,
    needed: arrival.missing.from,
    name: session.recording.asset(arrival.id).name,
    missing: fixing.waits[index].length(),
  }
}
