// The table of late arrivals, with a count for each cause.
import fields
import page
import extra/data_table { column }
import ../drawing/units
import ../rules/blame { Cause }
import ../state/selection
import ../state/session
import ./causes { CauseIcon }
import ./links { ArrivalLink }

data ArrivalRow {
  index: Size,
  needed: Int,
  name: Text,
  cause: Cause,
  missing: Int,
  head_start: Int?,
}

ArrivalRow is fields.Fields

pub view ArrivalList() {
  live columns = [
    column("needed", "Needed", width: 78),
    column("name", "Asset", width: 140),
    column("cause", "Cause", width: 78),
    column("missing", "Missing", width: 78),
    column("head_start", "Ask earlier", width: 84),
  ]
  live records = selection.listed.map(index => row_for(index))
  live table = data_table.table(
    @records,
    row => "{row.index}",
    @columns,
    default_sort: "needed",
    is_paged: false,
  )

  // The notice of unrecorded starts takes its room from the table.
  task reveal_chosen {
    restart on selection.chosen, session.recording.load_counts

    await next_draw()
    :arrival(index) = selection.chosen else return

    // On a small screen the table is further down, and the whole page would jump to it.
    box = page.rect("#arrivals") else return
    if box.y + box.height <= F64(Window.size().1) { Window.reveal_row("arrivals", "{index}") }
  }

  <div class="cause-counts" role="group" aria-label="Show one cause">
    for cause in Cause.all { <CauseCount cause={cause}/> }
  </div>
  <data_table.Table
    table={@table}
    id="arrivals"
    label="Late arrivals"
    class="compact arrivals"
    cards={false}
    empty={
      if session.arrivals.is_empty() {
        "Nothing arrived late."
      } else {
        "Nothing was late for this reason."
      }
    }
  >
    view cell(row, field) { <Cell row={row} field={field}/> }
  </data_table.Table>
}

fn row_for(index: Size) -> ArrivalRow {
  arrival = session.arrivals[index]
  ArrivalRow {
    index,
    needed: arrival.missing.from,
    name: session.recording.asset(arrival.id).name,
    cause: arrival.cause(),
    missing: arrival.missing.length(),
    head_start: arrival.head_start(),
  }
}

view CauseCount(cause: Cause) {
  live count = session.arrivals.count(arrival => arrival.cause() == cause)

  if @count > 0 or cause != :unfinished or selection.only_cause == cause {
    <button
      class="plain cause-{cause.name}"
      aria-label="{cause.label}: {@count}"
      aria-pressed={selection.only_cause == cause}
      on.click={selection.toggle_cause(cause)}
    >
      <strong>"{@count}"</strong>
      <span>{cause.label}</span>
    </button>
  }
}

view Cell(row: ArrivalRow, field: Str) {
  match field {
    "needed" => "{units.instant(row.needed)}"
    "name" => <ArrivalLink index={row.index} name={row.name} needed={row.needed}/>
    "cause" => <span class="cause cause-{row.cause.name}">
      <CauseIcon cause={row.cause}/>{row.cause.short_label}
    </span>
    "missing" => "{units.duration(row.missing)}"
    else => if row.head_start is some(ms) { {units.duration(ms)} } else { "unknown" }
  }
}
