// What's taking up memory at the playhead, though nothing in view needs it.
import fields
import extra/data_table { column }
import ../drawing/units
import ../rules/asset { AssetId }
import ../rules/memory { Unseen, unseen_at }
import ../state/playhead
import ../state/selection
import ../state/session
import ./name { Name }

data UnseenRow { id: AssetId, name: Text, bytes: Int, prospect: Text, is_wasted: Bool }
UnseenRow is fields.Fields

pub view UnseenList() {
  // A table that changed on every frame couldn't be read.
  live time: Int = if playhead.is_playing {
    playhead.now - (playhead.now - session.recording.start) % 250
  } else {
    playhead.now
  }

  live records = unseen_at(session.recording.catalog, @time).map(unseen => row_for(unseen, @time))
  live total = @records.sum(row => row.bytes)
  live wasted = @records.sum(row => if row.is_wasted { row.bytes } else { 0 })
  live columns = [
    column("name", "Asset", width: 148),
    column("bytes", "Size", width: 70),
    column("prospect", "Seen", sortable: false, width: 80),
  ]
  live table =
    data_table.table(@records, row => "{row.id}", @columns, default_sort: "-bytes", is_paged: false)

  <section class="panel unseen" aria-label="Unseen in memory">
    <header>
      <h2>"Unseen in memory " <span class="quiet">"at {units.instant(@time)}"</span></h2>
      <p>
        "{units.size(@total)} in {@records.size.with_noun("asset", "assets")}"
        if @wasted > 0 {
          ", " <span class="wasted">"{units.size(@wasted)} never seen"</span>
        }
      </p>
    </header>
    <data_table.Table
      table={@table}
      label="Unseen assets"
      class="compact"
      cards={false}
      empty="Nothing is held unseen."
    >
      view cell(row, field) {
        match field {
          "name" => <button
            class="plain row-link"
            title={row.name}
            on.click={selection.go_to_asset(row.id)}
          >
            <Name name={row.name}/>
          </button>
          "bytes" => "{units.size(row.bytes)}"
          else => <span class.wasted={row.is_wasted}>{row.prospect}</span>
        }
      }
    </data_table.Table>
  </section>
}

fn row_for(unseen: Unseen, time: Int) -> UnseenRow {
  prospect = match unseen.prospect {
    :used_next(next) => "in {units.roughly(next - time)}"
    :last_used(last) => "{units.roughly(time - last)} ago"
    :never_used => "never"
  }

  name = session.recording.asset(unseen.id).name
  UnseenRow {
    id: unseen.id,
    name,
    bytes: unseen.bytes,
    prospect,
    is_wasted: unseen.prospect == :never_used,
  }
}
