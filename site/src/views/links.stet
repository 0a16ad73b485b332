// Names that lead to what they name, from any panel.
import ../drawing/units
import ../rules/asset { AssetId }
import ../state/selection
import ../state/session
import ./name { Name }

pub view ArrivalLink(index: Size, name: Str, needed: Int) {
  <button
    class="plain row-link"
    title={name}
    aria-label="{name} at {units.instant(needed)}"
    aria-current={if selection.chosen == :arrival(index) { "true" } else { none }}
    on.click={selection.go_to_arrival(index)}
  >
    <Name name={name}/>
  </button>
}

// A name that's a heading wraps, and any other keeps to one line.
pub view AssetLink(id: AssetId, is_heading: Bool = false) {
  live name = session.recording.asset(id).name

  <button class="plain asset-link" on.click={selection.go_to_asset(id)}>
    if is_heading { {@name} } else { <Name name={@name}/> }
  </button>
}
