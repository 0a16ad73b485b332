// One row for each asset: when it was needed above, and where it was in memory below.
import page
import ../drawing/units
import ../rules/asset { AssetId }
import ../rules/blame { Cause }
import ../rules/spans { Span }
import ../state/playhead
import ../state/rows { Scope }
import ../state/selection
import ../state/session
import ./name { Name }
import ./track { PanTrack, Tap }

const track_height = 24
const need_y = 8
const memory_y = 16

pub view Lifelines() {
  // The chosen row goes in the middle, since those above it are what was requested just before.
  task reveal_chosen {
    restart on selection.reveals

    await next_draw()
    id = selection.asset_id else return Window.scroll("lifelines", 0, 0)
    box = page.rect("#lifelines") else return
    Window.scroll_to_row("lifelines", "{id}", -(box.height / 40.0).floor() * 20.0)
  }

  <ul id="lifelines" aria-label="Lifelines">
    for id in rows.listed key id row_height 20 { <Lifeline id={id}/> }
  </ul>
  if rows.listed.is_empty() {
    <p class="no-rows quiet">
      if session.recording.catalog.assets.is_empty() {
        "This recording has no assets."
      } else {
        "No assets match. " <button class="link" on.click={rows.list_all()}>"List them all"</button>
      }
    </p>
  }
}

view Lifeline(id: AssetId) {
  live asset = session.recording.asset(id)
  live catalog = session.recording.catalog
  live blocked = @asset.loaded_spans().without(@catalog.ready[id])
  live late = session.arrivals.flat_map(arrival => arrival.marks_on(id))

  <li
    class.chosen={selection.asset_id == id}
    class.involved={selection.arrival is some(it) and it.involves(id)}
  >
    <button
      class="plain name"
      aria-label="Inspect {@asset.name}"
      on.click={selection.pick_asset(id)}
    >
      <Name name={@asset.name}/>
      <small>{units.size(@asset.bytes)}</small>
    </button>
    <PanTrack
      height={track_height}
      role="img"
      aria-label="Lifeline of {@asset.name}"
      on.tap={pick(id, value)}
    >
      <path class="queued" d={bars(@asset.loads.map(load => load.queued()), memory_y)}/>
      <path class="loading" d={bars(@asset.loads.map(load => load.loading()), memory_y)}/>
      <path class="ready" d={bars(@catalog.ready[id].list, memory_y)}/>
      <path class="blocked" d={bars(@blocked.list, memory_y)}/>
      <path class="seen" d={bars(@catalog.in_use[id].list, need_y)}/>
      for cause in Cause.all {
        spans =
          @late.filter_map(((its_cause, span)) => if its_cause == cause { span } else { none })
        if not spans.is_empty() {
          <path class="missing cause-{cause.name}" d={bars(spans, need_y)}/>
        }
      }
    </PanTrack>
  </li>
}

fn pick(id: AssetId, tap: Tap) {
  near = selection.arrival_near(tap.time, tap.reach, it => it.marks_on(id).map(mark => mark.1))
  if near is some(index) { return selection.pick_arrival(index) }
  selection.pick_asset_at(id, tap.time)
}

fn bars(spans: [Span], y: Int) -> Text { playhead.shown.bars(spans, y) }

pub view RowFilters() {
  <div class="segmented" role="group" aria-label="Lifelines to list">
    for scope in Scope.all {
      <button class="small" aria-pressed={rows.scope == scope} on.click={rows.set_scope(scope)}>
        {scope.label}
      </button>
    }
  </div>
  <input
    type="search"
    aria-label="Find an asset"
    placeholder="Find"
    value={rows.search}
    on.input={rows.set_search(value)}
  />
}

table Mark | label: Str                | style: Literal {
  queued   | "Queued"                  | "queued"
  loading  | "Loading"                 | "loading"
  blocked  | "Waiting on a dependency" | "blocked"
  ready    | "Ready"                   | "ready"
  seen     | "In view"                 | "seen"
}

// The mark for a missing asset has a stripe for each of the brief's three causes. "Never finished"
// is left out, since most recordings have none, and the page then shows it nowhere.
const legend_causes = [Cause.late_request, Cause.queue, Cause.early_drop]

pub view Legend() {
  <p class="legend">
    for mark in Mark.all {
      <span>
        <svg viewBox="0 0 18 10" aria-hidden="true"><path class={mark.style} d="M0 5H18"/></svg>
        {mark.label}
      </span>
    }
    <span>
      <svg viewBox="0 0 18 10" aria-hidden="true">
        for at, cause in legend_causes key at {
          <path class="missing cause-{cause.name}" d="M{6 * at} 5h6"/>
        }
      </svg>
      "Missing, by cause"
    </span>
    <span class="hint">"Drag to pan, Ctrl+wheel to zoom"</span>
  </p>
}
