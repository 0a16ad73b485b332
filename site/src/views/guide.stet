// How to read the page, how to write a recording, and the keys.
import json
import extra/code_view
import widgets/dialog
import widgets/shortcuts
import ../rules/fixes { Action }
import ../sample/streamer
import ../state/keys
import ../state/opening
import ./causes { CauseLabel }

pub const example = `
  {
    "name": "Village",
    "budget": 67108864,
    "route": [{"time": 0, "x": 0, "y": 0}, {"time": 8000, "x": 160, "y": 0}],
    "assets": [
      {"name": "brick", "kind": "texture", "bytes": 16777216,
       "loads": [{"requested": 1000, "started": 2000, "loaded": 3500}]},
      {"name": "inn", "kind": "building", "bytes": 8388608, "needs": ["brick"],
       "place": {"x": 130, "y": 20, "width": 20, "depth": 12, "height": 9},
       "loads": [{"requested": 500, "loaded": 900, "dropped": 7500}],
       "visible": [[3000, 6000]]}
    ]
  }
  `

pub view Guide() {
  <dialog.Dialog class="guide" aria-label="Guide" on.close={keys.show_guide(false)}>
    <header>
      <h2>"Why was it late?"</h2>
      <button class="small" on.click={keys.show_guide(false)}>"Close"</button>
    </header>
    <Verdicts/>
    <Fixes/>
    <Format/>
    <h3>"Keys"</h3>
    <shortcuts.Sheet commands={keys.commands}/>
  </dialog.Dialog>
}

view Verdicts() {
  <p>
    "An asset is late whenever it's in view and isn't ready, and it's ready only when it and all that it depends on are loaded. "
    "The blame goes to the missing part that came last, unless that was only queued and another part had a fault of its own."
  </p>
  <dl class="verdicts">
    <dt><CauseLabel cause={:early_drop}/></dt>
    <dd>
      "It had been loaded, and was dropped shortly before it was needed. You choose how shortly."
    </dd>
    <dt><CauseLabel cause={:late_request}/></dt>
    <dd>
      "It would have been late even with no queue, as far as the recording shows. If its start wasn't recorded, the queue may still be at fault."
    </dd>
    <dt><CauseLabel cause={:queue}/></dt>
    <dd>
      "Every missing part would have been in time, had it loaded as soon as it was requested."
    </dd>
    <dt><CauseLabel cause={:unfinished}/></dt>
    <dd>"Its request was canceled or cut off, so there's no load time to judge by."</dd>
  </dl>
  <p>
    "An asset holds memory from the start of its load until it's dropped. It's unseen while nothing in view needs it."
  </p>
}

view Fixes() {
  <h3>"Trying fixes"</h3>
  <p>
    "In the Fixes tab, each fix has an action and a target: everything, a kind, a folder or one asset. "
    "It covers the target's assets and all that they depend on. "
    "Beside each target is how many arrivals had one of its own assets late or missing."
  </p>
  <dl class="verdicts actions">
    <dt>{Action.earlier.label}</dt>
    <dd>
      "Each request is made that much earlier, and waits and takes as long as it did. The queue isn't simulated."
    </dd>
    <dt>{Action.keep.label}</dt>
    <dd>
      "Each finished load is dropped that much later, but a cancel isn't put off. "
      "If the next request was recorded before the new drop, the asset just stays loaded, and that request's drop is put off too."
    </dd>
    <dt>{Action.skip.label}</dt>
    <dd>"An asset isn't loaded at all if it's never in view, nor needed by anything in view."</dd>
    <dt>{Action.sooner.label}</dt>
    <dd>
      "Each finished load is dropped that much sooner, but not before it finished in the recording. "
      "A cancel doesn't move, and a load that's never dropped stays so. "
      "Nothing is made to vanish: each asset gets one amount for all of its drops. "
      "That's the most, up to what you asked for, that takes nothing away while it, or anything that needs it, was in view and ready in the recording. "
      "The spreadsheet has that amount, and the tab says how many assets get less."
    </dd>
  </dl>
  <p>
    "Where fixes overlap, an asset gets the largest amount of each action, and a skip outranks them all. "
    "An asset that's kept longer by more than 0 isn't dropped sooner. "
    "An arrival is cured only if it's ready for the whole of its recorded wait. "
    "“Fit the budget” sets the least amount that cures as many as any can without the peak going over, and leaves the other fixes alone. "
    "“Drop sooner” has no Fit of its own, but the others can spend the memory that it frees."
  </p>
  <p>
    "The spreadsheet lists what each asset gets. The fixes stay when you open another recording, and they never change the recorded figures."
  </p>
}

view Format() {
  <h3>"Your own recording"</h3>
  <p>
    "Have your engine write JSON like this, and open it or drop it on the page. It's read here, and is never sent anywhere. "
    "Times are whole milliseconds, and distances are meters, with y to the north. Leave out any event that didn't happen. "
    "A route's point may have a "
    <code>"facing"</code>
    ", in degrees counterclockwise from the east."
  </p>
  <p>
    "Record when each load "
    <code>"started"</code>
    ". Without it, time in the queue can't be told from loading, so it counts as loading and as held, "
    "and an asset that was stuck in the queue comes out as requested too late."
  </p>
  <code_view.Code text={example} language="json" line_numbers={false}/>
  <div class="row">
    <button on.click={download_sample()}>"Download the sample"</button>
    <button
      on.click={
        opening.open_sample()
        keys.show_guide(false)
      }
    >
      "Open the sample"
    </button>
  </div>
}

fn download_sample() {
  Files.download(
    Files.from_bytes("port-merrow.json", "application/json", json.encode(streamer.record()))
  )
}
