// The top of the page: which recording is open, and how to open another.
import icons { Icon }
import uploads
import ../drawing/units
import ../state/keys
import ../state/opening
import ../state/session

pub view Masthead() {
  <header>
    <h1>"Late to the " <span>"Scene"</span></h1>
    <p class="recording">
      <strong>{session.recording.name}</strong>
      <span class="quiet">{facts()}</span>
    </p>
    <div class="buttons">
      <button class="ghost" on.click={keys.show_guide(true)}>
        <Icon name={icons.book_open}/>"Guide"
      </button>
      <uploads.FileButton
        accept=".json,application/json"
        multiple={false}
        on.files={opening.open_files(value)}
      >
        <Icon name={icons.folder_open}/>"Open a recording"
      </uploads.FileButton>
    </div>
  </header>
  if opening.refusal is some(refusal) {
    <div class="alert danger refusal" role="alert">
      <p><strong>"{refusal.file_name} wasn't opened. "</strong>{refusal.reason}</p>
      <button class="small" on.click={opening.dismiss_refusal()}>"Dismiss"</button>
    </div>
  }
}

fn facts() -> Text {
  length = units.duration(session.recording.end - session.recording.start)
  assets = session.recording.catalog.assets.size.with_noun("asset", "assets")
  late = session.arrivals.size.with_noun("late arrival", "late arrivals")
  "{length} · {assets} · {late} · peak {units.size(session.recording.peak().bytes)}"
}
