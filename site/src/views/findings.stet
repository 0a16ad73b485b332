// The panel about the late arrivals as a whole.
import icons { Icon }
import widgets/tabs
import ../drawing/units
import ../files/report
import ../state/findings_tab { Tab }
import ../state/session
import ./arrival_list { ArrivalList }
import ./fixes_panel { FixesPanel }
import ./trial_panel { TrialPanel }

const graces = [0, 500, 1000, 2000, 5000, 10_000, 30_000, 60_000]

pub view Findings() {
  <section class="panel" aria-label="Findings">
    <header>
      <tabs.Tabs
        id="findings"
        aria-label="Findings"
        items={Tab.all}
        selected={findings_tab.chosen}
        on.select={findings_tab.choose(value)}
      >
        view label(item) { {item.label} }
      </tabs.Tabs>
      <GraceField/>
      <DownloadButton/>
    </header>
    <UnrecordedStarts/>
    <tabs.Panel id="findings" class="contents">
      match findings_tab.chosen {
        :arrivals => <ArrivalList/>
        :trial => <TrialPanel/>
        :fixes => <FixesPanel/>
      }
    </tabs.Panel>
  </section>
}

// This is outside the tabs, since it bears on the trial's memory as well as on the causes.
view UnrecordedStarts() {
  live counts = session.recording.load_counts

  if @counts.without_start > 0 {
    <p class="alert warning unrecorded" role="status">
      <strong>
        "Loads with no recorded start: {@counts.without_start.with_commas()} of {@counts.loaded.with_commas()}. "
      </strong>
      "Their time in the queue is being counted as loading and as held."
    </p>
  }
}

view GraceField() {
  <label>
    "Too soon:"
    <select
      data-tip="A drop counts as too soon if the asset is needed again within this time."
      value={Int(session.grace)}
      on.change={session.set_grace(value)}
    >
      for ms in graces { <option value="{ms}">{units.seconds(ms)}</option> }
    </select>
  </label>
}

view DownloadButton() {
  <button
    class="ghost icon small"
    aria-label="Download all late arrivals as CSV"
    data-tip="Download all late arrivals as CSV"
    disabled={session.arrivals.is_empty()}
    on.click={download()}
  >
    <Icon name={icons.download}/>
  </button>
}

fn download() {
  text = report.arrivals_as_csv(session.recording, session.arrivals)
  Files.download(Files.from_bytes("late-arrivals.csv", "text/csv", text))
}
