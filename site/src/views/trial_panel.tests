import test_tabs { BrowserTab, css }
import ../files/format { RecordingFile }
import ../testing/fixes_steps { add_fix, set_amount }
import ../testing/recordings { asset, house, minute_of, with_loads }
import ../testing/steps { choose_recording, open_with, said, seek }
import ../testing/village { desert, tower_never_started, village }

with test_tabs

fn open_trial(recording: RecordingFile) -> BrowserTab {
  tab = open_with(recording)
  tab.click("Ask earlier?")
  tab
}

test "each head start saves the arrivals that needed no more" {
  tab = open_trial(village)
  expect tab.texts(css(".goals button"))
    == ["Half: 500 ms", "9 in 10: 1.2 s", "All: 1.2 s", "Reset"]
  tab.type("Head start", "499")
  expect tab.texts(css(".verdict"))
    == ["With every request 499 ms earlier, 1 of 3 would be in time."]
  tab.click("Half: 500 ms")
  expect tab.texts(css(".verdict"))
    == ["With every request 500 ms earlier, 2 of 3 would be in time."]
  expect tab.attribute(css(".reached"), "d") == "M0 100H250V66.7H416.7V33.3H416.7V100Z"
}

// With the crypt dropped at 4.5 s, the peak is 59 MiB. The tower's 4 MiB start loading at 5 s, so
// they only overlap the crypt with a head start of over 500 ms.
test "the cost in memory is given and drawn, until it's reset" {
  tab = open_trial(with_loads(village, "crypt", ["900/1000/2000/4500"]))
  tab.click("Half: 500 ms")
  expect tab.texts(css(".cost")) == ["Peak memory would stay at 59.0 MiB."]
  tab.click("All: 1.2 s")
  expect tab.texts(css(".cost"))
    == ["Peak memory would rise by 4.0 MiB, to 63.0 MiB, 3.0 MiB over budget."]
  expect tab.attribute(css(".trial-line"), "d")
    == "M0 46.7H80V26.3H230V25.1H380V20H450V60.6H550V63.2H580V60.6H900V91.1H950V92.4H1000"
  tab.click("Reset")
  expect tab.count(css(".trial-line")) == 0
}

test "an arrival that never loaded is never counted as saved" {
  tab = open_trial(tower_never_started)
  expect tab.texts(css(".goals button")) == ["Half: 500 ms", "Reset"]
  expect tab.has_text(css(".trial"), "It leaves out the 1 with no finished load to measure.")
}

test "the head start doesn't carry over to another recording" {
  tab = open_trial(village)
  tab.click("All: 1.2 s")
  choose_recording(tab, "desert.json", desert)
  expect tab.is_visible("Nothing arrived late.") and tab.count(css(".trial-line")) == 0
}

test "the trial says when a wait also had a drop, which it doesn't count" {
  tab = open_trial(village)
  expect not tab.has_text(css(".trial"), "drops during")
  choose_recording(tab, "dropped.json", with_loads(village, "inn", ["500/500/1000/3200"]))
  expect tab.has_text(css(".trial"), "It leaves out the drops during 1 of the waits.")
}

fn with_tower_started_at(time: Int) -> RecordingFile {
  minute_of([house(["8000/10000/10500/-"]), asset("tower", ["59000/{time}/-/-"], mebibytes: 100)])
}

test "a load that starts at the recording's last time is in no peak, until it's made earlier" {
  tab = open_trial(with_tower_started_at(60_000))
  expect tab.texts(css(".recording span")) == ["60 s · 2 assets · 1 late arrival · peak 1.0 MiB"]
  expect tab.texts(css(".cost")) == ["Peak memory would stay at 1.0 MiB."]
  expect tab.attribute(css(".total-line"), "d") == "M0 100H166.7V20H1000"
  tab.click("All: 500 ms")
  expect tab.texts(css(".cost")) == ["Peak memory would rise by 100.0 MiB, to 101.0 MiB."]
}

test "a load that starts a millisecond before the end is in the peak, and can be stepped to" {
  tab = open_with(with_tower_started_at(59_999))
  expect tab.texts(css(".recording span")) == ["60 s · 2 assets · 1 late arrival · peak 101.0 MiB"]
  seek(tab, 59_999)
  expect tab.texts(css(".memory-readout .total")) == ["101.0 MiB held"]
}

// The house starts loading 300 ms after the tower is dropped.
test "a head start and a fix both reach the budget, and pass it a millisecond later" {
  assets = [house(["9500/9500/10500/-"]), asset("tower", ["0/0/100/9200"], mebibytes: 100)]
  tab = open_trial(minute_of(assets, budget_mebibytes: 100))
  tab.type("Head start", "300")
  expect said(tab, ".cost") == "Peak memory would stay at 100.0 MiB."
  tab.type("Head start", "301")
  expect said(tab, ".cost")
    == "Peak memory would rise by 1.0 MiB, to 101.0 MiB, 1.0 MiB over budget."

  tab.click("Fixes")
  add_fix(tab, "Everything", "Request earlier", 300)
  expect said(tab, ".peak") == "Peak 100.0 MiB, exactly the budget."
  set_amount(tab, 1, "301")
  expect said(tab, ".peak") == "Peak 101.0 MiB, 1.0 MiB over budget."
}
