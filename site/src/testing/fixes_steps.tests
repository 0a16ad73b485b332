// Steps that set fixes in the Fixes tab, and read their result.
import test_tabs { BrowserTab, css }
import ../files/format { RecordingFile }
import ./steps { download_rows, open_with, said, seek }

pub fn open_fixes(recording: RecordingFile) -> BrowserTab {
  tab = open_with(recording)
  tab.click("Fixes")
  tab
}

pub fn add_fix(tab: BrowserTab, target: Str, action: Str, amount: Int? = none) {
  tab.click("Add a fix")
  number = tab.count(css(".fix"))
  set_target(tab, number, target)
  tab.type("Action of fix {number}", action)
  if amount is some(ms) { set_amount(tab, number, "{ms}") }
}

pub fn set_target(tab: BrowserTab, number: Int, target: Str) {
  tab.type("Target of fix {number}", target)
  tab.click(css(".target-name", text: target))
}

pub fn set_amount(tab: BrowserTab, number: Int, text: Str) {
  tab.type("Amount of fix {number}", text)
}

// Returns the amount that the fix then shows.
pub fn fit(tab: BrowserTab, number: Int) -> Text {
  tab.click("Fit the budget with fix {number}")
  tab.value("Amount of fix {number}")
}

pub fn held_at(tab: BrowserTab, time: Int) -> Text {
  seek(tab, time)
  said(tab, ".at-playhead strong")
}

pub fn spreadsheet(tab: BrowserTab) -> List<Text> {
  download_rows(tab, "Download the fixes as a spreadsheet")
}

// Each arrival that's left, with how long it would still be missing.
pub fn left(tab: BrowserTab) -> List<Text> {
  names = tab.texts(css(".left .row-link"))
  times = tab.texts(css(".left .still-missing"))
  List.filled_by(names.size, at => "{names[at]} {times[at]}")
}
