// Short ways for the tests of the Fixes tab to write recordings, set fixes and read the result.
import test_tabs { BrowserTab, css }
import ../village { open_with, seek }

pub const in_view = `, "visible": [[10000, 20000]]`

// A load is written as "requested/started/loaded/dropped", with a dash for what's left out. `more`
// is any more fields, each with a comma before it.
pub fn asset(name: Str, loads: [Str], mebibytes: Int = 1, more: Str = "") -> Text {
  events = ["requested", "started", "loaded", "dropped"]
  written = loads.map(load => {
    var fields = List<Text>()
    for at, time in load.split('/').list() {
      if time != "-" { fields.push("\"{events[at]}\": {time}") }
    }

    "\{{fields.join(", ")}}"
  })

  "\{\"name\": \"{name}\", \"bytes\": {mebibytes << 20}, \"loads\": [{written.join(", ")}]{more}}"
}

pub fn minute_of(assets: [Text], budget_mebibytes: Int? = none) -> Text {
  route = `[{"time": 0, "x": 0, "y": 0}, {"time": 60000, "x": 600, "y": 0}]`
  budget = budget_mebibytes.map(size => "\"budget\": {size << 20}, ") else ""
  "\{{budget}\"route\": {route}, \"assets\": [{assets.join(", ")}]}"
}

pub fn open_fixes(recording: Str) -> BrowserTab {
  tab = open_with(recording)
  tab.click("Fixes")
  tab
}

pub fn add_fix(tab: BrowserTab, target: Str, action: Str, amount: Int? = none) {
  tab.click("Add a fix")
  number = tab.count(css(".fix"))
  set_target(tab, number, target)
  tab.type("Action of fix {number}", action)
  if amount is some(ms) { set_amount(tab, number, "{ms}") }
}

pub fn set_target(tab: BrowserTab, number: Int, target: Str) {
  tab.type("Target of fix {number}", target)
  tab.click(css(".target-name", text: target))
}

pub fn set_amount(tab: BrowserTab, number: Int, text: Str) {
  tab.type("Amount of fix {number}", text)
}

// Returns the amount that the fix then shows.
pub fn fit(tab: BrowserTab, number: Int) -> Text {
  tab.click("Fit the budget with fix {number}")
  tab.value("Amount of fix {number}")
}

pub fn said(tab: BrowserTab, part: Str) -> Text { tab.texts(css(part)).join(" | ") }

pub fn held_at(tab: BrowserTab, time: Int) -> Text {
  seek(tab, time)
  said(tab, ".at-playhead strong")
}

pub fn spreadsheet(tab: BrowserTab) -> List<Text> {
  tab.click("Download the fixes as a spreadsheet")
  files = tab.downloads()
  files[files.size - 1].text().replace("\u{feff}", "").lines().map(line => "{line}")
}

// Each arrival that's left, with how long it would still be missing.
pub fn left(tab: BrowserTab) -> List<Text> {
  names = tab.texts(css(".left .row-link"))
  times = tab.texts(css(".left .still-missing"))
  List.filled_by(names.size, at => "{names[at]} {times[at]}")
}
