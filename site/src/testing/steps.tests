// Steps that any page test may take, whichever part of the page it's about.
import json
import test_tabs { BrowserTab, css, open_tab }
import ../files/format { RecordingFile }

pub fn choose_file(tab: BrowserTab, name: Str, contents: [u8]) {
  tab.add_file(name, "application/json", contents)
  tab.type(css("input[type=file]"), name)
}

pub fn choose_recording(tab: BrowserTab, name: Str, recording: RecordingFile) {
  choose_file(tab, name, json.encode(recording))
}

pub fn open_with(recording: RecordingFile) -> BrowserTab {
  tab = open_tab("/")
  choose_recording(tab, "run.json", recording)
  tab
}

pub fn seek(tab: BrowserTab, time: Int) { tab.type("Time", "{time}") }

// The text of all that a selector matches, with a bar between one and the next.
pub fn said(tab: BrowserTab, part: Str) -> Text { tab.texts(css(part)).join(" | ") }

// The spot is in a drawing's own units, or else in pixels from the part's corner.
pub fn click_at(tab: BrowserTab, part: Str, x: F64, y: F64) {
  tab.point_at(css(part), x, y)
  tab.pointer_down()
  tab.pointer_up()
}

pub fn drag_along(tab: BrowserTab, part: Str, from: (F64, F64), to: (F64, F64)) {
  tab.point_at(css(part), from.0, from.1)
  tab.pointer_down()
  tab.point_at(css(part), to.0, to.1)
  tab.pointer_up()
}

// Presses a button that downloads a spreadsheet, and returns its rows, with the headings first.
pub fn download_rows(tab: BrowserTab, button: Str) -> List<Text> {
  tab.click(button)
  files = tab.downloads()
  files[files.size - 1].text().replace("\u{feff}", "").lines().map(line => "{line}")
}

pub fn track_of(name: Str) -> Text { "svg[aria-label='Lifeline of {name}']" }
