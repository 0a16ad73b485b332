import json
import test_tabs { css, open_blank_tab, open_tab, role, wait }
import ./files/format { RecordingFile }
import ./testing/recordings { asset, with_needs }
import ./testing/steps { choose_file, choose_recording, open_with }
import ./testing/village { desert, village }

with test_tabs

test "the page starts with the sample, and says that it's simulated" {
  expect open_tab("/").texts(css(".recording strong")) == ["Port Merrow (simulated sample)"]
}

test "an opened recording is summed up" {
  expect open_with(village).texts(css(".recording > *"))
    == ["Village", "10 s · 6 assets · 3 late arrivals · peak 63.0 MiB"]
}

test "a recording can be dropped on the page" {
  tab = open_tab("/")
  tab.add_file("desert.json", "application/json", json.encode(desert))
  tab.drop_files(css("h1"), ["desert.json"])
  expect tab.texts(css(".recording > *"))
    == ["desert.json", "1 s · 0 assets · 0 late arrivals · peak 0 B"]
}

test "nothing that the page draws is outside the part that takes a dropped file" {
  tab = open_tab("/")
  choose_file(tab, "run.json", "not a recording")
  for control in ["Guide", "Close", "Ask earlier?"] {
    tab.click(control)
    expect tab.count(css(".dark > :not(.drop-zone)")) == 0
      and tab.count(css(".dark > .drop-zone")) == 1
  }
}

test "a bad file is explained and changes nothing, and can be opened once it's mended" {
  tab = open_with(village)
  choose_recording(tab, "next.json", with_needs(village, "inn", ["slate"]))
  expect tab.texts(css(".refusal p"))
    == ["next.json wasn't opened. “inn” needs “slate”, which isn't in the recording."]
  expect tab.is_visible("Village")
  choose_recording(tab, "next.json", RecordingFile { ..village, name: "Hamlet" })
  expect tab.is_visible("Hamlet") and tab.count(css(".refusal")) == 0
}

test "a file that isn't text is refused, until that's dismissed" {
  tab = open_tab("/")
  choose_file(tab, "photo.json", [0xff, 0xd8])
  expect tab.has_text(role(:alert), "It couldn't be read as UTF-8 text.")
  tab.click("Dismiss")
  expect tab.count(css(".refusal")) == 0
}

// A recording of this many assets of the largest size, all held at once.
fn petabytes(count: Int) -> RecordingFile {
  RecordingFile {
    ..desert,
    assets: List.filled_by(count, n => asset("{n}", ["0/-/0/-"], mebibytes: 1 << 30)),
  }
}

test "the largest total is exact, and sizes that add up to more are refused" {
  tab = open_with(petabytes(1024))
  expect tab.attribute(css(".memory-readout .total"), "data-tip")
    == "1,152,921,504,606,846,976 bytes"
  expect tab.attribute(css(".total-line"), "d") == "M0 20H1000"
  for count in [1025, 9000] {
    choose_recording(tab, "{count}.json", petabytes(count))
    expect tab.texts(css(".refusal p"))
      == ["{count}.json wasn't opened. The assets' sizes add up to more than an exabyte."]
  }
}

test "the keys step, zoom and pan, except while a name is being typed" {
  tab = open_with(village)
  for key in [".", ".", ","] { tab.press(key) }
  expect tab.texts(css(".clock")) == ["5.016 s"]
  for key in ["p", "p"] { tab.press(key) }
  expect tab.texts(css(".explanation h2")) == ["inn"]
  for key in ["n", "f", "w", "d", "d"] { tab.press(key) }
  expect tab.texts(css(".ruler span")).join(", ") == "3 s, 4 s, 5 s, 6 s, 7 s, 8 s, 9 s"
  tab.press_in("Find an asset", "n")
  expect tab.texts(css(".explanation h2")) == ["tower"]
}

test "the page fits a phone, a tablet and a laptop" {
  tab = open_tab("/")
  for (width, height) in [(390, 800), (820, 1100), (1280, 720)] {
    tab.resize(width, height)
    expect not tab.overflows_horizontally(css("html, .panel"))
  }
}

test "a phone opens at the top of the page, and Watch scrolls to the camera" {
  tab = open_blank_tab()
  tab.resize(390, 800)
  tab.visit("/")
  wait(1s)
  expect tab.bounding_box(css("h1")).y >= 0.0
  tab.click("Watch")
  expect tab.bounding_box(css("#camera")).y >= -1.0
}

test "nothing that a person does at random breaks the page" {
  set_time_limit(120s)
  open_with(village).run_random_steps(60)
}

test "the keyboard can get at the exact total, and at what too soon means" {
  tab = open_with(village)
  tab.focus("Find an asset")
  tab.press("tab")
  wait(1s)
  expect tab.texts(role(:tooltip)) == ["66,060,288 bytes"]
  tab.focus(role(:tab, "Late arrivals"))
  tab.press("tab")
  wait(1s)
  expect tab.texts(role(:tooltip))
    == ["A drop counts as too soon if the asset is needed again within this time."]
}

test "every tooltip is on something that Tab reaches" {
  tab = open_with(village)
  for control in ["inn at 3.000 s", "Inspect inn", "Ask earlier?", "Guide"] {
    tab.click(control)
    expect tab.count(css("[data-tip]")) > 0
    expect tab.count(css("[data-tip]:not(button, input, select, [tabindex='0'])")) == 0
  }
}
