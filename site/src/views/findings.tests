import test_tabs { BrowserTab, css, wait }
import ../files/format { RecordingFile }
import ../sample/streamer
import ../testing/recordings { house, minute_of, with_loads }
import ../testing/steps { choose_file, choose_recording, download_rows, open_with, said }
import ../testing/village { inn_requested_late, village }
import ./guide

with test_tabs

test "a shorter grace moves the well to another cause, and keeps it chosen" {
  tab = open_with(village)
  tab.click("well at 7.100 s")
  tab.type("Too soon:", "2 s")
  expect tab.is_visible("Dropped too soon: 1")
  tab.type("Too soon:", "1 s")
  expect tab.is_visible("Dropped too soon: 0") and tab.is_visible("Requested too late: 2")
  expect tab.texts(css(".explanation header > :not(button)")) == ["well", "Requested too late"]
}

test "a filter can still be turned off when a change of grace leaves it nothing" {
  tab = open_with(with_loads(village, "well", ["0/0/0/5500", "7000/-/-/-"]))
  tab.type("Too soon:", "1 s")
  tab.click("Never finished: 1")
  tab.type("Too soon:", "5 s")
  tab.click("Never finished: 0")
  expect tab.count(css("[aria-label=Findings] .row-link")) == 3
}

fn spreadsheet_of_arrivals(tab: BrowserTab) -> List<Text> {
  download_rows(tab, "Download all late arrivals as CSV")
}

test "the spreadsheet has every late arrival, whichever are listed" {
  tab = open_with(village)
  tab.click("Stuck in the queue: 1")
  expect spreadsheet_of_arrivals(tab) == [
    "needed_ms,asset,cause,blamed_asset,missing_ms,ask_earlier_ms",
    "3000,inn,Stuck in the queue,brick,500,500",
    "5000,tower,Requested too late,tower,1200,1200",
    "7100,well,Dropped too soon,well,200,300",
  ]
}

test "the spreadsheet gives the table's head start, and leaves an unknown one blank" {
  tab = open_with(with_loads(inn_requested_late, "tower", ["4800/-/-/-"]))
  expect spreadsheet_of_arrivals(tab)[1..3]
    == ["3000,inn,Requested too late,inn,500,500", "5000,tower,Never finished,tower,5000,"]
}

test "a notice counts the loads with no recorded start, whichever tab or cause is chosen" {
  tab = open_with(minute_of([house(["8000/-/10500/-"])]))
  for control in ["Stuck in the queue: 0", "Ask earlier?", "Late arrivals"] {
    tab.click(control)
    expect said(tab, ".unrecorded")
      == "Loads with no recorded start: 1 of 1. Their time in the queue is being counted as loading and as held."
  }

  choose_recording(tab, "after.json", minute_of([house(["10200/-/10500/-"])]))
  expect said(tab, ".unrecorded").contains(" 1 of 1.")
  choose_file(tab, "example.json", guide.example)
  expect said(tab, ".unrecorded").contains(" 1 of 2.")
}

test "there's no notice if each load that has `loaded` has `started`" {
  for (load, counted) in [
    ("8000/8000/10500/-", "Requested too late: 1"),
    ("8000/10000/10500/-", "Stuck in the queue: 1"),
    ("8000/-/-/-", "Never finished: 1"),
  ] {
    tab = open_with(minute_of([house([load])]))
    expect tab.is_visible(counted) and said(tab, ".unrecorded") == ""
  }
}

fn sample_without_starts() -> RecordingFile {
  var file = streamer.record()
  for edit asset in file.assets {
    for edit load in asset.loads { load.started = none }
  }

  file
}

test "the sample with no starts has a notice, until the sample itself is opened" {
  tab = open_with(sample_without_starts())
  expect tab.texts(css(".cause-counts strong")) == ["26", "0", "17"]
  expect said(tab, ".unrecorded").contains(" 154 of 154.")
  tab.click("Guide")
  tab.click("Open the sample")
  expect tab.texts(css(".cause-counts strong")) == ["3", "23", "17"]
    and said(tab, ".unrecorded") == ""
}

test "the notice doesn't push the chosen arrival out of the table" {
  tab = open_with(sample_without_starts())
  wait(1s)
  (row, table) =
    (tab.bounding_box(css(".row-link[aria-current]")), tab.bounding_box(css("#arrivals")))
  expect table.y < row.y and row.y + row.height <= table.y + table.height
}
