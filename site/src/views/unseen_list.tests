import test_tabs { BrowserTab, css, wait }
import ../testing/recordings { asset, minute_of }
import ../testing/steps { open_with, said, seek }
import ../testing/village { village }

with test_tabs

fn listed(tab: BrowserTab) -> List<Text> {
  tab.texts(css("section.unseen tbody tr:has(.row-link)"))
}

test "choosing an arrival shows what was held unseen just then, but not what it was waiting for" {
  tab = open_with(village)
  tab.click("inn at 3.000 s")
  expect tab.texts(css("section.unseen header > *"))
    == ["Unseen in memory at 3.000 s", "34.0 MiB in 2 assets, 32.0 MiB never seen"]
  expect listed(tab) == ["crypt 32.0 MiB never", "well 2.0 MiB in 4.1 s"]
}

test "the list follows the playhead, largest first" {
  tab = open_with(village)
  seek(tab, 8200)
  expect listed(tab) == [
    "brick 16.0 MiB 2.2 s ago",
    "inn 8.0 MiB 2.2 s ago",
    "well 2.0 MiB 900 ms ago",
    "cart 1.0 MiB 3.7 s ago",
  ]
  expect tab.texts(css("section.unseen header p")) == ["27.0 MiB in 4 assets"]
  seek(tab, 100)
  expect tab.is_visible("Nothing is held unseen.")
}

test "an unseen asset leads to its details" {
  tab = open_with(village)
  tab.click(css("section.unseen .row-link", text: "crypt"))
  expect tab.texts(css(".asset-details .summary"))
    == ["32.0 MiB interior. Never seen on this route."]
}

test "the figure beside the chart and the list agree, on each side of an event" {
  tab = open_with(village)
  for (time, size) in [
    (2999, "58.0 MiB"), (3000, "34.0 MiB"), (7299, "57.0 MiB"), (7300, "59.0 MiB"),
  ] {
    seek(tab, time)
    expect tab.texts(css(".memory-readout .unseen")) == ["{size} unseen"]
    expect tab.texts(css("section.unseen header p"))[0].starts_with("{size} in ")
  }
}

test "the list moves in steps of 250 ms during playback, and is at the clock once that's paused" {
  tab = open_with(minute_of([asset("cellar", ["0/0/100/-"])]))
  seek(tab, 1100)
  expect said(tab, "section.unseen h2") == "Unseen in memory at 1.100 s"

  tab.click("Play")
  var times = List<Text>()
  for _ in 0..12 {
    time = said(tab, "section.unseen h2 span")
    if times.last() != time { times.push(time) }
    wait(70ms)
  }

  expect times == ["at 1.000 s", "at 1.250 s", "at 1.500 s", "at 1.750 s"]
  tab.click("Pause")
  clock = said(tab, ".clock")
  expect clock != "1.750 s" and said(tab, "section.unseen h2") == "Unseen in memory at {clock}"
}
