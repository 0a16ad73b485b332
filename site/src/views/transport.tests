import test_tabs { BrowserTab, css, wait }
import ../testing/steps { choose_recording, open_with, seek }
import ../testing/village { desert, village }

with test_tabs

fn now(tab: BrowserTab) -> Int {
  tab.value("Time").to_int() else panic("a slider has a number")
}

fn open_village() -> BrowserTab {
  tab = open_with(village)
  tab.set_frame_rate(20)
  tab
}

test "playing keeps time at the chosen speed, and pausing stops it" {
  tab = open_village()
  seek(tab, 0)
  tab.click("Play")
  wait(2s)
  tab.click("Pause")
  paused_at = now(tab)
  expect 1850 <= paused_at <= 2100
  wait(1s)
  expect now(tab) == paused_at

  // A frame is now worth less than 2 ms, so a lost fraction of one would show.
  tab.set_frame_rate(60)
  tab.type("Speed", "0.1×")
  tab.click("Play")
  wait(2s)
  expect 185 <= now(tab) - paused_at <= 210
}

test "playing stops at the end, and starts over from there" {
  tab = open_village()
  seek(tab, 9800)
  tab.click("Play")
  wait(1s)
  expect now(tab) == 9999
  expect tab.count(css(".solid")) == 1  // The tower is in view to the very end.
  tab.click("Play")
  wait(300ms)
  expect 0 < now(tab) < 500
}

test "a zoomed timeline follows the playhead" {
  tab = open_village()
  tab.click("inn at 3.000 s")
  tab.click("Play")
  wait(4s)
  expect tab.count(css(".memory-chart .playhead")) == 1 and tab.is_enabled("Whole route")
}

test "choosing a time, an arrival or another recording stops the playing" {
  tab = open_village()
  tab.click("Play")
  seek(tab, 1234)
  wait(300ms)
  expect now(tab) == 1234
  tab.click("Play")
  tab.click("inn at 3.000 s")
  wait(300ms)
  expect now(tab) == 3000
  tab.click("Play")
  choose_recording(tab, "desert.json", desert)
  wait(300ms)
  expect now(tab) == 0
}

test "Watch plays from just before an arrival until just after it" {
  tab = open_village()
  tab.click("inn at 3.000 s")
  tab.click("Watch")
  expect 1500 <= now(tab) < 1700
  wait(5s)
  expect now(tab) == 4500 and tab.is_visible("Play")
  tab.click("Play")
  wait(1s)
  expect now(tab) > 5000
}
