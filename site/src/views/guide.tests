import json
import test_tabs { css, open_tab, role }
import ../testing/steps { choose_file, choose_recording, open_with }
import ../testing/village { village }

with test_tabs

test "the guide's example can be opened" {
  tab = open_tab("/")
  choose_file(tab, "example.json", example)
  expect tab.texts(css(".recording span")) == ["8 s · 2 assets · 1 late arrival · peak 24.0 MiB"]
}

test "the sample that's downloaded reads back as the one that's shown" {
  tab = open_tab("/")
  summary = tab.texts(css(".recording > *"))
  choose_recording(tab, "village.json", village)
  tab.click("Guide")
  tab.click("Download the sample")
  tab.press("escape")
  choose_file(tab, "sample.json", tab.downloads()[0].body)
  expect tab.texts(css(".recording > *")) == summary
}

test "a file that's dropped on the guide is opened or refused, and the guide gets out of the way" {
  tab = open_tab("/")
  tab.add_file("village.json", "application/json", json.encode(village))
  tab.add_file("empty.json", "application/json", "")
  for (name, shown) in [("village.json", "Village"), ("empty.json", "Dismiss")] {
    tab.click("Guide")
    tab.drop_files(role(:dialog), [name])
    expect tab.is_visible(shown) and tab.count(role(:dialog)) == 0
  }
}

test "the guide leads back to the sample" {
  tab = open_with(village)
  tab.press("?")
  tab.click("Open the sample")
  expect tab.is_visible("Port Merrow (simulated sample)") and tab.count(role(:dialog)) == 0
}

test "the guide says why a start is worth recording, and doesn't clear the queue without one" {
  tab = open_tab("/")
  tab.click("Guide")
  expect tab.has_text(role(:dialog), "Without it, time in the queue can't be told from loading")
  expect tab.has_text(css(".verdicts"), "If its start wasn't recorded, the queue may still be")
}

test "the guide explains the Fixes tab" {
  tab = open_tab("/")
  tab.click("Guide")
  expect tab.texts(css(".actions dt"))
    == ["Request earlier", "Keep longer", "Skip if never seen", "Drop sooner"]
  expect tab.has_text(css(".actions"), "Nothing is made to vanish: each asset gets one amount")
  expect tab.has_text(role(:dialog), "“Fit the budget” sets the least amount")
}
