import test_tabs { css }
import ../testing/steps { open_with, seek }
import ../testing/village { village }

with test_tabs

test "an asset and what it depends on go through their phases as the playhead moves" {
  tab = open_with(village)
  tab.click("Inspect inn")
  phases = [400, 600, 1500, 3499, 3500, 9000].map(time => {
    seek(tab, time)
    tab.texts(css(".asset-details .phase")).join(" / ")
  })

  expect phases == [
    "Not in memory / Not in memory",
    "Loading / Not in memory",
    "Waiting on a dependency / Queued",
    "Waiting on a dependency / Loading",
    "Ready / Ready",
    "Not in memory / Not in memory",
  ]
}

test "each load is told, with one that's never dropped" {
  tab = open_with(village)
  tab.click("Inspect well")
  expect tab.texts(css(".summary"))
    == ["2.0 MiB prop. First needed at 0.000 s, and for 2.2 s in all."]
  expect tab.texts(css(".loads li")) == [
    "Requested at 0.000 s, loaded at 0.000 s, dropped at 5.500 s.",
    "Requested at 7.000 s, loaded at 7.400 s, held to the end.",
  ]
}

test "a texture leads to the arrival that it held up" {
  tab = open_with(village)
  tab.click("Inspect brick")
  expect tab.texts(css(".loads li"))
    == ["Requested at 1.000 s, queued for 1 s, loaded at 3.500 s, dropped at 9.000 s."]
  tab.click("inn, 3.000 s")
  expect tab.texts(css(".explanation h2")) == ["inn"]
}
