import test_tabs { css }
import ../village { open_with, village }

with test_tabs

test "a shorter grace moves the well to another cause, and keeps it chosen" {
  tab = open_with(village)
  tab.click("well at 7.100 s")
  tab.type("Too soon:", "2 s")
  expect tab.is_visible("Dropped too soon: 1")
  tab.type("Too soon:", "1 s")
  expect tab.is_visible("Dropped too soon: 0") and tab.is_visible("Requested too late: 2")
  expect tab.texts(css(".explanation header > :not(button)")) == ["well", "Requested too late"]
}

test "a filter can still be turned off when a change of grace leaves it nothing" {
  tab = open_with(village.replace(`, "started": 7000, "loaded": 7400`, ""))
  tab.type("Too soon:", "1 s")
  tab.click("Never finished: 1")
  tab.type("Too soon:", "5 s")
  tab.click("Never finished: 0")
  expect tab.count(css("[aria-label=Findings] .row-link")) == 3
}

test "the spreadsheet has every late arrival, whichever are listed" {
  tab = open_with(village)
  tab.click("Stuck in the queue: 1")
  tab.click("Download all late arrivals as CSV")
  expect tab.downloads()[0].text().replace("\u{feff}", "").lines() == [
    "needed_ms,asset,cause,blamed_asset,missing_ms,ask_earlier_ms",
    "3000,inn,Stuck in the queue,brick,500,500",
    "5000,tower,Requested too late,tower,1200,1200",
    "7100,well,Dropped too soon,well,200,300",
  ]
}

test "the spreadsheet gives the table's head start, and leaves an unknown one blank" {
  tab = open_with(
    village
      .replace(`500, "started": 500, "loaded": 1000`, `2900, "started": 2900, "loaded": 3200`)
      .replace(`, "started": 5000, "loaded": 6200`, "")
  )
  tab.click("Download all late arrivals as CSV")
  expect tab.downloads()[0].text().lines()[1..3]
    == ["3000,inn,Requested too late,inn,500,500", "5000,tower,Never finished,tower,5000,"]
}
