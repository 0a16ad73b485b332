import test_tabs { css }
import ../testing/recordings { with_visible }
import ../testing/steps { open_with, seek }
import ../testing/village { village }

with test_tabs

test "the inn is an outline until the millisecond that it's ready" {
  tab = open_with(village)
  seek(tab, 3499)
  expect tab.count(css(".camera-view .ghost.cause-queue")) == 1 and tab.count(css(".solid")) == 0
  expect tab.texts(css(".caption")) == ["inn is missing"]
  seek(tab, 3500)
  expect tab.count(css(".camera-view .ghost")) == 0 and tab.count(css(".solid")) == 1
  expect tab.texts(css(".caption")) == ["Nothing is missing"]
}

test "an asset with no place is still counted as missing" {
  tab = open_with(with_visible(village, "cart", [(3100, 4500)]))
  seek(tab, 3200)
  expect tab.texts(css(".caption")) == ["2 assets are missing"]
}

test "the nearer building is drawn over the farther one" {
  tab = open_with(with_visible(village, "inn", [(3000, 7000)]))
  seek(tab, 6500)
  tab.click("Inspect inn")
  expect tab.count(css(".solid")) == 2 and tab.count(css(".solid + .solid.chosen")) == 1
}
