import test_tabs { BrowserTab, css }
import ../testing/recordings { with_loads, with_needs }
import ../testing/steps { drag_along, open_with, seek, track_of }
import ../testing/village { desert, village }

with test_tabs

fn names(tab: BrowserTab) -> Text { tab.texts(css("#lifelines .name span")).join(" ") }

fn drawn(tab: BrowserTab, name: Str, mark: Str) -> Text? {
  tab.attribute(css("{track_of(name)} .{mark}"), "d")
}

test "lifelines are listed in the order that they turn up, with their sizes" {
  tab = open_with(village)
  expect names(tab) == "well inn crypt brick cart tower"
  expect tab.texts(css("#lifelines small")).join(", ")
    == "2.0 MiB, 8.0 MiB, 32.0 MiB, 16.0 MiB, 1.0 MiB, 4.0 MiB"
}

test "the inn is loaded early, but isn't ready until its texture is" {
  tab = open_with(village)
  expect drawn(tab, "inn", "queued") == "" and drawn(tab, "inn", "loading") == "M50 16H100"
  expect drawn(tab, "inn", "blocked") == "M100 16H350"
    and drawn(tab, "inn", "ready") == "M350 16H900"
  expect drawn(tab, "inn", "seen") == "M300 8H600"
    and drawn(tab, "inn", "cause-queue") == "M300 8H350"
  expect drawn(tab, "brick", "queued") == "M100 16H200"
    and drawn(tab, "brick", "seen") == "M300 8H600"
}

test "the wait is marked on the texture that caused it, and not on the asset that was in its way" {
  tab = open_with(village)
  expect drawn(tab, "brick", "cause-queue") == "M300 8H350"
  expect tab.count(css("{track_of("crypt")} .missing")) == 0
}

test "the well's lifeline has both of its stays" {
  tab = open_with(village)
  expect drawn(tab, "well", "ready") == "M0 16H550M740 16H1000"
  expect drawn(tab, "well", "cause-early_drop") == "M710 8H730"
}

test "the list narrows by scope and by search, and says when nothing's left" {
  tab = open_with(village)
  tab.click("Late")
  expect names(tab) == "well inn brick tower"
  tab.type("Find an asset", " BUILD")
  expect names(tab) == "inn tower"
  tab.click("Never seen")
  tab.click("List them all")
  expect names(tab) == "well inn crypt brick cart tower" and tab.value("Find an asset") == ""
  tab.click("Never seen")
  expect names(tab) == "crypt"
}

test "a recording with no assets says so" {
  expect open_with(desert).is_visible("This recording has no assets.")
}

test "a drag pans the lifelines and leaves the playhead, and a click moves it" {
  tab = open_with(village)
  seek(tab, 5000)
  tab.click("Zoom in on the timeline")
  drag_along(tab, track_of("crypt"), (100.0, 12.0), (900.0, 12.0))
  expect drawn(tab, "crypt", "loading") == "M200 16H400" and tab.texts(css(".clock")) == ["5.000 s"]
  tab.click(css(track_of("crypt")))
  expect ((tab.value("Time").to_int() else 0) - 2500).abs() < 10
}

test "two fingers on different rows zoom, and a touch that's interrupted does nothing" {
  tab = open_with(village)
  tab.finger_down(css(track_of("inn")), 900.0, 12.0)
  tab.cancel_touch()
  expect tab.texts(css(".clock")) == ["5.000 s"] and tab.is_disabled("Zoom out of the timeline")
  tab.finger_down(css(track_of("inn")), 450.0, 12.0)
  tab.finger_down(css(track_of("crypt")), 550.0, 12.0, finger: 2)
  tab.finger_move(css(track_of("crypt")), 850.0, 12.0, finger: 2)
  expect tab.is_enabled("Zoom out of the timeline")
}

test "a pinch keeps each time under its finger" {
  tab = open_with(village)
  tab.finger_down(css(track_of("inn")), 100.0, 12.0)
  tab.finger_down(css(track_of("crypt")), 200.0, 12.0, finger: 2)
  tab.finger_move(css(track_of("crypt")), 500.0, 12.0, finger: 2)

  // The crypt loads from 1 s to 2 s, which is where the fingers came down.
  path = drawn(tab, "crypt", "loading") else ""
  ends = path.replace("M", "").replace("16H", "").split(' ').list().map(x => x.to_float() else 0.0)
  expect (ends[0] - 100.0).abs() < 8.0 and (ends[1] - 500.0).abs() < 8.0
}

test "a part that's dropped during another's wait is marked, and is listed as late" {
  needs_cart = with_needs(village, "tower", ["cart"])
  tab = open_with(with_loads(needs_cart, "cart", ["2500/3500/3600/5500"]))
  tab.click("Late")
  expect names(tab) == "well inn brick cart tower"
  expect drawn(tab, "cart", "cause-early_drop") == "M550 8H1000"
  tab.click("Inspect cart")
  expect tab.is_visible("tower, 5.000 s")
}
