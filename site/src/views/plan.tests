import test_tabs { BrowserTab, css }
import ../village { desert, open_with, seek, village }

with test_tabs

// The tower is moved east, so that the village runs
// from x = 0 to 376, so that a meter is one unit, and (x, y) is drawn at (x + 12, 120 - y).
fn open_village() -> BrowserTab {
  open_with(village.replace(`"x": 200, "y": 40`, `"x": 371, "y": 40`))
}

const picture = "svg[aria-label='The route from above']"
const inn = "M107 95L117 95L117 85L107 85Z"
const crypt = "M67 165L77 165L77 155L67 155Z"

fn drawn(tab: BrowserTab, mark: Str) -> Text { tab.attribute(css(".plan {mark}"), "d") else "" }

fn click_at(tab: BrowserTab, x: F64, y: F64) {
  tab.point_at(css(picture), x, y)
  tab.pointer_down()
  tab.pointer_up()
}

test "each footprint is colored by where its asset stands" {
  tab = open_village()
  seek(tab, 1500)
  expect drawn(tab, ".blocked") == inn and drawn(tab, ".loading") == crypt
  seek(tab, 3200)
  expect drawn(tab, ".missing.cause-queue") == inn and drawn(tab, ".seen") == ""
  seek(tab, 3500)
  expect drawn(tab, ".missing.cause-queue") == "" and drawn(tab, ".seen") == inn
}

test "an arrival shows where it was needed and requested, and where it had to be" {
  tab = open_village()
  tab.click("inn at 3.000 s")
  expect tab.attribute(css(".plan .camera"), "transform") == "translate(72 120) rotate(0)"
  expect drawn(tab, ".dots.cause-queue") == "M72 120h0"
  expect drawn(tab, ".asked") == "M32 120h0" and drawn(tab, ".due") == "M22 120h0"
  expect tab.attribute(css(".plan .ring"), "cx") == "112"
  expect drawn(tab, ".scale-bar") == "M8 18v4h50v-4" and tab.texts(css(".plan text")) == ["50 m"]
}

test "the brighter stretch of the route is the one that the timeline shows" {
  tab = open_village()
  expect drawn(tab, ".shown") == "M12 120L212 120"
  tab.click("Zoom in on the timeline")
  expect drawn(tab, ".shown") == "M62 120L162 120"
}

test "a click chooses the asset under it, or else goes to that part of the route" {
  tab = open_village()
  click_at(tab, 72.0, 160.0)
  expect tab.texts(css(".asset-details h2")) == ["crypt"]
    and tab.texts(css(".clock")) == ["5.000 s"]
  click_at(tab, 172.0, 100.0)
  expect ((tab.value("Time").to_int() else 0) - 8000).abs() < 100
}

test "dragging the plan chooses nothing" {
  tab = open_village()
  tab.point_at(css(picture), 172.0, 100.0)
  tab.pointer_down()
  tab.point_at(css(picture), 72.0, 160.0)
  tab.pointer_up()
  expect tab.texts(css(".explanation h2")) == ["tower"] and tab.texts(css(".clock")) == ["5.000 s"]
}

test "a camera that never moves is drawn in the middle" {
  expect open_with(desert).attribute(css(".plan .camera"), "transform")
    == "translate(200 120) rotate(0)"
}

test "a camera that's going north points up" {
  tab = open_with(desert.replace(`1000, "x": 0, "y": 0`, `1000, "x": 0, "y": 216`))
  expect tab.attribute(css(".plan .camera"), "transform") == "translate(200 228) rotate(-90)"
}

test "a camera that will turn back looks ahead until it does" {
  tab = open_with(
    desert.replace(`1000, "x": 0, "y": 0`, `1000, "x": 376, "y": 0}, {"time": 2000, "x": 0, "y": 0`)
  )
  seek(tab, 750)
  expect tab.attribute(css(".plan .camera"), "transform") == "translate(294 120) rotate(0)"
  seek(tab, 1000)
  expect tab.attribute(css(".plan .camera"), "transform") == "translate(388 120) rotate(-180)"
}
