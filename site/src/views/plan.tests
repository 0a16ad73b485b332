import test_tabs { BoundingBox, BrowserTab, css, open_tab, wait }
import ../files/format { RecordingFile }
import ../testing/recordings { asset, in_view, place_at, route_through, with_place }
import ../testing/steps {
  choose_file, choose_recording, click_at, drag_along, open_with, said, seek, track_of,
}
import ../testing/village { desert, village }

with test_tabs

// With its tower moved east, the village runs from x = 0 to 376. A meter is then one unit of the
// plan, and (x, y) is drawn at (x + 12, 120 - y).
fn open_village() -> BrowserTab { open_with(with_place(village, "tower", place_at(371, 40))) }

const picture = "svg[aria-label='The route from above']"
const inn = "M107 95L117 95L117 85L107 85Z"
const crypt = "M67 165L77 165L77 155L67 155Z"

fn drawn(tab: BrowserTab, mark: Str) -> Text { tab.attribute(css(".plan {mark}"), "d") else "" }

test "each footprint is colored by where its asset stands" {
  tab = open_village()
  seek(tab, 1500)
  expect drawn(tab, ".blocked") == inn and drawn(tab, ".loading") == crypt
  seek(tab, 3200)
  expect drawn(tab, ".missing.cause-queue") == inn and drawn(tab, ".seen") == ""
  seek(tab, 3500)
  expect drawn(tab, ".missing.cause-queue") == "" and drawn(tab, ".seen") == inn
}

test "an arrival shows where it was needed and requested, and where it had to be" {
  tab = open_village()
  tab.click("inn at 3.000 s")
  expect tab.attribute(css(".plan .camera"), "transform") == "translate(72 120) rotate(0)"
  expect drawn(tab, ".dots.cause-queue") == "M72 120h0"
  expect drawn(tab, ".asked") == "M32 120h0" and drawn(tab, ".due") == "M22 120h0"
  expect tab.attribute(css(".plan .ring"), "cx") == "112"
  tab.click("Show all")
  expect drawn(tab, ".scale-bar") == "M8 18v4h50v-4" and tab.texts(css(".plan text")) == ["50 m"]
}

test "the brighter stretch of the route is the one that the timeline shows" {
  tab = open_village()
  expect drawn(tab, ".shown") == "M12 120L212 120"
  tab.click("Zoom in on the timeline")
  expect drawn(tab, ".shown") == "M62 120L162 120"
}

test "a click chooses the asset under it, or else goes to that part of the route" {
  tab = open_village()
  click_at(tab, picture, 72.0, 160.0)
  expect tab.texts(css(".asset-details h2")) == ["crypt"]
    and tab.texts(css(".clock")) == ["5.000 s"]
  click_at(tab, picture, 172.0, 100.0)
  expect ((tab.value("Time").to_int() else 0) - 8000).abs() < 100
}

test "dragging the plan chooses nothing" {
  tab = open_village()
  drag_along(tab, picture, (172.0, 100.0), (72.0, 160.0))
  expect tab.texts(css(".explanation h2")) == ["tower"] and tab.texts(css(".clock")) == ["5.000 s"]
}

test "a camera that never moves is drawn in the middle" {
  expect open_with(desert).attribute(css(".plan .camera"), "transform")
    == "translate(200 120) rotate(0)"
}

test "a camera that's going north points up" {
  tab = open_with(RecordingFile { ..desert, route: route_through([(0, 0, 0), (1000, 0, 216)]) })
  expect tab.attribute(css(".plan .camera"), "transform") == "translate(200 228) rotate(-90)"
}

test "a camera that will turn back looks ahead until it does" {
  there_and_back = route_through([(0, 0, 0), (1000, 376, 0), (2000, 0, 0)])
  tab = open_with(RecordingFile { ..desert, route: there_and_back })
  seek(tab, 750)
  expect tab.attribute(css(".plan .camera"), "transform") == "translate(294 120) rotate(0)"
  seek(tab, 1000)
  expect tab.attribute(css(".plan .camera"), "transform") == "translate(388 120) rotate(-180)"
}

// The camera goes 15 km east at 25 m a second. The barn is 100 m ahead of it when it's needed, was
// requested 50 m before that, and had to be requested 15 m sooner.
fn drive(needed: Int) -> RecordingFile {
  barn = asset(
    "barn",
    ["{needed - 2000}/-/{needed + 600}/-"],
    visible: [(needed, needed + 4000)],
    place: place_at(needed / 40 + 100, -60),
  )
  RecordingFile { route: route_through([(0, 0, 0), (600_000, 15_000, 0)]), assets: [barn] }
}

fn on_screen(tab: BrowserTab, mark: Str) -> Point {
  box = tab.bounding_box(css(".plan {mark}"))
  Point { x: box.x + box.width / 2.0, y: box.y + box.height / 2.0 }
}

fn scale(tab: BrowserTab) -> List<Text> { tab.texts(css(".plan text")) }

test "choosing an arrival on a long route shows its marks apart, at their own size" {
  set_time_limit(120s)
  for needed in [3000, 300_000, 595_000] {
    tab = open_with(drive(needed))
    for (width, height) in [(1280, 720), (1440, 1100), (390, 800)] {
      tab.resize(width, height)
      tab.click(css("#arrivals .row-link"))
      wait(1s)
      (frame, buttons) = (tab.bounding_box(css(".drawing")), tab.bounding_box("Zoom in"))
      spots = [".ring", ".arrow", ".asked", ".due"].map(mark => on_screen(tab, mark))
      for at, spot in spots {
        expect frame.x + 10.0 < spot.x < buttons.x - 10.0
        expect frame.y + 10.0 < spot.y < frame.y + frame.height - 10.0
        expect spots[..at].all(other => other.distance_to(spot) > 15.0)
      }

      expect 7.0 < tab.bounding_box(css(".plan .arrow")).width < 15.0
    }
  }
}

test "the whole route is one click or key away, and choosing the arrival again zooms again" {
  tab = open_with(drive(300_000))
  expect scale(tab) == ["2,000 m"]
  for control in ["Show all", "Whole route"] {
    tab.click("barn at 300.000 s")
    expect scale(tab) == ["20 m"]
    tab.click(control)
    expect scale(tab) == ["2,000 m"]
  }

  tab.click("barn at 300.000 s")
  tab.press("f")
  expect scale(tab) == ["2,000 m"]
}

test "F undoes a zoom that was made by hand" {
  tab = open_tab("/")
  for _ in 0..2 { tab.click("Zoom in") }
  expect scale(tab) == ["20 m"]
  tab.press("f")
  expect scale(tab) == ["100 m"]
}

test "a click on the timeline zooms the plan too, until a recording is opened" {
  tab = open_with(drive(300_000))
  click_at(tab, ".late-strip svg", 500.0, 4.0)
  expect scale(tab) == ["20 m"]
  choose_recording(tab, "run.json", drive(100_000))
  expect scale(tab) == ["2,000 m"]
}

test "a click on the zoomed plan chooses the asset under it" {
  tab = open_with(drive(300_000))
  tab.resize(1280, 720)
  tab.click("barn at 300.000 s")
  wait(1s)
  (barn, frame) = (on_screen(tab, ".ring"), tab.bounding_box(css(".drawing")))
  click_at(tab, ".drawing", barn.x - frame.x, barn.y - frame.y)
  expect tab.texts(css(".asset-details h2")) == ["barn"]
  expect on_screen(tab, ".ring").distance_to(barn) < 1.0
}

// This is from the plan's corner, since a phone's page scrolls.
fn in_frame(tab: BrowserTab, mark: Str) -> Point {
  (spot, frame) = (on_screen(tab, mark), tab.bounding_box(css(".drawing")))
  Point { x: spot.x - frame.x, y: spot.y - frame.y }
}

fn is_in_sight(tab: BrowserTab, mark: Str) -> Bool {
  (spot, frame) = (in_frame(tab, mark), tab.bounding_box(css(".drawing")))
  box = tab.bounding_box(css(".plan {mark}"))
  middle = BoundingBox {
    x: box.x + box.width / 2.0 - 2.0,
    y: box.y + box.height / 2.0 - 2.0,
    width: 4.0,
    height: 4.0,
  }

  0.0 < spot.x < frame.width
    and 0.0 < spot.y < frame.height
    and not tab.bounding_boxes(css(".plan button")).any(button => button.overlaps(middle))
}

test "the camera stays in sight at the same zoom, and the arrival is back when the camera is" {
  set_time_limit(120s)
  tab = open_with(drive(300_000))
  for (width, height) in [(1280, 720), (1440, 1100), (390, 800)] {
    tab.resize(width, height)
    tab.click("barn at 300.000 s")
    wait(1s)
    barn = in_frame(tab, ".ring")
    for time in [306_000, 310_000, 599_999, 0, 295_000] {
      seek(tab, time)
      expect is_in_sight(tab, ".arrow") and scale(tab) == ["20 m"]
    }

    expect not is_in_sight(tab, ".ring")
    seek(tab, 300_000)
    expect in_frame(tab, ".ring").distance_to(barn) < 2.0
  }
}

test "the camera stays in sight while the route plays, on a plan that was zoomed by hand" {
  set_time_limit(120s)
  tab = open_tab("/")
  tab.resize(1280, 720)
  for _ in 0..3 { tab.click("Zoom in") }
  zoomed = scale(tab)
  tab.type("Speed", "4×")
  tab.click("Play")
  for _ in 0..6 {
    wait(500ms)
    expect is_in_sight(tab, ".arrow") and scale(tab) == zoomed
  }
}

test "on the zoomed sample, the camera stays in sight, and a chosen asset is brought there" {
  set_time_limit(120s)
  tab = open_tab("/")
  tab.resize(1280, 720)
  whole = scale(tab)
  tab.press("n")
  wait(1s)
  expect scale(tab) != whole
  seek(tab, 40_000)
  expect is_in_sight(tab, ".arrow")
  tab.type("Find an asset", "smugglers")
  tab.click("Inspect harbor/smugglers_cellar")
  expect is_in_sight(tab, ".ring") and is_in_sight(tab, ".arrow")
}

test "choosing the same asset brings it back, and a click on its lifeline loses neither mark" {
  set_time_limit(120s)
  tab = open_with(drive(300_000))
  tab.resize(1280, 720)
  tab.click("barn at 300.000 s")
  tab.click("Inspect barn")
  expect scale(tab) == ["20 m"]
  seek(tab, 330_000)
  expect not is_in_sight(tab, ".ring")
  tab.click("Inspect barn")
  expect is_in_sight(tab, ".ring") and is_in_sight(tab, ".arrow") and scale(tab) == ["100 m"]

  for _ in 0..12 { tab.press("s") }
  click_at(tab, track_of("barn"), 10.0, 12.0)
  expect (tab.value("Time").to_int() else 300_000) < 290_000
  expect is_in_sight(tab, ".ring") and is_in_sight(tab, ".arrow")
}

// At 340 s the camera is 900 m past the barn, so taking both in from there would zoom out.
test "a click on a lifeline follows the camera first, and then takes the asset in from there" {
  set_time_limit(120s)
  tab = open_with(drive(300_000))
  tab.resize(1280, 720)
  tab.click("barn at 300.000 s")
  seek(tab, 340_000)
  for _ in 0..12 { tab.press("s") }
  click_at(tab, track_of("barn"), 510.0, 12.0)
  expect said(tab, ".asset-details h2") == "barn" and scale(tab) == ["20 m"]
  expect is_in_sight(tab, ".ring") and is_in_sight(tab, ".arrow")
}

test "a plan that's dragged off the camera stays there until the playhead moves" {
  set_time_limit(120s)
  tab = open_with(drive(300_000))
  tab.resize(1280, 720)
  tab.click("barn at 300.000 s")
  for _ in 0..2 {
    drag_along(tab, ".zoomable-frame", (250.0, 80.0), (10.0, 80.0))
  }

  wait(1s)
  expect not is_in_sight(tab, ".arrow")

  // Playing and pausing at once leaves the playhead where it was.
  tab.set_frame_rate(1)
  for _ in 0..2 { tab.press("k") }
  expect said(tab, ".clock") == "300.000 s" and not is_in_sight(tab, ".arrow")
  tab.press(".")
  expect is_in_sight(tab, ".arrow")
}

// The tower is so far from the route that no zoom has room for both. The barn is in a corner.
const tower_and_barn = RecordingFile {
  route: route_through([(0, 0, 0), (60_000, 900, 0)]),
  assets: [
    asset("tower", ["9000/9000/10500/-"], visible: in_view, place: place_at(150, 400)),
    asset("barn", ["0/0/100/-"], place: place_at(900, 0)),
  ],
}

test "at its widest, the plan has the camera and a chosen asset in sight" {
  set_time_limit(120s)
  tab = open_with(tower_and_barn)
  for (width, height) in [(1280, 720), (1440, 1100), (390, 800)] {
    tab.resize(width, height)
    tab.click("tower at 10.000 s")
    wait(1s)
    for time in [0, 45_000, 59_999, 50_000] {
      seek(tab, time)
      expect is_in_sight(tab, ".arrow") and tab.is_disabled("Show all")
    }

    tab.click("Inspect barn")
    expect is_in_sight(tab, ".ring") and is_in_sight(tab, ".arrow")
  }
}

test "on the sample, an asset is brought into sight after another has zoomed the plan right out" {
  tab = open_tab("/")
  tab.resize(1280, 720)
  tab.press("n")
  seek(tab, 0)
  for name in ["gardens/villa_19", "market/clock_tower"] {
    tab.type("Find an asset", name)
    tab.click("Inspect {name}")
    wait(1s)
    expect is_in_sight(tab, ".ring") and is_in_sight(tab, ".arrow")
  }
}

test "in any size of window, the whole plan is clear of its buttons, and at its scale bar's size" {
  tab = open_with(tower_and_barn)
  for (width, height) in [
    (1280, 680), (1280, 720), (1440, 1100), (1920, 1080), (820, 1100), (390, 800),
  ] {
    tab.resize(width, height)
    (frame, whole) = (tab.bounding_box(css(".drawing")), tab.bounding_box(css(picture)))
    expect (tab.bounding_box(css("svg.scale")).width - whole.width).abs() < 0.1
    for button in tab.bounding_boxes(css(".plan button")) {
      expect not button.overlaps(whole) and button.y >= frame.y
    }
  }
}

type Zooming = buttons | keys | wheel | double_click | drag | arrival | playhead | asset
type Return = key | button | sample | new_run

fn zoom_by(tab: BrowserTab, way: Zooming) {
  frame = css(".zoomable-frame")
  match way {
    :keys => tab.press_in(frame, "+")
    :wheel => tab.scroll_by(frame, 0.0, -300.0)
    :double_click => tab.double_click(frame)
    :arrival => tab.click("Next late arrival")
    :buttons | :drag | :playhead | :asset => for _ in 0..2 { tab.click("Zoom in") }
  }

  if way == :playhead { seek(tab, 50_000) }
  if way == :asset {
    tab.click(css("section.unseen tbody tr:nth-child(2) .row-link"))
  }

  if way == :drag {
    drag_along(tab, ".zoomable-frame", (150.0, 80.0), (50.0, 40.0))
  }
}

test "each way back shows the whole route, however the plan was zoomed or moved" {
  set_time_limit(180s)
  way_back = each(Return.key, Return.button, Return.sample, Return.new_run)
  tab = open_tab("/")
  tab.resize(1280, 720)
  tab.click("Guide")
  tab.click("Download the sample")
  tab.press("escape")
  whole = tab.bounding_box(css(picture))
  for way in Zooming.all {
    zoom_by(tab, way)
    wait(500ms)
    expect tab.bounding_box(css(picture)).width > whole.width
    match way_back {
      :key => tab.press("f")
      :button => tab.click("Whole route")
      :sample => for control in ["Guide", "Open the sample"] { tab.click(control) }
      :new_run => choose_file(tab, "{way.name}.json", tab.downloads()[0].body)
    }

    // The plan mustn't slide back to where it was, once the camera moves.
    tab.press(".")
    wait(500ms)
    expect tab.bounding_box(css(picture)) == whole and scale(tab) == ["100 m"]
    expect tab.is_disabled("Show all") and tab.is_disabled("Whole route")
  }
}
