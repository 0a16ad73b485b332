// A recording of a real game's size: ten minutes and 15 km, with a route point on every other
// frame.
import test_tabs { css, wait }
import ./files/format { AssetEntry, Bytes, LoadEntry, PlaceEntry, RecordingFile, RoutePoint }
import ./testing/fixes_steps { add_fix, fit, open_fixes, spreadsheet }
import ./testing/steps { open_with, said, seek }

const textures = 500
const buildings = 10_000

// A building is needed every 60 ms, and every tenth one waits 2.5 s in the queue and is 600 ms
// late.
fn building(number: Int) -> AssetEntry {
  requested = number * 60
  started = requested + if number % 10 == 0 { 2500 } else { 0 }
  AssetEntry {
    name: "building_{number}",
    bytes: 1 << 20,
    needs: ["texture_{number % textures}", "texture_{number * 7 % textures}"],
    place: PlaceEntry { x: F64(number) * 1.5 + 100.0, y: F64(number % 21 * 20 - 210) },
    loads: [LoadEntry { requested, started, loaded: started + 100, dropped: requested + 30_000 }],
    visible: [(requested + 2000, requested + 6000)],
  }
}

fn texture(number: Int) -> AssetEntry {
  AssetEntry {
    name: "texture_{number}",
    bytes: 1 << 20,
    loads: [LoadEntry { requested: 0, loaded: 0 }],
  }
}

fn large_recording(budget: Bytes? = none) -> RecordingFile {
  route = List.filled_by(18_182, n => RoutePoint {
    time: n * 33,
    x: F64(n) * 0.825,
    y: (F64(n) / 99.0).sin(),
  })

  RecordingFile {
    budget,
    route,
    assets: List.filled_by(textures, n => texture(n)) + List.filled_by(buildings, n => building(n)),
  }
}

test "ten thousand assets can be opened, played and zoomed" with test_tabs {
  set_time_limit(180s)
  tab = open_with(large_recording())
  expect tab.is_visible("Stuck in the queue: 1000")

  // The 500 textures are held, and so are the last 500 buildings, but for the 5 that are queued.
  seek(tab, 300_000)
  expect tab.texts(css(".memory-readout .total")) == ["995.0 MiB held"]
  expect tab.count(css("#lifelines svg")) < 100
  for key in ["w", "w", "w", "d", "a", "n", "k"] { tab.press(key) }
  wait(2s)
  expect tab.is_visible("Pause")
}

// Every 60 ms of head start holds one more building at the peak, so 600 ms just fits.
test "fixes can be fitted to ten thousand assets, and an arrival found on the plan" with test_tabs {
  set_time_limit(180s)
  tab = open_fixes(large_recording(budget: 1006 << 20))
  expect said(tab, ".cured") == "0 of 1,000 cured."
  add_fix(tab, "Everything", "Request earlier", 599)
  expect said(tab, ".time-missing") == "Missing 600 s as recorded, 1 s with the fixes."

  tab.click(css(".left .row-link", text: "building_10"))
  expect said(tab, ".explanation h2") == "building_10" and said(tab, ".plan text") == "20 m"
  tab.click("Show all")
  expect said(tab, ".plan text") == "2,000 m"

  expect fit(tab, 1) == "600" and said(tab, ".cured") == "1,000 of 1,000 cured."
  expect said(tab, ".peak") == "Peak 1006.0 MiB, exactly the budget."
  add_fix(tab, "Asset: texture_499", "Keep longer", 5)
  expect fit(tab, 2) == "0"
}

// Each building is dropped 24 s after it was last in view, and the textures never are.
test "ten thousand assets can each be given less of a sooner drop" with test_tabs {
  set_time_limit(180s)
  tab = open_fixes(large_recording())
  add_fix(tab, "Everything", "Drop sooner", 24_001)
  expect said(tab, ".given-less").starts_with("10,000 assets get less")
  expect spreadsheet(tab).count(row => row.ends_with(",no,24000")) == buildings
  add_fix(tab, "Everything", "Request earlier")
  expect fit(tab, 2) == "600" and said(tab, ".cured") == "1,000 of 1,000 cured."
}
