import test_tabs { BrowserTab, css, open_tab }
import ../testing/steps { choose_recording, drag_along, open_with, seek }
import ../testing/village { desert, village }

with test_tabs

const chart = ".memory-chart svg"

fn ticks(tab: BrowserTab) -> Text { tab.texts(css(".ruler span")).join(", ") }

test "the readout gives the bytes held on each side of an event" {
  tab = open_with(village)
  seek(tab, 3000)
  expect tab.texts(css(".memory-readout p"))
    == ["58.0 MiB held", "24.0 MiB in use", "34.0 MiB unseen"]
  expect tab.attribute(css(".memory-readout .total"), "data-tip") == "60,817,408 bytes"
  seek(tab, 7900)
  expect tab.texts(css(".memory-readout p"))
    == ["63.0 MiB held", "4.0 MiB in use", "59.0 MiB unseen", "3.0 MiB over budget"]
  seek(tab, 8100)
  expect tab.texts(css(".memory-readout .total")) == ["31.0 MiB held"]
}

// The chart's top is 78.75 MiB, so 63 MiB is drawn at 20 and the budget of 60 MiB at 23.8.
test "the chart steps through the totals" {
  tab = open_with(village)
  expect tab.attribute(css(".total-line"), "d")
    == "M0 97.5H50V87.3H100V46.7H200V26.3H350V25.1H500V20H550V22.5H700V20H800V60.6H900V91.1H950V92.4H1000"
  expect tab.attribute(css(".in-use-area"), "d")
    == "M0 97.5H200V100H300V69.5H400V68.3H450V69.5H500V64.4H600V94.9H710V92.4H730V94.9H1000V100H0Z"
  expect tab.attribute(css(".budget-line"), "d") == "M0 23.8H1000"
}

test "zooming in keeps the playhead in place, and Whole route undoes it" {
  tab = open_with(village)
  expect ticks(tab) == "0 s, 2 s, 4 s, 6 s, 8 s, 10 s"
    and tab.is_disabled("Zoom out of the timeline")
  seek(tab, 5000)
  tab.click("Zoom in on the timeline")
  expect ticks(tab) == "3 s, 4 s, 5 s, 6 s, 7 s"
  expect tab.attribute(css("{chart} .playhead"), "d") == "M500 0V100"
  tab.click("Whole route")
  expect ticks(tab) == "0 s, 2 s, 4 s, 6 s, 8 s, 10 s"
}

test "the wheel zooms over the chart" {
  tab = open_with(village)
  tab.scroll_by(css(chart), 0.0, -300.0)
  expect tab.is_enabled("Zoom out of the timeline")
}

test "a drag past the end stops there, and the playhead stays once it's let go" {
  tab = open_with(village)
  drag_along(tab, chart, (500.0, 50.0), (1010.0, 50.0))
  tab.point_at(css(chart), 100.0, 50.0)
  expect tab.texts(css(".clock")) == ["9.999 s"]
}

// The ruler's labels, and where they are.
fn ruler(tab: BrowserTab) -> (Text, Text?) { (ticks(tab), tab.attribute(css(".ticks"), "d")) }

test "a drag past either edge of a zoomed chart stops there, and the timeline stays still" {
  set_time_limit(120s)
  for (presses, left, right) in [
    (3, "9.782 s", "25.825 s"), (1, "4.634 s", "40.733 s"), (2, "7.723 s", "31.788 s"),
    (4, "11.155 s", "21.850 s"),
  ] {
    tab = open_tab("/")
    tab.resize(1280, 720)
    for _ in 0..presses { tab.press("w") }
    (before, pixel) = (ruler(tab), 1000.0 / tab.bounding_box(css(chart)).width)
    tab.point_at(css(chart), 500.0, 50.0)
    tab.pointer_down()
    for (edge, outward, clock) in [(1000.0, pixel, right), (0.0, -pixel, left)] {
      for past in [1.0, 2.0, 3.0, 4.0, 40.0] {
        tab.point_at(css(chart), edge + past * outward, 50.0)
        expect ruler(tab) == before and tab.texts(css(".clock")) == [clock]
      }
    }

    tab.pointer_up()
  }
}

test "another recording starts at its beginning, zoomed out" {
  tab = open_with(village)
  seek(tab, 5000)
  tab.click("Zoom in on the timeline")
  choose_recording(tab, "desert.json", desert)
  expect tab.texts(css(".clock")) == ["0.000 s"] and tab.is_disabled("Whole route")
  expect tab.texts(css(".memory-readout .total")) == ["0 B held"]
}
