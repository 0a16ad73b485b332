import test_tabs { BrowserTab, css, open_tab }
import ../testing/recordings { house, minute_of, with_loads }
import ../testing/steps { choose_recording, click_at, open_with, seek, track_of }
import ../testing/village { desert, inn_dropped_in_its_wait, village }

with test_tabs

fn listed(tab: BrowserTab) -> List<Text> {
  tab.texts(css("[aria-label=Findings] tbody tr:has(.row-link)"))
}

fn current(tab: BrowserTab) -> List<Text> { tab.texts(css(".row-link[aria-current]")) }

test "each late arrival is listed with its cause, its wait and how much earlier to ask" {
  tab = open_with(village)
  expect listed(tab) == [
    "3.000 s inn Queue 500 ms 500 ms",
    "5.000 s tower Request 1.2 s 1.2 s",
    "7.100 s well Drop 200 ms 300 ms",
  ]
  expect tab.attribute(css(".late-strip .cause-queue"), "d") == "M300 8H350"
  expect tab.attribute(css(".late-strip .cause-late_request"), "d") == "M500 4H620"
}

test "a cause's count narrows the table, until it's pressed again" {
  tab = open_with(with_loads(village, "well", ["0/0/0/2000", "7000/7000/7400/-"]))
  expect tab.is_visible("Dropped too soon: 0") and tab.is_visible("Stuck in the queue: 1")
  tab.click("Requested too late: 2")
  expect listed(tab) == ["5.000 s tower Request 1.2 s 1.2 s", "7.100 s well Request 200 ms 300 ms"]
  tab.click("Dropped too soon: 0")
  expect tab.is_visible("Nothing was late for this reason.")
  tab.click("Dropped too soon: 0")
  expect listed(tab).size == 3
}

test "a recording opens at its longest wait, with no filter left from the last one" {
  tab = open_with(village)
  expect current(tab) == ["tower"] and tab.texts(css(".clock")) == ["5.000 s"]
  tab.click("Stuck in the queue: 1")
  choose_recording(tab, "again.json", village)
  expect listed(tab).size == 3
  choose_recording(tab, "desert.json", desert)
  expect tab.is_visible("Nothing arrived late.")
}

test "a row that's been sorted still leads to its own arrival, and to its lifeline" {
  tab = open_with(village)
  tab.type("Find an asset", "crypt")
  tab.click("Missing")
  expect listed(tab)[0].contains("well")
  tab.click("well at 7.100 s")
  expect current(tab) == ["well"] and tab.texts(css(".clock")) == ["7.100 s"]
  expect tab.texts(css("#lifelines .chosen .name span")) == ["well"]
    and tab.is_enabled("Whole route")
}

test "Next and Previous step from the chosen arrival, or from the playhead" {
  tab = open_with(village)
  tab.click("Next late arrival")
  expect current(tab) == ["well"] and tab.is_disabled("Next late arrival")
  tab.click("Stuck in the queue: 1")
  tab.click("Previous late arrival")
  expect current(tab) == ["inn"] and tab.is_disabled("Previous late arrival")
  tab.click("Stuck in the queue: 1")
  tab.click("Inspect cart")
  seek(tab, 6000)
  tab.click("Next late arrival")
  expect current(tab) == ["well"]
}

test "a click on a lifeline picks the gap that's under it, and not another row's" {
  tab = open_with(village)
  click_at(tab, track_of("inn"), 325.0, 8.0)
  expect current(tab) == ["inn"] and tab.texts(css(".clock")) == ["3.000 s"]
  click_at(tab, track_of("inn"), 560.0, 8.0)
  expect current(tab) == [] and tab.texts(css("#lifelines .chosen .name span")) == ["inn"]
}

test "going to an arrival shows its story, from a second before the drop" {
  tab = open_with(village)
  tab.click("well at 7.100 s")
  ticks = tab.texts(css(".ruler span"))
  expect ticks.first() == "4.5 s" and ticks.last() == "8 s"
}

fn ticks_at_ends(tab: BrowserTab) -> List<Text?> {
  ticks = tab.texts(css(".ruler span"))
  [ticks.first(), ticks.last()]
}

const canceled_then_late = minute_of([house(["2000/-/-/6000", "10000/-/11000/-"])])

test "going to an arrival takes in the canceled request that its explanation names, and no other" {
  tab = open_with(canceled_then_late)
  tab.click("house at 10.000 s")
  expect ticks_at_ends(tab) == ["2 s", "12 s"]
  tab.type("Too soon:", "2 s")
  tab.click("house at 10.000 s")
  expect ticks_at_ends(tab) == ["9 s", "12 s"]
}

test "a click on the timeline moves it only if such a request is out of sight" {
  tab = open_with(canceled_then_late)
  click_at(tab, ".late-strip svg", 175.0, 4.0)
  expect ticks_at_ends(tab) == ["0 s", "60 s"]
  for _ in 0..4 { tab.click("Zoom in on the timeline") }

  expect ticks_at_ends(tab) == ["9.5 s", "13 s"]
  click_at(tab, ".late-strip svg", 300.0, 4.0)
  expect ticks_at_ends(tab) == ["2 s", "12 s"]
}

test "a click on the strip of late arrivals picks the one that's under it" {
  tab = open_with(village)
  click_at(tab, ".late-strip svg", 720.0, 12.0)
  expect current(tab) == ["well"] and tab.texts(css(".clock")) == ["7.100 s"]
}

test "where two waits overlap on the strip, a click picks the one whose bar it's on" {
  tab = open_with(inn_dropped_in_its_wait)
  click_at(tab, ".late-strip svg", 550.0, 4.0)
  expect current(tab) == ["tower"]
  click_at(tab, ".late-strip svg", 550.0, 8.0)
  expect current(tab) == ["inn"]
}

test "a click on a part's lifeline after it has come goes to that time" {
  tab = open_with(inn_dropped_in_its_wait)
  click_at(tab, track_of("brick"), 500.0, 8.0)
  expect current(tab) == [] and ((tab.value("Time").to_int() else 0) - 5000).abs() < 20
}

// Where each bar of a path starts, its height, and where it ends.
fn bars_of(tab: BrowserTab, path: Str) -> List<List<F64>> {
  if tab.count(css(path)) == 0 { return [] }
  (tab.attribute(css(path), "d") else "").replace("H", " ")
    .split('M')
    .list()[1..]
    .map(bar => bar.split(' ').list().filter_map(number => number.to_float()))
}

test "each bar on the sample's strip leads to a wait of its own cause, that's under way there" {
  set_time_limit(120s)
  tab = open_tab("/")

  // The sample has no arrival that's "Never finished".
  for cause in Cause.all.filter(it => it != :unfinished) {
    bars = bars_of(tab, ".late-strip .cause-{cause.name}").filter(bar => bar[2] - bar[0] > 4.0)
    expect not bars.is_empty()
    for bar in bars {
      click_at(tab, ".late-strip svg", bar[2] - 2.0, bar[1])
      expect tab.texts(css(".explanation header .cause")) == [cause.label]
      playhead = tab.attribute(css(".late-strip .playhead"), "d") else ""
      expect playhead.strip_prefix("M")?.cut(' ').0.to_float() is some(x) and x < bar[2]
    }
  }
}

test "along each lifeline, a click picks a wait just where one is marked" {
  set_time_limit(120s)
  tab = open_with(inn_dropped_in_its_wait)
  for name in ["inn", "brick", "tower", "well"] {
    marks = Cause.all.flat_map(cause => bars_of(tab, "{track_of(name)} .cause-{cause.name}"))
    for x in [280.0, 335.0, 400.0, 560.0, 600.0, 720.0] {
      click_at(tab, track_of(name), x, 8.0)
      expect current(tab).size == if marks.any(bar => bar[0] < x < bar[2]) { 1 } else { 0 }
    }
  }
}

test "a click on the strip that's above a bar picks it, and one that's far from any moves the time" {
  tab = open_with(village)
  click_at(tab, ".late-strip svg", 720.0, 2.0)
  expect current(tab) == ["well"]
  click_at(tab, ".late-strip svg", 900.0, 12.0)
  expect current(tab) == ["well"] and ((tab.value("Time").to_int() else 0) - 9000).abs() < 20
}
