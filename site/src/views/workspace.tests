import test_tabs { BrowserTab, css, open_blank_tab }
import ../testing/steps { drag_along }

with test_tabs

fn heights(tab: BrowserTab) -> List<F64> {
  tab.bounding_boxes(css(".findings > .panel")).map(panel => panel.height)
}

// The pointer is placed from the page's corner, since the divider moves with it.
fn drag_divider(tab: BrowserTab, down: F64) {
  bar = tab.bounding_box(css(".divider"))
  (x, y) = (bar.x + bar.width / 2.0, bar.y + bar.height / 2.0)
  drag_along(tab, "html", (x, y), (x, min(y + down, 719.0)))
}

test "the divider sets the height of the three lower panels, down to a least" {
  tab = open_blank_tab()
  tab.resize(1280, 720)
  tab.visit("/")
  expect heights(tab) == [280.0, 280.0, 280.0]
  drag_divider(tab, -50.0)
  expect heights(tab) == [330.0, 330.0, 330.0]
  drag_divider(tab, 720.0)
  expect heights(tab) == [160.0, 160.0, 160.0]
}
