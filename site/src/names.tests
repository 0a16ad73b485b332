// Long and odd names, in each place where the page shows one.
import test_tabs { BrowserTab, css }
import ./files/format { RecordingFile }
import ./testing/fixes_steps { add_fix, spreadsheet }
import ./testing/recordings { asset, in_view, minute_of }
import ./testing/steps { download_rows, open_with, said, seek }

with test_tabs

const warehouse = "Content/Environment/Harbor/Buildings/Warehouses/SM_Warehouse_Large_Brick_"
const first = "{warehouse}01.uasset"
const second = "{warehouse}02.uasset"
const oak = "/Game/Oak_(2)"

fn open_late(names: [Str]) -> BrowserTab {
  tab = open_with(
    minute_of(names.map(name => asset(name, ["9000/9000/10500/-"], visible: in_view)))
  )
  tab.resize(1280, 720)
  tab
}

// Whether the last pixels of some text are inside all that's around it in one part of the page.
fn shows_end(tab: BrowserTab, part: Str, text: Str, pixels: F64 = 60.0) -> Bool {
  if tab.overflows_horizontally(css("{part} :not(:has(*))", showing: text)) { return false }
  boxes = tab.bounding_boxes(css("{part}, {part} *", showing: text))
  end = boxes[boxes.size - 1].x + boxes[boxes.size - 1].width
  boxes.all(box => box.x <= end - pixels and end <= box.x + box.width + 0.5)
}

test "two long names can be told apart in the lifelines and the tables" {
  tab = open_late([first, second, oak])
  seek(tab, 30_000)
  for (control, part) in [
    ("Late arrivals", "#lifelines"),
    ("Late arrivals", "#arrivals"),
    ("Late arrivals", "section.unseen"),
    ("Fixes", ".left"),
  ] {
    tab.click(control)
    for name in [first, second, oak] { expect shows_end(tab, part, name) }
  }
}

test "the caption ends in the name of what's missing" {
  tab = open_late([first])
  expect said(tab, ".caption") == "{first} is missing"
  expect shows_end(tab, ".camera-view", "01.uasset is missing", pixels: 130.0)
}

test "searching, sorting and the spreadsheet use the whole name" {
  tab = open_late([second, "A/{second}", first])
  tab.click(css("#arrivals th button", text: "Asset"))
  expect tab.texts(css("#arrivals .row-link")) == ["A/{second}", first, second]
  tab.type("Find an asset", "a/content/env")
  expect tab.texts(css("#lifelines .name span")) == ["A/{second}"]
  tab.click("Fixes")
  add_fix(tab, "Asset: {first}", "Request earlier", 500)
  expect spreadsheet(tab)[1..] == ["{first},500,0,no,0"]
}

// The first is late for two parts, one of which queues behind the last, and loses a third
// meanwhile.
fn long_names_in_every_role() -> RecordingFile {
  needs: [Str] = ["{warehouse}2", "{warehouse}3", "{warehouse}4"]
  minute_of([
    asset(first, ["0/0/100/-"], needs: needs, visible: in_view),
    asset("{warehouse}2", ["9000/10500/11000/-"]),
    asset("{warehouse}3", ["9000/10100/10200/-"]),
    asset("{warehouse}4", ["0/0/100/10300", "10400/10400/10500/-"]),
    asset("{warehouse}5", ["9000/9000/10100/-"]),
  ])
}

// Whatever has a name in it has room for all of it, but for the one kind of box that keeps its end.
fn cuts_an_end(tab: BrowserTab) -> Bool {
  tab.overflows_horizontally(css(":not(.keeps-end)", showing: warehouse))
}

test "no part of the page cuts the end off a name, in any size of window" {
  set_time_limit(120s)
  tab = open_with(long_names_in_every_role())
  for (width, height) in [(1280, 720), (820, 1100), (390, 800)] {
    tab.resize(width, height)
    for control in ["Late arrivals", "Inspect {first}", "Fixes", "{first} at 10.000 s"] {
      tab.click(control)
      expect not cuts_an_end(tab)
    }

    expect tab.count(css(".other-delays, .setbacks, .rivals")) == 3
    add_fix(tab, "Asset: {first}", "Keep longer")
    expect not cuts_an_end(tab) and shows_end(tab, ".fix", first)
    tab.focus("Amount of fix 1")
    tab.click("Target of fix 1")
    expect not cuts_an_end(tab)
    tab.press("escape")
    tab.click("Remove fix 1")
  }
}

test "a name that fits starts at the left and isn't cut, and each gives its whole self when pointed at" {
  tab = open_late([first, oak])
  (cut, whole) =
    (css("#lifelines .keeps-end", text: first), css("#lifelines .keeps-end", text: oak))
  expect tab.overflows_horizontally(cut) and not tab.overflows_horizontally(whole)
  expect tab.bounding_box(css("#lifelines bdi[dir=ltr]", text: oak)).x == tab.bounding_box(cut).x
  expect tab.attribute(cut, "title") == first
  expect tab.attribute("{first} at 10.000 s", "title") == first
  expect open_late([first]).attribute(css(".caption span"), "title") == first
}

// Every cell is quoted in a row that has a mark, which changes nothing for a reader.
test "both spreadsheets quote an odd name, and mark one that would be taken for a formula" {
  tab = open_with(minute_of([
    asset(`rock, "big"`, ["9000/9000/10500/-"], visible: in_view),
    asset("=café", ["9000/9000/10200/-"], visible: in_view),
  ]))
  expect download_rows(tab, "Download all late arrivals as CSV")[1..] == [
    `10000,"rock, ""big""",Requested too late,"rock, ""big""",500,500`,
    `"10000","'=café","Requested too late","'=café","200","200"`,
  ]
  tab.click("Fixes")
  add_fix(tab, "Everything", "Request earlier", 500)
  expect spreadsheet(tab)[1..] == [`"'=café","500","0","no","0"`, `"rock, ""big""",500,0,no,0`]
}
