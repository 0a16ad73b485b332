import test_tabs { BrowserTab, css, open_tab }
import ../files/format { AssetEntry, RecordingFile }
import ../testing/fixes_steps {
  add_fix, held_at, left, open_fixes, set_amount, set_target, spreadsheet,
}
import ../testing/recordings { asset, house, in_view, minute_of }
import ../testing/steps { choose_recording, said, seek }
import ../testing/village { desert, village }

with test_tabs

test "with no fixes, the result is what was recorded, and the tab says what it supposes" {
  tab = open_tab("/")
  tab.click("Fixes")
  expect tab.texts(css(".result > p"))[..2] == [
    "0 of 43 cured. Missing 35.017 s as recorded, 35.017 s with the fixes.",
    "Peak 371.1 MiB, 21.1 MiB over budget.",
  ]
  expect tab.has_text(css(".fixes"), "The queue isn't simulated")
  choose_recording(tab, "desert.json", desert)
  expect said(tab, ".cured") == "0 of 0 cured." and said(tab, ".peak") == "Peak 0 B."
  expect tab.is_visible("Nothing arrived late.")
}

test "the arrivals that are left come longest first, and choosing one opens its explanation" {
  tab = open_fixes(village)
  add_fix(tab, "Asset: tower", "Request earlier", 900)
  expect left(tab) == ["inn 500 ms", "tower 300 ms", "well 200 ms"]
  expect said(tab, ".time-missing") == "Missing 1.9 s as recorded, 1 s with the fixes."
  tab.click("well at 7.100 s")
  expect said(tab, ".explanation h2") == "well" and left(tab).size == 3
}

test "that all are cured can be read under three fixes in a small window" {
  tab = open_tab("/")
  tab.resize(1280, 720)
  tab.reload()
  tab.click("Fixes")
  add_fix(tab, "Everything", "Request earlier", 2881)
  add_fix(tab, "Kind: interior", "Skip if never seen")
  add_fix(tab, "Folder: market", "Keep longer", 101)
  expect said(tab, ".none-left") == "All are cured."
  words = tab.bounding_box(css(".none-left"))
  panel = tab.bounding_box(css("section[aria-label=Findings]"))
  expect panel.y < words.y and words.y + words.height <= panel.y + panel.height <= 720.0
}

test "the arrivals that are left keep their order through a moment when all are cured" {
  tab = open_fixes(village)
  tab.click(css(".left th button", text: "Needed"))
  add_fix(tab, "Everything", "Request earlier", 1200)
  expect said(tab, ".none-left") == "All are cured."
  set_amount(tab, 1, "0")
  expect left(tab) == ["inn 500 ms", "tower 1.2 s", "well 200 ms"] and said(tab, ".none-left") == ""
}

test "an asset that's ready when it's needed isn't cured unless it stays" {
  tab = open_fixes(minute_of([house(["0/0/100/9000", "12000/12000/13000/-"])]))
  expect left(tab) == ["house 3 s"]
  add_fix(tab, "Everything", "Keep longer", 2000)
  expect said(tab, ".cured") == "0 of 1 cured." and left(tab) == ["house 2 s"]
  set_amount(tab, 1, "3000")
  expect left(tab) == ["house 1 s"]
  set_amount(tab, 1, "3001")
  expect said(tab, ".cured") == "1 of 1 cured." and tab.is_visible("All are cured.")
  set_amount(tab, 1, "5000")
  seek(tab, 12_500)
  expect said(tab, ".at-playhead") == "At 12.500 s, 1.0 MiB would be held (1,048,576 bytes)."
}

test "a cancel isn't put off, but an asset that's kept stays through it" {
  later = ["5000/9000/-/9800", "10000/10000/11000/-"]
  tab = open_fixes(minute_of([house(later)]))
  add_fix(tab, "Everything", "Keep longer", 5000)
  expect left(tab) == ["house 1 s"] and held_at(tab, 9900) == "0 B"
  choose_recording(tab, "2.json", minute_of([house(["0/0/100/4000"] + later)]))
  set_amount(tab, 1, "1000")
  expect left(tab) == ["house 1 s"]
  set_amount(tab, 1, "1001")
  expect said(tab, ".cured") == "1 of 1 cured." and held_at(tab, 9900) == "1.0 MiB"
}

fn town() -> List<AssetEntry> {
  [
    asset("town/east/house", ["9000/9000/10200/-"], needs: ["brick"], visible: in_view),
    asset("brick", ["9000/9000/10500/-"], mebibytes: 16, kind: "texture"),
    asset("township/hut", ["9000/9000/10300/-"], visible: in_view),
  ]
}

fn offered(tab: BrowserTab) -> List<Text> {
  (names, counts) = (tab.texts(css(".target-name")), tab.texts(css(".target-count")))
  List.filled_by(names.size, at => "{names[at]}, {counts[at]}")
}

test "the targets are offered with their arrivals, and a search that's given up changes nothing" {
  tab = open_fixes(minute_of(town()))
  tab.click("Add a fix")
  tab.click("Target of fix 1")
  expect offered(tab) == [
    "Everything, 2 arrivals",
    "Kind: texture, 1 arrival",
    "Folder: town, 1 arrival",
    "Folder: town/east, 1 arrival",
    "Folder: township, 1 arrival",
    "Asset: brick, 1 arrival",
    "Asset: town/east/house, 1 arrival",
    "Asset: township/hut, 1 arrival",
  ]
  tab.type("Target of fix 1", "ship")
  expect offered(tab) == ["Folder: township, 1 arrival", "Asset: township/hut, 1 arrival"]
  tab.press("enter")
  tab.type("Target of fix 1", "brick")
  tab.focus("Amount of fix 1")
  expect tab.value("Target of fix 1") == "Folder: township"
}

test "a fix covers its target and what that depends on, and two fixes don't add up" {
  tab = open_fixes(minute_of(town()))
  add_fix(tab, "Kind: texture", "Request earlier", 500)
  expect left(tab) == ["township/hut 300 ms", "town/east/house 200 ms"]
  set_target(tab, 1, "Folder: town")
  expect left(tab) == ["township/hut 300 ms"]
  set_amount(tab, 1, "300")
  add_fix(tab, "Kind: texture", "Request earlier", 300)
  expect left(tab) == ["township/hut 300 ms", "town/east/house 200 ms"]
  expect spreadsheet(tab)[1..] == ["brick,300,0,no,0", "town/east/house,300,0,no,0"]
}

test "removing a fix leaves the others as they were" {
  tab = open_fixes(minute_of(town()))
  add_fix(tab, "Folder: town", "Request earlier", 500)
  add_fix(tab, "Folder: township", "Request earlier", 100)
  tab.click("Remove fix 1")
  expect tab.value("Target of fix 1") == "Folder: township"
    and tab.value("Amount of fix 1") == "100"
  expect left(tab) == ["town/east/house 500 ms", "township/hut 200 ms"]
}

fn town_with_cellar() -> RecordingFile {
  minute_of(
    town() + [
      asset("cellar", ["0/0/100/-"], mebibytes: 50, kind: "interior", needs: ["brick", "moss"]),
      asset("moss", ["0/0/100/-"], mebibytes: 8),
    ]
  )
}

test "a skip outranks keeping, and is marked in a recording that doesn't have its target" {
  tab = open_fixes(town_with_cellar())
  expect said(tab, ".peak") == "Peak 76.0 MiB."
  add_fix(tab, "Kind: interior", "Skip if never seen")
  expect said(tab, ".skips") == "Skips 2 assets" and said(tab, ".peak") == "Peak 18.0 MiB."
  add_fix(tab, "Everything", "Keep longer", 1000)
  expect said(tab, ".peak") == "Peak 18.0 MiB."

  choose_recording(tab, "town.json", minute_of(town()))
  expect said(tab, ".no-target") == "This target isn't in the recording, so the fix does nothing."
  expect said(tab, ".skips") == "Skips 0 assets" and tab.value("Amount of fix 2") == "1000"
  choose_recording(tab, "cellar.json", town_with_cellar())
  expect said(tab, ".no-target") == "" and said(tab, ".skips") == "Skips 2 assets"
  expect said(tab, ".peak") == "Peak 18.0 MiB."
}

test "the spreadsheet has each asset that's skipped or given more than 0, in order of name" {
  tab = open_fixes(town_with_cellar())
  add_fix(tab, "Everything", "Request earlier", 0)
  expect spreadsheet(tab) == ["asset,earlier_ms,keep_ms,skipped,sooner_ms"]
  add_fix(tab, "Kind: interior", "Keep longer", 1500)
  add_fix(tab, "Asset: moss", "Skip if never seen")
  add_fix(tab, "Folder: town", "Request earlier", 20)
  expect spreadsheet(tab)[1..]
    == ["brick,20,1500,no,0", "cellar,0,1500,no,0", "moss,0,0,yes,0", "town/east/house,20,0,no,0"]
}

fn totals(tab: BrowserTab, times: [Int]) -> List<Text> { times.map(time => held_at(tab, time)) }

fn house_of_brick() -> RecordingFile {
  minute_of([
    asset("town/house", ["1000/1000/2000/30000"], needs: ["brick"], visible: in_view),
    asset("brick", ["1000/1000/1500/35000"], mebibytes: 16, kind: "texture"),
  ])
}

test "a sooner drop covers what its target depends on, and an asset gets the largest" {
  tab = open_fixes(house_of_brick())
  add_fix(tab, "Folder: town", "Drop sooner", 4000)
  expect totals(tab, [25_999, 26_000, 30_999, 31_000])
    == ["17.0 MiB", "16.0 MiB", "16.0 MiB", "0 B"]
  add_fix(tab, "Kind: texture", "Drop sooner", 6000)
  expect totals(tab, [28_999, 29_000]) == ["16.0 MiB", "0 B"]
  expect spreadsheet(tab)[1..] == ["brick,0,0,no,6000", "town/house,0,0,no,4000"]
}

test "being kept longer outranks a sooner drop, unless it's by 0" {
  tab = open_fixes(house_of_brick())
  add_fix(tab, "Everything", "Drop sooner", 4000)
  add_fix(tab, "Kind: texture", "Keep longer", 1000)
  expect totals(tab, [26_000, 35_999, 36_000]) == ["16.0 MiB", "16.0 MiB", "0 B"]
  expect spreadsheet(tab)[1] == "brick,0,1000,no,0"
  set_amount(tab, 2, "0")
  expect held_at(tab, 31_000) == "0 B"
}

test "a sooner drop stops where its load finished, and moves no cancel, nor what's never dropped" {
  tab = open_fixes(minute_of([
    asset("cellar", ["1000/2000/3000/8000"], mebibytes: 50),
    asset("attic", ["1000/2000/-/8000"], mebibytes: 8),
    asset("sky", ["0/0/100/-"], mebibytes: 2),
  ]))
  add_fix(tab, "Everything", "Drop sooner", 9000)
  expect totals(tab, [2999, 3000, 7999, 8000, 59_999])
    == ["60.0 MiB", "10.0 MiB", "10.0 MiB", "2.0 MiB", "2.0 MiB"]
  add_fix(tab, "Everything", "Request earlier", 500)
  expect totals(tab, [1500, 2999]) == ["60.0 MiB", "60.0 MiB"]
  add_fix(tab, "Asset: cellar", "Skip if never seen")
  expect spreadsheet(tab)[2] == "cellar,0,0,yes,0"
}

test "a drop at the recording's last time comes sooner, on the chart too" {
  tab = open_fixes(minute_of([asset("sky", ["0/0/100/60000"])]))
  add_fix(tab, "Everything", "Drop sooner", 6000)
  expect totals(tab, [53_999, 54_000]) == ["1.0 MiB", "0 B"]
  expect tab.attribute(css(".fixes-line"), "d") == "M0 20H900V100H1000"
}

test "no sooner drop takes away a house that's on screen, or the brick that it's made of" {
  tab = open_fixes(house_of_brick())
  add_fix(tab, "Everything", "Drop sooner", 60_000)
  expect totals(tab, [19_999, 20_000]) == ["17.0 MiB", "0 B"]
}

// The house's drops come 2,000 and 10,000 after it was last in view, and the brick's 3,000 after.
fn house_seen_twice() -> RecordingFile {
  loads = ["0/0/100/22000", "30000/30000/31000/50000"]
  minute_of([
    asset("house", loads, needs: ["brick"], visible: [(10_000, 20_000), (35_000, 40_000)]),
    asset("brick", ["0/0/100/43000"], mebibytes: 16, kind: "texture"),
    asset("cellar", ["1000/2000/3000/5000"], mebibytes: 50),
  ])
}

test "an asset gets one amount for all of its drops, which takes nothing off the screen" {
  tab = open_fixes(house_seen_twice())
  add_fix(tab, "Everything", "Drop sooner", 4000)
  expect spreadsheet(tab)[1..] == ["brick,0,0,no,3000", "cellar,0,0,no,4000", "house,0,0,no,2000"]
  expect totals(tab, [2999, 3000, 19_999, 20_000, 39_999, 40_000, 47_999, 48_000])
    == ["67.0 MiB", "17.0 MiB", "17.0 MiB", "16.0 MiB", "17.0 MiB", "1.0 MiB", "1.0 MiB", "0 B"]
}

// How many assets the tab says get less, if it says anything.
fn given_less(tab: BrowserTab) -> Text { said(tab, ".given-less").cut_text(" less than").0 }

test "the tab says how many get less than was asked, but not of one that's kept longer" {
  tab = open_fixes(house_seen_twice())
  add_fix(tab, "Everything", "Drop sooner", 2000)
  expect tab.count(css(".given-less")) == 0
  set_amount(tab, 1, "2001")
  expect said(tab, ".given-less")
    == "1 asset gets less than was asked, since dropping that soon would take something off the screen while it's in view."
  set_amount(tab, 1, "4000")
  expect given_less(tab) == "2 assets get"
  add_fix(tab, "Kind: texture", "Keep longer", 1000)
  expect spreadsheet(tab)[1] == "brick,0,1000,no,0" and given_less(tab) == "1 asset gets"
}

test "an asset that's on screen until it's dropped gets nothing, and has no row" {
  tab = open_fixes(minute_of([house(["0/0/100/20000"])]))
  add_fix(tab, "Everything", "Drop sooner", 4000)
  expect spreadsheet(tab).size == 1 and held_at(tab, 19_999) == "1.0 MiB"
  expect given_less(tab) == "1 asset gets"
}

test "each of the sample's assets is dropped only as much sooner as it can be" {
  tab = open_tab("/")
  tab.click("Fixes")
  add_fix(tab, "Everything", "Drop sooner", 4000)
  rows = spreadsheet(tab)
  expect rows.has("market/clock_tower,0,0,no,850") and rows.has("harbor/brick,0,0,no,2050")
  expect rows.has("market/catacombs,0,0,no,4000") and said(tab, ".peak strong") == "308.1 MiB"
  expect given_less(tab) == "82 assets get"
  set_amount(tab, 1, "1000")
  expect given_less(tab) == "26 assets get"
  set_amount(tab, 1, "500")
  expect given_less(tab) == ""
  expect spreadsheet(tab)[1..].map(row => row.ends_with(",0,0,no,500")) == List.filled(97, true)
}

test "a part is dropped sooner while its house is missing anyway, which can undo a cure" {
  tab = open_fixes(minute_of([
    house(["19000/19000/21000/-"], needs: ["brick"]),
    asset("brick", ["0/0/100/22000"]),
  ]))
  add_fix(tab, "Asset: house", "Request earlier", 11_000)
  add_fix(tab, "Asset: brick", "Drop sooner", 2000)
  expect said(tab, ".cured") == "1 of 1 cured."
  set_amount(tab, 2, "2001")
  expect left(tab) == ["house 1 ms"]
}

test "a bad amount is pointed out, and the result stays as it was" {
  tab = open_fixes(village)
  add_fix(tab, "Everything", "Request earlier", 500)
  result = said(tab, ".result")
  for text in ["-5", "1.5", ""] {
    set_amount(tab, 1, text)
    expect said(tab, ".bad-amount")
      == "An amount is whole milliseconds, from 0. Still using 500 ms."
    expect said(tab, ".result") == result
  }

  set_amount(tab, 1, "1200")
  expect said(tab, ".bad-amount") == "" and said(tab, ".cured") == "3 of 3 cured."
}

fn recorded(tab: BrowserTab) -> List<Text> {
  tab.click("Late arrivals")
  table = said(tab, "[aria-label=Findings]")
  tab.click("Ask earlier?")
  parts = [".recording", ".memory-readout", ".explanation", ".trial", "section.unseen"]
  [table] + parts.map(part => said(tab, part))
}

test "fixes change no recorded figure or explanation, nor “Ask earlier?”, and outlast the tab" {
  tab = open_fixes(village)
  tab.click("Ask earlier?")
  tab.click("Half: 500 ms")
  before = recorded(tab)
  tab.click("Fixes")
  add_fix(tab, "Everything", "Request earlier", 2000)
  add_fix(tab, "Everything", "Keep longer", 2000)
  add_fix(tab, "Everything", "Skip if never seen")
  expect recorded(tab) == before and not before.has("")
  tab.click("Fixes")
  expect said(tab, ".cured") == "3 of 3 cured." and tab.value("Amount of fix 2") == "2000"
  tab.type("Action of fix 2", "Drop sooner")
  expect recorded(tab) == before
}

// Kept 12 s longer, the first asset is still there when the second comes, which doubles the peak.
test "the total with the fixes is on the chart, and has room there, only while the tab is open" {
  tab = open_fixes(minute_of([asset("a", ["0/0/0/6000"]), asset("b", ["12000/12000/12000/30000"])]))
  add_fix(tab, "Asset: a", "Keep longer", 12_000)
  expect tab.attribute(css(".fixes-line"), "d") == "M0 60H200V20H300V60H500V100H1000"
  expect tab.attribute(css(".total-line"), "d") == "M0 60H100V100H200V60H500V100H1000"
  tab.click("Late arrivals")
  expect tab.count(css(".fixes-line, .fixes-key")) == 0
  expect tab.attribute(css(".total-line"), "d") == "M0 20H100V100H200V20H500V100H1000"
}
