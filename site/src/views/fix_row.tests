import test_tabs { css, open_tab }
import ../files/format { RecordingFile }
import ../testing/fixes_steps { add_fix, fit, left, open_fixes, set_amount, spreadsheet }
import ../testing/recordings { asset, house, minute_of }
import ../testing/steps { choose_recording, said }
import ../testing/village { village }

with test_tabs

const over = "Even 0 ms is over the budget, so nothing was changed."

test "three fixes cure all of the sample within its budget" {
  tab = open_tab("/")
  tab.click("Fixes")
  add_fix(tab, "Everything", "Request earlier", 40)
  expect fit(tab, 1) == "40" and said(tab, ".unfit") == over

  set_amount(tab, 1, "0")
  add_fix(tab, "Kind: interior", "Skip if never seen")
  expect said(tab, ".skips") == "Skips 4 assets" and said(tab, ".unfit") == ""
  expect said(tab, ".peak") == "Peak 246.9 MiB, 103.1 MiB under budget."

  expect fit(tab, 1) == "2881" and said(tab, ".cured") == "42 of 43 cured."
  expect said(tab, ".peak strong") == "328.2 MiB" and left(tab) == ["market/arcade_08 350 ms"]

  add_fix(tab, "Folder: market", "Keep longer")
  expect fit(tab, 3) == "101" and tab.value("Amount of fix 1") == "2881"
  expect said(tab, ".cured") == "43 of 43 cured." and said(tab, ".peak strong") == "330.4 MiB"
  expect said(tab, ".recording span") == "54.15 s · 97 assets · 43 late arrivals · peak 371.1 MiB"
  rows = spreadsheet(tab)[1..]
  expect rows.size == 97 and rows.count(row => row.ends_with(",0,0,yes,0")) == 4
}

test "Fit keeps an asset just until its next request, and replaces a bad amount" {
  tab = open_fixes(minute_of([house(["0/0/100/9000", "12000/12000/13000/-"])]))
  add_fix(tab, "Everything", "Keep longer", 9000)
  set_amount(tab, 1, "soon")
  expect fit(tab, 1) == "3001" and said(tab, ".bad-amount") == ""
}

test "a part that's dropped during the wait has to be kept, though “Ask earlier?” is content" {
  tab = open_fixes(minute_of([
    house(["9000/9900/10400/-"], needs: ["tex"]),
    asset("tex", ["0/0/100/10200", "18000/18000/18100/-"]),
  ]))
  add_fix(tab, "Everything", "Request earlier", 400)
  expect said(tab, ".cured") == "0 of 1 cured."
  expect said(tab, ".time-missing") == "Missing 8.1 s as recorded, 7.5 s with the fixes."
  add_fix(tab, "Asset: tex", "Keep longer")
  expect fit(tab, 2) == "7500" and said(tab, ".cured") == "1 of 1 cured."
  tab.click("Ask earlier?")
  tab.type("Head start", "400")
  expect said(tab, ".verdict") == "With every request 400 ms earlier, 1 of 1 would be in time."
}

fn beside_a_tower(budget_mebibytes: Int?) -> RecordingFile {
  minute_of(
    [
      house(["9500/9500/10500/-"]),
      asset("shed", ["30000/30000/31000/-"], visible: [(30_000, 40_000)]),
      asset("tower", ["0/0/100/9000"], mebibytes: 100),
    ],
    budget_mebibytes: budget_mebibytes,
  )
}

test "Fit may reach the budget and not pass it, and with no budget there's no ceiling" {
  tab = open_fixes(beside_a_tower(100))
  add_fix(tab, "Everything", "Request earlier")
  expect fit(tab, 1) == "500" and said(tab, ".cured") == "1 of 2 cured."
  expect said(tab, ".peak") == "Peak 100.0 MiB, exactly the budget."
  for budget in [some(101), none] {
    set_amount(tab, 1, "7")
    choose_recording(tab, "{budget else 0}.json", beside_a_tower(budget))
    expect fit(tab, 1) == "1000" and said(tab, ".cured") == "2 of 2 cured."
  }
}

test "dropping the sample's interiors sooner makes room for earlier requests" {
  tab = open_tab("/")
  tab.click("Fixes")
  add_fix(tab, "Kind: interior", "Drop sooner", 3000)
  expect said(tab, ".peak strong") == "319.1 MiB"
  add_fix(tab, "Everything", "Request earlier")
  expect fit(tab, 2) == "684" and said(tab, ".cured") == "22 of 43 cured."
  expect said(tab, ".peak strong") == "342.0 MiB"
  set_amount(tab, 1, "5000")
  expect fit(tab, 2) == "1515" and said(tab, ".cured") == "35 of 43 cured."
  expect said(tab, ".peak strong") == "348.6 MiB"
  expect said(tab, ".recording span") == "54.15 s · 97 assets · 43 late arrivals · peak 371.1 MiB"
}

test "a sooner drop has no Fit of its own, and another fix's Fit counts it to the millisecond" {
  tab = open_fixes(beside_a_tower(100))
  add_fix(tab, "Asset: tower", "Drop sooner", 499)
  add_fix(tab, "Everything", "Request earlier")
  expect tab.count("Fit the budget with fix 1") == 0
  expect fit(tab, 2) == "500" and said(tab, ".cured") == "1 of 2 cured."
  set_amount(tab, 1, "500")
  expect fit(tab, 2) == "1000" and said(tab, ".cured") == "2 of 2 cured."
  expect said(tab, ".peak") == "Peak 100.0 MiB, exactly the budget."
}

test "that even 0 is over isn't said of the next recording" {
  tab = open_fixes(beside_a_tower(99))
  add_fix(tab, "Everything", "Keep longer", 5)
  expect fit(tab, 1) == "5" and said(tab, ".unfit") == over
  choose_recording(tab, "roomy.json", beside_a_tower(100))
  expect said(tab, ".unfit") == ""
}

test "a fix whose target isn't there keeps its amount for the other route" {
  tab = open_fixes(beside_a_tower(none))
  add_fix(tab, "Asset: shed", "Request earlier", 1000)
  choose_recording(tab, "village.json", village)
  expect tab.is_disabled("Fit the budget with fix 1") and tab.count(css(".no-target")) == 1
  expect said(tab, ".cured") == "0 of 3 cured." and tab.value("Amount of fix 1") == "1000"
}

test "a fix fits a phone and a laptop, and the list of targets doesn't cover its field" {
  tab = open_tab("/")
  tab.click("Fixes")
  add_fix(tab, "Asset: market/clock_tower_facade", "Keep longer", 100)
  for (width, height) in [(390, 800), (1280, 720)] {
    tab.resize(width, height)
    expect not tab.overflows_horizontally(css("html, .panel, .fixes"))
  }

  tab.click("Target of fix 1")
  (list, field) = (tab.bounding_box(css("[role=listbox]")), tab.bounding_box("Target of fix 1"))
  expect 0.0 <= list.y and list.y + list.height <= field.y
}

test "nothing that a person does at random breaks the page while it has fixes" {
  set_time_limit(120s)
  tab = open_fixes(village)
  add_fix(tab, "Kind: interior", "Skip if never seen")
  add_fix(tab, "Everything", "Keep longer", 100)
  tab.run_random_steps(40)
}

fn labels_of_assets(from: Int, count: Int) -> List<Text> {
  List.filled_by(count, at => "Asset: a{(from + at).zero_pad(3)}")
}

test "a hundred targets are listed, and the rest are counted until a search leaves none out" {
  tab = open_fixes(minute_of(List.filled_by(150, number => asset("a{number.zero_pad(3)}", []))))
  expect said(tab, ".inspector") == "Choose a late arrival or a lifeline to see its story."
  tab.click("Add a fix")
  tab.click("Target of fix 1")
  expect tab.texts(css(".target-name")) == ["Everything"] + labels_of_assets(0, 99)
  expect said(tab, ".left-out") == "Type to search these and 51 more."
  tab.type("Target of fix 1", "a14")
  expect tab.texts(css(".target-name")) == labels_of_assets(140, 10)
  expect tab.count(css(".left-out")) == 0
}
