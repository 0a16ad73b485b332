// README.md's example, taken from the file itself, so that the two can't drift apart.
import test_tabs { css, open_tab }
import ./testing/fixes_steps { add_fix, fit, spreadsheet }
import ./testing/steps { choose_file, said }

const readme: Str = embed "../../README.md"

// Whether README.md has these words, wherever its lines and quotations break.
fn is_quoted(words: Str) -> Bool {
  not words.is_blank() and readme.replace("\n> ", " ").replace("\n", " ").contains(words)
}

test "the example opens as it's shown, and the page says what README.md says it does"
    with test_tabs {
  example = readme.cut_text("```json").1?.cut_text("```").0 else panic("there's an example")
  tab = open_tab("/")
  choose_file(tab, "village.json", example)
  expect said(tab, ".explanation h2") == "inn" and said(tab, ".rivals .asset-link") == "crypt"
  for part in [".explanation header .cause", ".story", ".advice", "section.unseen header p"] {
    expect is_quoted(said(tab, part))
  }

  tab.click("Fixes")
  expect is_quoted(`begins with "` + said(tab, ".cured") + `" and "` + said(tab, ".peak"))
  add_fix(tab, "Asset: crypt", "Skip if never seen")
  add_fix(tab, "Asset: brick", "Request earlier")
  expect is_quoted("sets the amount to {fit(tab, 2)},")
  expect is_quoted(`says "` + said(tab, ".cured") + `" and "` + said(tab, ".peak"))
  expect readme.contains("\n\n    {spreadsheet(tab).join("\n    ")}\n\n")
}
