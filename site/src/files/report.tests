import ../testing/recordings { asset, minute_of }
import ./reader

// A name as the fixes' spreadsheet has it, less any quotes around the cell.
fn written(name: Str) -> Text {
  recording = reader.check(minute_of([asset(name, [])]))
  sheet = fixes_as_csv(recording, [Fix { target: :everything, action: :keep, amount: 7 }])
  expect sheet.starts_with("\u{feff}asset,")
  sheet.lines()[1].replace(`"`, "").cut_text(",0,7,no,0").0
}

test "a sign that could begin a formula is marked, as README.md says, and no other is" {
  expect ["=a", "@a", "+a", "-a", "\ta"].map(written) == ["'=a", "'@a", "'+a", "'-a", "'\ta"]
  expect ["a,=b", "a;-b", "a\t@b", "'=a"].map(written) == ["a,'=b", "a;'-b", "a\t'@b", "''=a"]
  expect ["-5", "a-b", "a@b", "'a"].map(written) == ["-5", "a-b", "a@b", "'a"]
}
