// The spreadsheets that can be downloaded.
import csv
import ../rules/arrivals { Arrival }
import ../rules/fixes { Fix, treatments }
import ../rules/recording { Recording }
import ../rules/treatment { Treatment }

// The late arrivals, with a row for each.
pub fn arrivals_as_csv(recording: Recording, arrivals: [Arrival]) -> Text {
  var sheet = csv.Writer.for_people(',')
  sheet.write_row(["needed_ms", "asset", "cause", "blamed_asset", "missing_ms", "ask_earlier_ms"])
  for arrival in arrivals {
    sheet.write_row([
      "{arrival.missing.from}",
      recording.asset(arrival.id).name,
      arrival.cause().label,
      recording.asset(arrival.culprit().id).name,
      "{arrival.missing.length()}",
      arrival.head_start().map(ms => "{ms}") else "",
    ])
  }

  for_excel(sheet.take_text())
}

// A row for each asset that's skipped or given more than 0, in order of name.
pub fn fixes_as_csv(recording: Recording, fixes: [Fix]) -> Text {
  var rows = List<(Text, Treatment)>()
  for id, given in treatments(recording.catalog, fixes) {
    if not given.changes_nothing() { rows.push((recording.asset(id).name, given)) }
  }

  var sheet = csv.Writer.for_people(',')
  sheet.write_row(["asset", "earlier_ms", "keep_ms", "skipped", "sooner_ms"])
  for (name, given) in rows.sorted_by(row => row.0[..]) {
    sheet.write_row([
      name,
      "{given.earlier}",
      "{given.keep}",
      if given.is_skipped { "yes" } else { "no" },
      "{given.sooner}",
    ])
  }

  for_excel(sheet.take_text())
}

// Excel needs this mark to read the names as UTF-8.
fn for_excel(sheet: Str) -> Text { "\u{feff}{sheet}" }
