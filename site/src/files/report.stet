// The late arrivals as a spreadsheet, with a row for each.
import csv
import ../rules/arrivals { Arrival }
import ../rules/recording { Recording }

pub fn as_csv(recording: Recording, arrivals: [Arrival]) -> Text {
  var sheet = csv.Writer.for_people(',')
  sheet.write_row(["needed_ms", "asset", "cause", "blamed_asset", "missing_ms", "ask_earlier_ms"])
  for arrival in arrivals {
    sheet.write_row([
      "{arrival.missing.from}",
      recording.asset(arrival.id).name,
      arrival.cause().label,
      recording.asset(arrival.culprit().id).name,
      "{arrival.missing.length()}",
      arrival.head_start().map(ms => "{ms}") else "",
    ])
  }

  // Excel needs this mark to read the names as UTF-8.
  "\u{feff}{sheet.take_text()}"
}
