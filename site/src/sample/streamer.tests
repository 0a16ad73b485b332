import ../files/reader
import ../rules/arrivals { find_arrivals }
import ../rules/blame { Cause }

test "the sample is a valid recording, with each of the three causes and something never seen" {
  recording = reader.check(record())
  found = find_arrivals(recording.catalog, 5000)
  for cause in [Cause.late_request, Cause.queue, Cause.early_drop] {
    expect found.count(arrival => arrival.cause() == cause) >= 3
  }

  expect recording.catalog.in_use.any(spans => spans.is_empty())
}
