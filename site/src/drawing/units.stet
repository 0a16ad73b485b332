// How the page writes times and sizes. Times are given in full, since a millisecond can decide a
// verdict.

// An instant, such as "12.050 s".
pub fn instant(ms: Int) -> Text {
  sign = if ms < 0 { "−" } else { "" }
  "{sign}{(ms.abs() / 1000).with_commas()}.{(ms.abs() % 1000).zero_pad(3)} s"
}

// A length of time, such as "285 ms" or "1.5 s".
pub fn duration(ms: Int) -> Text {
  if ms.abs() < 1000 { "{ms} ms" } else { seconds(ms) }
}

// A length of time to a tenth of a second, for a figure that's only there to give an idea.
pub fn roughly(ms: Int) -> Text {
  duration(if ms < 1000 { ms } else { (ms + 50) / 100 * 100 })
}

// Seconds with no needless zeros, such as "0.25 s".
pub fn seconds(ms: Int) -> Text {
  var number: Text = instant(ms).replace(" s", "")
  while number.ends_with("0") { number.truncate(number.size - 1) }
  "{number.strip_suffix(".") else number} s"
}

pub fn size(bytes: Int) -> Text {
  if bytes < 1 << 10 { return "{bytes} B" }
  if bytes < 1 << 20 { return "{(F64(bytes) / 1024.0).to_fixed(1)} KiB" }
  if bytes < 1 << 30 { return "{(F64(bytes) / 1048576.0).to_fixed(1)} MiB" }
  "{(F64(bytes) / 1073741824.0).to_fixed(2)} GiB"
}

pub fn meters(distance: F64) -> Text { "{distance.to_fixed(0)} m" }

expect [0, 12050, -400].map(instant) == ["0.000 s", "12.050 s", "−0.400 s"]
expect [0, 999, 1000, 10_000, 2031].map(duration) == ["0 ms", "999 ms", "1 s", "10 s", "2.031 s"]
expect [940, 1049, 1050].map(roughly) == ["940 ms", "1 s", "1.1 s"]
expect [0, 250].map(seconds) == ["0 s", "0.25 s"]
expect [1023, 1536, 5 << 20, 3 << 29].map(size) == ["1023 B", "1.5 KiB", "5.0 MiB", "1.50 GiB"]
