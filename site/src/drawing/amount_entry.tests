// The amount that's in force after each of these texts, in a field that began at 700.
fn in_force(texts: [Str]) -> List<Int> {
  var entry = AmountEntry(700), amounts = List<Int>()
  for text in texts {
    entry.type_in(text)
    amounts.push(entry.amount)
  }

  amounts
}

test "an amount is a whole number from 0" {
  expect ["0", " 25 ", "2,881", "9000000000000000"].map(read_amount)
    == [0, 25, 2881, 9_000_000_000_000_000]
  for text in ["", "-5", "1.5", "1,5", "1e3", "5 s", "99999999999999999999"] {
    expect read_amount(text) is none
  }
}

test "a bad amount leaves the last good one in force" {
  expect in_force(["-5", "500", "1.5", "x", "20"]) == [700, 500, 500, 500, 20]
}

test "what's typed or rubbed out on the way to a bad amount doesn't stay in force" {
  expect in_force(["1", "1.", "1.5"]) == [1, 700, 700]
  expect in_force(["70", "7", "", "1", "1.", "1.5"]) == [70, 7, 700, 1, 700, 700]
  expect in_force(["5", "50", "-", "-5"]) == [5, 50, 50, 50]
}

test "an amount that has been entered is the one to go back to" {
  var entry = AmountEntry(700)
  entry.type_in("5")
  entry.settle()
  entry.type_in("5.")
  expect entry.is_bad() and entry.amount == 5
}
