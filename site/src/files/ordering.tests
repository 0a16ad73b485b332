fn entry(number: Int, needs: [Int]) -> AssetEntry {
  AssetEntry { name: "{number}", bytes: number, needs: needs.map(need => "{need}") }
}

// Each of the nine bits says whether one of three assets needs another, or itself.
test "every graph of three assets is ordered, or refused by naming a loop that it has" {
  var ordered = 0
  for bits in 0..512 {
    needs =
      List.filled_by(3, user => [0, 1, 2].filter(need => ((bits >> (user * 3 + need)) & 1) == 1))
    _ = needs_first(List.filled_by(3, number => entry(number, needs[number]))) catch error {
      named = error.reason.bytes.filter(byte => byte.is_digit()).map(byte => Int(byte - '0'))
      expect named.size >= 2 and named.first() == named.last()
      for next in 1..named.size { expect needs[named[next - 1]].has(named[next]) }
      continue
    }

    ordered += 1
  }

  // There are 25 ways for three things to depend on each other with no loop.
  expect ordered == 25
}

type Few = Int where 0 <= it <= 30

// The assets before `lead_in` only lead to the loop, so they're neither named nor counted.
test "a refusal names at most ten of a loop, and counts one that has more" (
  lead_in: Few,
  more: Few,
) {
  (length, last) = (more + 1, lead_in + more)
  entries = List.filled_by(last + 1, n => entry(n, [if n == last { lead_in } else { n + 1 }]))
  _ = needs_first(entries) catch error {
    named = error.reason.split_text("“").filter_map(rest => rest.cut_text("”").0.to_int())
    first_ten = List.filled_by(min(length, 10), n => lead_in + n)
    expect named == if length > 10 { first_ten } else { first_ten + [lead_in] }
    expect error.reason.contains("has {length} assets") == (length > 10)
    return
  }

  panic("the loop wasn't refused")
}
