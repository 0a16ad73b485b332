// Puts a file's assets in an order in which each comes after those that it needs.
import ./format { AssetEntry, Unreadable }

pub fn needs_first(entries: [AssetEntry]) -> List<AssetEntry> {
  needs = find_needs(entries)
  var users = List.filled(entries.size, List<Int>())
  for user, its_needs in needs {
    for need in its_needs { users[need].push(user) }
  }

  var unmet = needs.map(its_needs => Int(its_needs.size))
  var order =
    List.filled_by(entries.size, position => Int(position)).filter(position => unmet[position] == 0)
  var done = 0
  while done < order.size {
    for user in users[order[done]] {
      unmet[user] -= 1
      if unmet[user] == 0 { order.push(user) }
    }

    done += 1
  }

  if order.size < entries.size {
    names = find_loop(needs, unmet).map(position => "“{entries[position].name}”")
    fail Unreadable { reason: "These assets need each other in a loop: {names.join(" → ")}." }
  }

  order.map(position => entries[position])
}

// For each entry, the positions of those that it needs.
fn find_needs(entries: [AssetEntry]) -> List<List<Int>> {
  var positions = Map<Text, Int>()
  for position, entry in entries {
    if positions.has(entry.name) {
      fail Unreadable { reason: "Two assets are named “{entry.name}”." }
    }

    positions[entry.name] = position
  }

  entries.map(entry => entry.needs.map(need => positions.get(need) else fail Unreadable {
    reason: "“{entry.name}” needs “{need}”, which isn't in the recording.",
  }))
}

// An entry that couldn't be placed needs another that couldn't, so following those comes round.
fn find_loop(needs: [List<Int>], unmet: [Int]) -> List<Int> {
  var trail = List<Int>()
  var position: Int = unmet.find_where(count => count > 0) else panic("some entry wasn't placed")
  loop {
    if trail.find(position) is some(start) { return trail[start..] + [position] }
    trail.push(position)
    position =
      needs[position].first_where(need => unmet[need] > 0) else panic("it has an unmet need")
  }
}
