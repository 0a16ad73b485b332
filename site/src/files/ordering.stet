// Puts a file's assets in an order in which each comes after those that it needs.
import ./format { AssetEntry, Unreadable }
import ./placing

const most_named = 10

pub spec fn has_unique_names(entries: [AssetEntry]) -> Bool {
  every later in 0..entries.size {
    every earlier in 0..later { entries[earlier].name != entries[later].name }
  }
}

pub spec fn has_every_need(entries: [AssetEntry]) -> Bool {
  every entry in entries {
    every need in entry.needs {
      any other in entries { other.name == need }
    }
  }
}

// There's a loop just if there's a group of entries in which each needs one of the group.
pub spec fn has_loop(entries: [AssetEntry]) -> Bool {
  any group: List<Int> { is_tangled(entries, group) }
}

spec fn is_tangled(entries: [AssetEntry], group: [Int]) -> Bool {
  group.size > 0 and every user in group { needs_one_of(entries, user, group) }
}

spec fn needs_one_of(entries: [AssetEntry], user: Int, group: [Int]) -> Bool {
  0 <= user < entries.size
    and any other, entry in entries { group.has(other) and entries[user].needs.has(entry.name) }
}

pub spec fn has_needs_first(entries: [AssetEntry]) -> Bool {
  every later, entry in entries {
    every need in entry.needs {
      any earlier in 0..later { entries[earlier].name == need }
    }
  }
}

pub fn needs_first(entries: [AssetEntry]) -> List<AssetEntry> {
  claim if succeeds { is_permutation(result, entries) }
  claim if succeeds { has_unique_names(result) and has_needs_first(result) }
  claim if fails {
    not has_unique_names(entries) or not has_every_need(entries) or has_loop(entries)
  }

  needs = find_needs(entries)
  order = placing.place(needs)
  if order.size < entries.size {
    names = find_loop(needs, Set.of(order)).map(position => "“{entries[position].name}”")
    proof what_is_left_has_a_loop(entries, needs, order)
    fail Unreadable { reason: describe_loop(names) }
  }

  ordered = order.map(position => entries[position])
  proof whole_order_keeps_all(entries, order, ordered)

  ordered
}

spec fn are_positions_of_needs(entries: [AssetEntry], needs: [List<Int>]) -> Bool {
  needs.size == entries.size and every user, positions in needs {
    positions.size == entries[user].needs.size and every at, need in positions {
      0 <= need < entries.size and entries[need].name == entries[user].needs[at]
    }
  }
}

// For each entry, the positions of those that it needs.
fn find_needs(entries: [AssetEntry]) -> List<List<Int>> {
  claim succeeds == (has_unique_names(entries) and has_every_need(entries))
  claim if succeeds { are_positions_of_needs(entries, result) }

  var positions = Map<Text, Int>()
  for position, entry in entries {
    invariant every name, at in positions { 0 <= at < position and entries[at].name == name }
    invariant every at in 0..position { positions.get(entries[at].name) == at }

    if positions.has(entry.name) {
      fail Unreadable { reason: "Two assets are named “{entry.name}”." }
    }

    positions[entry.name] = position
  }

  entries.map(entry => entry.needs.map(need => positions.get(need) else fail Unreadable {
    reason: "“{entry.name}” needs “{need}”, which isn't in the recording.",
  }))
}

// An entry that couldn't be placed needs another that couldn't, so following those comes round.
fn find_loop(needs: [List<Int>], placed: Set<Int>) -> List<Int> {
  var trail = List<Int>(), position = 0
  while placed.has(position) { position += 1 }
  loop {
    if trail.find(position) is some(start) { return trail[start..] }
    trail.push(position)
    position =
      needs[position].first_where(need => not placed.has(need)) else panic("it has an unmet need")
  }
}

fn describe_loop(names: [Text]) -> Text {
  chain = names[..min(names.size, most_named)].join(" → ")
  ending = if names.size > most_named {
    ", and so on. The loop has {names.size.with_commas()} assets."
  } else {
    " → {names[0]}."
  }

  "These assets need each other in a loop: {chain}{ending}"
}

proof fn what_is_left_has_a_loop(entries: [AssetEntry], needs: [List<Int>], order: [Int]) {
  require are_positions_of_needs(entries, needs) and order.size < entries.size
  require placing.leaves_only_the_blocked(needs, order)
  claim has_loop(entries)

  all = range_list(0, entries.size)
  left = all.filter(position => not order.has(position))
  prove every position in 0..entries.size { order.has(position) or left.has(position) }
  if left.size == 0 { pigeonhole(all, position => position, order) }
  prove every user in left { needs_one_of(entries, user, left) }

  // The entries that couldn't be placed are the group.
  prove is_tangled(entries, left)
}

spec fn is_reordered(entries: [AssetEntry], order: [Int], ordered: [AssetEntry]) -> Bool {
  ordered.size == order.size
    and placing.has_no_repeats(order, entries.size)
    and every at, position in order { identical(ordered[at], entries[position]) }
}

proof fn whole_order_keeps_all(entries: [AssetEntry], order: [Int], ordered: [AssetEntry]) {
  require is_reordered(entries, order, ordered) and order.size >= entries.size
  claim is_permutation(ordered, entries)

  all = range_list(0, entries.size)
  pigeonhole_in_range(order, position => position, 0, entries.size)
  prove every position in 0..entries.size { all[position] == position and all.has(position) }
  same_members(order, all)
  prove identical(all.map(position => entries[position]), entries)
  prove identical(order.map(position => entries[position]), ordered)
}

proof fn same_members(a: [Int], b: [Int]) {
  require a.all_distinct(it => it) and b.all_distinct(it => it)
  require (every it in a { b.has(it) }) and every it in b { a.has(it) }
  claim is_permutation(a, b)
}
