// Orders positions so that each comes after those that it needs. `needs` has a list for each one.

pub spec fn has_no_repeats(order: [Int], count: Int) -> Bool {
  order.all_distinct(position => position) and every position in order { 0 <= position < count }
}

pub spec fn follows_its_needs(needs: [List<Int>], order: [Int]) -> Bool {
  every later, position in order {
    0 <= position < needs.size and every need in needs[position] { order[..later].has(need) }
  }
}

// A position is left out only if one that it needs is.
pub spec fn leaves_only_the_blocked(needs: [List<Int>], order: [Int]) -> Bool {
  every position, its_needs in needs {
    order.has(position) or any need in its_needs { not order.has(need) }
  }
}

spec fn count_unmet(its_needs: [Int], met: [Int]) -> Int {
  its_needs.count(need => not met.has(need))
}

// A position is placed once its last need is, so those in a loop, or behind one, are left out.
pub fn place(needs: [List<Int>]) -> List<Int> {
  proved require every its_needs in needs {
    every need in its_needs { 0 <= need < needs.size }
  }

  claim has_no_repeats(result, needs.size)
  claim follows_its_needs(needs, result)
  claim leaves_only_the_blocked(needs, result)

  users = find_users(needs)
  var unmet = needs.map(its_needs => Int(its_needs.size))
  var order =
    List.filled_by(needs.size, position => Int(position)).filter(position => unmet[position] == 0)
  var done = 0
  while done < order.size {
    invariant has_no_repeats(order, needs.size)
    invariant every user in 0..needs.size { order.has(user) == (unmet[user] == 0) }
    invariant every user in 0..needs.size { unmet[user] == count_unmet(needs[user], order[..done]) }

    // A position is only added once all of its needs are in the part that's done.
    invariant follows_its_needs(needs, order)

    next = order[done]
    spec met = order[..done]

    // No position is placed twice, so no need is counted as met twice.
    prove not met.has(next)
    prove every user in 0..needs.size {
      count_unmet(needs[user], met + [next]) == unmet[user] - users[next].count_of(user)
    } by {
      meeting_one(needs[user], met, next)
    }

    release(users[next], edit unmet, edit order)
    done += 1
  }

  order
}

// Counts one more need as met for each user, and adds to the order those that have none left.
fn release(users: [Int], edit unmet: List<Int>, edit order: List<Int>) {
  proved require has_no_repeats(order, unmet.size)
    and every user in users { 0 <= user < unmet.size }
  proved require every user, count in unmet {
    count >= users.count_of(user) and order.has(user) == (count == 0)
  }

  claim unmet.size == (old unmet).size and has_no_repeats(order, unmet.size)
  claim every user, count in unmet {
    count == (old unmet)[user] - users.count_of(user) and order.has(user) == (count == 0)
  }

  claim order.size >= (old order).size and order[..(old order).size] == old order

  for done, user in users {
    invariant every other, count in unmet {
      count == (old unmet)[other] - users[..done].count_of(other)
    }

    invariant every other, count in unmet { order.has(other) == (count == 0) }

    unmet[user] -= 1
    if unmet[user] == 0 { order.push(user) }
  }
}

// For each position, those that need it, as many times as they do.
fn find_users(needs: [List<Int>]) -> List<List<Int>> {
  proved require every its_needs in needs {
    every need in its_needs { 0 <= need < needs.size }
  }

  claim result.size == needs.size
  claim every list in result {
    every user in list { 0 <= user < needs.size }
  }

  claim every need, list in result {
    every user in 0..needs.size { list.count_of(user) == needs[user].count_of(need) }
  }

  var users = List.filled(needs.size, List<Int>())
  for user, its_needs in needs {
    invariant every need, list in users {
      every other in 0..needs.size {
        list.count_of(other) == if other < user { needs[other].count_of(need) } else { 0 }
      }
    }

    spec before = users
    for done, need in its_needs {
      invariant every any_need, list in users {
        every other in 0..needs.size {
          list.count_of(other)
            == before[any_need].count_of(other)
              + if other == user { its_needs[..done].count_of(any_need) } else { 0 }
        }
      }

      users[need].push(user)
    }
  }

  users
}

proof fn meeting_one(its_needs: [Int], met: [Int], next: Int) {
  require not met.has(next)
  claim count_unmet(its_needs, met + [next])
    == count_unmet(its_needs, met) - its_needs.count_of(next)

  if its_needs.size > 0 { meeting_one(its_needs[..its_needs.size - 1], met, next) }
}
