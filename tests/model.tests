// Compares the package with two models: a search of every set of prefixes, and for inputs that are
// too large for that, a recursion over the prefix tree. Both are written from the spec's words, and
// call none of the package's code.

import prefixes { Entry, Role, choose }
import random
import ./samples { SmallLimit, Words, entries_of, random_entries }

fn is_caught(key: [Int], rules: [List<Int>]) -> Bool { rules.any(rule => key.starts_with(rule)) }

// Returns none if the rules catch a protected key.
fn cost_of(entries: [Entry<Int>], rules: [List<Int>]) -> Int? {
  var cost = 0
  for entry in entries {
    match (entry.role, is_caught(entry.key, rules)) {
      (:wanted(weight), false) | (:unwanted(weight), true) => cost += weight
      (:protected, true) => return none
      else => {}
    }
  }

  cost
}

// Tries every way of adding at most `room` of the options to the rules.
fn least_cost(entries: [Entry<Int>], rules: [List<Int>], options: [List<Int>], room: Int) -> Int? {
  var least = try cost_of(entries, rules)
  if room == 0 { return least }
  for at, option in options {
    cost = least_cost(entries, rules + [option], options[at + 1..], room - 1) else continue
    least = min(least, cost)
  }

  least
}

// Returns the least cost for each budget from 0 to the limit.
fn least_costs(entries: [Entry<Int>], limit: Size) -> List<Int> {
  // Any other prefix catches nothing.
  var options = List<List<Int>>()
  for entry in entries {
    for size in 0..=entry.key.size { options.push_unique(copy entry.key[..size]) }
  }

  List.filled_by(limit + 1, room => {
    least_cost(entries, [], options, room) else panic("having no rules is always allowed")
  })
}

// The same, for keys that all share their first `depth` symbols. Either one rule catches them all,
// or the budget is split in some way among the branches below.
fn least_costs_below(entries: [Entry<Int>], depth: Size, limit: Size) -> List<Int> {
  missed_here = cost_of(entries.filter(entry => entry.key.size == depth), [])
    else panic("having no rules is always allowed")
  var least = List.filled(limit + 1, missed_here)
  longer = entries.filter(entry => entry.key.size > depth)
  for _, branch in longer.group_by(entry => entry.key[depth]) {
    below = least_costs_below(branch, depth + 1, limit)
    for budget in reverse 0..=limit {
      var cheapest = least[budget] + below[0]
      for spent in 1..=budget {
        cheapest = min(cheapest, least[budget - spent] + below[spent])
      }

      least[budget] = cheapest
    }
  }

  if cost_of(entries, [[]]) is some(all_caught) {
    for budget in 1..=limit { least[budget] = min(least[budget], all_caught) }
  }

  least
}

fn expect_best(entries: [Entry<Int>], limit: Size) {
  least = least_costs(entries, limit)
  expect least_costs_below(entries, 0, limit) == least
  expect_costs(entries, least)
}

// Checks the whole answer, given the least cost for each budget up to the limit.
fn expect_costs(entries: [Entry<Int>], least: [Int]) {
  limit = least.size - 1
  choice = choose(entries, limit)
  expect choice.cost == least[limit]
  expect cost_of(entries, choice.prefixes) == choice.cost
  expect least.find(choice.cost) == choice.prefixes.size
  expect choice.prefixes.is_sorted()
  for budget in 0..=limit { expect choice.cost_at(budget) == least[budget] }
  for budget in 1..=limit {
    expect choice.saving_at(budget) == least[budget - 1] - least[budget]
  }

  sorted = entries.sorted_by(entry => entry.key[..])
  expect choice.missed == sorted.filter(
    entry => entry.role is :wanted(_) and not is_caught(entry.key, choice.prefixes)
  )
  expect choice.wrongly_caught
    == sorted.filter(entry => entry.role is :unwanted(_) and is_caught(entry.key, choice.prefixes))
  expect (choice.missed + choice.wrongly_caught).sum(entry => entry.weight()) == choice.cost

  // Each prefix is as long as it can be without letting go of a wanted key that has weight.
  for prefix in choice.prefixes {
    needed = entries.filter(entry => {
      entry.role is :wanted(weight) and weight > 0 and entry.key.starts_with(prefix)
    })

    var shared = needed[0].key[..]
    for entry in needed { shared = shared.common_prefix(entry.key) }
    expect prefix == shared
  }

  var shuffled = copy entries, rng = random.new(1)
  rng.shuffle(edit shuffled)
  for reordered in [shuffled, entries.reversed()] {
    other = choose(reordered, limit)
    expect other.prefixes == choice.prefixes
    for budget in 0..=limit { expect other.cost_at(budget) == least[budget] }
  }
}

test "no set of prefixes beats the one that's chosen" (words: Words, limit: SmallLimit) {
  expect_best(entries_of(words), limit)
}

test "every way of giving roles to a small tree gets the best prefixes" {
  keys: List<List<Int>> = [[0], [0, 0], [0, 1], [0, 2], [1, 0]]
  roles: List<Role> = [:wanted(2), :wanted(3), :unwanted(1), :protected]
  for number in 0..roles.size.pow(keys.size) {
    entries = List.filled_by(keys.size, at => {
      Entry { key: keys[at], role: roles[number / roles.size.pow(at) % roles.size] }
    })

    for limit in 0..=3 { expect_best(entries, limit) }
  }
}

// Light weights often tie, and the heavy ones come close to filling an Int together.
test "hundreds of keys and fifty rules agree with the recursion" (seed: Int) {
  entries = random_entries(seed, 200, each(2, 10, 256), each(2, Int.max_value() / 200))
  expect_costs(entries, least_costs_below(entries, 0, 50))
}

test "a limit that's more than the keys can use agrees with the recursion" (seed: Int) {
  entries = random_entries(seed, 40, each(2, 4), 3)
  expect_costs(entries, least_costs_below(entries, 0, 40))
}
