// Compares the package with a search of every set of prefixes. The model is written from the spec's
// words, and calls none of the package's code.

import prefixes { Entry, choose }

type Letter = Int where 0 <= it <= 2

// With few letters, short keys and small weights, generated keys often nest, repeat and tie.
type Word = List<Letter> where it.size <= 3
type SmallWeight = Int where 0 <= it <= 9
type SmallRole = wanted(SmallWeight) | unwanted(SmallWeight) | protected
type Words = List<(Word, SmallRole)> where it.size <= 7
type SmallLimit = Int where 0 <= it <= 4

fn is_caught(key: [Int], rules: [List<Int>]) -> Bool { rules.any(rule => key.starts_with(rule)) }

// Returns none if the rules catch a protected key.
fn cost_of(entries: [Entry<Int>], rules: [List<Int>]) -> Int? {
  var cost = 0
  for entry in entries {
    match (entry.role, is_caught(entry.key, rules)) {
      (:wanted(weight), false) | (:unwanted(weight), true) => cost += weight
      (:protected, true) => return none
      else => {}
    }
  }

  cost
}

// Tries every way of adding at most `room` of the options to the rules.
fn least_cost(entries: [Entry<Int>], rules: [List<Int>], options: [List<Int>], room: Int) -> Int? {
  var least = try cost_of(entries, rules)
  if room == 0 { return least }
  for at, option in options {
    cost = least_cost(entries, rules + [option], options[at + 1..], room - 1) else continue
    least = min(least, cost)
  }

  least
}

// Returns the least cost for each budget from 0 to the limit.
fn least_costs(entries: [Entry<Int>], limit: Size) -> List<Int> {
  // Any other prefix catches nothing.
  var options = List<List<Int>>()
  for entry in entries {
    for size in 0..=entry.key.size { options.push_unique(copy entry.key[..size]) }
  }

  List.filled_by(limit + 1, room => {
    least_cost(entries, [], options, room) else panic("having no rules is always allowed")
  })
}

fn expect_best(entries: [Entry<Int>], limit: Size) {
  choice = choose(entries, limit)
  least = least_costs(entries, limit)
  expect choice.cost == least[limit]
  expect cost_of(entries, choice.prefixes) == choice.cost
  expect least.find(choice.cost) == choice.prefixes.size
  expect choice.prefixes.is_sorted()
  for budget in 0..=limit { expect choice.cost_at(budget) == least[budget] }
  for budget in 1..=limit {
    expect choice.saving_at(budget) == least[budget - 1] - least[budget]
  }

  sorted = entries.sorted_by(entry => entry.key[..])
  expect choice.missed == sorted.filter(
    entry => entry.role is :wanted(_) and not is_caught(entry.key, choice.prefixes)
  )
  expect choice.wrongly_caught
    == sorted.filter(entry => entry.role is :unwanted(_) and is_caught(entry.key, choice.prefixes))
  expect (choice.missed + choice.wrongly_caught).sum(entry => entry.weight()) == choice.cost

  // Each prefix is as long as it can be without letting go of a wanted key that has weight.
  for prefix in choice.prefixes {
    for letter in 0..=2 {
      expect entries.any(entry => {
        entry.role is :wanted(weight)
          and weight > 0
          and entry.key.starts_with(prefix)
          and not entry.key.starts_with(prefix + [letter])
      })
    }
  }

  expect choose(entries.reversed(), limit).prefixes == choice.prefixes
}

test "no set of prefixes beats the one that's chosen" (words: Words, limit: SmallLimit) {
  entries = words.map(((word, role)) => Entry<Int> {
    key: word.map(letter => Int(letter)),
    role: match role {
      :wanted(weight) => :wanted(weight)
      :unwanted(weight) => :unwanted(weight)
      :protected => :protected
    },
  })

  expect_best(entries, limit)
}

test "every way of giving roles to a small tree gets the best prefixes" {
  keys: List<List<Int>> = [[0], [0, 0], [0, 1], [0, 2], [1, 0]]
  roles: List<prefixes.Role> = [:wanted(2), :wanted(3), :unwanted(1), :protected]
  for number in 0..roles.size.pow(keys.size) {
    entries = List.filled_by(keys.size, at => {
      Entry { key: keys[at], role: roles[number / roles.size.pow(at) % roles.size] }
    })

    for limit in 0..=3 { expect_best(entries, limit) }
  }
}
