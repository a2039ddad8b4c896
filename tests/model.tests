// Compares the package with two models: a search of every set of prefixes, and for inputs that are
// too large for that, a recursion over the prefix tree. Both are written from the spec's words, and
// call none of the package's code.

import prefixes { CatchesProtected, Entry, Role, TooManyKept, choose, choose_keeping }
import random
import ./samples {
  Sample, SmallKeep, SmallLimit, random_entries, sampled_entries, sampled_prefixes,
}

fn is_caught(key: [Int], rules: [List<Int>]) -> Bool { rules.any(rule => key.starts_with(rule)) }

// Returns none if the rules catch a protected key.
fn cost_of(entries: [Entry<Int>], rules: [List<Int>]) -> Int? {
  var cost = 0
  for entry in entries {
    match (entry.role, is_caught(entry.key, rules)) {
      (:wanted(weight), false) | (:unwanted(weight), true) => cost += weight
      (:protected, true) => return none
      else => {}
    }
  }

  cost
}

// Tries every way of adding at most `room` of the options to the rules.
fn least_cost(entries: [Entry<Int>], rules: [List<Int>], options: [List<Int>], room: Int) -> Int? {
  var least = try cost_of(entries, rules)
  if room == 0 { return least }
  for at, option in options {
    cost = least_cost(entries, rules + [option], options[at + 1..], room - 1) else continue
    least = min(least, cost)
  }

  least
}

// Returns the least cost for each budget from the number kept to the limit.
fn least_costs(entries: [Entry<Int>], limit: Size, kept: [List<Int>] = []) -> List<Int> {
  // Any other prefix catches nothing.
  var options = List<List<Int>>()
  for entry in entries {
    for size in 0..=entry.key.size { options.push_unique(copy entry.key[..size]) }
  }

  List.filled_by(limit - kept.size + 1, room => {
    least_cost(entries, kept, options, room) else panic("the kept prefixes alone are allowed")
  })
}

// The same, for keys that all share their first `depth` symbols. Either one rule catches them all,
// or the budget is split in some way among the branches below.
fn least_costs_below(
  entries: [Entry<Int>],
  depth: Size,
  limit: Size,  // This doesn't count the kept prefixes.
  kept: [List<Int>] = [],
) -> List<Int> {
  missed_here = cost_of(entries.filter(entry => entry.key.size == depth), kept)
    else panic("the kept prefixes alone are allowed")
  var least = List.filled(limit + 1, missed_here)
  longer = entries.filter(entry => entry.key.size > depth)
  for _, branch in longer.group_by(entry => entry.key[depth]) {
    below = least_costs_below(branch, depth + 1, limit, kept)
    for budget in reverse 0..=limit {
      var cheapest = least[budget] + below[0]
      for spent in 1..=budget {
        cheapest = min(cheapest, least[budget - spent] + below[spent])
      }

      least[budget] = cheapest
    }
  }

  if cost_of(entries, [[]]) is some(all_caught) {
    for budget in 1..=limit { least[budget] = min(least[budget], all_caught) }
  }

  least
}

fn expect_best(entries: [Entry<Int>], limit: Size) {
  least = least_costs(entries, limit)
  expect least_costs_below(entries, 0, limit) == least
  expect_costs(entries, least)
}

fn expect_mistakes(
  entries: [Entry<Int>],
  rules: [List<Int>],
  missed: [Entry<Int>],
  wrongly_caught: [Entry<Int>],
) {
  sorted = entries.sorted_by(entry => entry.key[..])
  expect missed
    == sorted.filter(entry => entry.role is :wanted(_) and not is_caught(entry.key, rules))
  expect wrongly_caught
    == sorted.filter(entry => entry.role is :unwanted(_) and is_caught(entry.key, rules))
}

// Each prefix is as long as it can be without letting go of a wanted key that has weight.
fn expect_longest(entries: [Entry<Int>], rules: [List<Int>]) {
  for prefix in rules {
    needed = entries.filter(entry => {
      entry.role is :wanted(weight) and weight > 0 and entry.key.starts_with(prefix)
    })

    var shared = needed[0].key[..]
    for entry in needed { shared = shared.common_prefix(entry.key) }
    expect prefix == shared
  }
}

// Checks the whole answer, given the least cost for each budget up to the limit.
fn expect_costs(entries: [Entry<Int>], least: [Int]) {
  limit = least.size - 1
  choice = choose(entries, limit)
  expect choice.cost == least[limit]
  expect cost_of(entries, choice.prefixes) == choice.cost
  expect least.find(choice.cost) == choice.prefixes.size
  expect choice.prefixes.is_sorted()
  for budget in 0..=limit { expect choice.cost_at(budget) == least[budget] }
  for budget in 1..=limit {
    expect choice.saving_at(budget) == least[budget - 1] - least[budget]
  }

  expect_mistakes(entries, choice.prefixes, choice.missed, choice.wrongly_caught)
  expect (choice.missed + choice.wrongly_caught).sum(entry => entry.weight()) == choice.cost
  expect_longest(entries, choice.prefixes)

  var shuffled = copy entries, rng = random.new(1)
  rng.shuffle(edit shuffled)
  for reordered in [shuffled, entries.reversed()] {
    other = choose(reordered, limit)
    expect other.prefixes == choice.prefixes
    for budget in 0..=limit { expect other.cost_at(budget) == least[budget] }
  }
}

test "no set of prefixes beats the one that's chosen" (sample: Sample, limit: SmallLimit) {
  expect_best(sampled_entries(sample), limit)
}

test "every way of giving roles to a small tree gets the best prefixes" {
  keys: List<List<Int>> = [[0], [0, 0], [0, 1], [0, 2], [1, 0]]
  roles: List<Role> = [:wanted(2), :wanted(3), :unwanted(1), :protected]
  for number in 0..roles.size.pow(keys.size) {
    entries = List.filled_by(keys.size, at => {
      Entry { key: keys[at], role: roles[number / roles.size.pow(at) % roles.size] }
    })

    for limit in 0..=3 { expect_best(entries, limit) }
  }
}

// Light weights often tie, and the heavy ones come close to filling an Int together.
test "hundreds of keys and fifty rules agree with the recursion" (seed: Int) {
  entries = random_entries(seed, 200, each(2, 10, 256), each(2, Int.max_value() / 200))
  expect_costs(entries, least_costs_below(entries, 0, 50))
}

test "a limit that's more than the keys can use agrees with the recursion" (seed: Int) {
  entries = random_entries(seed, 40, each(2, 4), 3)
  expect_costs(entries, least_costs_below(entries, 0, 40))
}

// Checks the whole answer, given the least cost with 0, 1, 2 … prefixes added to the kept ones.
fn expect_kept_costs(entries: [Entry<Int>], keep: [List<Int>], least: [Int]) {
  kept = Set.of(keep).keys()
  limit = kept.size + least.size - 1
  choice = choose_keeping(entries, limit, keep)
  added = choice.prefixes.filter(prefix => not kept.has(prefix))
  expect choice.prefixes == (kept + added).sorted()
  expect choice.kept_count == kept.size and choice.limit == limit
  expect choice.cost == least[least.size - 1]
  expect cost_of(entries, choice.prefixes) == choice.cost
  expect least.find(choice.cost) == added.size
  for room, cost in least {
    expect choice.cost_at(kept.size + room) == cost
    if room > 0 {
      expect choice.saving_at(kept.size + room) == least[room - 1] - cost
    }
  }

  expect_mistakes(entries, choice.prefixes, choice.missed, choice.wrongly_caught)
  expect (choice.missed + choice.wrongly_caught).sum(entry => entry.weight()) == choice.cost
  expect_longest(entries.filter(entry => not is_caught(entry.key, kept)), added)

  other = choose_keeping(entries.reversed(), limit, keep.reversed() + keep)
  expect other.prefixes == choice.prefixes
  for room, cost in least { expect other.cost_at(kept.size + room) == cost }
}

fn expect_best_keeping(entries: [Entry<Int>], limit: Size, keep: [List<Int>]) {
  kept = Set.of(keep).keys()
  if kept.size > limit {
    expect choose_keeping(entries, limit, keep) fails TooManyKept { .. }
  } else if cost_of(entries, kept) is none {
    expect choose_keeping(entries, limit, keep) fails CatchesProtected { .. }
  } else {
    least = least_costs(entries, limit, kept)
    expect least_costs_below(entries, 0, limit - kept.size, kept) == least
    expect_kept_costs(entries, keep, least)
  }
}

test "no set that has the kept prefixes beats the one that's chosen" (
  sample: Sample,
  limit: SmallLimit,
  keep: SmallKeep,
) {
  expect_best_keeping(sampled_entries(sample), limit + each(0, 2), sampled_prefixes(keep))
}

test "keeping any two prefixes of a small tree gets the best set, whatever the roles" {
  keys: List<List<Int>> = [[0], [0, 0], [0, 1], [1, 0]]
  options = keys + [[], [1], [0, 0, 0]]
  roles: List<Role> = [:wanted(2), :wanted(0), :unwanted(1), :protected]
  for number in 0..roles.size.pow(keys.size) {
    entries = List.filled_by(keys.size, at => {
      Entry { key: keys[at], role: roles[number / roles.size.pow(at) % roles.size] }
    })

    for at, first in options {
      for second in options[at..] { expect_best_keeping(entries, 3, [first, second]) }
    }
  }
}

test "keeping prefixes among hundreds of keys agrees with the recursion" (seed: Int) {
  entries = random_entries(seed, 200, each(2, 10), each(2, Int.max_value() / 200))
  var rng = random.new(seed)
  keep = entries[..20]
    .map(entry => copy entry.key[..rng.below(entry.key.size + 1)])
    .filter(prefix => cost_of(entries, [prefix]) is not none)
  expect_kept_costs(entries, keep, least_costs_below(entries, 0, 20, keep))
}

test "with nothing to keep, the answer is that of choose, even in a tie" (seed: Int) {
  entries = random_entries(seed, 40, each(2, 4), 2)
  limit = each(0, 3, 40)
  (plain, choice) = (choose(entries, limit), choose_keeping(entries, limit, []))
  expect choice.prefixes == plain.prefixes
  expect choice.missed == plain.missed and choice.wrongly_caught == plain.wrongly_caught
  for budget in 0..=limit { expect choice.cost_at(budget) == plain.cost_at(budget) }
}
