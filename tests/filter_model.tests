// Compares `choose_for` with two models: a search of every set of rules, and for inputs that are
// too large for that, a recursion over the prefix tree. Both are written from the rules in
// NOTES.md, and call none of the package's code.

import prefixes { Entry, Filter, FilterChoice, Kind, Role, Rule, Sort, choose, choose_for }
import random
import ./samples { Sample, SmallLimit, random_entries, sampled_entries }

// A set's cost, its size and its number of exceptions. The least of these is the best.
type Rank = (i128, Int, Int)

fn lies_inside(inner: Rule<Int>, outer: Rule<Int>) -> Bool {
  inner.prefix.size > outer.prefix.size and inner.prefix.starts_with(outer.prefix)
}

fn decider(key: [Int], rules: [Rule<Int>]) -> Int? {
  var longest: Int? = none
  for at, rule in rules {
    if not key.starts_with(rule.prefix) { continue }
    if longest is some(other) and rules[other].prefix.size > rule.prefix.size { continue }
    longest = at
  }

  longest
}

fn is_caught(key: [Int], rules: [Rule<Int>]) -> Bool {
  decider(key, rules) is some(at) and rules[at].sort == :catching
}

fn fits(rules: [Rule<Int>], filter: Filter) -> Bool {
  rules.all(rule => {
    rules.count(other => other.prefix == rule.prefix) == 1 and match (rule.sort, filter.kind) {
      (:catching, _) => rule.prefix.size >= filter.least_length
      (:exception, :no_exceptions) => false
      (:exception, :final) =>
        not rules.any(other => other.sort == :catching and lies_inside(other, rule))
      (:exception, :nested) => true
    }
  })
}

// Returns none if the rules catch a protected key.
fn rank_of(entries: [Entry<Int>], rules: [Rule<Int>]) -> Rank? {
  var cost: i128 = 0
  for entry in entries {
    match (entry.role, is_caught(entry.key, rules)) {
      (:wanted(weight), false) | (:unwanted(weight), true) => cost += weight
      (:protected, true) => return none
      else => {}
    }
  }

  (cost, rules.size, rules.count(rule => rule.sort == :exception))
}

// Tries every way of adding some of the options to the rules, and keeps the best for each budget.
fn search(
  entries: [Entry<Int>],
  filter: Filter,
  edit rules: List<Rule<Int>>,
  options: [List<Int>],
  edit best: List<Rank>,
) {
  if not fits(rules, filter) { return }
  if rank_of(entries, rules) is some(rank) {
    for budget in rules.size..best.size {
      if rank < best[budget] { best[budget] = rank }
    }
  }

  if rules.size == best.size - 1 { return }
  for at, prefix in options {
    for sort in Sort.all {
      rules.push(Rule { prefix, sort })
      search(entries, filter, edit rules, options[at + 1..], edit best)
      _ = rules.pop()
    }
  }
}

// Returns the best rank for each budget from 0 to the limit.
fn searched_ranks(entries: [Entry<Int>], limit: Size, filter: Filter) -> List<Rank> {
  // Any other prefix decides nothing.
  var options = List<List<Int>>()
  for entry in entries {
    for size in 0..=entry.key.size { options.push_unique(copy entry.key[..size]) }
  }

  no_rules = rank_of(entries, []) else panic("having no rules is always allowed")
  var best = List.filled(limit + 1, no_rules), rules = List<Rule<Int>>()
  search(entries, filter, edit rules, options, edit best)
  best
}

// The best rank at each budget, or none if a protected key has to be caught.
type Ranks = List<Rank?>

// Those ranks, by the sort of the longest rule around the keys.
data Around { no_rule: Ranks, catching: Ranks, exception: Ranks }

fn keep_better(edit ranks: Ranks, budget: Int, a: Rank?, b: Rank?) {
  if a is some(x) and b is some(y) {
    sum = (x.0 + y.0, x.1 + y.1, x.2 + y.2)
    if ranks[budget] is some(so_far) and so_far <= sum { return }
    ranks[budget] = sum
  }
}

fn shared_out(a: Ranks, b: Ranks) -> Ranks {
  var ranks: Ranks = List.filled(a.size, none)
  for spent in 0..b.size {
    if spent > 0 and b[spent] == b[spent - 1] { continue }
    for budget in spent..a.size { keep_better(edit ranks, budget, a[budget - spent], b[spent]) }
  }

  ranks
}

// The ranks for keys that all share their first `depth` symbols, with rules at least that long.
fn ranks_below(entries: [Entry<Int>], depth: Size, limit: Size, filter: Filter) -> Around {
  here = entries.filter(entry => entry.key.size == depth)
  missed = rank_of(here, [])
  caught: Rank? = rank_of(here, [Rule { prefix: [], sort: :catching }]).map(rank => (rank.0, 0, 0))
  var longer = Around {
    no_rule: List.filled(limit + 1, missed),
    catching: List.filled(limit + 1, caught),
    exception: List.filled(limit + 1, missed),
  }

  for _, branch in entries
      .filter(entry => entry.key.size > depth)
      .group_by(entry => entry.key[depth]) {
    below = ranks_below(branch, depth + 1, limit, filter)
    longer.no_rule = shared_out(longer.no_rule, below.no_rule)
    longer.catching = shared_out(longer.catching, below.catching)
    longer.exception = shared_out(longer.exception, below.exception)
  }

  var ranks = copy longer
  for budget in 1..=limit {
    if depth >= filter.least_length {
      inside = longer.catching[budget - 1]
      keep_better(edit ranks.no_rule, budget, inside, (0, 1, 0))
      if filter.kind == :nested { keep_better(edit ranks.exception, budget, inside, (0, 1, 0)) }
    }

    if filter.kind != :no_exceptions {
      keep_better(edit ranks.catching, budget, longer.exception[budget - 1], (0, 1, 1))
    }
  }

  ranks
}

fn recursive_ranks(entries: [Entry<Int>], limit: Size, filter: Filter) -> List<Rank> {
  ranks_below(entries, 0, limit, filter).no_rule
    .map(rank => { rank else panic("having no rules is always allowed") })
}

fn expect_best(entries: [Entry<Int>], limit: Size, filter: Filter) {
  ranks = searched_ranks(entries, limit, filter)
  expect recursive_ranks(entries, limit, filter) == ranks
  for budget in 0..=limit { expect_ranks(entries, filter, ranks[..budget + 1]) }
}

// Checks the whole answer, given the best rank for each budget up to the limit.
fn expect_ranks(entries: [Entry<Int>], filter: Filter, ranks: [Rank]) {
  limit = ranks.size - 1
  choice = choose_for(entries, limit, filter)
  expect fits(choice.rules, filter)
  expect rank_of(entries, choice.rules) == ranks[limit]
  expect choice.cost == ranks[limit].0
  for budget in 0..=limit { expect choice.cost_at(budget) == ranks[budget].0 }
  for budget in 1..=limit {
    expect choice.saving_at(budget) == ranks[budget - 1].0 - ranks[budget].0
  }

  sorted = entries.sorted_by(entry => entry.key[..])
  expect choice.missed
    == sorted.filter(entry => entry.role is :wanted(_) and not is_caught(entry.key, choice.rules))
  expect choice.wrongly_caught
    == sorted.filter(entry => entry.role is :unwanted(_) and is_caught(entry.key, choice.rules))
  expect (choice.missed + choice.wrongly_caught).sum(entry => entry.weight()) == choice.cost

  expect_longest(entries, choice.rules)
  expect_first_match(entries, choice)

  var shuffled = copy entries, rng = random.new(1)
  rng.shuffle(edit shuffled)
  for reordered in [shuffled, entries.reversed()] {
    other = choose_for(reordered, limit, filter)
    expect other.rules == choice.rules
    for budget in 0..=limit { expect other.cost_at(budget) == ranks[budget].0 }
  }

  if filter.kind == :no_exceptions and filter.least_length == 0 {
    expect choice.rules.map(rule => rule.prefix) == choose(entries, limit).prefixes
  }
}

// Each prefix is all that's shared by the keys that its rule decides and is there for.
fn expect_longest(entries: [Entry<Int>], rules: [Rule<Int>]) {
  deciders = entries.map(entry => decider(entry.key, rules))
  for at, rule in rules {
    var needed = List<List<Int>>()
    for i, entry in entries {
      is_needed = match entry.role {
        :wanted(weight) => rule.sort == :catching and weight > 0
        :unwanted(weight) => rule.sort == :exception and weight > 0
        :protected => rule.sort == :exception
      }

      if is_needed and deciders[i] == at { needed.push(entry.key) }
    }

    var shared = needed[0][..]
    for key in needed { shared = shared.common_prefix(key) }
    expect rule.prefix == shared
  }
}

fn expect_first_match(entries: [Entry<Int>], choice: FilterChoice<Int>) {
  rules = choice.rules
  for at, later in rules {
    for earlier in rules[..at] {
      expect not lies_inside(later, earlier)
      expect lies_inside(earlier, later) or earlier.prefix < later.prefix
    }
  }

  // No listed key has a -1, so this tries keys that leave the tree at each of its nodes.
  for entry in entries {
    for size in 0..=entry.key.size {
      for key in [copy entry.key[..size], entry.key[..size] + [-1]] {
        first = rules.find_where(rule => key.starts_with(rule.prefix))
        expect first == decider(key, rules)
        expect choice.rule_for(key).map(rule => rule.prefix) == first.map(at => rules[at].prefix)
      }
    }
  }
}

type SmallLength = Int where 0 <= it <= 3

test "no set of rules beats the one that's chosen" (
  sample: Sample,
  limit: SmallLimit,
  kind: Kind,
  least_length: SmallLength,
) {
  expect_best(sampled_entries(sample), limit, Filter { kind, least_length })
}

test "every way of giving roles to a small tree gets the best rules" {
  filter = Filter { kind: each(Kind.all), least_length: each(0, 1, 2) }
  keys: List<List<Int>> = [[0], [0, 0], [0, 0, 0], [0, 0, 1], [1]]
  roles: List<Role> = [:wanted(2), :wanted(0), :unwanted(3), :protected]
  for number in 0..roles.size.pow(keys.size) {
    entries = List.filled_by(keys.size, at => {
      Entry { key: keys[at], role: roles[number / roles.size.pow(at) % roles.size] }
    })

    expect_best(entries, 3, filter)
  }
}

// Light weights often tie, and the heavy ones come close to filling an Int together.
test "hundreds of keys and fifty rules agree with the recursion" (
  seed: Int,
  kind: Kind,
  least_length: SmallLength,
) {
  entries = random_entries(seed, 200, each(2, 10), each(2, Int.max_value() / 200))
  filter = Filter { kind, least_length }
  expect_ranks(entries, filter, recursive_ranks(entries, 50, filter))
}

test "every limit, up to more than the keys can use, agrees with the recursion" (
  seed: Int,
  kind: Kind,
  least_length: SmallLength,
) {
  entries = random_entries(seed, 30, each(2, 4), 3)
  filter = Filter { kind, least_length }
  ranks = recursive_ranks(entries, 30, filter)
  for limit in 0..=30 { expect_ranks(entries, filter, ranks[..limit + 1]) }
}

test "unwanted weights that add up to far more than an Int agree with the recursion" (
  seed: Int,
  kind: Kind,
) {
  var entries = random_entries(seed, 40, 2, Int.max_value() / 40)
  for edit entry in entries {
    if entry.role is :unwanted(weight) { entry.role = :unwanted(weight * 40) }
  }

  expect_ranks(entries, Filter { kind }, recursive_ranks(entries, 8, Filter { kind }))
}

// With a huge limit, these have tables so long that they're estimated first, and then refined.
test "a limit beyond the number of keys changes nothing" (
  seed: Int,
  kind: Kind,
  least_length: SmallLength,
) {
  entries = random_entries(seed, 800, 10, 9)
  filter = Filter { kind, least_length }
  enough = choose_for(entries, entries.size, filter)
  choice = choose_for(entries, Int.max_value(), filter)
  expect rank_of(entries, choice.rules) == rank_of(entries, enough.rules)
  for budget in 0..=entries.size { expect choice.cost_at(budget) == enough.cost_at(budget) }
}
