// A list of prefixes means the same as the catching rules that have them. So what `choose` gives is
// right for a filter that has no exceptions and no least length.

part of best_rules

spec fn are_catching<Symbol: Equal + Owned>(
  prefixes: [List<Symbol>],
  rules: [Rule<Symbol>],
) -> Bool {
  (every rule in rules { rule.sort == :catching and prefixes.has(rule.prefix) })
    and every prefix in prefixes {
      any rule in rules { rule.prefix == prefix }
    }
}

// A rule for each prefix, without repeats.
internal spec fn catching_rules<Symbol: Equal + Owned>(prefixes: [List<Symbol>]) -> [Rule<Symbol>] {
  claim result.size <= prefixes.size, are_catching(prefixes, result)
  claim every j in 0..result.size {
    every i in 0..j { result[i].prefix != result[j].prefix }
  }

  prefix = prefixes.last() else return []
  before = catching_rules(prefixes[..prefixes.size - 1])
  if before.any(rule => rule.prefix == prefix) {
    before
  } else {
    before + [Rule { prefix, sort: :catching }]
  }
}

proof fn prefixes_are_rules<Symbol: Equal + Owned>(
  entries: [Entry<Symbol>],
  prefixes: [List<Symbol>],
  rules: [Rule<Symbol>],
) {
  require are_catching(prefixes, rules)
  claim every entry in entries {
    is_caught_under(entry.key, rules) == is_caught(entry.key, prefixes)
  } by {
    at = decider(rules, entry.key, rules.size)
    prove if at >= 0 {
      decides(rules[at], entry.key, rules) and is_caught(entry.key, prefixes)
    }
  }
}

internal proof fn catching_rules_cost_the_same<Symbol: Equal + Owned>(
  entries: [Entry<Symbol>],
  prefixes: [List<Symbol>],
  rules: [Rule<Symbol>],
) {
  require are_catching(prefixes, rules)
  claim cost_under(entries, rules) == cost_of(entries, prefixes)
  claim spares_protected_under(entries, rules) == spares_protected(entries, prefixes)

  prefixes_are_rules(entries, prefixes, rules)
}

proof fn catching_rules_miss_the_same<Symbol: Equal + Owned>(
  entries: [Entry<Symbol>],
  prefixes: [List<Symbol>],
  rules: [Rule<Symbol>],
) {
  require are_catching(prefixes, rules)
  claim entries.filter(entry => is_missed_under(entry, rules))
    == entries.filter(entry => is_missed(entry, prefixes))
  claim entries.filter(entry => is_wrongly_caught_under(entry, rules))
    == entries.filter(entry => is_wrongly_caught(entry, prefixes))

  prefixes_are_rules(entries, prefixes, rules)
}

proof fn separate_prefixes_fit<Symbol: Ordered + Owned>(
  entries: [Entry<Symbol>],
  prefixes: [List<Symbol>],
  rules: [Rule<Symbol>],
  filter: Filter,
) {
  require rules.size == prefixes.size,
    every at, rule in rules { rule.sort == :catching and rule.prefix == prefixes[at] }
  require are_sorted_and_separate(prefixes), filter.least_length == 0
  claim fits(rules, filter),
    are_in_match_order(rules),
    has_fewest_exceptions(entries, filter, rules)
}

proof fn prefixes_cost_the_least<Symbol: Equal + Owned>(
  entries: [Entry<Symbol>],
  filter: Filter,
  budget: Int,
  cost: Int,
) {
  require filter == Filter { kind: :no_exceptions }
  require is_least_cost(entries, budget, cost)
  claim is_least_cost_for(entries, filter, budget, cost)

  prove every prefixes: List<List<Symbol>> {
    if is_allowed(entries, budget, prefixes) and cost_of(entries, prefixes) == cost {
      is_attainable_for(entries, filter, budget, cost)
    }
  } by {
    rules = catching_rules(prefixes)
    catching_rules_cost_the_same(entries, prefixes, rules)
  }

  prove every others: List<Rule<Symbol>> {
    if is_allowed_for(entries, filter, budget, others) { cost <= cost_under(entries, others) }
  } by {
    catching_rules_cost_the_same(entries, others.map(rule => rule.prefix), others)
  }
}

// No prefix starts with another, so each decides all the keys that it catches.
proof fn separate_prefixes_are_longest<Symbol: Ordered + Owned>(
  entries: [Entry<Symbol>],
  prefixes: [List<Symbol>],
  rules: [Rule<Symbol>],
) {
  require rules.size == prefixes.size,
    every at, rule in rules { rule.sort == :catching and rule.prefix == prefixes[at] }
  require are_sorted_and_separate(prefixes),
    every prefix in prefixes { is_longest(entries, prefix) }
  claim are_longest_under(entries, rules)
}
