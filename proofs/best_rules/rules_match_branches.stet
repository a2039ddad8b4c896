// The rules' prefixes do to the keys what their branches do to the positions.

part of best_rules

// Whether each rule has the prefix and the sort of the placed one at the same position.
spec fn spell<Symbol: Equal + Owned>(
  sorted: [Entry<Symbol>],
  placed: [Placed],
  rules: [Rule<Symbol>],
) -> Bool {
  rules.size == placed.size and every at, rule in placed {
    rules[at].sort == rule.sort and is_prefix_at(sorted, rule.branch, rules[at].prefix)
  }
}

spec fn is_prefix_at<Symbol: Equal + Owned>(
  sorted: [Entry<Symbol>],
  branch: Branch,
  prefix: [Symbol],
) -> Bool {
  describes(sorted, branch)
    and branch.start < branch.end <= sorted.size
    and prefix.size == branch.depth
    and catches(prefix, sorted[branch.start].key)
}

proof fn node_catches_its_keys<Symbol: Equal + Owned>(
  sorted: [Entry<Symbol>],
  branch: Branch,
  prefix: [Symbol],
) {
  require is_prefix_at(sorted, branch, prefix), branch.is_node()
  claim catches_just(sorted, prefix, branch.start, branch.end)
}

proof fn pair_is_in_order<Symbol: Ordered + Owned>(
  sorted: [Entry<Symbol>],
  placed: [Placed],
  filter: Filter,
  rules: [Rule<Symbol>],
  i: Int,
  j: Int,
) {
  require is_in_key_order(sorted), spell(sorted, placed, rules), are_nested(placed, filter)
  require 0 <= i < j < rules.size
  claim if lies_inside(rules[i], rules[j]) {
    not (filter.kind == :final and rules[j].sort == :exception)
  } else {
    rules[i].prefix < rules[j].prefix and not catches(rules[i].prefix, rules[j].prefix)
  }

  first = placed[i].branch
  second = placed[j].branch
  node_catches_its_keys(sorted, first, rules[i].prefix)
  node_catches_its_keys(sorted, second, rules[j].prefix)
  if first.end <= second.start {
    order_follows_keys(
      rules[i].prefix,
      rules[j].prefix,
      sorted[first.start].key,
      sorted[second.start].key,
    )
  } else {
    matches_nest(rules[i].prefix, rules[j].prefix, sorted[first.start].key)
  }
}

proof fn rules_fit<Symbol: Ordered + Owned>(
  sorted: [Entry<Symbol>],
  placed: [Placed],
  filter: Filter,
  rules: [Rule<Symbol>],
) {
  require is_in_key_order(sorted), spell(sorted, placed, rules), are_nested(placed, filter)
  claim fits(rules, filter), are_in_match_order(rules)

  prove every j in 0..rules.size {
    every i in 0..j {
      if lies_inside(rules[i], rules[j]) {
        not (filter.kind == :final and rules[j].sort == :exception)
      } else {
        rules[i].prefix < rules[j].prefix and not catches(rules[i].prefix, rules[j].prefix)
      }
    }
  } by {
    pair_is_in_order(sorted, placed, filter, rules, i, j)
  }
}

proof fn rules_are_right<Symbol: Ordered + Owned>(
  sorted: [Entry<Symbol>],
  placed: [Placed],
  filter: Filter,
  rules: [Rule<Symbol>],
) {
  require is_in_key_order(sorted), spell(sorted, placed, rules), are_nested(placed, filter)
  claim fits(rules, filter), are_in_match_order(rules)
  claim every at, entry in sorted {
    is_caught_under(entry.key, rules) == verdict(placed, at, false)
  }

  rules_fit(sorted, placed, filter, rules)
  prove every at, rule in placed {
    catches_just(sorted, rules[at].prefix, rule.branch.start, rule.branch.end)
  }

  prove every at, entry in sorted {
    is_caught_under(entry.key, rules) == verdict(placed, at, false)
  } by {
    if placed.find_where(rule => covers(rule, at)) is some(first) {
      first_match_decides(rules, entry.key, first)
    }
  }
}

proof fn longer_rule_lets_go<Symbol: Ordered + Owned>(
  sorted: [Entry<Symbol>],
  tree: ScoredTree,
  budget: Int,
  rules: [Rule<Symbol>],
  which: Int,
  symbol: Symbol,
) {
  require is_tree_of(tree, sorted), 0 <= budget <= tree.exact_up_to, are_in_match_order(rules)
  require spell(sorted, best_set(tree, 0, false, budget), rules), 0 <= which < rules.size
  claim would_lose_a_key_under(sorted, rules, rules[which], symbol)

  placed = best_set(tree, 0, false, budget)
  longer = rules[which].prefix + [symbol]
  kept = sorted.map(entry => catches(longer, entry.key))
  prefix_is_one_longer(tree, sorted, longer, kept)
  best_set_is_tight(tree, kept, 0, false, budget, which)
  best_set_is_nested(tree, 0, false, budget)
  prove every at, rule in placed {
    catches_just(sorted, rules[at].prefix, rule.branch.start, rule.branch.end)
  } by {
    node_catches_its_keys(sorted, rule.branch, rules[at].prefix)
  }
}

proof fn rules_are_longest<Symbol: Ordered + Owned>(
  entries: [Entry<Symbol>],
  sorted: [Entry<Symbol>],
  tree: ScoredTree,
  budget: Int,
  rules: [Rule<Symbol>],
) {
  require is_permutation(sorted, entries), is_tree_of(tree, sorted), 0 <= budget <= tree.exact_up_to
  require spell(sorted, best_set(tree, 0, false, budget), rules), are_in_match_order(rules)
  claim are_longest_under(entries, rules)

  prove every which, rule in rules {
    every symbol: Symbol { would_lose_a_key_under(entries, rules, rule, symbol) }
  } by {
    longer_rule_lets_go(sorted, tree, budget, rules, which, symbol)
  }
}
