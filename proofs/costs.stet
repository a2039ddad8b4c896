// A score stands for a cost and a number of exceptions.

part of prefixes

proof fn price_is_the_cost<Symbol: Equal + Owned>(
  tree: ScoredTree,
  sorted: [Entry<Symbol>],
  rules: [Rule<Symbol>],
  caught: [Bool],
  count: Int,
) {
  require is_tree_of(tree, sorted), are_verdicts(caught, sorted, rules), 0 <= count <= sorted.size
  claim if spares_protected_under(sorted[..count], rules) {
    priced(tree.roles, caught, count) == unit * cost_under(sorted[..count], rules)
  } else {
    priced(tree.roles, caught, count) >= ruled_out
  }

  decreases count

  if count > 0 { price_is_the_cost(tree, sorted, rules, caught, count - 1) }
}

proof fn no_set_scores_less<Symbol: Equal + Owned>(
  entries: [Entry<Symbol>],
  sorted: [Entry<Symbol>],
  tree: ScoredTree,
  rules: [Rule<Symbol>],
  budget: Int,
) {
  require is_permutation(sorted, entries), is_tree_of(tree, sorted)
  require is_allowed(entries, tree.filter, budget, rules), budget <= tree.limit
  claim score_at(tree.table(), budget)
    <= unit * cost_under(entries, rules) + exceptions_in(rules).size
  claim score_at(tree.table(), budget) / unit <= cost_under(entries, rules)

  caught = sorted.map(entry => is_caught_under(entry.key, rules))
  root_is_a_floor(tree, sorted, rules, caught, budget)
  price_is_the_cost(tree, sorted, rules, caught, sorted.size)
}

// Rules that all catch are no better than their prefixes.
proof fn catching_rules_cost_the_same<Symbol: Ordered + Owned>(
  entries: [Entry<Symbol>],
  prefixes: [List<Symbol>],
  rules: [Rule<Symbol>],
) {
  require are_catching(prefixes, rules)
  claim cost_under(entries, rules) == cost_of(entries, prefixes)
  claim spares_protected_under(entries, rules) == spares_protected(entries, prefixes)

  prefixes_are_rules(entries, prefixes, rules)
}
