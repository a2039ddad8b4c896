// A score stands for a cost and a number of exceptions.

part of best_rules

proof fn price_is_the_cost<Symbol: Equal + Owned>(
  tree: ScoredTree,
  sorted: [Entry<Symbol>],
  rules: [Rule<Symbol>],
  caught: [Bool],
  count: Int,
) {
  require is_tree_of(tree, sorted), are_verdicts(caught, sorted, rules), 0 <= count <= sorted.size
  claim if spares_protected_under(sorted[..count], rules) {
    priced(tree.roles, caught, count) == unit * cost_under(sorted[..count], rules)
  } else {
    priced(tree.roles, caught, count) >= ruled_out
  }

  decreases count

  if count > 0 { price_is_the_cost(tree, sorted, rules, caught, count - 1) }
}

internal proof fn no_set_scores_less<Symbol: Equal + Owned>(
  entries: [Entry<Symbol>],
  sorted: [Entry<Symbol>],
  tree: ScoredTree,
  rules: [Rule<Symbol>],
  budget: Int,
) {
  require is_permutation(sorted, entries), is_tree_of(tree, sorted)
  require is_allowed_for(entries, tree.filter, budget, rules), budget <= tree.limit
  claim score_at(tree.table(), budget)
    <= unit * cost_under(entries, rules) + exceptions_in(rules).size
  claim score_at(tree.table(), budget) / unit <= cost_under(entries, rules)

  caught = sorted.map(entry => is_caught_under(entry.key, rules))
  root_is_a_floor(tree, sorted, rules, caught, budget)
  price_is_the_cost(tree, sorted, rules, caught, sorted.size)
}

proof fn no_rules_miss_all<Symbol: Equal + Owned>(
  entries: [Entry<Symbol>],
  filter: Filter,
  rules: [Rule<Symbol>],
) {
  require rules.size == 0
  claim is_allowed_for(entries, filter, 0, rules),
    cost_under(entries, rules) == total_wanted(entries)
}

proof fn no_entries_need_no_rules<Symbol: Ordered + Owned>(
  entries: [Entry<Symbol>],
  filter: Filter,
  rules: [Rule<Symbol>],
) {
  require entries.size == 0, rules.size == 0
  claim is_allowed_for(entries, filter, 0, rules), has_fewest_exceptions(entries, filter, rules)
  claim are_in_match_order(rules), are_longest_under(entries, rules)
  claim every budget: Budget { is_least_cost_for(entries, filter, budget, 0) }
}

proof fn best_set_is_real<Symbol: Ordered + Owned>(
  entries: [Entry<Symbol>],
  sorted: [Entry<Symbol>],
  tree: ScoredTree,
  budget: Int,
  rules: [Rule<Symbol>],
) {
  require is_permutation(sorted, entries), is_in_key_order(sorted), is_tree_of(tree, sorted)
  require total_wanted(entries) <= Int.max_value(), 0 <= budget <= tree.exact_up_to
  require spell(sorted, best_set(tree, 0, false, budget), rules)
  claim is_allowed_for(entries, tree.filter, budget, rules),
    has_fewest_exceptions(entries, tree.filter, rules)
  claim score_at(tree.table(), budget) / unit == cost_under(entries, rules)

  // The score is no worse than that of no rules, so it isn't one that's ruled out.
  no_rules_miss_all(entries, tree.filter, rules[..0])
  no_set_scores_less(entries, sorted, tree, rules[..0], budget)

  placed = best_set(tree, 0, false, budget)
  caught = sorted.map(entry => is_caught_under(entry.key, rules))
  best_set_is_nested(tree, 0, false, budget)
  rules_are_right(sorted, placed, tree.filter, rules)
  root_scores(tree, caught, budget)
  price_is_the_cost(tree, sorted, rules, caught, sorted.size)
  prove exceptions_in(rules).size == fees_of(placed)
  prove every others: List<Rule<Symbol>> {
    if is_allowed_for(entries, tree.filter, rules.size, others) {
      score_at(tree.table(), budget)
        <= unit * cost_under(entries, others) + exceptions_in(others).size
    }
  } by {
    no_set_scores_less(entries, sorted, tree, others, budget)
  }
}

proof fn score_has_the_least_cost<Symbol: Ordered + Copy + Owned>(
  entries: [Entry<Symbol>],
  sorted: [Entry<Symbol>],
  tree: ScoredTree,
  budget: Int,
) {
  require is_permutation(sorted, entries), is_in_key_order(sorted), is_tree_of(tree, sorted)
  require total_wanted(entries) <= Int.max_value(), 0 <= budget <= tree.limit
  require sorted.size <= Size.max_items(), is_settled(tree)
  claim is_least_cost_for(entries, tree.filter, budget, score_at(tree.table(), budget) / unit)

  useful = min(budget, min(tree.exact_up_to, tree.table().most()))
  best_set_is_nested(tree, 0, false, useful)
  rules = rules_of(sorted, best_set(tree, 0, false, useful))
  best_set_is_real(entries, sorted, tree, useful, rules)
  prove every others: List<Rule<Symbol>> {
    if is_allowed_for(entries, tree.filter, budget, others) {
      score_at(tree.table(), budget) / unit <= cost_under(entries, others)
    }
  } by {
    no_set_scores_less(entries, sorted, tree, others, budget)
  }
}

proof fn mistakes_under_add_up<Symbol: Equal + Owned>(
  entries: [Entry<Symbol>],
  rules: [Rule<Symbol>],
) {
  claim cost_under(entries, rules)
    == entries.filter(entry => is_missed_under(entry, rules)).sum(entry => entry.weight())
      + entries.filter(entry => is_wrongly_caught_under(entry, rules)).sum(entry => entry.weight())
  decreases entries.size

  if entries.size > 0 { mistakes_under_add_up(entries[..entries.size - 1], rules) }
}
