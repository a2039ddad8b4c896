// A budget has just one least cost, whatever order the entries are in.

part of proved

proof fn least_costs_agree<Symbol: Equal + Owned>(
  a: [Entry<Symbol>],
  b: [Entry<Symbol>],
  budget: Int,
  a_cost: Int,
  b_cost: Int,
) {
  require is_permutation(a, b)
  require is_least_cost(a, budget, a_cost), is_least_cost(b, budget, b_cost)
  claim a_cost == b_cost
}

proof fn least_costs_agree_for<Symbol: Equal + Owned>(
  a: [Entry<Symbol>],
  b: [Entry<Symbol>],
  filter: Filter,
  budget: Int,
  a_cost: Int,
  b_cost: Int,
) {
  require is_permutation(a, b)
  require is_least_cost_for(a, filter, budget, a_cost), is_least_cost_for(b, filter, budget, b_cost)
  claim a_cost == b_cost

  prove every rules: List<Rule<Symbol>> {
    is_allowed_for(a, filter, budget, rules) == is_allowed_for(b, filter, budget, rules)
      and cost_under(a, rules) == cost_under(b, rules)
  }
}

proof fn least_costs_agree_keeping<Symbol: Equal + Owned>(
  a: [Entry<Symbol>],
  b: [Entry<Symbol>],
  a_keep: [List<Symbol>],
  b_keep: [List<Symbol>],
  budget: Int,
  a_cost: Int,
  b_cost: Int,
) {
  require is_permutation(a, b), has_all(a_keep, b_keep), has_all(b_keep, a_keep)
  require is_least_cost_keeping(a, a_keep, budget, a_cost)
  require is_least_cost_keeping(b, b_keep, budget, b_cost)
  claim a_cost == b_cost

  prove every prefixes: List<List<Symbol>> {
    is_allowed_keeping(a, a_keep, budget, prefixes)
        == is_allowed_keeping(b, b_keep, budget, prefixes)
      and cost_of(a, prefixes) == cost_of(b, prefixes)
  }
}

proof fn keeping_nothing_costs_the_least<Symbol: Equal + Owned>(
  entries: [Entry<Symbol>],
  keep: [List<Symbol>],
  budget: Int,
  kept_cost: Int,
  cost: Int,
) {
  require keep.size == 0, is_least_cost_keeping(entries, keep, budget, kept_cost)
  require is_least_cost(entries, budget, cost)
  claim kept_cost == cost
}
