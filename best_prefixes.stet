// Finds the best prefixes for `choose`. It lists the nodes of the prefix tree, works out what each
// would gain, and spends the limit on those that gain the most together.

part proofs/best_prefixes/cost_is_real
part proofs/best_prefixes/each_cost_is_attainable
part proofs/best_prefixes/no_set_costs_less
part proofs/best_prefixes/prefixes_are_longest
part proofs/best_prefixes/prefixes_are_sorted

import ./budget { are_apart, beats_its_parts, best, best_plan, ended_by, fewest_picked, picked }
import ./candidates { Candidate, are_candidates, are_in_order, candidates_of, is_safe }
import ./caught { caught_at_nodes, is_covered }
import ./costs { Costs }
import ./entries { Entry, catches, gain_of, in_key_order, is_in_key_order, total_gain }
import ./filters { Budget }
import ./huge_limits { most_gain }
import ./meaning {
  are_sorted_and_separate, cost_of, is_allowed, is_attainable, is_caught, is_least_cost, is_longest,
  is_missed, is_needed, is_wrongly_caught, spares_protected, total_wanted, would_lose_a_key,
}
import ./mistakes { Mistakes, mistakes_of }
import ./nodes { Node, catches_just, is_complete, is_deepest, is_exact, nodes_of }

pub data BestPrefixes<Symbol: Owned> {
  prefixes: List<List<Symbol>>,
  mistakes: Mistakes<Symbol>,
  costs: Costs,
}

// All that `choose` and `choose_for` need to know of an answer, to prove their own claims.
pub spec fn are_best_prefixes<Symbol: Ordered + Copy + Owned>(
  entries: [Entry<Symbol>],
  sorted: [Entry<Symbol>],
  limit: Int,
  found: BestPrefixes<Symbol>,
) -> Bool {
  BestPrefixes { prefixes, mistakes, costs } = found
  is_allowed(entries, limit, prefixes)
    and costs.least() == cost_of(entries, prefixes)
    and mistakes.missed == sorted.filter(entry => is_missed(entry, prefixes))
    and mistakes.wrongly_caught == sorted.filter(entry => is_wrongly_caught(entry, prefixes))
    and costs.least() == (mistakes.missed + mistakes.wrongly_caught).sum(entry => entry.weight())
    and costs.most() == prefixes.size
    and (every budget in 0..costs.most() { costs.least() < costs.at(budget) })
    and (every budget in 0..limit + 1 { is_least_cost(entries, budget, costs.at(budget)) })
    and (every prefix in prefixes { is_longest(entries, prefix) })
    and are_sorted_and_separate(prefixes)
}

internal fn best_prefixes<Symbol: Ordered + Copy + Owned>(
  entries: [Entry<Symbol>],
  limit: Budget,
  wanted: Int,
) -> BestPrefixes<Symbol> {
  proved require wanted == total_wanted(entries)

  spec listed = in_key_order(entries)
  claim are_best_prefixes(entries, listed, limit, result), result.costs.at(0) == wanted
  claim every prefix in result.prefixes {
    any entry in entries { catches(prefix, entry.key) }
  }

  claim are_picked(
    listed,
    fewest_picked(candidates_of(listed, nodes_of(listed)), limit),
    result.prefixes,
  )

  sorted = in_key_order(entries)
  nodes = nodes_of(sorted)
  candidates = candidates_of(sorted, nodes)
  proof gain_is_bounded(sorted, nodes, candidates, candidates.size)
  plan = best_plan(candidates, limit, most_gain(sorted, nodes, candidates, limit, wanted))
  prefixes = prefixes_of(sorted, plan.chosen)
  proof {
    prefixes_make_the_gain(sorted, plan.chosen, prefixes)
    mistakes_add_up(sorted, prefixes)
    prefixes_are_sorted(sorted, plan.chosen, prefixes)
    prove every at, prefix in prefixes { is_longest(entries, prefix) } by {
      rule_is_longest(entries, sorted, nodes, candidates, plan.chosen[at], prefix)
    }

    prove every budget in 0..limit + 1 {
      is_least_cost(entries, budget, wanted - best(candidates, budget, candidates.size))
    } by {
      cell_has_the_least_cost(entries, sorted, nodes, candidates, budget)
    }
  }

  mistakes = mistakes_of(sorted, caught_at_nodes(sorted.size, plan.chosen), prefixes)

  prove every at in 1..plan.gains.size { plan.gains[at - 1] <= plan.gains[at] } by {
    best_grows(candidates, at - 1, at, candidates.size, candidates.size)
  }

  costs = costs_of(plan.gains, wanted)

  // If the plan had fewer rules than its last gain needs, they would beat the table.
  proof no_set_costs_less(sorted, nodes, candidates, prefixes, prefixes.size)
  prove costs.at(0) == wanted - best(candidates, 0, candidates.size)
  BestPrefixes { prefixes, mistakes, costs }
}

// Whether each prefix is that of the chosen node at the same position.
pub spec fn are_picked<Symbol: Equal + Owned>(
  sorted: [Entry<Symbol>],
  chosen: [Candidate],
  prefixes: [List<Symbol>],
) -> Bool {
  prefixes.size == chosen.size and every at, rule in chosen {
    rule.node.start < sorted.size
      and rule.node.depth <= sorted[rule.node.start].key.size
      and prefixes[at] == sorted[rule.node.start].key[..rule.node.depth]
  }
}

internal fn prefixes_of<Symbol: Equal + Copy + Owned>(
  sorted: [Entry<Symbol>],
  chosen: [Candidate],
) -> List<List<Symbol>> {
  proved require every rule in chosen { is_exact(sorted, rule.node) }
  claim result.size == chosen.size
  claim every at, rule in chosen {
    result[at] == sorted[rule.node.start].key[..rule.node.depth]
      and catches_just(sorted, result[at], rule.node.start, rule.node.end)
  }

  var prefixes = List<List<Symbol>>()
  for rule in chosen {
    prefixes.push(copy sorted[rule.node.start].key[..rule.node.depth])
  }

  prefixes
}

fn costs_of(gains: [Int], wanted: Int) -> Costs {
  proved require gains.size > 0, every gain in gains { 0 <= gain <= wanted }
  proved require every at in 1..gains.size { gains[at - 1] <= gains[at] }
  claim result.most() == gains.size - 1
  claim every rules: Budget {
    result.at(rules) == wanted - gains[min(rules, gains.size - 1)]
  }

  Costs(gains.map(gain => wanted - gain))
}
