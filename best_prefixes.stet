// Finds the best prefixes for `choose`. It lists the nodes of the prefix tree, works out what each
// would gain, and spends the limit on those that gain the most together.

part proofs/best_prefixes/cost_is_real
part proofs/best_prefixes/each_cost_is_attainable
part proofs/best_prefixes/no_set_costs_less
part proofs/best_prefixes/prefixes_are_longest
part proofs/best_prefixes/prefixes_are_sorted

import ./branches { branches_of }
import ./budget { are_apart, beats_its_parts, best, best_plan, ended_by, picked, would_stall }
import ./best_rules { catching_rules, catching_rules_cost_the_same, no_set_scores_less }
import ./candidates { Candidate, are_candidates, are_in_order, candidates_of, is_safe }
import ./caught { caught_at_nodes, is_covered }
import ./costs { Costs }
import ./entries { Entry, catches, gain_of, in_key_order, is_in_key_order, total_gain }
import ./filters { Budget, Filter }
import ./meaning {
  are_sorted_and_separate, cost_of, is_allowed, is_attainable, is_caught, is_least_cost, is_longest,
  is_missed, is_needed, is_wrongly_caught, spares_protected, total_wanted, would_lose_a_key,
}
import ./mistakes { Mistakes, mistakes_of }
import ./nesting { ScoredTree, is_tree_of }
import ./nodes { Node, catches_just, is_complete, is_deepest, is_exact, nodes_of }
import ./scores { score_at, unit }

pub data BestPrefixes<Symbol: Owned> {
  prefixes: List<List<Symbol>>,
  mistakes: Mistakes<Symbol>,
  costs: Costs,
}

// This is inline so that its callers' claims are proved from its steps, and needn't be repeated.
internal inline fn best_prefixes<Symbol: Ordered + Copy + Owned>(
  entries: [Entry<Symbol>],
  limit: Budget,
  wanted: Int,
) -> BestPrefixes<Symbol> {
  proved require wanted == total_wanted(entries)
  claim result.costs.most() == result.prefixes.size

  sorted = in_key_order(entries)
  nodes = nodes_of(sorted)
  candidates = candidates_of(sorted, nodes)
  proof gain_is_bounded(sorted, nodes, candidates, candidates.size)
  plan = best_plan(candidates, limit, most_gain(sorted, nodes, candidates, limit, wanted))
  prefixes = prefixes_of(sorted, plan.chosen)
  proof {
    prefixes_make_the_gain(sorted, plan.chosen, prefixes)
    mistakes_add_up(sorted, prefixes)
    prefixes_are_sorted(sorted, plan.chosen, prefixes)
    prove every at, prefix in prefixes { is_longest(entries, prefix) } by {
      rule_is_longest(entries, sorted, nodes, candidates, plan.chosen[at], prefix)
    }

    prove every budget in 0..limit + 1 {
      is_least_cost(entries, budget, wanted - best(candidates, budget, candidates.size))
    } by {
      cell_has_the_least_cost(entries, sorted, nodes, candidates, budget)
    }
  }

  mistakes = mistakes_of(sorted, caught_at_nodes(sorted.size, plan.chosen), prefixes)

  prove every at in 1..plan.gains.size { plan.gains[at - 1] <= plan.gains[at] } by {
    best_grows(candidates, at - 1, at, candidates.size, candidates.size)
  }

  costs = costs_of(plan.gains, wanted)

  // If the plan had fewer rules than its last gain needs, they would beat the table.
  proof no_set_costs_less(sorted, nodes, candidates, prefixes, prefixes.size)
  prove costs.most() == prefixes.size
  prove costs.at(0) == wanted - best(candidates, 0, candidates.size)
  BestPrefixes { prefixes, mistakes, costs }
}

// Returns a gain that no set of at most `limit` prefixes can beat. It only works out a close one if
// that's likely to save time.
fn most_gain<Symbol: Ordered + Copy + Owned>(
  sorted: [Entry<Symbol>],
  nodes: [Node],  // Only the claims read these.
  candidates: [Candidate],
  limit: Budget,
  wanted: Int,
) -> Int {
  proved require is_in_key_order(sorted), wanted == total_wanted(sorted)
  proved require every node in nodes { is_exact(sorted, node) }
  proved require are_candidates(sorted, nodes, candidates), are_in_order(candidates)
  claim best(candidates, limit, candidates.size) <= result

  proof gain_is_bounded(sorted, nodes, candidates, limit)
  if not would_stall(candidates, limit) { return wanted }
  filter = Filter { kind: :no_exceptions }
  tree = ScoredTree(branches_of(sorted), sorted.map(entry => entry.role), filter, limit)
  proof tree_limits_the_gain(sorted, nodes, candidates, tree)
  wanted - Int(tree.table().at(tree.table().most()) / unit)
}

fn prefixes_of<Symbol: Equal + Copy + Owned>(
  sorted: [Entry<Symbol>],
  chosen: [Candidate],
) -> List<List<Symbol>> {
  proved require every rule in chosen { is_exact(sorted, rule.node) }
  claim result.size == chosen.size
  claim every at, rule in chosen {
    result[at] == sorted[rule.node.start].key[..rule.node.depth]
      and catches_just(sorted, result[at], rule.node.start, rule.node.end)
  }

  var prefixes = List<List<Symbol>>()
  for rule in chosen {
    prefixes.push(copy sorted[rule.node.start].key[..rule.node.depth])
  }

  prefixes
}

fn costs_of(gains: [Int], wanted: Int) -> Costs {
  proved require gains.size > 0, every gain in gains { 0 <= gain <= wanted }
  proved require every at in 1..gains.size { gains[at - 1] <= gains[at] }
  claim result.most() == gains.size - 1
  claim every rules: Budget {
    result.at(rules) == wanted - gains[min(rules, gains.size - 1)]
  }

  Costs(gains.map(gain => wanted - gain))
}
