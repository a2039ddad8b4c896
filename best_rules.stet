// Finds the best rules for `choose_for`. It halves the keys into a binary tree, scores each branch
// at each budget, and follows the best scores back down to the rules.

part proofs/best_rules/prefixes_are_rules
part proofs/best_rules/rules_match_branches
part proofs/best_rules/scores_are_costs

import ./best_prefixes { BestPrefixes, are_best_prefixes, order_follows_keys }
import ./branches { Branch, describes }
import ./caught { caught_at_branches }
import ./costs { Costs }
import ./entries { Entry, catches, in_key_order, is_in_key_order }
import ./filters { Budget, Filter, Rule }
import ./huge_limits { estimated_tree, is_settled, settled }
import ./meaning {
  are_in_match_order, are_longest_under, are_sorted_and_separate, cost_of, cost_under, decider,
  decides, exceptions_in, first_match_decides, fits, has_fewest_exceptions, is_allowed,
  is_allowed_for, is_attainable_for, is_caught, is_caught_under, is_least_cost, is_least_cost_for,
  is_longest, is_missed, is_missed_under, is_wrongly_caught, is_wrongly_caught_under, lies_inside,
  matches_nest, spares_protected, spares_protected_under, total_wanted, would_lose_a_key_under,
}
import ./mistakes { Mistakes, mistakes_under }
import ./nesting {
  Placed, ScoredTree, are_nested, are_verdicts, best_set, best_set_is_nested, best_set_is_tight,
  covers, fees_of, is_tree_of, prefix_is_one_longer, priced, root_is_a_floor, root_scores, verdict,
}
import ./nodes { catches_just }
import ./scores { ruled_out, score_at, unit }

pub data BestRules<Symbol: Owned> {
  rules: List<Rule<Symbol>>,
  mistakes: Mistakes<Symbol>,
  costs: Costs,
}

// All that `choose_for` needs to know of an answer, whichever search it came from.
pub spec fn are_best_rules<Symbol: Ordered + Copy + Owned>(
  entries: [Entry<Symbol>],
  sorted: [Entry<Symbol>],
  limit: Int,
  filter: Filter,
  found: BestRules<Symbol>,
) -> Bool {
  BestRules { rules, mistakes, costs } = found
  is_allowed_for(entries, filter, limit, rules)
    and costs.least() == cost_under(entries, rules)
    and mistakes.missed == sorted.filter(entry => is_missed_under(entry, rules))
    and mistakes.wrongly_caught == sorted.filter(entry => is_wrongly_caught_under(entry, rules))
    and costs.least() == (mistakes.missed + mistakes.wrongly_caught).sum(entry => entry.weight())
    and rules.size <= costs.most() <= limit
    and (every budget in 0..costs.most() { costs.least() < costs.at(budget) })
    and (every budget in 0..limit + 1 {
      is_least_cost_for(entries, filter, budget, costs.at(budget))
    })
    and has_fewest_exceptions(entries, filter, rules)
    and are_longest_under(entries, rules)
    and are_in_match_order(rules)
}

internal fn best_rules<Symbol: Ordered + Copy + Owned>(
  entries: [Entry<Symbol>],
  limit: Budget,
  filter: Filter,
) -> BestRules<Symbol> {
  proved require total_wanted(entries) <= Int.max_value()
  claim are_best_rules(entries, in_key_order(entries), limit, filter, result)

  // A tree has at least one key.
  if entries.is_empty() {
    nothing = BestRules<Symbol> {
      rules: [],
      mistakes: Mistakes { missed: [], wrongly_caught: [] },
      costs: Costs([0]),
    }

    proof no_entries_need_no_rules(entries, filter, nothing.rules)
    return nothing
  }

  sorted = in_key_order(entries)
  tree = settled(estimated_tree(sorted, filter, limit))
  costs = tree.table().costs()
  placed = tree.placed(costs.most())
  proof best_set_is_nested(tree, 0, false, costs.most())
  rules = rules_of(sorted, placed)
  proof {
    rules_are_right(sorted, placed, filter, rules)
    best_set_is_real(entries, sorted, tree, costs.most(), rules)
    rules_are_longest(entries, sorted, tree, costs.most(), rules)
    mistakes_under_add_up(sorted, rules)
    prove every budget in 0..limit + 1 {
      is_least_cost_for(entries, filter, budget, score_at(tree.table(), budget) / unit)
    } by {
      score_has_the_least_cost(entries, sorted, tree, budget)
    }
  }

  mistakes = mistakes_under(sorted, caught_at_branches(sorted.size, placed), rules)
  BestRules { rules, mistakes, costs }
}

// Makes a catching rule of each of the best prefixes. Those are the best rules for the plain
// filter, which has no exceptions and no least length.
internal fn as_rules<Symbol: Ordered + Copy + Owned>(
  entries: [Entry<Symbol>],  // Only the claims read these, and the limit.
  limit: Budget,
  take best: BestPrefixes<Symbol>,
) -> BestRules<Symbol> {
  spec filter = Filter { kind: :no_exceptions }

  proved require are_best_prefixes(entries, in_key_order(entries), limit, best)

  claim are_best_rules(entries, in_key_order(entries), limit, filter, result)
  claim result.rules.map(rule => rule.prefix) == (old best).prefixes,
    result.costs == (old best).costs

  rules = best.prefixes.map(prefix => Rule { prefix, sort: :catching })
  proof {
    catching_rules_miss_the_same(in_key_order(entries), best.prefixes, rules)
    catching_rules_cost_the_same(entries, best.prefixes, rules)
    separate_prefixes_are_longest(entries, best.prefixes, rules)
    separate_prefixes_fit(entries, best.prefixes, rules, filter)
    prove every budget in 0..limit + 1 {
      is_least_cost_for(entries, filter, budget, best.costs.at(budget))
    } by {
      prefixes_cost_the_least(entries, filter, budget, best.costs.at(budget))
    }
  }

  BestRules { rules, mistakes: best.mistakes, costs: best.costs }
}

fn rules_of<Symbol: Equal + Copy + Owned>(
  sorted: [Entry<Symbol>],
  placed: [Placed],
) -> List<Rule<Symbol>> {
  proved require every rule in placed { describes(sorted, rule.branch) }
  claim spell(sorted, placed, result)

  placed.map(rule => {
    Rule { prefix: copy sorted[rule.branch.start].key[..rule.branch.depth], sort: rule.sort }
  })
}
