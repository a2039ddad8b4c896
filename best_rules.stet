// Finds the best rules for `choose_for`. It halves the keys into a binary tree, scores each branch
// at each budget, and follows the best scores back down to the rules.

part proofs/best_rules/prefixes_are_rules
part proofs/best_rules/rules_match_branches
part proofs/best_rules/scores_are_costs

import ./best_prefixes { best_prefixes, order_follows_keys }
import ./branches { Branch, branches_of, describes }
import ./caught { caught_at_branches }
import ./costs { Costs }
import ./entries { Entry, catches, in_key_order, is_in_key_order }
import ./filters { Budget, Filter, Rule }
import ./meaning {
  are_in_match_order, are_longest_under, are_sorted_and_separate, cost_of, cost_under, decider,
  decides, exceptions_in, first_match_decides, fits, has_fewest_exceptions, is_allowed,
  is_allowed_for, is_attainable_for, is_caught, is_caught_under, is_least_cost, is_least_cost_for,
  is_longest, is_missed, is_missed_under, is_wrongly_caught, is_wrongly_caught_under, lies_inside,
  matches_nest, spares_protected, spares_protected_under, total_wanted, would_lose_a_key_under,
}
import ./mistakes { Mistakes, mistakes_under }
import ./nesting {
  Placed, ScoredTree, are_nested, are_verdicts, best_set, best_set_is_nested, best_set_is_tight,
  covers, fees_of, is_tree_of, prefix_is_one_longer, priced, root_is_a_floor, root_scores, verdict,
}
import ./nodes { catches_just }
import ./scores { ruled_out, score_at, unit }

pub data BestRules<Symbol: Owned> {
  rules: List<Rule<Symbol>>,
  mistakes: Mistakes<Symbol>,
  costs: Costs,
}

pub spec fn has_its_mistakes<Symbol: Equal + Owned>(
  sorted: [Entry<Symbol>],
  best: BestRules<Symbol>,
) -> Bool {
  Mistakes { missed, wrongly_caught } = best.mistakes
  missed == sorted.filter(entry => is_missed_under(entry, best.rules))
    and wrongly_caught == sorted.filter(entry => is_wrongly_caught_under(entry, best.rules))
    and best.costs.least() == (missed + wrongly_caught).sum(entry => entry.weight())
}

// This is inline so that its caller's claims are proved from its steps, and needn't be repeated.
internal inline fn best_rules<Symbol: Ordered + Copy + Owned>(
  entries: [Entry<Symbol>],
  limit: Budget,
  filter: Filter,
) -> BestRules<Symbol> {
  proved require total_wanted(entries) <= Int.max_value()
  claim has_its_mistakes(in_key_order(entries), result)

  // A tree has at least one key.
  if entries.is_empty() {
    nothing = BestRules<Symbol> {
      rules: [],
      mistakes: Mistakes { missed: [], wrongly_caught: [] },
      costs: Costs([0]),
    }

    proof no_entries_need_no_rules(entries, filter, nothing.rules)
    return nothing
  }

  sorted = in_key_order(entries)
  tree = settled(ScoredTree(branches_of(sorted), sorted.map(entry => entry.role), filter, limit))
  costs = tree.table().costs()
  placed = tree.placed(costs.most())
  proof best_set_is_nested(tree, 0, false, costs.most())
  rules = rules_of(sorted, placed)
  proof {
    rules_are_right(sorted, placed, filter, rules)
    best_set_is_real(entries, sorted, tree, costs.most(), rules)
    rules_are_longest(entries, sorted, tree, costs.most(), rules)
    mistakes_under_add_up(sorted, rules)
    prove every budget in 0..limit + 1 {
      is_least_cost_for(entries, filter, budget, score_at(tree.table(), budget) / unit)
    } by {
      score_has_the_least_cost(entries, sorted, tree, budget)
    }
  }

  mistakes = mistakes_under(sorted, caught_at_branches(sorted.size, placed), rules)
  BestRules { rules, mistakes, costs }
}

// The same, for the plain filter: one that has no exceptions and no least length. Its best rules
// are the best prefixes.
internal inline fn best_plain_rules<Symbol: Ordered + Copy + Owned>(
  entries: [Entry<Symbol>],
  limit: Budget,
  wanted: Int,
) -> BestRules<Symbol> {
  proved require wanted == total_wanted(entries)
  claim has_its_mistakes(in_key_order(entries), result)

  best = best_prefixes(entries, limit, wanted)
  rules = best.prefixes.map(prefix => Rule { prefix, sort: :catching })
  proof {
    filter = Filter { kind: :no_exceptions }
    catching_rules_miss_the_same(in_key_order(entries), best.prefixes, rules)
    catching_rules_cost_the_same(entries, best.prefixes, rules)
    separate_prefixes_are_longest(entries, best.prefixes, rules)
    separate_prefixes_fit(entries, best.prefixes, rules, filter)
    prove every budget in 0..limit + 1 {
      is_least_cost_for(entries, filter, budget, best.costs.at(budget))
    } by {
      prefixes_cost_the_least(entries, filter, budget, best.costs.at(budget))
    }
  }

  BestRules { rules, mistakes: best.mistakes, costs: best.costs }
}

fn rules_of<Symbol: Equal + Copy + Owned>(
  sorted: [Entry<Symbol>],
  placed: [Placed],
) -> List<Rule<Symbol>> {
  proved require every rule in placed { describes(sorted, rule.branch) }
  claim spell(sorted, placed, result)

  placed.map(rule => {
    Rule { prefix: copy sorted[rule.branch.start].key[..rule.branch.depth], sort: rule.sort }
  })
}

// Refines a tree until it's exact for all the rules that its estimates say are useful.
fn settled(take tree: ScoredTree) -> ScoredTree {
  claim result.branches == (old tree).branches, result.roles == (old tree).roles
  claim result.filter == (old tree).filter, result.limit == (old tree).limit, is_settled(result)

  loop {
    decreases tree.limit - tree.exact

    useful = tree.table().costs().most()
    if useful <= tree.exact { return tree }

    // More may be needed, and with this much to spare, the last pass takes most of the time.
    tree.refine(4 * useful)
  }
}
