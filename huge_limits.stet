// Keeps a huge limit from costing much time when a few rules turn out to be enough. Nothing here
// changes which costs are found, only how soon.
//
// The search for rules shares each budget between two tables, which takes the product of their
// sizes. So at first that's only done for a few rules, and the other scores are estimates that are
// never too high (`estimated_tree`). If even those promise no lower cost, the few rules have the
// answer. Otherwise the tables are filled again, for more rules (`settled`).
//
// The search for prefixes tries one more rule at a time, until it has the best gain of all. If the
// limit is too low for that, it would try every budget in vain (`would_stall`). So it's given the
// same estimates, to tell it when no set within the limit can do better (`most_gain`).

part proofs/huge_limits/ceiling_is_safe

import ./best_prefixes {
  best_grows, gain_is_bounded, picked_make_the_cell, prefixes_make_the_gain, prefixes_of,
}
import ./best_rules { catching_rules, catching_rules_cost_the_same, no_set_scores_less }
import ./branches { branches_of }
import ./budget { best, best_plan, picked, rules_needed }
import ./candidates { Candidate, are_candidates, are_in_order }
import ./entries { Entry, is_in_key_order }
import ./filters { Budget, Filter }
import ./meaning { total_wanted }
import ./nesting { ScoredTree, is_tree_of }
import ./nodes { Node, is_exact }
import ./scores {
  Table, best_score, estimated, is_estimate, joined, joined_at_drops, score_at, unit,
}

// An answer of this many rules counts as small, in both searches. They needn't agree to be right,
// but each has to cover the 50 rules that README.md promises to find quickly.
const few_rules = 64

// Scores are only estimated if the limit is more than this many times the rules that have to be
// exact. Nearer to the limit, that would save too little to risk filling the tables twice.
const estimate_margin = 16

// Tables that are filled again are exact for this many times the rules that seemed useful. More may
// be needed, and with this much to spare, the last pass takes most of the time.
const refill_growth = 4

// The search for prefixes is left alone up to this limit, since estimating a tree takes as long as
// trying some hundreds of budgets.
const modest_limit = 1000

// The search for prefixes has stalled if it's tried with this limit, and only a few rules help.
const trial_limit = 2 * few_rules

// Returns a tree whose scores are exact for a few rules at least, if the limit has as many.
internal fn estimated_tree<Symbol: Ordered + Owned>(
  sorted: [Entry<Symbol>],
  filter: Filter,
  limit: Budget,
) -> ScoredTree {
  proved require is_in_key_order(sorted), sorted.size > 0
  claim is_tree_of(result, sorted), result.filter == filter, result.limit == limit

  roles = sorted.map(entry => entry.role)
  ScoredTree(branches_of(sorted), roles, filter, limit, max_shares_for(few_rules, limit))
}

// Fills a tree again until it's exact for all the rules that its estimates say are useful.
pub fn settled(take tree: ScoredTree) -> ScoredTree {
  claim result.branches == (old tree).branches, result.roles == (old tree).roles
  claim result.filter == (old tree).filter, result.limit == (old tree).limit, is_settled(result)

  loop {
    decreases tree.limit - tree.exact_up_to

    useful = tree.table().costs().most()
    if useful <= tree.exact_up_to { return tree }
    tree.refill(max_shares_for(refill_growth * useful, tree.limit))
  }
}

// Whether the estimates promise no lower cost than the exact scores have.
pub spec fn is_settled(tree: ScoredTree) -> Bool {
  score_at(tree.table(), tree.exact_up_to) / unit == score_at(tree.table(), tree.limit) / unit
}

// Returns how many shares of each budget to try, for scores that are exact up to this many rules.
fn max_shares_for(rules: Budget, limit: Budget) -> Budget {
  claim min(rules, limit) <= result <= limit

  if limit / estimate_margin <= rules { limit } else { rules }
}

// Returns the table for two halves together. If that would mean trying more than `max_shares`
// shares of each budget, it's only exact for that many rules, and `exact_up_to` is lowered to say
// so.
internal inline fn joined_within(
  left: Table,
  right: Table,
  limit: Budget,
  max_shares: Budget,
  edit exact_up_to: Budget,
) -> Table {
  proved require max_shares <= exact_up_to
  claim result.most() <= limit, max_shares <= exact_up_to <= old exact_up_to
  claim every rules in 0..limit + 1 {
    is_estimate(score_at(result, rules), best_score(left, right, rules), rules <= exact_up_to)
  }

  if min(left.most(), right.most()) <= max_shares { return joined(left, right, limit) }
  if right.drops().size <= max_shares { return joined_at_drops(left, right, limit) }
  exact_up_to = max_shares
  estimated(left, right, limit, max_shares)
}

// Returns a gain that no set of at most `limit` prefixes can beat. It only works out a close one if
// that's likely to save time.
internal fn most_gain<Symbol: Ordered + Copy + Owned>(
  sorted: [Entry<Symbol>],
  nodes: [Node],  // Only the claims read these.
  candidates: [Candidate],
  limit: Budget,
  wanted: Int,
) -> Int {
  proved require is_in_key_order(sorted), wanted == total_wanted(sorted)
  proved require every node in nodes { is_exact(sorted, node) }
  proved require are_candidates(sorted, nodes, candidates), are_in_order(candidates)
  claim best(candidates, limit, candidates.size) <= result

  proof gain_is_bounded(sorted, nodes, candidates, limit)
  if not would_stall(candidates, limit) { return wanted }
  tree = estimated_tree(sorted, Filter { kind: :no_exceptions }, limit)
  proof tree_limits_the_gain(sorted, nodes, candidates, tree)
  wanted - Int(tree.table().at(tree.table().most()) / unit)
}

// Whether `best_plan` is likely to waste a long search, unless it's given a close `most_gain`. That
// happens if it soon stops gaining, but the limit is too low for the best gain of all.
fn would_stall(candidates: [Candidate], limit: Int) -> Bool {
  proved require are_in_order(candidates)
  proved require best(candidates, candidates.size, candidates.size) <= Int.max_value()

  if not (modest_limit < limit < candidates.size) { return false }
  proof best_grows(candidates, trial_limit, candidates.size, candidates.size, candidates.size)
  limit < rules_needed(candidates)
    and best_plan(candidates, trial_limit, Int.max_value()).chosen.size <= few_rules
}
