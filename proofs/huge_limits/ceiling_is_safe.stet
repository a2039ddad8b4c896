// No set of prefixes gains more than a tree's estimates say.

part of huge_limits

// The table's gain is a real set's, and no set costs less than the tree's score says.
proof fn tree_limits_the_gain<Symbol: Equal + Copy + Owned>(
  entries: [Entry<Symbol>],
  nodes: [Node],
  candidates: [Candidate],
  tree: ScoredTree,
) {
  require entries.size <= Size.max_items(), candidates.size <= Size.max_items()
  require every node in nodes { is_exact(entries, node) }
  require are_candidates(entries, nodes, candidates), are_in_order(candidates)
  require is_tree_of(tree, entries), tree.filter == Filter { kind: :no_exceptions }
  claim best(candidates, tree.limit, candidates.size)
    <= total_wanted(entries) - score_at(tree.table(), tree.limit) / unit

  chosen = picked(candidates, tree.limit, candidates.size)
  picked_make_the_cell(candidates, tree.limit, candidates.size)
  prefixes = prefixes_of(entries, chosen)
  prefixes_make_the_gain(entries, chosen, prefixes)
  rules = catching_rules(prefixes)
  catching_rules_cost_the_same(entries, prefixes, rules)
  no_set_scores_less(entries, entries, tree, rules, tree.limit)
}
