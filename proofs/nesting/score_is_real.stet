// The rules that the tables lead to really have the tables' score.

part of nesting

internal spec fn fees_of(placed: [Placed]) -> Int { placed.count(rule => rule.sort == :exception) }

spec fn follows(caught: [Bool], branch: Branch, placed: [Placed], otherwise: Bool) -> Bool {
  branch.end <= caught.size
    and every i in branch.start..branch.end { caught[i] == verdict(placed, i, otherwise) }
}

proof fn best_set_scores(tree: ScoredTree, caught: [Bool], at: Int, is_caught: Bool, rules: Int) {
  require 0 <= at < tree.branches.size,
    0 <= rules <= tree.exact_up_to,
    caught.size == tree.roles.size

  spec branch = tree.branches[at]
  spec placed = best_set(tree, at, is_caught, rules)

  require follows(caught, branch, placed, is_caught), best(tree, at, is_caught, rules) < ruled_out

  claim best(tree, at, is_caught, rules) == priced_in(tree, caught, branch) + fees_of(placed)

  decreases (tree.branches.size - at, 1)

  reads_its_table(tree, at, is_caught, rules)
  if taken(tree, at, is_caught, rules) is some(offer) {
    halves_score(tree, caught, at, not is_caught, room_in(offer, rules))
  } else {
    halves_score(tree, caught, at, is_caught, rules)
  }
}

proof fn halves_score(tree: ScoredTree, caught: [Bool], at: Int, is_caught: Bool, rules: Int) {
  require 0 <= at < tree.branches.size,
    0 <= rules <= tree.exact_up_to,
    caught.size == tree.roles.size

  spec branch = tree.branches[at]
  spec placed = best_set_below(tree, at, is_caught, rules)

  require follows(caught, branch, placed, is_caught),
    unruled(tree, at, is_caught, rules) < ruled_out

  claim unruled(tree, at, is_caught, rules) == priced_in(tree, caught, branch) + fees_of(placed)

  decreases (tree.branches.size - at, 0)

  reads_its_halves(tree, at, is_caught, rules)
  if branch.is_leaf() { return }
  share = share_at(tree, at, is_caught, rules)
  left = best_set(tree, branch.left, is_caught, rules - share)
  right = best_set(tree, branch.left + 1, is_caught, share)
  best_set_is_nested(tree, branch.left, is_caught, rules - share)
  best_set_is_nested(tree, branch.left + 1, is_caught, share)

  // Each half's rules cover no key of the other.
  prove every i in branch.start..branch.end {
    caught[i]
      == if i < tree.branches[branch.left].end {
        verdict(left, i, is_caught)
      } else {
        verdict(right, i, is_caught)
      }
  }

  best_set_scores(tree, caught, branch.left, is_caught, rules - share)
  best_set_scores(tree, caught, branch.left + 1, is_caught, share)
}

internal proof fn root_scores(tree: ScoredTree, caught: [Bool], budget: Int) {
  require 0 <= budget <= tree.exact_up_to,
    caught.size == tree.roles.size,
    score_at(tree.table(), budget) < ruled_out

  spec placed = best_set(tree, 0, false, budget)

  require every i in 0..caught.size { caught[i] == verdict(placed, i, false) }

  claim score_at(tree.table(), budget) == priced(tree.roles, caught, caught.size) + fees_of(placed)

  best_set_scores(tree, caught, 0, false, budget)
}
