// The rules that the tables lead to fit the budget and the filter.

part of nesting

// Whether the first rule lies to the left of the second, or lies inside it and the filter lets it.
internal spec fn may_precede(first: Placed, second: Placed, filter: Filter) -> Bool {
  first.branch.end <= second.branch.start
    or (second.branch.start <= first.branch.start
      and first.branch.end <= second.branch.end
      and first.branch.depth > second.branch.depth
      and not (filter.kind == :final and second.sort == :exception))
}

internal spec fn is_permitted(rule: Placed, filter: Filter) -> Bool {
  rule.branch.is_node() and match rule.sort {
    :catching => rule.branch.depth >= filter.least_length
    :exception => filter.kind != :no_exceptions
  }
}

internal spec fn are_nested(placed: [Placed], filter: Filter) -> Bool {
  (every rule in placed { is_permitted(rule, filter) }) and every j in 0..placed.size {
    every i in 0..j { may_precede(placed[i], placed[j], filter) }
  }
}

// Whether each rule is at one of the tree's branches, within this one and at least this long.
spec fn are_within(placed: [Placed], tree: ScoredTree, whole: Branch, length: Int) -> Bool {
  every rule in placed {
    tree.branches.has(rule.branch)
      and whole.start <= rule.branch.start < rule.branch.end <= whole.end
      and rule.branch.depth >= length
  }
}

internal proof fn best_set_is_nested(tree: ScoredTree, at: Int, is_caught: Bool, rules: Int) {
  require 0 <= at < tree.branches.size, rules >= 0

  spec placed = best_set(tree, at, is_caught, rules)
  claim placed.size <= rules, are_nested(placed, tree.filter)
  claim are_within(placed, tree, tree.branches[at], tree.branches[at].shortest)

  decreases (tree.branches.size - at, 1)

  // A rule that doesn't nest leaves no room, so nothing lies inside it.
  if taken(tree, at, is_caught, rules) is some(offer) {
    halves_are_nested(tree, at, not is_caught, room_in(offer, rules))
  } else {
    halves_are_nested(tree, at, is_caught, rules)
  }
}

proof fn halves_are_nested(tree: ScoredTree, at: Int, is_caught: Bool, rules: Int) {
  require 0 <= at < tree.branches.size, rules >= 0

  spec placed = best_set_below(tree, at, is_caught, rules)
  claim placed.size <= rules, are_nested(placed, tree.filter)
  claim are_within(placed, tree, tree.branches[at], tree.branches[at].depth + 1)

  decreases (tree.branches.size - at, 0)

  branch = tree.branches[at]
  if branch.is_leaf() { return }
  share = share_at(tree, at, is_caught, rules)

  // Each half's rules fit its share, and stay within that half.
  best_set_is_nested(tree, branch.left, is_caught, rules - share)
  best_set_is_nested(tree, branch.left + 1, is_caught, share)
}
