// No chosen rule could be any longer.
//
// Say that a longer prefix kept all the keys that a rule decides and is there for. The rule could
// then move down to that prefix's branch, and the rest of its own would be no worse off with the
// verdict from outside. That's at least a tie, and a tie leaves the wider rule out.

part of nesting

// Whether a key would lose something if it didn't get this verdict.
spec fn needs(role: Role, is_caught: Bool) -> Bool { price(role, not is_caught) > 0 }

spec fn is_exposed(placed: [Placed], key: Int) -> Bool {
  every rule in placed { not covers(rule, key) }
}

spec fn keeps_any(kept: [Bool], branch: Branch) -> Bool {
  any i in branch.start..min(branch.end, kept.size) { kept[i] }
}

// Whether these could be the keys that a prefix of `depth + 1` symbols catches.
internal spec fn is_one_longer(tree: ScoredTree, kept: [Bool], depth: Int) -> Bool {
  kept.size == tree.roles.size
    and every at in 0..tree.branches.size { is_parted(tree, kept, depth, at) }
}

spec fn is_parted(tree: ScoredTree, kept: [Bool], depth: Int, at: Int) -> Bool {
  require 0 <= at < tree.branches.size

  branch = tree.branches[at]
  if branch.depth != depth { return true }
  if branch.is_leaf() { return not keeps_any(kept, branch) }
  not (keeps_any(kept, tree.branches[branch.left])
    and keeps_any(kept, tree.branches[branch.left + 1]))
}

// Whether a key needs this verdict, gets it from outside these rules, and isn't kept.
spec fn is_lost(
  tree: ScoredTree,
  kept: [Bool],
  placed: [Placed],
  is_caught: Bool,
  key: Int,
) -> Bool {
  0 <= key < min(kept.size, tree.roles.size)
    and needs(tree.roles[key], is_caught)
    and is_exposed(placed, key)
    and not kept[key]
}

spec fn loses_none(
  tree: ScoredTree,
  kept: [Bool],
  branch: Branch,
  placed: [Placed],
  is_caught: Bool,
) -> Bool {
  every key in branch.start..branch.end { not is_lost(tree, kept, placed, is_caught, key) }
}

proof fn halves_lose_none(tree: ScoredTree, kept: [Bool], at: Int, is_caught: Bool, rules: Int) {
  require 0 <= at < tree.branches.size, not tree.branches[at].is_leaf(), rules >= 0
  require loses_none(
    tree,
    kept,
    tree.branches[at],
    best_set_below(tree, at, is_caught, rules),
    is_caught,
  )

  spec left = tree.branches[at].left
  spec share = share_at(tree, at, is_caught, rules)
  claim loses_none(
    tree,
    kept,
    tree.branches[left],
    best_set(tree, left, is_caught, rules - share),
    is_caught,
  )
  claim loses_none(
    tree,
    kept,
    tree.branches[left + 1],
    best_set(tree, left + 1, is_caught, share),
    is_caught,
  )

  best_set_is_nested(tree, left, is_caught, rules - share)
  best_set_is_nested(tree, left + 1, is_caught, share)
}

proof fn unruled_never_rises(tree: ScoredTree, at: Int, is_caught: Bool, fewer: Int, more: Int) {
  require 0 <= at < tree.branches.size, 0 <= fewer <= more
  claim unruled(tree, at, is_caught, more) <= unruled(tree, at, is_caught, fewer)

  share = share_at(tree, at, is_caught, fewer)
  if not tree.branches[at].is_leaf() {
    halves_allow(tree, at, is_caught, more, fewer - share, share)
  }
}

// Where no key needs the verdict from outside, the other verdict is as good.
proof fn verdict_is_idle(tree: ScoredTree, kept: [Bool], at: Int, is_caught: Bool, rules: Int) {
  require 0 <= at < tree.branches.size, 0 <= rules <= tree.exact_up_to, kept.size == tree.roles.size

  spec branch = tree.branches[at]

  require not keeps_any(kept, branch),
    loses_none(tree, kept, branch, best_set(tree, at, is_caught, rules), is_caught)

  claim best(tree, at, not is_caught, rules) <= best(tree, at, is_caught, rules)

  decreases tree.branches.size - at

  reads_its_table(tree, at, is_caught, rules)
  if taken(tree, at, is_caught, rules) is some(offer) {
    // The other verdict needs no rule here, and the spare one does no harm.
    unruled_never_rises(tree, at, not is_caught, room_in(offer, rules), rules)
    return
  }

  if branch.is_leaf() { return }

  share = share_at(tree, at, is_caught, rules)
  halves_lose_none(tree, kept, at, is_caught, rules)
  verdict_is_idle(tree, kept, branch.left, is_caught, rules - share)
  verdict_is_idle(tree, kept, branch.left + 1, is_caught, share)
  halves_allow(tree, at, not is_caught, rules, rules - share, share)
}

// Whether a rule at this depth could give the verdict for this fee, with `rules` inside it.
spec fn could_give(filter: Filter, depth: Int, is_caught: Bool, fee: Int, rules: Int) -> Bool {
  if is_caught {
    depth >= filter.least_length and fee == 0 and (rules == 0 or filter.kind != :no_exceptions)
  } else {
    filter.kind != :no_exceptions and fee == 1 and (rules == 0 or filter.kind == :nested)
  }
}

// A rule that loses none of its keys can move into one of the halves.
proof fn rule_moves_down(
  tree: ScoredTree,
  kept: [Bool],
  at: Int,
  is_caught: Bool,
  fee: Int,
  rules: Int,
) {
  require 0 <= at < tree.branches.size, 0 <= rules < tree.exact_up_to

  spec branch = tree.branches[at]

  require is_one_longer(tree, kept, branch.depth),
    could_give(tree.filter, branch.depth, is_caught, fee, rules)
  require loses_none(tree, kept, branch, best_set_below(tree, at, is_caught, rules), is_caught)

  claim unruled(tree, at, not is_caught, rules + 1) <= fee + unruled(tree, at, is_caught, rules)

  decreases (tree.branches.size - at, 0)

  if branch.is_leaf() { return }

  share = share_at(tree, at, is_caught, rules)
  halves_lose_none(tree, kept, at, is_caught, rules)
  if keeps_any(kept, tree.branches[branch.left]) {
    rule_moves_into(tree, kept, branch.left, is_caught, fee, rules - share)
    verdict_is_idle(tree, kept, branch.left + 1, is_caught, share)
    halves_allow(tree, at, not is_caught, rules + 1, rules - share + 1, share)
  } else {
    verdict_is_idle(tree, kept, branch.left, is_caught, rules - share)
    rule_moves_into(tree, kept, branch.left + 1, is_caught, fee, share)
    halves_allow(tree, at, not is_caught, rules + 1, rules - share, share + 1)
  }
}

proof fn rule_moves_into(
  tree: ScoredTree,
  kept: [Bool],
  at: Int,
  is_caught: Bool,
  fee: Int,
  rules: Int,
) {
  require 0 <= at < tree.branches.size, 0 <= rules < tree.exact_up_to

  spec branch = tree.branches[at]

  require is_one_longer(tree, kept, branch.shortest - 1),
    could_give(tree.filter, branch.shortest - 1, is_caught, fee, rules)
  require loses_none(tree, kept, branch, best_set(tree, at, is_caught, rules), is_caught)

  claim best(tree, at, not is_caught, rules + 1) <= fee + best(tree, at, is_caught, rules)

  decreases (tree.branches.size - at, 1)

  if taken(tree, at, is_caught, rules) is some(offer) {
    unruled_never_rises(tree, at, not is_caught, room_in(offer, rules), rules + 1)
  } else if not branch.is_node() {
    rule_moves_down(tree, kept, at, is_caught, fee, rules)
  }
}

// Whether one of the rules is the first to cover a key that needs it and isn't kept.
internal spec fn lets_go(tree: ScoredTree, kept: [Bool], placed: [Placed], which: Int) -> Bool {
  require 0 <= which < placed.size

  rule = placed[which]
  any key in rule.branch.start..rule.branch.end {
    is_lost(tree, kept, placed[..which], rule.sort == :catching, key)
  }
}

internal proof fn best_set_is_tight(
  tree: ScoredTree,
  kept: [Bool],
  at: Int,
  is_caught: Bool,
  rules: Int,
  which: Int,
) {
  require 0 <= at < tree.branches.size, 0 <= rules <= tree.exact_up_to

  spec placed = best_set(tree, at, is_caught, rules)

  require 0 <= which < placed.size, is_one_longer(tree, kept, placed[which].branch.depth)

  claim lets_go(tree, kept, placed, which)

  decreases (tree.branches.size - at, 1)

  offer = taken(tree, at, is_caught, rules) else {
    halves_are_tight(tree, kept, at, is_caught, rules, which)
    return
  }

  room = room_in(offer, rules)
  inside = best_set_below(tree, at, not is_caught, room)
  if which < inside.size {
    halves_are_tight(tree, kept, at, not is_caught, room, which)
  } else if loses_none(tree, kept, tree.branches[at], inside, not is_caught) {
    rule_moves_down(tree, kept, at, not is_caught, offer.fee, room)
    unruled_never_rises(tree, at, is_caught, room + 1, rules)
  }
}

proof fn halves_are_tight(
  tree: ScoredTree,
  kept: [Bool],
  at: Int,
  is_caught: Bool,
  rules: Int,
  which: Int,
) {
  require 0 <= at < tree.branches.size, 0 <= rules <= tree.exact_up_to

  spec placed = best_set_below(tree, at, is_caught, rules)

  require 0 <= which < placed.size, is_one_longer(tree, kept, placed[which].branch.depth)

  claim lets_go(tree, kept, placed, which)

  decreases (tree.branches.size - at, 0)

  branch = tree.branches[at]
  share = share_at(tree, at, is_caught, rules)
  left = best_set(tree, branch.left, is_caught, rules - share)
  if which < left.size {
    best_set_is_tight(tree, kept, branch.left, is_caught, rules - share, which)
  } else {
    best_set_is_tight(tree, kept, branch.left + 1, is_caught, share, which - left.size)
    best_set_is_nested(tree, branch.left, is_caught, rules - share)
    best_set_is_nested(tree, branch.left + 1, is_caught, share)
  }
}

internal proof fn prefix_is_one_longer<Symbol: Equal + Owned>(
  tree: ScoredTree,
  sorted: [Entry<Symbol>],
  prefix: [Symbol],
  kept: [Bool],
) {
  require is_tree_of(tree, sorted), kept.size == sorted.size
  require every at, entry in sorted { kept[at] == catches(prefix, entry.key) }
  claim is_one_longer(tree, kept, prefix.size - 1)
}
