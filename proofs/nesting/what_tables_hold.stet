// What the tables hold, and which rules they lead to.

part of nesting

spec fn unruled_score(
  branch: Branch,
  roles: [Role],
  tables: [Tables],
  is_caught: Bool,
  rules: Int,
) -> Int {
  if branch.is_leaf() {
    if branch.start < roles.size { price(roles[branch.start], is_caught) } else { 0 }
  } else if branch.left + 1 < tables.size {
    best_score(
      tables[branch.left].under(is_caught),
      tables[branch.left + 1].under(is_caught),
      rules,
    )
  } else {
    0
  }
}

// The better of taking the branch's offer and leaving it.
spec fn wanted_score(
  branch: Branch,
  roles: [Role],
  filter: Filter,
  tables: [Tables],
  is_caught: Bool,
  rules: Int,
) -> Int {
  without = unruled_score(branch, roles, tables, is_caught, rules)
  if offer_at(branch, filter, is_caught) is some(offer) and rules > 0 {
    min(
      without,
      offer.fee + unruled_score(branch, roles, tables, not is_caught, room_in(offer, rules)),
    )
  } else {
    without
  }
}

spec fn is_filled(
  branch: Branch,
  roles: [Role],
  filter: Filter,
  limit: Int,
  exact_up_to: Int,
  tables: [Tables],
  at: Int,
) -> Bool {
  opaque

  0 <= at < tables.size and every rules in 0..limit + 1 {
    free = wanted_score(branch, roles, filter, tables, false, rules)
    caught = wanted_score(branch, roles, filter, tables, true, rules)
    is_estimate(score_at(tables[at].free, rules), free, rules <= exact_up_to)
      and is_estimate(score_at(tables[at].caught, rules), caught, rules <= exact_up_to)
  }
}

// The best score for a branch's keys, with at most this many rules among them.
spec fn best(tree: ScoredTree, at: Int, is_caught: Bool, rules: Int) -> Int {
  opaque

  claim 0 <= result <= ruled_out

  if 0 <= at < tree.tables.size { score_at(tree.tables[at].under(is_caught), rules) } else { 0 }
}

// The same, if none of the rules is at the branch itself.
spec fn unruled(tree: ScoredTree, at: Int, is_caught: Bool, rules: Int) -> Int {
  opaque

  claim 0 <= result <= ruled_out

  if not (0 <= at < tree.branches.size) { return 0 }
  unruled_score(tree.branches[at], tree.roles, tree.tables, is_caught, rules)
}

// How many of those rules the second half gets.
spec fn share_at(tree: ScoredTree, at: Int, is_caught: Bool, rules: Int) -> Int {
  opaque

  claim if rules >= 0 { 0 <= result <= rules }

  if not (0 <= at < tree.branches.size) or tree.branches[at].is_leaf() { return 0 }
  left = tree.branches[at].left
  best_share(tree.tables[left].under(is_caught), tree.tables[left + 1].under(is_caught), rules)
}

proof fn reads_its_table(tree: ScoredTree, at: Int, is_caught: Bool, rules: Int) {
  require 0 <= at < tree.branches.size, 0 <= rules <= tree.limit

  spec without = unruled(tree, at, is_caught, rules)
  spec wanted = if offer_at(tree.branches[at], tree.filter, is_caught) is some(offer)
      and rules > 0 {
    min(without, offer.fee + unruled(tree, at, not is_caught, room_in(offer, rules)))
  } else {
    without
  }

  claim is_estimate(best(tree, at, is_caught, rules), wanted, rules <= tree.exact_up_to)
}

proof fn reads_its_halves(tree: ScoredTree, at: Int, is_caught: Bool, rules: Int) {
  require 0 <= at < tree.branches.size

  spec branch = tree.branches[at]
  spec share = share_at(tree, at, is_caught, rules)
  claim is_linked(tree.branches, at, tree.roles.size)
  claim unruled(tree, at, is_caught, rules)
    == if branch.is_leaf() {
      price(tree.roles[branch.start], is_caught)
    } else {
      min(
        best(tree, branch.left, is_caught, rules - share)
          + best(tree, branch.left + 1, is_caught, share),
        ruled_out,
      )
    }
}

// The offer that's taken at a branch, if any.
spec fn taken(tree: ScoredTree, at: Int, is_caught: Bool, rules: Int) -> Offer? {
  require 0 <= at < tree.branches.size

  if rules > 0 and best(tree, at, is_caught, rules) < unruled(tree, at, is_caught, rules) {
    offer_at(tree.branches[at], tree.filter, is_caught)
  } else {
    none
  }
}

// The rules that make a branch's best score.
internal spec fn best_set(tree: ScoredTree, at: Int, is_caught: Bool, rules: Int) -> [Placed] {
  decreases (tree.branches.size - at, 1)

  if not (0 <= at < tree.branches.size) { return [] }
  offer = taken(tree, at, is_caught, rules) else return best_set_below(tree, at, is_caught, rules)
  best_set_below(tree, at, not is_caught, room_in(offer, rules))
    + [Placed { branch: tree.branches[at], sort: if is_caught { :exception } else { :catching } }]
}

spec fn best_set_below(tree: ScoredTree, at: Int, is_caught: Bool, rules: Int) -> [Placed] {
  decreases (tree.branches.size - at, 0)

  if not (0 <= at < tree.branches.size) or tree.branches[at].is_leaf() { return [] }
  left = tree.branches[at].left
  share = share_at(tree, at, is_caught, rules)
  best_set(tree, left, is_caught, rules - share) + best_set(tree, left + 1, is_caught, share)
}

spec fn best_sets_for(tree: ScoredTree, tasks: [Task]) -> [Placed] {
  last = tasks.last() else return []
  best_sets_for(tree, tasks[..tasks.size - 1]) + best_set(tree, last.at, last.is_caught, last.rules)
}

// How many branches a task will visit.
spec fn work_in(tree: ScoredTree, task: Task) -> Int {
  claim result > 0

  branch = tree.branches.get(task.at) else return 1
  2 * (branch.end - branch.start) - 1
}
