// No set of rules has a better score than the tables say.
//
// The argument goes up from the leaves. If the set's verdict changes at a branch, it has a rule
// there, which the branch could take too. Its longer rules each lie in one half or the other.

part of nesting

// What the first `count` keys add to the score, if `caught` says which of them are.
internal spec fn priced(roles: [Role], caught: [Bool], count: Int) -> Int {
  claim result >= 0
  decreases count

  if count <= 0 or count > roles.size or count > caught.size { return 0 }
  priced(roles, caught, count - 1) + price(roles[count - 1], caught[count - 1])
}

spec fn priced_in(tree: ScoredTree, caught: [Bool], branch: Branch) -> Int {
  priced(tree.roles, caught, branch.end) - priced(tree.roles, caught, branch.start)
}

internal spec fn is_tree_of<Symbol: Equal + Owned>(
  tree: ScoredTree,
  sorted: [Entry<Symbol>],
) -> Bool {
  tree.roles.size == sorted.size
    and (every at, entry in sorted { tree.roles[at] == entry.role })
    and every branch in tree.branches { describes(sorted, branch) }
}

internal spec fn are_verdicts<Symbol: Equal + Owned>(
  caught: [Bool],
  sorted: [Entry<Symbol>],
  rules: [Rule<Symbol>],
) -> Bool {
  caught.size == sorted.size
    and every at, entry in sorted { caught[at] == is_caught_under(entry.key, rules) }
}

spec fn reaches<Symbol: Equal + Owned>(
  sorted: [Entry<Symbol>],
  branch: Branch,
  prefix: [Symbol],
) -> Bool {
  opaque

  any i in branch.start..min(branch.end, sorted.size) { catches(prefix, sorted[i].key) }
}

// How many rules of at least this length match some key of the branch.
spec fn used<Symbol: Equal + Owned>(
  sorted: [Entry<Symbol>],
  branch: Branch,
  length: Int,
  rules: [Rule<Symbol>],
) -> Int {
  opaque

  claim 0 <= result <= rules.size

  rules.count(rule => rule.prefix.size >= length and reaches(sorted, branch, rule.prefix))
}

proof fn halves_share_the_rules<Symbol: Equal + Owned>(
  sorted: [Entry<Symbol>],
  whole: Branch,
  left: Branch,
  right: Branch,
  rules: [Rule<Symbol>],
) {
  require are_halves(whole, left, right), describes(sorted, left), whole.end <= sorted.size
  claim used(sorted, left, left.shortest, rules) + used(sorted, right, right.shortest, rules)
    <= used(sorted, whole, whole.depth + 1, rules)

  // A rule that's longer than all that the halves share can't reach both of them.
  prove every rule in rules {
    if rule.prefix.size > whole.depth {
      not (reaches(sorted, left, rule.prefix) and reaches(sorted, right, rule.prefix))
    }
  }
}

proof fn halves_allow(
  tree: ScoredTree,
  at: Int,
  is_caught: Bool,
  rules: Int,
  first: Int,
  second: Int,
) {
  require 0 <= at < tree.branches.size, not tree.branches[at].is_leaf()
  require first >= 0, second >= 0, first + second <= rules

  spec left = tree.branches[at].left
  claim unruled(tree, at, is_caught, rules)
    <= best(tree, left, is_caught, first) + best(tree, left + 1, is_caught, second)

  no_share_is_better(
    tree.tables[left].under(is_caught),
    tree.tables[left + 1].under(is_caught),
    rules,
    first,
    second,
  )
}

// One verdict for all of a branch's keys needs no rules.
proof fn one_verdict_is_free(tree: ScoredTree, caught: [Bool], at: Int, is_caught: Bool) {
  require 0 <= at < tree.branches.size, caught.size == tree.roles.size

  spec branch = tree.branches[at]

  require every i in branch.start..min(branch.end, caught.size) { caught[i] == is_caught }

  claim best(tree, at, is_caught, 0)
    == unruled(tree, at, is_caught, 0)
    <= priced_in(tree, caught, branch)

  decreases tree.branches.size - at

  if not branch.is_leaf() {
    one_verdict_is_free(tree, caught, branch.left, is_caught)
    one_verdict_is_free(tree, caught, branch.left + 1, is_caught)
  }
}

// The verdict that the first `count` prefixes of a branch's keys would give them.
spec fn verdict_of_shorter<Symbol: Equal + Owned>(
  sorted: [Entry<Symbol>],
  branch: Branch,
  count: Int,
  rules: [Rule<Symbol>],
) -> Bool {
  branch.start < sorted.size
    and 0 < count <= sorted[branch.start].key.size + 1
    and is_caught_under(sorted[branch.start].key[..count - 1], rules)
}

proof fn branch_is_a_floor<Symbol: Equal + Owned>(
  tree: ScoredTree,
  sorted: [Entry<Symbol>],
  rules: [Rule<Symbol>],
  caught: [Bool],
  at: Int,
) {
  require is_tree_of(tree, sorted),
    are_verdicts(caught, sorted, rules),
    0 <= at < tree.branches.size
  require fits(rules, tree.filter), rules.size <= tree.limit

  spec branch = tree.branches[at]
  spec is_caught = verdict_of_shorter(sorted, branch, branch.shortest, rules)
  spec budget = used(sorted, branch, branch.shortest, rules)
  claim best(tree, at, is_caught, budget)
    <= priced_in(tree, caught, branch) + used(sorted, branch, branch.shortest, exceptions_in(rules))

  decreases (tree.branches.size - at, 1)

  reads_its_table(tree, at, is_caught, budget)
  if verdict_of_shorter(sorted, branch, branch.depth + 1, rules) == is_caught {
    halves_are_a_floor(tree, sorted, rules, caught, at, budget)
    return
  }

  reversal_is_offered(sorted, rules, caught, tree.filter, branch)
  if offer_at(branch, tree.filter, is_caught) is some(offer) and offer.nests {
    halves_are_a_floor(tree, sorted, rules, caught, at, budget - 1)
  } else {
    one_verdict_is_free(tree, caught, at, not is_caught)
  }
}

// If the verdict changes at a branch, the set has spent a rule there that the branch is offered.
proof fn reversal_is_offered<Symbol: Equal + Owned>(
  sorted: [Entry<Symbol>],
  rules: [Rule<Symbol>],
  caught: [Bool],
  filter: Filter,
  branch: Branch,
) {
  require describes(sorted, branch), 0 <= branch.shortest <= branch.depth + 1
  require are_verdicts(caught, sorted, rules), fits(rules, filter)

  spec is_caught = verdict_of_shorter(sorted, branch, branch.shortest, rules)

  require verdict_of_shorter(sorted, branch, branch.depth + 1, rules) != is_caught

  claim used(sorted, branch, branch.depth + 1, rules) < used(sorted, branch, branch.shortest, rules)
  claim if is_caught {
    used(sorted, branch, branch.depth + 1, exceptions_in(rules))
      < used(sorted, branch, branch.shortest, exceptions_in(rules))
  }

  claim offer_at(branch, filter, is_caught) is some(offer)
    and (offer.nests
      or every i in branch.start..min(branch.end, caught.size) { caught[i] != is_caught })

  prefix = sorted[branch.start].key[..branch.depth]
  change_has_a_rule(rules, prefix, branch.shortest)

  at = decider(rules, prefix, rules.size)
  if filter.kind == :no_exceptions or (filter.kind == :final and is_caught) {
    prove every i in branch.start..branch.end { caught[i] != is_caught } by {
      rule_has_the_last_word(rules, filter, at, sorted[i].key)
    }
  }
}

proof fn halves_are_a_floor<Symbol: Equal + Owned>(
  tree: ScoredTree,
  sorted: [Entry<Symbol>],
  rules: [Rule<Symbol>],
  caught: [Bool],
  at: Int,
  budget: Int,
) {
  require is_tree_of(tree, sorted),
    are_verdicts(caught, sorted, rules),
    0 <= at < tree.branches.size
  require fits(rules, tree.filter), rules.size <= tree.limit

  spec branch = tree.branches[at]
  spec is_caught = verdict_of_shorter(sorted, branch, branch.depth + 1, rules)

  require used(sorted, branch, branch.depth + 1, rules) <= budget

  claim unruled(tree, at, is_caught, budget)
    <= priced_in(tree, caught, branch)
      + used(sorted, branch, branch.depth + 1, exceptions_in(rules))

  decreases (tree.branches.size - at, 0)

  if branch.is_leaf() { return }

  left = tree.branches[branch.left]
  right = tree.branches[branch.left + 1]
  branch_is_a_floor(tree, sorted, rules, caught, branch.left)
  branch_is_a_floor(tree, sorted, rules, caught, branch.left + 1)

  // No rule is counted in both halves, against the budget or as an exception.
  halves_share_the_rules(sorted, branch, left, right, rules)
  halves_share_the_rules(sorted, branch, left, right, exceptions_in(rules))
  halves_allow(
    tree,
    at,
    is_caught,
    budget,
    used(sorted, left, left.shortest, rules),
    used(sorted, right, right.shortest, rules),
  )
}

internal proof fn root_is_a_floor<Symbol: Equal + Owned>(
  tree: ScoredTree,
  sorted: [Entry<Symbol>],
  rules: [Rule<Symbol>],
  caught: [Bool],
  budget: Int,
) {
  require is_tree_of(tree, sorted), are_verdicts(caught, sorted, rules)
  require fits(rules, tree.filter), rules.size <= budget <= tree.limit
  claim score_at(tree.table(), budget)
    <= priced(tree.roles, caught, sorted.size) + exceptions_in(rules).size

  branch_is_a_floor(tree, sorted, rules, caught, 0)
}
