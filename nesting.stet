// Spends a budget on rules that may lie inside each other.
//
// A rule is only of use if it reverses what the rules around it would do. So each branch has two
// tables: one for when its keys would be caught without any rules of their own, and one for when
// they wouldn't. A branch either shares its budget between its halves, or spends a rule to reverse
// the verdict and shares what's left.

part proofs/nesting/no_set_scores_less
part proofs/nesting/rules_fit_the_filter
part proofs/nesting/what_tables_hold
part proofs/nesting/score_is_real
part proofs/nesting/rules_are_longest

import ./branches { Branch, are_halves, describes, is_linked, is_tree }
import ./entries { Entry, Role, catches }
import ./filters { Budget, Filter, Rule, Sort }
import ./huge_limits { joined_within }
import ./meaning {
  change_has_a_rule, decider, exceptions_in, fits, is_caught_under, rule_has_the_last_word,
}
import ./scores {
  Offer, Sharing, Table, best_score, best_share, best_sharing, is_estimate, no_share_is_better,
  price, room_in, ruled_out, score_at, with_offer,
}

// The branches, with the tables that a filter and a limit give them.
pub type ScoredTree {
  pub readonly branches: List<Branch>,
  // The role of each key.
  pub readonly roles: List<Role>,
  pub readonly filter: Filter,
  pub readonly limit: Budget,
  // The scores for more rules than this may be too low. huge_limits.stet says why.
  pub readonly exact_up_to: Budget,
  tables: List<Tables>,
}
  claim is_tree(@branches, @roles.size), @tables.size == @branches.size
  claim @tables[0].free.most() <= @limit, @exact_up_to <= @limit
  claim every at, branch in @branches {
    is_filled(branch, @roles, @filter, @limit, @exact_up_to, @tables, at)
  }

data Tables { free: Table, caught: Table }

fn Tables.under(self, is_caught: Bool) -> read Table {
  if is_caught { @caught } else { @free }
}

// A rule, whose prefix is all that the keys of its branch share.
pub data Placed { branch: Branch, sort: Sort }

pub spec fn covers(rule: Placed, key: Int) -> Bool { rule.branch.start <= key < rule.branch.end }

// Whether the first rule that covers a key catches it. If none does, the answer is `otherwise`.
pub spec fn verdict(placed: [Placed], key: Int, otherwise: Bool) -> Bool {
  first = placed.find_where(rule => covers(rule, key)) else return otherwise
  placed[first].sort == :catching
}

// A branch that's still to be given its rules.
data Task { at: Size, is_caught: Bool, rules: Size }

// Returns the rule that would reverse the verdict at a branch, if the filter allows it.
fn offer_at(branch: Branch, filter: Filter, is_caught: Bool) -> Offer? {
  if not branch.is_node() { return none }
  if is_caught {
    match filter.kind {
      :no_exceptions => none
      :final => Offer { fee: 1, nests: false }
      :nested => Offer { fee: 1, nests: true }
    }
  } else if branch.depth >= filter.least_length {
    Offer { fee: 0, nests: filter.kind != :no_exceptions }
  } else {
    none
  }
}

// `max_shares` is the most ways to try of sharing a budget between two halves. The scores are exact
// for at least that many rules, so they all are if it's the limit.
internal fn ScoredTree.new(
  take branches: List<Branch>,
  take roles: List<Role>,
  filter: Filter,
  limit: Budget,
  max_shares: Budget,
) -> ScoredTree {
  proved require is_tree(branches, roles.size), max_shares <= limit
  claim result.branches == branches, result.roles == roles
  claim result.filter == filter, result.limit == limit

  var tables = List.filled(branches.size, Tables { free: Table.flat(0), caught: Table.flat(0) })
  exact_up_to = fill(edit tables, branches, roles, filter, limit, max_shares)
  ScoredTree { branches, roles, filter, limit, exact_up_to, tables }
}

// Fills the tables again, with another `max_shares`.
internal fn ScoredTree.refill(edit self, max_shares: Budget) {
  proved require max_shares <= @limit
  claim @branches == old @branches, @roles == old @roles
  claim @filter == old @filter, @limit == old @limit, @exact_up_to >= max_shares

  @exact_up_to = fill(edit @tables, @branches, @roles, @filter, @limit, max_shares)
}

// Fills the tables, and returns how many rules they're exact for.
fn fill(
  edit tables: [Tables],
  branches: [Branch],
  roles: [Role],
  filter: Filter,
  limit: Budget,
  max_shares: Budget,
) -> Budget {
  proved require is_tree(branches, roles.size), tables.size == branches.size, max_shares <= limit
  claim max_shares <= result <= limit, tables[0].free.most() <= limit
  claim every at, branch in branches { is_filled(branch, roles, filter, limit, result, tables, at) }

  var exact_up_to: Budget = limit
  for at, branch in reverse branches {
    // A branch's halves come after it, so their tables are ready.
    invariant max_shares <= exact_up_to <= limit
    invariant every done in at..branches.size {
      is_filled(branches[done], roles, filter, limit, exact_up_to, tables, done)
    }

    free = without_a_rule(branch, roles, tables, false, limit, max_shares, edit exact_up_to)
    caught = without_a_rule(branch, roles, tables, true, limit, max_shares, edit exact_up_to)
    tables[at] = Tables {
      free: with_offer(free, caught, offer_at(branch, filter, false), limit),
      caught: with_offer(caught, free, offer_at(branch, filter, true), limit),
    }

    prove is_filled(branch, roles, filter, limit, exact_up_to, tables, at)
  }

  exact_up_to
}

// Returns a branch's table for when it has no rule of its own. If part of it is only estimated,
// `exact_up_to` is lowered.
fn without_a_rule(
  branch: Branch,
  roles: [Role],
  tables: [Tables],
  is_caught: Bool,
  limit: Budget,
  max_shares: Budget,
  edit exact_up_to: Budget,
) -> Table {
  proved require branch.start < roles.size, branch.is_leaf() or branch.left + 1 < tables.size
  proved require max_shares <= exact_up_to
  claim result.most() <= limit, max_shares <= exact_up_to <= old exact_up_to
  claim every rules in 0..limit + 1 {
    is_estimate(
      score_at(result, rules),
      unruled_score(branch, roles, tables, is_caught, rules),
      rules <= exact_up_to,
    )
  }

  if branch.is_leaf() { return Table.flat(price(roles[branch.start], is_caught)) }
  left = tables[branch.left].under(is_caught)
  right = tables[branch.left + 1].under(is_caught)
  joined_within(left, right, limit, max_shares, edit exact_up_to)
}

// Returns one budget of that table, and how it's shared.
fn ScoredTree.sharing(self, at: Size, is_caught: Bool, rules: Size) -> Sharing {
  proved require at < @branches.size
  claim result.score == unruled(self, at, is_caught, rules)
  claim result.share == share_at(self, at, is_caught, rules)

  branch = @branches[at]
  if branch.is_leaf() {
    return Sharing { score: price(@roles[branch.start], is_caught), share: 0 }
  }

  best_sharing(
    @tables[branch.left].under(is_caught),
    @tables[branch.left + 1].under(is_caught),
    rules,
  )
}

// The best score for all the keys, at each budget.
pub fn ScoredTree.table(self) -> read Table { @tables[0].free }

// Follows the tables down from the root, and returns the rules that make its score at a budget.
// They go from left to right, but each comes after those inside it.
internal fn ScoredTree.placed(self, budget: Size) -> List<Placed> {
  proved require budget <= @exact_up_to
  claim result == best_set(self, 0, false, budget)

  var placed = List<Placed>(), tasks: List<Task> = [Task { at: 0, is_caught: false, rules: budget }]
  while tasks.size > 0 {
    invariant every task in tasks { task.at < @branches.size and task.rules <= @exact_up_to }
    invariant best_sets_for(self, tasks) + placed.reversed() == best_set(self, 0, false, budget)
    decreases tasks.sum(task => work_in(self, task))

    spec before = tasks
    task = tasks.remove(tasks.size - 1)
    spec rest = tasks
    branch = @branches[task.at]
    proof reads_its_table(self, task.at, task.is_caught, task.rules)
    var is_caught = task.is_caught, rules = task.rules

    // A tie leaves the rule out, so a rule is never shorter than it has to be.
    if offer_at(branch, @filter, is_caught) is some(offer)
        and @tables[task.at].under(is_caught).at(rules)
          < @sharing(task.at, is_caught, rules).score {
      placed.push(Placed { branch, sort: if is_caught { :exception } else { :catching } })
      is_caught = not is_caught
      rules = offer.room(rules)
    }

    if not branch.is_leaf() {
      share = @sharing(task.at, is_caught, rules).share
      tasks.push(Task { at: branch.left, is_caught, rules: rules - share })
      tasks.push(Task { at: branch.left + 1, is_caught, rules: share })
    }

    prove best_sets_for(self, before)
      == best_sets_for(self, rest) + best_set(self, task.at, task.is_caught, task.rules)
    prove best_sets_for(self, tasks)
      == best_sets_for(self, rest) + best_set_below(self, task.at, is_caught, rules)
  }

  placed.reverse()
  placed
}
