// Spends a budget on rules that may lie inside each other.
//
// A rule is only of use if it reverses what the rules around it would do. So each branch has two
// tables: one for when its keys would be caught without any rules of their own, and one for when
// they wouldn't. A branch either shares its budget between its halves, or spends a rule to reverse
// the verdict and shares what's left.

import ./branches { Branch }
import ./entries { Role }
import ./filters { Budget, Filter, Sort }
import ./scores { Offer, Split, Table, best_split, joined, price, with_offer }

pub data Tables { free: Table, caught: Table }

pub fn Tables.under(self, is_caught: Bool) -> read Table {
  if is_caught { @caught } else { @free }
}

// A rule, whose prefix is all that the keys of its branch share.
pub data Placed { branch: Branch, sort: Sort }

// A branch that's still to be given its rules.
data Task { at: Size, is_caught: Bool, rules: Size }

// Returns the rule that would reverse the verdict at a branch, if the filter allows it.
fn offer_at(branch: Branch, filter: Filter, is_caught: Bool) -> Offer? {
  if not branch.is_node() { return none }
  if is_caught {
    match filter.kind {
      :no_exceptions => none
      :final => Offer { fee: 1, nests: false }
      :nested => Offer { fee: 1, nests: true }
    }
  } else if branch.depth >= filter.least_length {
    Offer { fee: 0, nests: filter.kind != :no_exceptions }
  } else {
    none
  }
}

// Returns the tables of each branch. `roles` has the role of each key.
internal fn tables_of(
  branches: [Branch],
  roles: [Role],
  filter: Filter,
  limit: Budget,
) -> List<Tables> {
  var tables = List.filled(branches.size, Tables { free: Table.flat(0), caught: Table.flat(0) })
  for at, branch in reverse branches {
    free = without_a_rule(branch, roles, tables, false, limit)
    caught = without_a_rule(branch, roles, tables, true, limit)
    tables[at] = Tables {
      free: with_offer(free, caught, offer_at(branch, filter, false), limit),
      caught: with_offer(caught, free, offer_at(branch, filter, true), limit),
    }
  }

  tables
}

// Returns a branch's table for when it has no rule of its own.
fn without_a_rule(
  branch: Branch,
  roles: [Role],
  tables: [Tables],
  is_caught: Bool,
  limit: Budget,
) -> Table {
  if branch.is_leaf() { return Table.flat(price(roles[branch.start], is_caught)) }
  joined(tables[branch.left].under(is_caught), tables[branch.left + 1].under(is_caught), limit)
}

// Returns one budget of that table, and how it's shared.
fn split_at(
  branch: Branch,
  roles: [Role],
  tables: [Tables],
  is_caught: Bool,
  rules: Size,
) -> Split {
  if branch.is_leaf() {
    return Split { score: price(roles[branch.start], is_caught), share: 0 }
  }

  best_split(tables[branch.left].under(is_caught), tables[branch.left + 1].under(is_caught), rules)
}

// Follows the tables down from the root, and returns the rules that make its score at a budget.
// They go from left to right, but each comes after those inside it.
internal fn placed_by(
  branches: [Branch],
  roles: [Role],
  filter: Filter,
  tables: [Tables],
  budget: Size,
) -> List<Placed> {
  var placed = List<Placed>(), tasks: List<Task> = [Task { at: 0, is_caught: false, rules: budget }]
  while tasks.pop() is some(task) {
    branch = branches[task.at]
    var is_caught = task.is_caught, rules = task.rules

    // A tie leaves the rule out, so a rule is never shorter than it has to be.
    if offer_at(branch, filter, is_caught) is some(offer)
        and tables[task.at].under(is_caught).at(rules)
          < split_at(branch, roles, tables, is_caught, rules).score {
      placed.push(Placed { branch, sort: if is_caught { :exception } else { :catching } })
      is_caught = not is_caught
      rules = offer.room(rules)
    }

    if not branch.is_leaf() {
      share = split_at(branch, roles, tables, is_caught, rules).share
      tasks.push(Task { at: branch.left, is_caught, rules: rules - share })
      tasks.push(Task { at: branch.left + 1, is_caught, rules: share })
    }
  }

  placed.reverse()
  placed
}
