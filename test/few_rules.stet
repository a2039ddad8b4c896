// An answer of a few rules has to come quickly from 400,000 keys, however large the limit is.

import prefixes { Budget, Entry, Filter, FilterChoice, Kind, Role, Rule }
import tasks

const largest = Int.max_value()

// Each call takes about a second at most. One whose time grows with the limit takes minutes.
fn quickly(name: Str, entries: [Entry<Int>], limit: Budget, filter: Filter) -> FilterChoice<Int> {
  call = "{name}, {filter.kind.name}, least length {filter.least_length}, limit {limit}"
  start = Clock.monotonic()
  choice = tasks.isolated(
    limits: tasks.Limits { cpu: :total(15s) },
    () => prefixes.choose_for(entries, limit, filter),
  ) catch tasks.StopReport(report) {
    panic("{call}: {report}")
  }

  Console.print("{call}: {choice.rules.size} rules in {Clock.monotonic() - start}")
  choice
}

// The costs are for the budgets from 0 up, and the last is for the limit too.
fn check(choice: FilterChoice<Int>, rules: [Rule<Int>], costs: [Int]) {
  if choice.rules != rules { panic("the rules are wrong") }
  for budget, cost in costs {
    if choice.cost_at(budget) != cost { panic("the cost at budget {budget} is wrong") }
  }

  if choice.cost_at(choice.limit) != costs.last() { panic("the cost at the limit is wrong") }
}

fn entry(take key: List<Int>, role: Role) -> Entry<Int> { Entry { key, role } }

fn catching(take prefix: List<Int>) -> Rule<Int> { Rule { prefix, sort: :catching } }

fn exception(take prefix: List<Int>) -> Rule<Int> { Rule { prefix, sort: :exception } }

fn folder(weight: Int = 1) -> List<Entry<Int>> {
  List.filled_by(400_000, at => entry([7, at], :wanted(weight)))
}

fn check_folders() {
  for filter in [
    Filter { kind: :nested },
    Filter { kind: :final },
    Filter { kind: :no_exceptions, least_length: 1 },
  ] {
    check(quickly("the folder", folder(), largest, filter), [catching([7])], [400_000, 0])
  }

  for kind in [Kind.nested, :final] {
    entries = folder() + [entry([7, -1], :protected)]
    choice = quickly("a protected key", entries, largest, Filter { kind })
    check(choice, [exception([7, -1]), catching([7])], [400_000, 399_999, 0, 0])
  }

  mixed = folder() + [entry([9], :wanted(6)), entry([7, 5], :unwanted(3))]
  choice = quickly("no set is free", mixed, largest, Filter { kind: :nested, least_length: 1 })
  check(choice, [exception([7, 5]), catching([7]), catching([9])], [400_006, 9, 3, 1, 1])
  if choice.missed != [entry([7, 5], :wanted(1))] { panic("the missed keys are wrong") }

  // A rule for each key would cost nothing, but the limit is one short of that.
  plateau = folder(5) + [entry([7], :unwanted(1))]
  for kind in Kind.all {
    check(quickly("one short", plateau, 399_999, Filter { kind }), [catching([7])], [2_000_000, 1])
  }
}

fn main() { check_folders() }
