// An answer of a few rules has to come quickly from 400,000 keys, however large the limit is.

import prefixes { Budget, Entry, Filter, FilterChoice, Kind, Role, Rule }
import random
import tasks

const largest = Int.max_value()

// Each call takes a second or two at most. One whose time grows with the limit takes minutes.
const time_limit = tasks.Limits { cpu: :total(15s) }

fn quickly(name: Str, entries: [Entry<Int>], limit: Budget, filter: Filter) -> FilterChoice<Int> {
  call = "{name}, {filter.kind.name}, least length {filter.least_length}, limit {limit}"
  start = Clock.monotonic()
  choice = tasks.isolated(
    limits: time_limit,
    () => prefixes.choose_for(entries, limit, filter),
  ) catch tasks.StopReport(report) {
    panic("{call}: {report}")
  }

  Console.print("{call}: {choice.rules.size} rules in {Clock.monotonic() - start}")
  choice
}

// The costs are for the budgets from 0 up, and the last is for the limit too.
fn check(choice: FilterChoice<Int>, rules: [Rule<Int>], costs: [Int]) {
  if choice.rules != rules { panic("the rules are wrong") }
  for budget, cost in costs {
    if choice.cost_at(budget) != cost { panic("the cost at budget {budget} is wrong") }
  }

  if choice.cost_at(choice.limit) != costs.last() { panic("the cost at the limit is wrong") }
}

fn entry(take key: List<Int>, role: Role) -> Entry<Int> { Entry { key, role } }

fn catching(take prefix: List<Int>) -> Rule<Int> { Rule { prefix, sort: :catching } }

fn exception(take prefix: List<Int>) -> Rule<Int> { Rule { prefix, sort: :exception } }

fn folder(weight: Int = 1) -> List<Entry<Int>> {
  List.filled_by(400_000, at => entry([7, at], :wanted(weight)))
}

fn check_folders() {
  for filter in [
    Filter { kind: :nested },
    Filter { kind: :final },
    Filter { kind: :no_exceptions, least_length: 1 },
  ] {
    check(quickly("the folder", folder(), largest, filter), [catching([7])], [400_000, 0])
  }

  for kind in [Kind.nested, :final] {
    entries = folder() + [entry([7, -1], :protected)]
    choice = quickly("a protected key", entries, largest, Filter { kind })
    check(choice, [exception([7, -1]), catching([7])], [400_000, 399_999, 0, 0])
  }

  mixed = folder() + [entry([9], :wanted(6)), entry([7, 5], :unwanted(3))]
  choice = quickly("no set is free", mixed, largest, Filter { kind: :nested, least_length: 1 })
  check(choice, [exception([7, 5]), catching([7]), catching([9])], [400_006, 9, 3, 1, 1])
  if choice.missed != [entry([7, 5], :wanted(1))] { panic("the missed keys are wrong") }

  // A rule for each key would cost nothing, but the limit is one short of that.
  plateau = folder(5) + [entry([7], :unwanted(1))]
  for kind in Kind.all {
    check(quickly("one short", plateau, 399_999, Filter { kind }), [catching([7])], [2_000_000, 1])
  }

  kept = tasks.isolated(limits: time_limit, () => prefixes.choose_keeping(plateau, 400_000, [[8]]))
  if kept.prefixes != [[7], [8]] { panic("the prefixes are wrong when one is kept") }

  // The same goes for either of two folders, beside the one rule that the other needs.
  two = List.filled_by(400_000, at => entry([at % 2, at], :wanted(5)))
    + [entry([0], :unwanted(1)), entry([1], :unwanted(1)), entry([], :protected)]
  for kind in Kind.all {
    choice_of_two = quickly("two folders", two, 200_000, Filter { kind })
    check(choice_of_two, [catching([0]), catching([1])], [2_000_000, 1_000_001, 2])
  }
}

// Shares 400,000 wanted keys among a few folders, in subfolders that have `group` keys each.
fn drawn_folders(edit rng: random.Rng, folders: Size, group: Size) -> List<Entry<Int>> {
  heaviest = if rng.chance(0.5) { 1 } else { 1000 }
  List.filled_by(400_000, at => {
    place = at / folders
    entry([at % folders, place / group, place % group], :wanted(4 + rng.below(heaviest)))
  })
}

// Whatever the limit, these keys need at most 50 rules. So it has to do just as well as 50 does.
fn check_drawn(seed: Int, filter: Filter, has_plateau: Bool) {
  var rng = random.new(seed)
  folders = 1 + rng.below(6)
  group = 1 + rng.below(3)
  var entries = drawn_folders(edit rng, folders, group), limit = largest
  if has_plateau {
    // To spare a folder's own key, most of its subfolders would need a rule, and the limit is less.
    subfolders = 400_000 / folders / group
    for at in 0..folders {
      entries.push(entry([at], :unwanted(1 + rng.below(subfolders))))
    }

    limit = subfolders / 4 + rng.below(subfolders / 4)
  } else {
    for at in 0..rng.below(40) {
      // Without exceptions, a key inside a folder would take thousands of rules to spare.
      inside = rng.below(if filter.kind == :no_exceptions { 1 } else { 2 }) == 1
      key: List<Int> = if inside { [at % folders, rng.below(1000), -1] } else { [-1 - at] }
      entries.push(entry(key, if rng.chance(0.5) { :protected } else { :unwanted(rng.below(9)) }))
    }

    if rng.chance(0.5) { limit = 20_000 + rng.below(400_000) }
  }

  choice = quickly("seed {seed}", entries, limit, filter)
  fifty = prefixes.choose_for(entries, 50, filter)
  if rank(choice) != rank(fifty) { panic("the answer isn't as good as with a limit of 50") }
  for budget in 0..=50 {
    if choice.cost_at(budget) != fifty.cost_at(budget) { panic("a cost depends on the limit") }
  }
}

fn rank(choice: FilterChoice<Int>) -> (Int, Int, Int) {
  (choice.cost, choice.rules.size, choice.rules.count(rule => rule.sort == :exception))
}

fn main() {
  var seed = 0
  for kind in Kind.all {
    for least_length in [0, 1, 4] {
      for has_plateau in [true, false] {
        seed += 1
        check_drawn(seed, Filter { kind, least_length }, has_plateau)
      }
    }
  }

  check_folders()
}
