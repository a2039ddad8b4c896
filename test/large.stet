// Runs the package on large inputs, checks each answer against its own prefixes and against a
// shuffled run, and prints the times.

import prefixes { Choice, Entry, Filter, Kind, Role }
import random

// Ten-digit numbers, whose chance of being wanted depends on their first three digits.
fn phone_numbers(count: Size) -> List<Entry<u8>> {
  var rng = random.new(1)
  chances = List.filled_by(1000, _ => rng.float())
  List.filled_by(count, _ => {
    key = List.filled_by(10, _ => u8(rng.below(10)))
    area = Int(key[0]) * 100 + Int(key[1]) * 10 + Int(key[2])
    weight = rng.between(1, 1000)
    role: Role = if rng.chance(0.001) {
      :protected
    } else if rng.chance(chances[area]) {
      :wanted(weight)
    } else {
      :unwanted(weight)
    }

    Entry { key, role }
  })
}

// Keys that branch off one path at every symbol, which makes the deepest tree for their number.
fn comb(count: Size) -> List<Entry<u8>> {
  List.filled_by(count, at => {
    role: Role = if at % 3 == 0 { :unwanted(3) } else { :wanted(2) }
    Entry { key: List.filled(at, u8(0)) + [1], role }
  })
}

// Each key starts with the one before it, and has the other role, so rules nest as deep as can be.
fn chain(count: Size) -> List<Entry<u8>> {
  List.filled_by(count, at => {
    role: Role = if at % 2 == 0 { :wanted(2) } else { :unwanted(3) }
    Entry { key: List.filled(at, u8(0)), role }
  })
}

// Keys that share nothing, and can each use a rule of their own, which makes the widest tree.
fn fan(count: Size) -> List<Entry<Int>> {
  List.filled_by(count, at => Entry { key: [at], role: :wanted(at + 1) })
}

// Checks that no protected key is caught, and that the mistakes and the cost agree with the rules.
fn check_cost<Symbol: Owned>(
  entries: [Entry<Symbol>],
  mistakes: [Entry<Symbol>],
  reported_cost: Int,
  catches: fn([Symbol]) -> Bool,
) {
  var cost = 0
  for entry in entries {
    is_caught = catches(entry.key)
    if is_caught and entry.role is :protected { panic("a protected key was caught") }
    if is_caught != (entry.role is :wanted(_)) { cost += entry.weight() }
  }

  listed = mistakes.sum(entry => Int(entry.weight()))
  if cost != reported_cost or cost != listed { panic("the costs disagree") }
}

fn check_order(choice: Choice<u8>) {
  for at in 1..choice.prefixes.size {
    earlier = choice.prefixes[at - 1]
    later = choice.prefixes[at]
    if later < earlier or later.starts_with(earlier) {
      panic("the prefixes are out of order or nest")
    }
  }

  for mistakes in [choice.missed, choice.wrongly_caught] {
    if not mistakes.is_sorted_by(entry => entry.key[..]) { panic("the mistakes are out of order") }
  }
}

fn check_shuffled(entries: [Entry<u8>], choice: Choice<u8>) {
  var shuffled = copy entries, rng = random.new(2)
  rng.shuffle(edit shuffled)
  other = prefixes.choose(shuffled, choice.limit)
  if other.prefixes != choice.prefixes { panic("shuffling the entries changed the prefixes") }
  for budget in 0..=choice.prefixes.size {
    if other.cost_at(budget) != choice.cost_at(budget) { panic("shuffling changed a cost") }
  }
}

fn run(name: Str, entries: [Entry<u8>], limit: prefixes.Budget) {
  start = Clock.monotonic()
  choice = prefixes.choose(entries, limit)
  time = Clock.monotonic() - start
  check_order(choice)
  if choice.prefixes.size > choice.limit { panic("there are too many prefixes") }
  check_cost(entries, choice.missed + choice.wrongly_caught, choice.cost, key => {
    // The prefixes are sorted and don't nest, so only the last one up to the key can catch it.
    after = choice.prefixes.partition_point(prefix => prefix <= key)
    after > 0 and key.starts_with(choice.prefixes[after - 1])
  })

  check_shuffled(entries, choice)
  Console.print("{name}: {entries.size} keys and {choice.prefixes.size} rules in {time}")
}

fn run_for<Symbol: Ordered + Key + Copy + Owned>(
  name: Str,
  entries: [Entry<Symbol>],
  limit: prefixes.Budget,
  filter: Filter,
) {
  start = Clock.monotonic()
  choice = prefixes.choose_for(entries, limit, filter)
  time = Clock.monotonic() - start

  check_cost(entries, choice.missed + choice.wrongly_caught, choice.cost, key => {
    choice.rule_for(key) is some(rule) and rule.sort == :catching
  })

  if choice.rules.size > limit { panic("there are too many rules") }
  if prefixes.choose_for(entries.reversed(), limit, filter).rules != choice.rules {
    panic("reversing the entries changed the rules")
  }

  Console.print(
    "{name}, {filter.kind.name}: {entries.size} keys and {choice.rules.size} rules in {time}"
  )
}

// Prefixes of the first entries' keys, with at least four symbols, that catch no protected key.
fn safe_prefixes(entries: [Entry<u8>], count: Size) -> List<List<u8>> {
  var unsafe = Set<List<u8>>(), safe = Set<List<u8>>()
  for entry in entries {
    if entry.role is not :protected { continue }
    for size in 0..=entry.key.size { unsafe.add(copy entry.key[..size]) }
  }

  for at, entry in entries {
    if safe.size == count { break }
    prefix = entry.key.first_items(4 + at % 7)
    if not unsafe.has(prefix) { safe.add(copy prefix) }
  }

  safe.keys()
}

fn run_keeping(name: Str, entries: [Entry<u8>], keep: [List<u8>], more: Size) {
  start = Clock.monotonic()
  choice = prefixes.choose_keeping(entries, keep.size + more, keep)
  time = Clock.monotonic() - start

  chosen = Set.of(choice.prefixes)
  if not keep.all(prefix => chosen.has(prefix)) { panic("a kept prefix is gone") }
  if choice.prefixes.size > keep.size + more { panic("there are too many prefixes") }
  if not choice.prefixes.is_sorted() { panic("the prefixes are out of order") }

  sizes = Set.of(choice.prefixes.map(prefix => prefix.size)).keys().sorted()
  check_cost(entries, choice.missed + choice.wrongly_caught, choice.cost, key => {
    sizes.any(size => chosen.has(key.first_items(size)))
  })

  added = choice.prefixes.size - keep.size
  Console.print("{name}: {entries.size} keys, {keep.size} kept and {added} added in {time}")
}

fn main() {
  run("phone numbers", phone_numbers(10_000), 50)
  run("phone numbers", phone_numbers(1_000_000), 50)
  run("no limit", phone_numbers(50_000), Int.max_value())
  run("comb", comb(10_000), 50)
  run("long key", [Entry { key: List.filled(5_000_000, u8(7)), role: :wanted(1) }], 1)

  for kind in Kind.all {
    filter = Filter { kind, least_length: 1 }
    run_for("phone numbers", phone_numbers(100_000), 50, filter)
    run_for("no limit", phone_numbers(10_000), Int.max_value(), filter)
    run_for("fan", fan(10_000), Int.max_value(), filter)
  }

  nested = Filter { kind: :nested }
  run_for("comb", comb(10_000), Int.max_value(), nested)
  run_for("chain", chain(10_000), Int.max_value(), nested)
  run_for("long key", [Entry { key: List.filled(5_000_000, u8(7)), role: :wanted(1) }], 1, nested)

  million = phone_numbers(1_000_000)
  run_keeping("phone numbers", million, safe_prefixes(million, 1000), 50)
  run_keeping("many kept", million, safe_prefixes(million, 100_000), 50)

  // Each of these starts with the one before it, so most keys are caught a thousand times.
  run_keeping("comb", comb(10_000), List.filled_by(1000, at => List.filled(100 + at, u8(0))), 50)
}
