// A phone's block list has room for three prefixes. Each number is weighted by how often it calls.

import prefixes { Entry, Filter, Role }

fn number(digits: Str, role: Role) -> Entry<Char> { Entry { key: digits.char_list(), role } }

fn numbers() -> List<Entry<Char>> {
  [
    number("2025550110", :wanted(40)),  // We want to catch the nuisance callers.
    number("2025550117", :wanted(25)),
    number("2025550142", :wanted(10)),
    number("2025550115", :unwanted(2)),  // It would be a pity to block the pizza place.
    number("4155550131", :wanted(30)),
    number("4155550138", :wanted(12)),
    number("4155550170", :protected),  // The doctor has to get through.
    number("4155550177", :wanted(6)),
    number("6465550190", :wanted(9)),
  ]
}

fn report(limit: prefixes.Budget) -> List<Text> {
  choice = prefixes.choose(numbers(), limit)
  var lines = choice.prefixes.map(prefix => "block {Text.from_chars(prefix)}*")
  for entry in choice.missed { lines.push("misses {describe(entry)}") }
  for entry in choice.wrongly_caught { lines.push("wrongly blocks {describe(entry)}") }
  for budget in 1..=limit {
    lines.push("rule {budget} saves {choice.saving_at(budget)}, leaving {choice.cost_at(budget)}")
  }

  lines
}

// Another phone can also allow a prefix, but can't block anything wider than an area code.
fn report_with_exceptions(limit: prefixes.Budget) -> List<Text> {
  choice = prefixes.choose_for(numbers(), limit, Filter { kind: :final, least_length: 3 })
  choice.rules.map(rule => {
    verb = if rule.sort == :catching { "block" } else { "allow" }
    "{verb} {Text.from_chars(rule.prefix)}*"
  })
}

// Two prefixes were approved last week, and have to stay.
fn report_keeping(limit: prefixes.Budget) -> List<Text> {
  approved = ["646".char_list(), "900".char_list()]
  choice = prefixes.choose_keeping(numbers(), limit, approved)
  choice.prefixes.map(prefix => {
    verb = if approved.has(prefix) { "keep" } else { "add" }
    "{verb} {Text.from_chars(prefix)}*"
  })
}

fn describe(entry: Entry<Char>) -> Text { "{Text.from_chars(entry.key)}, costing {entry.weight()}" }

fn main() {
  for line in report(3) { Console.print(line) }
  Console.print("\nWith five rules, and exceptions:")
  for line in report_with_exceptions(5) { Console.print(line) }
  Console.print("\nWith four rules, two of them already approved:")
  for line in report_keeping(4) { Console.print(line) }
}
