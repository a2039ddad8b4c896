// Examples of choosing for a filter, with a letter for each symbol.

import prefixes {
  Budget, Entry, Filter, FilterChoice, Kind, Length, Role, Rule, TooHeavy, choose_for,
}
import sim
import tasks
import ./words { Words, entries_of }

fn chosen(
  words: [(Str, Role)],
  limit: Budget,
  kind: Kind,
  least_length: Int = 0,
) -> FilterChoice<Char> {
  choose_for(entries_of(words), limit, Filter { kind, least_length })
}

fn spelled(rule: Rule<Char>) -> Text {
  verb = match rule.sort {
    :catching => "catch"
    :exception => "except"
  }

  "{verb} {Text.from_chars(rule.prefix)}"
}

fn expect_choice(
  choice: FilterChoice<Char>,
  rules: [Text],
  costs: [Int],
  missed: [Text] = [],
  wrongly_caught: [Text] = [],
) {
  expect choice.rules.map(rule => spelled(rule)) == rules
  expect List.filled_by(choice.limit + 1, budget => choice.cost_at(budget)) == costs
  expect choice.cost == costs[choice.limit]
  expect choice.missed.map(entry => Text.from_chars(entry.key)) == missed
  expect choice.wrongly_caught.map(entry => Text.from_chars(entry.key)) == wrongly_caught
}

test "an exception lets a wide rule spare a protected key" {
  words: Words = [("aa", :wanted(5)), ("ab", :wanted(4)), ("ac", :wanted(3)), ("adz", :protected)]
  expect_choice(chosen(words, 2, each(Kind.final, :nested)), ["except adz", "catch a"], [12, 7, 0])
  expect_choice(chosen(words, 2, :no_exceptions), ["catch aa", "catch ab"], [12, 7, 3], ["ac"])
}

fn layers() -> Words {
  [
    ("aa", :wanted(9)),
    ("ab", :wanted(9)),
    ("ac", :wanted(9)),
    ("adx", :wanted(2)),
    ("ada", :unwanted(4)),
    ("adb", :unwanted(4)),
    ("adc", :unwanted(4)),
  ]
}

test "only a nested filter may catch inside an exception" {
  expect_choice(chosen(layers(), 3, :nested), ["catch adx", "except ad", "catch a"], [29, 12, 2, 0])
  choice = chosen(layers(), 3, :final)
  expect_choice(choice, ["except ad", "catch a"], [29, 12, 2, 2], ["adx"])
  expect [1, 2, 3].map(budget => choice.saving_at(budget)) == [17, 10, 0]
}

test "keys that each start with the one before get as many layers as the filter allows" {
  words: Words = [
    ("a", :wanted(8)),
    ("ab", :unwanted(4)),
    ("abc", :wanted(2)),
    ("abcd", :protected),
  ]
  expect_choice(
    chosen(words, 4, :nested),
    ["except abcd", "catch abc", "except ab", "catch a"],
    [10, 10, 2, 2, 0],
  )
  expect_choice(chosen(words, 4, :final), ["except ab", "catch a"], [10, 10, 2, 2, 2], ["abc"])
  expect_choice(chosen(words, 4, :no_exceptions), [], [10, 10, 10, 10, 10], ["a", "abc"])
}

test "a key is decided by the longest rule that it starts with, whether or not it's listed" {
  choice = chosen(layers(), 3, :nested)
  decider = ["adx", "adxy", "ad", "adq", "a", "az", "b", ""].map(word => {
    if choice.rule_for(word.char_list()) is some(rule) { spelled(rule) } else { "none" }
  })

  expect decider
    == ["catch adx", "catch adx", "except ad", "except ad", "catch a", "catch a", "none", "none"]
}

test "an exception is only used if it lowers the cost or the number of rules" {
  words: Words = [("a", :wanted(1)), ("b", :wanted(1)), ("c", :protected)]
  expect_choice(chosen(words, 3, :nested), ["catch a", "catch b"], [2, 1, 0, 0])
  expect_choice(
    chosen(words + [("d", :wanted(1))], 3, :nested),
    ["except c", "catch "],
    [3, 2, 0, 0],
  )
}

test "a wanted key that's shorter than the least length is missed" {
  words: Words = [("a", :wanted(7)), ("abc", :wanted(2)), ("abd", :wanted(2)), ("acc", :wanted(3))]
  kind = each(Kind.all)
  expect_choice(chosen(words, 3, kind, 2), ["catch ab", "catch acc"], [14, 10, 7, 7], ["a"])
  expect_choice(
    chosen(words, 3, kind, each(4, Int.max_value())),
    [],
    [14, 14, 14, 14],
    ["a", "abc", "abd", "acc"],
  )
}

test "an exception spares a key that's both wanted and protected" {
  words: Words = [
    ("aa", :wanted(5)),
    ("ab", :wanted(5)),
    ("ac", :wanted(5)),
    ("ad", :wanted(5)),
    ("am", :wanted(6)),
    ("am", :protected),
    ("amz", :unwanted(3)),
    ("anz", :unwanted(0)),
    ("aq", :unwanted(1)),
  ]

  choice = chosen(words, 2, :final)
  expect_choice(choice, ["except am", "catch a"], [26, 21, 7], ["am"], ["anz", "aq"])
  expect choice.missed == entries_of([("am", :wanted(6))])
}

test "only the wanted weights have to fit in an Int" {
  most = Int.max_value()
  light: Words = [("aa", :wanted(1)), ("ab", :wanted(1)), ("ac", :wanted(1))]
  choice = chosen(light + [("adx", :unwanted(most)), ("ady", :unwanted(most))], 2, :nested)
  expect_choice(choice, ["except ad", "catch a"], [3, 2, 0])
  expect chosen(
    light + [("adx", :wanted(most)), ("ady", :wanted(most))],
    2,
    each(Kind.all),
    each(0, 9),
  ) fails TooHeavy {}
}

test "a least length splits a wide rule, and each part comes after its own exceptions" {
  words: Words = [
    ("baa", :wanted(4)),
    ("bab", :wanted(4)),
    ("bac", :wanted(4)),
    ("bad", :protected),
    ("caa", :wanted(3)),
    ("cab", :wanted(3)),
    ("cac", :wanted(3)),
    ("cad", :protected),
  ]

  expect_choice(
    chosen(words, 4, :final, 2),
    ["except bad", "catch ba", "except cad", "catch ca"],
    [21, 17, 9, 6, 0],
  )
  expect_choice(chosen(words, 4, :final), ["except bad", "except cad", "catch "], [21, 17, 9, 0, 0])
}

test "no entries need no rules" {
  expect_choice(chosen([], 1, each(Kind.all), each(0, 1)), [], [0, 0])
}

test "a protected key is spared at any price, even with every key around it" {
  most = Int.max_value()
  words: Words = [("a", :wanted(most)), ("ab", :protected)]
  kind = each(Kind.final, :nested)
  expect_choice(chosen(words, 1, kind), [], [most, most], ["a"])
  expect_choice(chosen(words, 2, kind), ["except ab", "catch a"], [most, most, 0])
}

test "a huge limit has a cost for every budget" {
  choice = chosen(layers(), Int.max_value(), :nested)
  expect choice.rules.size == 3
  expect choice.cost_at(Int.max_value()) == 0 and choice.saving_at(Int.max_value()) == 0
}

test "a huge limit finds a thousand rules that beat one, though no fewer do" {
  wanted = List.filled_by(1000, at => Entry<Int> { key: [7, at], role: :wanted(5) })
  entries = wanted + [Entry { key: [7, -1], role: :unwanted(1) }]
  choice = choose_for(entries, Int.max_value(), Filter { kind: :no_exceptions, least_length: 1 })
  expect choice.rules == wanted.map(entry => Rule { prefix: entry.key, sort: :catching })
  expect choice.cost_at(0) == 5000
  for budget in 1..1000 { expect choice.cost_at(budget) == 1 }
  for budget in [1000, 1001, Int.max_value()] { expect choice.cost_at(budget) == 0 }
}

test "a huge limit finds hundreds of rules that only pay off in pairs" {
  var entries = List<Entry<Int>>(), rules = List<Rule<Int>>()
  for folder in 0..300 {
    for at in 0..3 { entries.push(Entry { key: [folder, at], role: :wanted(2) }) }
    entries.push(Entry { key: [folder, -1], role: :protected })
    rules.push(Rule { prefix: [folder, -1], sort: :exception })
    rules.push(Rule { prefix: [folder], sort: :catching })
  }

  filter = Filter { kind: each(Kind.nested, :final), least_length: 1 }
  choice = choose_for(entries, Int.max_value(), filter)
  expect choice.rules == rules
  expect [0, 1, 2, 3, 4, 599].map(budget => choice.cost_at(budget))
    == [1800, 1798, 1794, 1792, 1788, 4]
  for budget in 1..=600 {
    expect choice.saving_at(budget) == if budget % 2 == 1 { 2 } else { 4 }
  }

  for budget in [600, 601, Int.max_value()] { expect choice.cost_at(budget) == 0 }
}

test "a negative limit or least length panics" {
  sim.allow_panics(1)
  (limit, least_length) = each((-1, 0), (1, -1))
  expect tasks.isolated(
    () => chosen(layers(), limit, :nested, least_length)
  ) fails tasks.StopReport { .. }
}

expect Length.of(-1) is none and Length.of(0) == 0

test "asking for the cost of a budget that's out of range panics" {
  sim.allow_panics(1)
  choice = chosen(layers(), 2, :nested)
  budget = each(-1, 3)
  expect tasks.isolated(() => choice.cost_at(budget)) fails tasks.StopReport { .. }
}

test "asking for the saving of a budget that's out of range panics" {
  sim.allow_panics(1)
  choice = chosen(layers(), 2, :nested)
  budget = each(0, 3)
  expect tasks.isolated(() => choice.saving_at(budget)) fails tasks.StopReport { .. }
}
