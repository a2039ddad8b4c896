// Examples that give the same entries to all three ways to choose.

import prefixes { Filter, Kind, Rule, TooHeavy, choose, choose_for, choose_keeping }
import ./words { entries_of }

test "mistakes that share a key are reported in the order that they were given" {
  entries = entries_of([
    ("b", :wanted(2)),
    ("aa", :wanted(9)),
    ("aa", :unwanted(2)),
    ("b", :wanted(1)),
    ("aa", :unwanted(1)),
    ("b", :wanted(3)),
  ])

  missed = entries_of([("b", :wanted(2)), ("b", :wanted(1)), ("b", :wanted(3))])
  wrongly_caught = entries_of([("aa", :unwanted(2)), ("aa", :unwanted(1))])

  nested = choose_for(entries, 1, Filter { kind: :nested, least_length: 2 })
  expect nested.rules == [Rule { prefix: "aa".char_list(), sort: :catching }]
  expect nested.missed == missed and nested.wrongly_caught == wrongly_caught and nested.cost == 9

  kept = choose_keeping(entries, 1, ["a".char_list()])
  expect kept.prefixes == ["a".char_list()]
  expect kept.missed == missed and kept.wrongly_caught == wrongly_caught and kept.cost == 9

  plain = choose(entries, 1)
  expect plain.prefixes == ["".char_list()]
  expect plain.missed == [] and plain.wrongly_caught == wrongly_caught and plain.cost == 3
}

test "too much weight is refused even if no rule could be chosen" {
  entries = entries_of([("a", :wanted(Int.max_value())), ("b", :wanted(1)), ("", :protected)])
  expect choose(entries, 0) fails TooHeavy {}
  expect choose_for(entries, 0, Filter { kind: :nested, least_length: 5 }) fails TooHeavy {}
  expect choose_keeping(entries, 0, []) fails TooHeavy {}
}

test "only wanted keys get the empty prefix, unless a least length or a protected key rules it out" {
  entries = entries_of([("cat", :wanted(5)), ("dog", :wanted(4))])
  words = ["cat".char_list(), "dog".char_list()]
  expect choose(entries, 2).prefixes == ["".char_list()]
  expect choose(entries + entries_of([("", :protected)]), 2).prefixes == words

  filter = Filter { kind: each(Kind.all), least_length: 1 }
  expect choose_for(entries, 2, filter).rules.map(rule => rule.prefix) == words
}
